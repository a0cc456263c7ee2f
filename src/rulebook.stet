// The rules of baseball, as the claims state them. None of this runs. It's written apart from
// situation.stet and calls none of its rules, so that a slip in one isn't a slip in both.
import ./plays { Event, Half, Play, last_inning }
import ./problem { Problem }
import ./runners { Bases, Destination, Moves }
import ./teams { Side, Teams }

// Where a game stands between two plays.
pub spec data State {
  inning: Int = 1,
  half: Half = :top,
  outs: Int = 0,
  balls: Int = 0,
  strikes: Int = 0,
  bases: Bases = Bases {},
  away_batter: Int = 1,
  home_batter: Int = 1,
  last_batter: Int? = none,  // the last to finish a turn in this half
  is_final: Bool = false,
}

pub spec fn State.batter(self) -> Int {
  if @half is :top { @away_batter } else { @home_batter }
}

spec fn State.with_batter(self, slot: Int) -> State {
  fresh = State { ..self, balls: 0, strikes: 0 }
  if @half is :top {
    State { ..fresh, away_batter: slot }
  } else {
    State { ..fresh, home_batter: slot }
  }
}

spec fn lineup_size(teams: Teams, side: Side) -> Int {
  if side is :away { teams.away.lineup.size } else { teams.home.lineup.size }
}

spec fn batters(teams: Teams, half: Half) -> Int {
  lineup_size(teams, if half is :top { :away } else { :home })
}

spec fn next_batter(teams: Teams, play: Play) -> Int {
  if play.batter == batters(teams, play.half) { 1 } else { play.batter + 1 }
}

// ## The state that a play finds

spec fn State.is_in_half_of(self, play: Play) -> Bool {
  @inning == play.inning and @half == play.half
}

// A later half starts afresh, except that both teams keep their places in the order.
spec fn State.in_half_of(self, play: Play) -> State {
  if @is_in_half_of(play) { return self }
  State {
    inning: play.inning,
    half: play.half,
    away_batter: @away_batter,
    home_batter: @home_batter,
  }
}

// A batter who wasn't due up starts with a new count.
spec fn State.found_by(self, play: Play) -> State {
  now = @in_half_of(play)
  if now.batter() == play.batter { now } else { now.with_batter(play.batter) }
}

// What's missing before a play, if anything is.
pub spec fn State.gap_before(self, play: Play) -> Problem? {
  if not @is_in_half_of(play) { return :half_unfinished }
  if @batter() != play.batter { :turn_missing } else { none }
}

// ## Where everyone goes

spec fn State.awards_first(self, event: Event) -> Bool {
  event is :walk | :hit_by_pitch or (event is :ball and @balls == 3)
}

spec fn State.is_strikeout(self, event: Event) -> Bool { event is :strike and @strikes == 2 }

// Where an event takes the batter, or none if the turn goes on.
spec fn State.earned_by(self, event: Event) -> Destination? {
  if @awards_first(event) or event is :single | :reached_on_error | :fielders_choice {
    return :first
  }

  if event is :double { return :second }
  if event is :triple { return :third }
  if event is :home_run { return :home }
  if event is :out or @is_strikeout(event) { :forced_out } else { none }
}

// Everyone goes where the scorer said. Otherwise the batter takes what was earned, a home run
// scores every runner, and an award of first pushes on those with no open base behind them.
pub spec fn State.moves_on(self, play: Play) -> Moves {
  now = @found_by(play)
  Bases { first, second, third } = now.bases
  is_first_forced = now.awards_first(play.event) and first is not none
  is_second_forced = is_first_forced and second is not none
  is_third_forced = is_second_forced and third is not none
  clears_bases = play.event is :home_run
  Moves {
    batter: play.runners.batter else now.earned_by(play.event),
    first: play.runners.first
      else unnamed_move(clears_bases and first is not none, is_first_forced, :second),
    second: play.runners.second
      else unnamed_move(clears_bases and second is not none, is_second_forced, :third),
    third: play.runners.third
      else unnamed_move(clears_bases and third is not none, is_third_forced, :home),
  }
}

spec fn unnamed_move(scores: Bool, is_forced: Bool, next_base: Destination) -> Destination? {
  if scores { :home } else if is_forced { next_base } else { none }
}

// ## Which plays are possible

// Whether the scorer may send the batter to `to` on this event.
spec fn State.lets_batter_go(self, event: Event, to: Destination) -> Bool {
  if @is_strikeout(event) and (@bases.first is none or @outs == 2) { return true }
  match @earned_by(event) {
    none => false
    some(:first) => to is not :forced_out
    some(:second) => to is :second | :third | :home | :out
    some(:third) => to is :third | :home | :out
    some(:home) => to is :home | :out
    some(:out | :forced_out) => to is :forced_out
  }
}

// Whether everyone that the scorer named would have ended up there anyway.
spec fn State.names_only_awards(self, play: Play) -> Bool {
  Moves { batter, first, second, third } = play.runners
  awarded = @moves_on(Play { ..play, runners: Moves {} })
  (batter is none or batter == awarded.batter)
    and (first is none or first == (awarded.first else :first))
    and (second is none or second == (awarded.second else :second))
    and (third is none or third == (awarded.third else :third))
}

// Whether the batter is out after a hit, with a runner left on a base that the hit went beyond.
spec fn State.is_tagged_beyond_a_runner(self, play: Play) -> Bool {
  now = @found_by(play)
  moves = @moves_on(play)
  if moves.batter != :out or now.outs + moves.outs() >= 3 { return false }
  Bases { first, second, third } = now.bases.after(play.batter, moves)
  (first is not none and play.event is :double | :triple | :home_run)
    or (second is not none and play.event is :triple | :home_run)
    or (third is not none and play.event is :home_run)
}

// What each problem that makes a play impossible means.
pub spec fn State.has_problem(self, teams: Teams, play: Play, problem: Problem) -> Bool {
  now = @found_by(play)
  due_up = @in_half_of(play).batter()
  match problem {
    :game_over => @is_final
    :half_over =>
      play.inning < @inning or (play.inning == @inning and play.half is :top and @half is :bottom)
    :turn_over => play.batter != due_up
      and ((next_batter(teams, play) == due_up and now.last_batter == play.batter)
        or play.batter == now.bases.first
        or play.batter == now.bases.second
        or play.batter == now.bases.third)
    :no_such_slot => play.batter > batters(teams, play.half)
      or (play.event is :substitution(change) and change.slot > lineup_size(teams, change.team))
    :batter_cannot_run => play.runners.batter is some(to) and not now.lets_batter_go(play.event, to)
    :dead_ball => play.event is :foul | :hit_by_pitch | :substitution(_) | :end_half | :end_game
      and not @names_only_awards(play)
    :base_empty if play.event is :fielders_choice and now.bases.size() == 0 => true
    :passes_runner if @is_tagged_beyond_a_runner(play) => true
    else => @moves_on(play).have_problem(now.bases, 3 - now.outs, problem)
  }
}

// ## The state that a possible play leaves

// Whether the play brings home all the runs that the game's limit has left for its half, or more.
spec fn State.reaches_limit(self, play: Play, runs_left: Int?) -> Bool {
  runs_left is some(left) and @moves_on(play).count_to(:home) >= left
}

// Everyone who reaches home scores, until the limit is reached.
pub spec fn State.runs_on(self, play: Play, runs_left: Int?) -> Int {
  reached_home = @moves_on(play).count_to(:home)
  if runs_left is some(left) and reached_home > left { left } else { reached_home }
}

pub spec fn State.after(self, teams: Teams, play: Play, runs_left: Int?) -> State {
  moves = @moves_on(play)
  var now = @found_by(play)
  now.bases = now.bases.after(play.batter, moves)
  now.outs += moves.outs()
  if moves.batter is not none {
    now = now.with_batter(next_batter(teams, play))
    now.last_batter = play.batter
  } else if play.event is :ball {
    now.balls += 1
  } else if play.event is :strike | :foul {
    now.strikes = min(now.strikes + 1, 2)
  }

  if play.event is :end_game { now.is_final = true }
  ends_half = play.event is :end_half or now.outs == 3 or @reaches_limit(play, runs_left)
  if ends_half { now.after_half() } else { now }
}

spec fn State.after_half(self) -> State {
  cleared = State { ..self, balls: 0, strikes: 0, bases: Bases {}, last_batter: none }
  if @half is :top { return State { ..cleared, half: :bottom, outs: 0 } }
  if @inning == last_inning { return State { ..cleared, is_final: true } }
  State { ..cleared, inning: @inning + 1, half: :top, outs: 0 }
}

// ## A list of plays

// The lineups and the state that some plays have led to, and the runs so far in that state's half.
pub spec data Standing { teams: Teams, run_limit: Int?, state: State, runs: Int }

spec fn Standing.runs_before(self, play: Play) -> Int {
  if @state.is_in_half_of(play) { @runs } else { 0 }
}

pub spec fn Standing.runs_left(self, play: Play) -> Int? {
  if @run_limit is some(limit) { limit - @runs_before(play) } else { none }
}

pub spec fn Standing.allows(self, play: Play) -> Bool {
  every problem: Problem { not @state.has_problem(@teams, play, problem) }
}

// Until the game has ended, a play that isn't possible still makes its substitution or ends the
// game. The rest of it is skipped.
pub spec fn Standing.after(self, play: Play) -> Standing {
  if @state.is_final { return self }
  var teams = @teams
  if play.event is :substitution(change) and change.slot <= lineup_size(teams, change.team) {
    match change.team {
      :away => teams.away.lineup[change.slot - 1] = change.player
      :home => teams.home.lineup[change.slot - 1] = change.player
    }
  }

  if not @allows(play) {
    return Standing { ..self, teams, state: State { ..@state, is_final: play.event is :end_game } }
  }

  state = @state.after(@teams, play, @runs_left(play))
  runs = @runs_before(play) + @state.runs_on(play, @runs_left(play))
  Standing { ..self, teams, state, runs: if state.is_in_half_of(play) { runs } else { 0 } }
}

pub spec fn standing_after(starters: Teams, run_limit: Int?, plays: [Play]) -> Standing {
  last = plays.last() else return Standing { teams: starters, run_limit, state: State {}, runs: 0 }
  standing_after(starters, run_limit, plays[..plays.size - 1]).after(last)
}
