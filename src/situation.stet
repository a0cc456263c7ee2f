// Where a game stands between two plays, and the rules of baseball that take it to the next.
must only panic explicitly

import json { Json }
import ./plays { Event, Half, Inning, Play, half_number, last_inning }
import ./problem { Problem }
import ./rulebook { State }
import ./runners { Bases, Destination, Moves }
import ./teams { PerSide, Side, Slot, Team, Teams, player_in }

pub data Count is Json { balls: Int, strikes: Int } where 0 <= balls <= 3 and 0 <= strikes <= 2

const no_count = Count { balls: 0, strikes: 0 }

pub type Outs = Int where 0 <= it <= 3

// The most runs that a team may score in a half-inning.
pub type RunLimit = Int where 1 <= it <= 99

pub type Situation {
  pub readonly inning: Inning = 1,
  pub readonly half: Half = :top,
  pub readonly outs: Outs = 0,
  pub readonly count: Count = no_count,
  pub readonly bases: Bases = Bases {},
  pub readonly is_final: Bool = false,
  pub readonly last_batter: Slot? = none,  // the last to finish a turn in this half
  due_up: PerSide<Slot> = PerSide<Slot> { away: 1, home: 1 },
}

pub fn Situation.new() -> Situation { Situation {} }

pub fn Situation.batter(self) -> Slot { @due_up.of(@half.batting) }

pub fn Situation.end_game(edit self) { @is_final = true }

// A finished game, as it's shown in a half that it has since left.
pub fn Situation.ended_in(self, inning: Inning, half: Half, outs: Outs) -> Situation {
  Situation { inning, half, outs, is_final: true, due_up: @due_up }
}

// What a possible play leads to, and the runs and outs that it's credited with.
pub data Outcome { next: Situation, runs: Size, outs: Size, gap: Problem? }

// Fails if the play isn't possible in this situation. `runs_left` is how many more runs the game's
// limit allows in the play's half-inning, if it has a limit. A substitution or an ending is only
// judged here. The scoresheet makes it, since it takes effect even if this fails.
pub fn Situation.after(self, teams: Teams, play: Play, runs_left: Size? = none) -> Outcome {
  // By the rulebook, a play is refused just for a problem that it has, and otherwise does this.
  claim if fails problem { @state().has_problem(teams, play, problem) }
  claim if succeeds {
    every problem: Problem { not @state().has_problem(teams, play, problem) }
  }

  claim if succeeds { result.is_credited_by_rulebook(@state(), play, runs_left) }
  claim if succeeds {
    result.state_once_made(play) == @state().after(teams, play, runs_left)
  }

  // Whatever the rulebook says, a scorer is never stuck, and a runner never bats out of turn.
  claim if @fits(teams) and @is_always_possible(play) { succeeds }
  claim if @fits(teams) and @puts_runner_at_bat(play) { fails :turn_over | :game_over }
  claim if fails problem and @is_due_up(play) { problem is not :turn_over }

  // Whatever the rulebook says, these hold of any play that counts.
  claim if succeeds { result.stops_at_three_outs(self, play) }
  claim if succeeds { result.needs_no_missing_runner(@bases_for(play), play) }
  claim if succeeds { result.scores_only_what_is_due(self, play, runs_left) }
  claim if succeeds {
    result.respects_dead_ball(@bases_for(play), play.event, runs_left)
  }

  claim if succeeds { result.leaves_nobody_behind(play.event) }
  claim if succeeds { result.keeps_fielders_place(self, play.half) }
  claim if succeeds and @fits(teams) { result.next.fits(teams) }

  if @is_final { fail Problem.game_over }

  var next = self
  half_gap = next.go_to_half(play.inning, play.half)
  turn_gap = next.go_to_batter(teams.of(play.half.batting), play.batter)
  if play.event is :fielders_choice and next.bases == Bases {} { fail Problem.base_empty }

  moves = all_moves(next, play)
  advance = runners.advance(next.bases, play.batter, moves, 3 - next.outs)

  // A batter who's tagged out had still reached the base that the hit earned.
  if batter_result(play.event, next.count)?.base is some(earned)
      and advance.bases.has_runner_before(earned) {
    fail Problem.passes_runner
  }

  next.bases = advance.bases
  next.outs += advance.outs
  if moves.batter is none {
    next.count = next.count.after(play.event)
  } else {
    next.count = no_count
    next.last_batter = play.batter
    next.due_up.of(play.half.batting) = teams.of(play.half.batting).slot_after(play.batter)
  }

  if play.event is :substitution(change) and player_in(teams, change.team, change.slot) is none {
    fail Problem.no_such_slot
  }

  // The limit comes in only now, so it has no say in whether the play is possible.
  runs = min(advance.runs, runs_left else advance.runs)
  if play.event is :end_half or next.outs == 3 or runs == runs_left { next.change_sides() }
  Outcome { next, runs, outs: advance.outs, gap: half_gap else turn_gap }
}

// A later half-inning starts the same way however this one ended. So going on to it guesses at
// nothing, and keeps one missing out from wiping the rest of the game off the scoreboard.
fn Situation.go_to_half(edit self, inning: Inning, half: Half) -> Problem? {
  halves_ahead = half_number(inning, half) - half_number(@inning, @half)
  if halves_ahead < 0 { fail Problem.half_over }
  if halves_ahead == 0 { return none }
  self = Situation { inning, half, due_up: @due_up }
  :half_unfinished
}

// The order goes round, so any slot is still to come except one that has just batted in this half,
// or is on base.
fn Situation.go_to_batter(edit self, team: Team, batter: Slot) -> Problem? {
  if batter > team.lineup.size { fail Problem.no_such_slot }
  if batter == @batter() { return none }
  if @last_batter == batter and team.slot_after(batter) == @batter() { fail Problem.turn_over }
  if @bases.has(batter) { fail Problem.turn_over }
  @due_up.of(@half.batting) = batter
  @count = no_count
  :turn_missing
}

// A batter whose turn was cut short leads off that team's next half.
fn Situation.change_sides(edit self) {
  @count = no_count
  @bases = Bases {}
  @last_batter = none
  if @half is :bottom and @inning == last_inning {
    @is_final = true
    return
  }

  if @half is :bottom { @inning += 1 }
  @half = if @half is :top { :bottom } else { :top }
  @outs = 0
}

// The count after an event that doesn't end the batter's turn.
fn Count.after(self, event: Event) -> Count {
  match event {
    :ball if @balls < 3 => Count { ..self, balls: @balls + 1 }
    :strike | :foul if @strikes < 2 => Count { ..self, strikes: @strikes + 1 }
    else => self
  }
}

// Where an event puts the batter, or none if the batter's turn goes on.
fn batter_result(event: Event, count: Count) -> Destination? {
  match event {
    :ball => if count.balls == 3 { :first } else { none }
    :strike => if count.strikes == 2 { :forced_out } else { none }
    :single | :walk | :hit_by_pitch | :reached_on_error | :fielders_choice => :first
    :double => :second
    :triple => :third
    :home_run => :home
    :out => :forced_out
    :foul | :advance | :substitution(_) | :end_half | :end_game => none
  }
}

// The moves that the scorer gave, and those that the rules require. No other runner moves.
fn all_moves(now: Situation, play: Play) -> Moves {
  earned = batter_result(play.event, now.count)
  if play.runners.batter is some(to) and not can_batter_go(now, play.event, earned, to) {
    fail Problem.batter_cannot_run
  }

  named = Moves { ..play.runners, batter: play.runners.batter else earned }
  moves = match play.event {
    :ball | :walk | :hit_by_pitch if earned is not none => named.with_forced_runners(now.bases)
    :home_run => named.with_everyone_scoring(now.bases)
    else => named
  }

  // On a dead ball, everyone goes just where the rules send them.
  awarded = match play.event {
    :hit_by_pitch => Moves { batter: earned }.with_forced_runners(now.bases)
    :foul | :substitution(_) | :end_half | :end_game => Moves {}
    else => return moves
  }

  if moves.without_stays() != awarded { fail Problem.dead_ball }
  moves
}

// A batter who earns a base may run on, or be tagged out trying. One who strikes out may run if the
// catcher drops the ball, when first base is open or there are two outs.
fn can_batter_go(now: Situation, event: Event, earned: Destination?, to: Destination) -> Bool {
  result = earned else return false
  if to == result { return true }
  earned_base =
    result.base else return event is :strike and (now.bases.first is none or now.outs == 2)
  to is :out or (to.base is some(base) and base > earned_base)
}

// ## Terms for claims

// Whether every slot that this names is in its team's lineup.
pub spec fn Situation.fits(self, teams: Teams) -> Bool {
  @due_up.away <= teams.away.lineup.size
    and @due_up.home <= teams.home.lineup.size
    and @bases.are_within(teams.of(@half.batting).lineup.size)
}

// This situation in the rulebook's terms.
pub spec fn Situation.state(self) -> State {
  State {
    inning: @inning,
    half: @half,
    outs: @outs,
    balls: @count.balls,
    strikes: @count.strikes,
    bases: @bases,
    away_batter: @due_up.away,
    home_batter: @due_up.home,
    last_batter: @last_batter,
    is_final: @is_final,
  }
}

// Its runs are the players who reached home, up to the limit, and its outs are those put out.
spec fn Outcome.is_credited_by_rulebook(self, before: State, play: Play, runs_left: Size?) -> Bool {
  @runs == before.runs_on(play, runs_left)
    and @outs == before.moves_on(play).outs()
    and @gap == before.gap_before(play)
}

// The state that follows, once the scoresheet has made any ending.
spec fn Outcome.state_once_made(self, play: Play) -> State {
  State { ..@next.state(), is_final: @next.is_final or play.event is :end_game }
}

// ## Terms that don't rest on the rulebook

spec fn Situation.is_in_half_of(self, play: Play) -> Bool {
  half_number(play.inning, play.half) == half_number(@inning, @half)
}

spec fn Situation.bases_for(self, play: Play) -> Bases {
  if @is_in_half_of(play) { @bases } else { Bases {} }
}

spec fn Situation.is_due_up(self, play: Play) -> Bool {
  play.batter == @due_up.of(play.half.batting)
}

// Whether it's for the batter who's up, and names no runners.
spec fn Situation.is_plain(self, play: Play) -> Bool {
  @is_in_half_of(play) and play.batter == @batter() and play.runners == Moves {}
}

// The next pitch can always be entered.
spec fn Situation.is_always_possible(self, play: Play) -> Bool {
  @is_plain(play)
    and not @is_final
    and @outs < 3
    and play.event is :ball | :strike | :foul | :walk | :home_run | :out | :end_game
}

// A runner who's due up, as in a short lineup, may still bat.
spec fn Situation.puts_runner_at_bat(self, play: Play) -> Bool {
  Bases { first, second, third } = @bases_for(play)
  [first, second, third].has(play.batter) and not @is_due_up(play)
}

// The game never goes back to an earlier half, a half's outs add up to three at most, and no team
// bats on with three.
spec fn Outcome.stops_at_three_outs(self, before: Situation, play: Play) -> Bool {
  played_in = half_number(play.inning, play.half)
  left_in = half_number(@next.inning, @next.half)
  total = @outs + if before.is_in_half_of(play) { before.outs } else { 0 }
  half_number(before.inning, before.half) <= played_in
    and total <= 3
    and (@next.outs < 3 or @next.is_final)
    and if left_in == played_in {
      @next.outs == total
    } else {
      left_in == played_in + 1 and @next.outs == 0
    }
}

// Every run and every out is the batter, or a runner who was on base. A fielder's choice has a
// runner to play on.
spec fn Outcome.needs_no_missing_runner(self, bases: Bases, play: Play) -> Bool {
  play.runners.are_from(bases)
    and @runs + @outs <= bases.size() + 1
    and (play.event is not :fielders_choice or bases.size() > 0)
}

// The only runs that the scorer needn't name are a home run's, and one that's forced in.
spec fn Outcome.scores_only_what_is_due(
  self,
  before: Situation,
  play: Play,
  runs_left: Size?,
) -> Bool {
  due = match play.event {
    :home_run => before.bases.size() + 1
    :walk | :hit_by_pitch if before.bases.size() == 3 => 1
    :ball if before.count.balls == 3 and before.bases.size() == 3 => 1
    else => 0
  }

  not before.is_plain(play) or @runs == min(due, runs_left else due)
}

// Whatever the scorer names, a dead ball puts nobody out, and scores only a run that's forced in.
spec fn Outcome.respects_dead_ball(self, bases: Bases, event: Event, runs_left: Size?) -> Bool {
  if event is not :foul | :hit_by_pitch | :substitution(_) | :end_half | :end_game { return true }
  forced_in = if event is :hit_by_pitch and bases.size() == 3 { 1 } else { 0 }
  @outs == 0 and @runs == min(forced_in, runs_left else forced_in)
}

// Whatever becomes of the batter, a hit leaves nobody on a base that it went beyond.
spec fn Outcome.leaves_nobody_behind(self, event: Event) -> Bool {
  match event {
    :double => @next.bases.first is none
    :triple => @next.bases.first is none and @next.bases.second is none
    :home_run => @next.bases == Bases {}
    else => true
  }
}

// No team loses its place in the order while it's in the field.
spec fn Outcome.keeps_fielders_place(self, before: Situation, half: Half) -> Bool {
  fielding = if half is :top { Side.home } else { Side.away }
  @next.due_up.of(fielding) == before.due_up.of(fielding)
}
