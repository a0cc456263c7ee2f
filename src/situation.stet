// Where a game stands between two plays, and the rules of baseball that take it to the next.
must only panic explicitly

import json { Json }
import ./plays { Event, Half, Inning, Play, half_number, last_inning }
import ./problem { Problem }
import ./rulebook { State }
import ./runners { Bases, Destination, Moves }
import ./teams { PerSide, Side, Slot, Team, Teams, player_in }

pub data Count is Json { balls: Int, strikes: Int } where 0 <= balls <= 3 and 0 <= strikes <= 2

const no_count = Count { balls: 0, strikes: 0 }

pub type Outs = Int where 0 <= it <= 3

// The most runs that a team may score in a half-inning.
pub type RunLimit = Int where 1 <= it <= 99

pub type Situation {
  pub readonly inning: Inning = 1,
  pub readonly half: Half = :top,
  pub readonly outs: Outs = 0,
  pub readonly count: Count = no_count,
  pub readonly bases: Bases = Bases {},
  pub readonly is_final: Bool = false,
  pub readonly last_batter: Slot? = none,  // the last to finish a turn in this half
  due_up: PerSide<Slot> = PerSide<Slot> { away: 1, home: 1 },
}

pub fn Situation.new() -> Situation { Situation {} }

pub fn Situation.batter(self) -> Slot { @due_up.of(@half.batting) }

pub fn Situation.end_game(edit self) { @is_final = true }

// A finished game, as it's shown in a half that it has since left.
pub fn Situation.ended_in(self, inning: Inning, half: Half, outs: Outs) -> Situation {
  Situation { inning, half, outs, is_final: true, due_up: @due_up }
}

// Whether every slot that this names is in its team's lineup.
pub spec fn Situation.fits(self, teams: Teams) -> Bool {
  @due_up.away <= teams.away.lineup.size
    and @due_up.home <= teams.home.lineup.size
    and @bases.are_within(teams.of(@half.batting).lineup.size)
}

// This situation in the rulebook's terms.
pub spec fn Situation.state(self) -> State {
  State {
    inning: @inning,
    half: @half,
    outs: @outs,
    balls: @count.balls,
    strikes: @count.strikes,
    bases: @bases,
    away_batter: @due_up.away,
    home_batter: @due_up.home,
    last_batter: @last_batter,
    is_final: @is_final,
  }
}

// What a possible play leads to, and the runs and outs that it's credited with.
pub data Outcome { next: Situation, runs: Size, outs: Size, gap: Problem? }

// Fails if the play isn't possible in this situation. `runs_left` is how many more runs the game's
// limit allows in the play's half-inning, if it has a limit. A substitution or an ending is only
// judged here. The scoresheet makes it, since it takes effect even if this fails.
pub fn Situation.after(self, teams: Teams, play: Play, runs_left: Size? = none) -> Outcome {
  spec now = half_number(@inning, @half)
  spec played_in = half_number(play.inning, play.half)
  spec outs_before = if played_in == now { @outs } else { 0 }
  spec bases_before = if played_in == now { @bases } else { Bases {} }

  // The game never goes back to an earlier half, and a half's outs add up to three at most.
  claim if succeeds { now <= played_in and outs_before + result.outs <= 3 }
  claim if succeeds {
    if half_number(result.next.inning, result.next.half) == played_in {
      result.next.outs == outs_before + result.outs
    } else {
      half_number(result.next.inning, result.next.half) == played_in + 1 and result.next.outs == 0
    }
  }

  // Every run and every out is the batter, or a runner who was on base.
  claim if succeeds { play.runners.are_from(bases_before) }
  claim if succeeds { result.runs + result.outs <= bases_before.size() + 1 }
  claim if succeeds and play.event is :substitution(_) | :end_game { result.runs == 0 }

  claim if succeeds and @fits(teams) { result.next.fits(teams) }

  // A play is refused just when the rulebook finds a problem with it, and that is the reason given.
  claim if fails problem { @state().has_problem(teams, play, problem) }
  claim every problem: Problem {
    if succeeds { not @state().has_problem(teams, play, problem) }
  }

  // Its runs are the players who reached home, up to the limit, and its outs are those put out.
  claim if succeeds { result.runs == @state().runs_on(play, runs_left) }
  claim if succeeds { result.outs == @state().moves_on(play).outs() }
  claim if succeeds { result.gap == @state().gap_before(play) }
  claim if succeeds {
    @state().after(teams, play, runs_left)
      == State { ..result.next.state(), is_final: result.next.is_final or play.event is :end_game }
  }

  // Whatever the rulebook says, a scorer is never stuck. The next pitch can always be entered.
  spec is_plain = played_in == now and play.batter == @batter() and play.runners == Moves {}
  claim if is_plain and @fits(teams) and not @is_final and @outs < 3 {
    succeeds or play.event is not :ball | :strike | :foul | :walk | :home_run | :out | :end_game
  }

  // No team bats on with three outs, and none loses its place in the order while it's in the field.
  claim if succeeds { result.next.outs < 3 or result.next.is_final }
  spec fielding = if play.half is :top { Side.home } else { Side.away }
  claim if succeeds { result.next.due_up.of(fielding) == @due_up.of(fielding) }

  // The only runs that the scorer needn't name are a home run's, and one that's forced in.
  spec unnamed_runs = match play.event {
    :home_run => @bases.size() + 1
    :walk | :hit_by_pitch if @bases.size() == 3 => 1
    :ball if @count.balls == 3 and @bases.size() == 3 => 1
    else => 0
  }

  claim if succeeds and is_plain {
    result.runs == min(unnamed_runs, runs_left else unnamed_runs)
  }

  // Whatever the scorer names, a dead ball puts nobody out, and scores only a run that's forced in.
  spec is_dead = play.event is :foul | :hit_by_pitch | :substitution(_) | :end_half | :end_game
  spec forced_in = if play.event is :hit_by_pitch and bases_before.size() == 3 { 1 } else { 0 }
  claim if succeeds and is_dead {
    result.outs == 0 and result.runs == min(forced_in, runs_left else forced_in)
  }

  // Whatever becomes of the batter, a hit leaves nobody on a base that it went beyond.
  claim if succeeds {
    match play.event {
      :double => result.next.bases.first is none
      :triple => result.next.bases.first is none and result.next.bases.second is none
      :home_run => result.next.bases == Bases {}
      else => true
    }
  }

  // A fielder's choice never counts with nobody on base to play on.
  claim if succeeds and play.event is :fielders_choice { bases_before.size() > 0 }

  // Whatever the rulebook says, a runner never bats out of turn. One who's due up may still bat.
  spec is_due_up = play.batter == @due_up.of(play.half.batting)
  spec is_running = [bases_before.first, bases_before.second, bases_before.third].has(play.batter)
  claim if is_running and not is_due_up and @fits(teams) {
    fails problem and problem is :turn_over | :game_over
  }

  claim if fails problem and is_due_up { problem is not :turn_over }

  if @is_final { fail Problem.game_over }

  var next = self
  half_gap = next.go_to_half(play.inning, play.half)
  turn_gap = next.go_to_batter(teams.of(play.half.batting), play.batter)
  if play.event is :fielders_choice and next.bases == Bases {} { fail Problem.base_empty }

  moves = all_moves(next, play)
  advance = runners.advance(next.bases, play.batter, moves, 3 - next.outs)

  // A batter who's tagged out had still reached the base that the hit earned.
  if batter_result(play.event, next.count)?.base is some(earned)
      and advance.bases.has_runner_before(earned) {
    fail Problem.passes_runner
  }

  next.bases = advance.bases
  next.outs += advance.outs
  if moves.batter is none {
    next.count = next.count.after(play.event)
  } else {
    next.count = no_count
    next.last_batter = play.batter
    next.due_up.of(play.half.batting) = teams.of(play.half.batting).slot_after(play.batter)
  }

  if play.event is :substitution(change) and player_in(teams, change.team, change.slot) is none {
    fail Problem.no_such_slot
  }

  // The limit comes in only now, so it has no say in whether the play is possible.
  runs = min(advance.runs, runs_left else advance.runs)
  if play.event is :end_half or next.outs == 3 or runs == runs_left { next.change_sides() }
  Outcome { next, runs, outs: advance.outs, gap: half_gap else turn_gap }
}

// A later half-inning starts the same way however this one ended. So going on to it guesses at
// nothing, and keeps one missing out from wiping the rest of the game off the scoreboard.
fn Situation.go_to_half(edit self, inning: Inning, half: Half) -> Problem? {
  halves_ahead = half_number(inning, half) - half_number(@inning, @half)
  if halves_ahead < 0 { fail Problem.half_over }
  if halves_ahead == 0 { return none }
  self = Situation { inning, half, due_up: @due_up }
  :half_unfinished
}

// The order goes round, so any slot is still to come except one that has just batted in this half,
// or is on base.
fn Situation.go_to_batter(edit self, team: Team, batter: Slot) -> Problem? {
  if batter > team.lineup.size { fail Problem.no_such_slot }
  if batter == @batter() { return none }
  if @last_batter == batter and team.slot_after(batter) == @batter() { fail Problem.turn_over }
  if @bases.has(batter) { fail Problem.turn_over }
  @due_up.of(@half.batting) = batter
  @count = no_count
  :turn_missing
}

// A batter whose turn was cut short leads off that team's next half.
fn Situation.change_sides(edit self) {
  @count = no_count
  @bases = Bases {}
  @last_batter = none
  if @half is :bottom and @inning == last_inning {
    @is_final = true
    return
  }

  if @half is :bottom { @inning += 1 }
  @half = if @half is :top { :bottom } else { :top }
  @outs = 0
}

// The count after an event that doesn't end the batter's turn.
fn Count.after(self, event: Event) -> Count {
  match event {
    :ball if @balls < 3 => Count { ..self, balls: @balls + 1 }
    :strike | :foul if @strikes < 2 => Count { ..self, strikes: @strikes + 1 }
    else => self
  }
}

// Where an event puts the batter, or none if the batter's turn goes on.
fn batter_result(event: Event, count: Count) -> Destination? {
  match event {
    :ball => if count.balls == 3 { :first } else { none }
    :strike => if count.strikes == 2 { :forced_out } else { none }
    :single | :walk | :hit_by_pitch | :reached_on_error | :fielders_choice => :first
    :double => :second
    :triple => :third
    :home_run => :home
    :out => :forced_out
    :foul | :advance | :substitution(_) | :end_half | :end_game => none
  }
}

// The moves that the scorer gave, and those that the rules require. No other runner moves.
fn all_moves(now: Situation, play: Play) -> Moves {
  earned = batter_result(play.event, now.count)
  if play.runners.batter is some(to) and not can_batter_go(now, play.event, earned, to) {
    fail Problem.batter_cannot_run
  }

  named = Moves { ..play.runners, batter: play.runners.batter else earned }
  moves = match play.event {
    :ball | :walk | :hit_by_pitch if earned is not none => named.with_forced_runners(now.bases)
    :home_run => named.with_everyone_scoring(now.bases)
    else => named
  }

  // On a dead ball, everyone goes just where the rules send them.
  awarded = match play.event {
    :hit_by_pitch => Moves { batter: earned }.with_forced_runners(now.bases)
    :foul | :substitution(_) | :end_half | :end_game => Moves {}
    else => return moves
  }

  if moves.without_stays() != awarded { fail Problem.dead_ball }
  moves
}

// A batter who earns a base may run on, or be tagged out trying. One who strikes out may run if the
// catcher drops the ball, when first base is open or there are two outs.
fn can_batter_go(now: Situation, event: Event, earned: Destination?, to: Destination) -> Bool {
  result = earned else return false
  if to == result { return true }
  earned_base =
    result.base else return event is :strike and (now.bases.first is none or now.outs == 2)
  to is :out or (to.base is some(base) and base > earned_base)
}
