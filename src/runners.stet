// The runners on base, and where one play takes them.
must only panic explicitly

import bytes { Bytes }
import json { Json }
import ./problem { Problem }
import ./teams { Slot }

// A runner is known by a slot in the batting order, so a pinch runner takes over with the slot.
pub data Bases { first: Slot? = none, second: Slot? = none, third: Slot? = none }

pub fn Bases.has(self, slot: Slot) -> Bool { @first == slot or @second == slot or @third == slot }

pub fn Bases.has_runner_before(self, base: Int) -> Bool {
  (@first is not none and base > 1)
    or (@second is not none and base > 2)
    or (@third is not none and base > 3)
}

// Where a runner is after a play. `forced_out` also covers a batter who doesn't reach first.
pub table Destination | base: Int? {
  first               | 1
  second              | 2
  third               | 3
  home                | 4
  out                 | none
  forced_out          | none
}

// Where the batter and the runner from each base went. One who isn't named stayed.
pub data Moves is Json, Bytes {
  batter: Destination? = none,
  first: Destination? = none,
  second: Destination? = none,
  third: Destination? = none,
}

pub data Advance { bases: Bases, runs: Size, outs: Size }

// One player's part in a play. The batter starts from base 0.
data Runner { slot: Slot, from: Int, to: Destination }

// Moves the runners exactly as `moves` says, or fails if that can't have happened. The bases are
// left empty if the play makes the last of the `outs_left`.
pub fn advance(bases: Bases, batter: Slot, moves: Moves, outs_left: Size) -> Advance {
  claim if succeeds { result.outs <= outs_left }

  // Nobody scores or is put out from an empty base, and until the half ends, nobody disappears.
  claim if succeeds { moves.are_from(bases) }
  claim if succeeds { result.runs == moves.count_to(:home) }
  claim if succeeds { result.outs == moves.outs() }

  claim if succeeds and result.outs < outs_left {
    result.bases.size() + result.runs + result.outs
      == bases.size() + one_if(moves.batter is not none)
  }

  claim every size: Int {
    if succeeds and batter <= size and bases.are_within(size) { result.bases.are_within(size) }
  }

  // The moves are refused just when something is wrong with them, and that is the reason given.
  claim if fails problem { moves.have_problem(bases, outs_left, problem) }
  claim every problem: Problem {
    if succeeds { not moves.have_problem(bases, outs_left, problem) }
  }

  // Each player ends up where the moves say, unless the half is over.
  claim if succeeds {
    result.bases == if result.outs < outs_left { bases.after(batter, moves) } else { Bases {} }
  }

  runners = list_runners(bases, batter, moves)
  runs = runners.count(runner => runner.to is :home)
  outs = runners.count(runner => runner.to is :out | :forced_out)
  if outs > outs_left { fail Problem.too_many_outs }
  if runners.any(runs_backward) { fail Problem.runs_backward }
  if runners.any(runner => runner.to is :forced_out and not is_forced(runner, runners)) {
    fail Problem.not_forced
  }

  prove not moves.have_problem(bases, outs_left, :not_forced)
  prove not moves.have_problem(bases, outs_left, :runs_backward)
  if outs == outs_left {
    if runners.any(runner => runner.to is :home and not is_ahead_of_a_tag(runner, runners)) {
      fail Problem.run_on_third_out
    }

    // It doesn't matter where the others were left, but none can have been passed for a run.
    if runners.any(runner => runner.to is :home and passes_another(runner, runners)) {
      fail Problem.passes_runner
    }

    return Advance { bases: Bases {}, runs, outs }
  }

  if runners.any(runner => passes_another(runner, runners)) { fail Problem.passes_runner }
  prove not moves.have_problem(bases, outs_left, :passes_runner)
  first = occupant(:first, runners)
  second = occupant(:second, runners)
  third = occupant(:third, runners)
  prove not moves.have_problem(bases, outs_left, :base_taken)
  prove runners.size == bases.size() + one_if(moves.batter is not none)
  proof everyone_ends_somewhere(runners)
  Advance { bases: Bases { first, second, third }, runs, outs }
}

fn list_runners(bases: Bases, batter: Slot, moves: Moves) -> List<Runner> {
  var runners = List<Runner>()
  if moves.batter is some(to) { runners.push(Runner { slot: batter, from: 0, to }) }
  add_runner(edit runners, bases.first, 1, moves.first, :first)
  add_runner(edit runners, bases.second, 2, moves.second, :second)
  add_runner(edit runners, bases.third, 3, moves.third, :third)
  runners
}

fn add_runner(
  edit runners: List<Runner>,
  on_base: Slot?,
  from: Int,
  move: Destination?,
  stay: Destination,
) {
  if on_base is some(slot) {
    runners.push(Runner { slot, from, to: move else stay })
  } else if move is not none {
    fail Problem.base_empty
  }
}

fn runs_backward(runner: Runner) -> Bool { runner.to.base is some(base) and base < runner.from }

// A runner has to run when the batter does, and every base between them was taken.
fn is_forced(runner: Runner, runners: [Runner]) -> Bool {
  runners.count(other => other.from < runner.from) == runner.from
}

// A run can beat the third out only if that's a tag of someone behind. Only the scorer knows if it
// did.
fn is_ahead_of_a_tag(runner: Runner, runners: [Runner]) -> Bool {
  runners.any(other => other.from < runner.from and other.to is :out)
}

fn passes_another(runner: Runner, runners: [Runner]) -> Bool {
  reached = runner.to.base else return false
  runners.any(other => other.from > runner.from and other.to.base is some(base) and base < reached)
}

fn occupant(base: Destination, runners: [Runner]) -> Slot? {
  claim if succeeds {
    one_if(result is not none) == runners.count(runner => runner.to == base)
  }

  if runners.count(runner => runner.to == base) > 1 { fail Problem.base_taken }
  runners.first_where(runner => runner.to == base)?.slot
}

// Adds the moves that the rules require when the batter is awarded first base.
pub fn Moves.with_forced_runners(self, bases: Bases) -> Moves {
  var moves = self
  if bases.first is none { return moves }
  moves.first = @first else :second
  if bases.second is none { return moves }
  moves.second = @second else :third
  if bases.third is none { return moves }
  moves.third = @third else :home
  moves
}

// Sends every runner home who isn't named, as a home run does.
pub fn Moves.with_everyone_scoring(self, bases: Bases) -> Moves {
  var moves = self
  if bases.first is not none { moves.first = @first else :home }
  if bases.second is not none { moves.second = @second else :home }
  if bases.third is not none { moves.third = @third else :home }
  moves
}

// Leaves out each runner who is named only as staying.
pub fn Moves.without_stays(self) -> Moves {
  var moves = self
  if @first == :first { moves.first = none }
  if @second == :second { moves.second = none }
  if @third == :third { moves.third = none }
  moves
}

// ## Terms for claims

spec fn one_if(condition: Bool) -> Int {
  if condition { 1 } else { 0 }
}

pub spec fn Bases.size(self) -> Int {
  one_if(@first is not none) + one_if(@second is not none) + one_if(@third is not none)
}

pub spec fn Bases.are_within(self, lineup_size: Int) -> Bool {
  (@first else 0) <= lineup_size
    and (@second else 0) <= lineup_size
    and (@third else 0) <= lineup_size
}

pub spec fn Moves.count_to(self, to: Destination) -> Int {
  one_if(@batter == to) + one_if(@first == to) + one_if(@second == to) + one_if(@third == to)
}

pub spec fn Moves.are_from(self, bases: Bases) -> Bool {
  (@first is none or bases.first is not none)
    and (@second is none or bases.second is not none)
    and (@third is none or bases.third is not none)
}

pub spec fn Moves.outs(self) -> Int { @count_to(:out) + @count_to(:forced_out) }

// The same moves, with each runner who stayed named too.
spec fn Moves.in_full(self, bases: Bases) -> Moves {
  Moves {
    batter: @batter,
    first: if bases.first is none { none } else { @first else :first },
    second: if bases.second is none { none } else { @second else :second },
    third: if bases.third is none { none } else { @third else :third },
  }
}

pub spec fn Bases.after(self, batter: Slot, moves: Moves) -> Bases {
  Bases {
    first: @who_reaches(:first, batter, moves.in_full(self)),
    second: @who_reaches(:second, batter, moves.in_full(self)),
    third: @who_reaches(:third, batter, moves.in_full(self)),
  }
}

spec fn Bases.who_reaches(self, base: Destination, batter: Slot, moves: Moves) -> Slot? {
  if moves.batter == base { return batter }
  if moves.first == base { return @first }
  if moves.second == base { return @second }
  if moves.third == base { @third } else { none }
}

// What each problem with a play's moves means.
pub spec fn Moves.have_problem(self, bases: Bases, outs_left: Int, problem: Problem) -> Bool {
  all = @in_full(bases)
  Moves { batter, first, second, third } = all
  ends_half = @outs() == outs_left
  match problem {
    :base_empty => not @are_from(bases)
    :too_many_outs => @outs() > outs_left
    :runs_backward => second == :first or third == :first or third == :second
    :not_forced => (first == :forced_out and batter is none)
      or (second == :forced_out and (batter is none or first is none))
      or (third == :forced_out and (batter is none or first is none or second is none))
    :run_on_third_out => ends_half
      and (batter == :home
        or (first == :home and batter != :out)
        or (second == :home and batter != :out and first != :out)
        or (third == :home and batter != :out and first != :out and second != :out))
    :passes_runner => passes(batter, first, ends_half)
      or passes(batter, second, ends_half)
      or passes(batter, third, ends_half)
      or passes(first, second, ends_half)
      or passes(first, third, ends_half)
      or passes(second, third, ends_half)
    :base_taken => not ends_half
      and (all.count_to(:first) > 1 or all.count_to(:second) > 1 or all.count_to(:third) > 1)
    else => false
  }
}

// When a play ends the half, it only matters who was passed for a run.
spec fn passes(behind: Destination?, ahead: Destination?, ends_half: Bool) -> Bool {
  match behind {
    some(:home) => ahead is some(:first | :second | :third)
    some(:third) => not ends_half and ahead is some(:first | :second)
    some(:second) => not ends_half and ahead is some(:first)
    else => false
  }
}

proof fn everyone_ends_somewhere(runners: [Runner]) {
  claim runners.size
    == runners.count(runner => runner.to == :first)
      + runners.count(runner => runner.to == :second)
      + runners.count(runner => runner.to == :third)
      + runners.count(runner => runner.to is :home)
      + runners.count(runner => runner.to is :out | :forced_out)
}
