// The runners on base, and where one play takes them.
must only panic explicitly

import bytes { Bytes }
import json { Json }
import ./problem { Problem }
import ./teams { Slot }

// A runner is known by a slot in the batting order, so a pinch runner takes over with the slot.
pub data Bases { first: Slot? = none, second: Slot? = none, third: Slot? = none }

// Where a runner is after a play. `forced_out` also covers a batter who doesn't reach first.
pub table Destination | base: Int? {
  first               | 1
  second              | 2
  third               | 3
  home                | 4
  out                 | none
  forced_out          | none
}

// Where the batter and the runner from each base went. One who isn't named stayed.
pub data Moves is Json, Bytes {
  batter: Destination? = none,
  first: Destination? = none,
  second: Destination? = none,
  third: Destination? = none,
}

pub data Advance { bases: Bases, runs: Size, outs: Size }

// One player's part in a play. The batter starts from base 0.
data Runner { slot: Slot, from: Int, to: Destination }

// Moves the runners exactly as `moves` says, or fails if that can't have happened. The bases are
// left empty if the play makes the last of the `outs_left`.
pub fn advance(bases: Bases, batter: Slot, moves: Moves, outs_left: Size) -> Advance {
  claim if succeeds { result.outs <= outs_left }

  // Nobody scores or is put out from an empty base, and until the half ends, nobody disappears.
  claim if succeeds { moves.are_from(bases) }
  claim if succeeds { result.runs == moves.count_to(:home) }
  claim if succeeds {
    result.outs == moves.count_to(:out) + moves.count_to(:forced_out)
  }

  claim if succeeds and result.outs < outs_left {
    result.bases.size() + result.runs + result.outs
      == bases.size() + one_if(moves.batter is not none)
  }

  claim every size: Int {
    if succeeds and batter <= size and bases.are_within(size) { result.bases.are_within(size) }
  }

  runners = list_runners(bases, batter, moves)
  runs = runners.count(runner => runner.to is :home)
  outs = runners.count(runner => runner.to is :out | :forced_out)
  if outs > outs_left { fail Problem.too_many_outs }
  if runners.any(runs_backward) { fail Problem.runs_backward }
  if runners.any(runner => runner.to is :forced_out and not is_forced(runner, runners)) {
    fail Problem.not_forced
  }

  if outs == outs_left {
    if runners.any(runner => runner.to is :home and not is_ahead_of_a_tag(runner, runners)) {
      fail Problem.run_on_third_out
    }

    // It doesn't matter where the others were left, but none can have been passed for a run.
    if runners.any(runner => runner.to is :home and passes_another(runner, runners)) {
      fail Problem.passes_runner
    }

    return Advance { bases: Bases {}, runs, outs }
  }

  if runners.any(runner => passes_another(runner, runners)) { fail Problem.passes_runner }
  first = occupant(:first, runners)
  second = occupant(:second, runners)
  third = occupant(:third, runners)
  prove runners.size == bases.size() + one_if(moves.batter is not none)
  proof everyone_ends_somewhere(runners)
  Advance { bases: Bases { first, second, third }, runs, outs }
}

fn list_runners(bases: Bases, batter: Slot, moves: Moves) -> List<Runner> {
  var runners = List<Runner>()
  if moves.batter is some(to) { runners.push(Runner { slot: batter, from: 0, to }) }
  add_runner(edit runners, bases.first, 1, moves.first, :first)
  add_runner(edit runners, bases.second, 2, moves.second, :second)
  add_runner(edit runners, bases.third, 3, moves.third, :third)
  runners
}

fn add_runner(
  edit runners: List<Runner>,
  on_base: Slot?,
  from: Int,
  move: Destination?,
  stay: Destination,
) {
  if on_base is some(slot) {
    runners.push(Runner { slot, from, to: move else stay })
  } else if move is not none {
    fail Problem.base_empty
  }
}

fn runs_backward(runner: Runner) -> Bool { runner.to.base is some(base) and base < runner.from }

// A runner has to run when the batter does, and every base between them was taken.
fn is_forced(runner: Runner, runners: [Runner]) -> Bool {
  runners.count(other => other.from < runner.from) == runner.from
}

// A run can beat the third out only if that's a tag of someone behind. Only the scorer knows if it
// did.
fn is_ahead_of_a_tag(runner: Runner, runners: [Runner]) -> Bool {
  runners.any(other => other.from < runner.from and other.to is :out)
}

fn passes_another(runner: Runner, runners: [Runner]) -> Bool {
  reached = runner.to.base else return false
  runners.any(other => other.from > runner.from and other.to.base is some(base) and base < reached)
}

fn occupant(base: Destination, runners: [Runner]) -> Slot? {
  claim if succeeds {
    one_if(result is not none) == runners.count(runner => runner.to == base)
  }

  if runners.count(runner => runner.to == base) > 1 { fail Problem.base_taken }
  runners.first_where(runner => runner.to == base)?.slot
}

// Adds the moves that the rules require when the batter is awarded first base.
pub fn Moves.with_forced_runners(self, bases: Bases) -> Moves {
  var moves = self
  if bases.first is none { return moves }
  moves.first = @first else :second
  if bases.second is none { return moves }
  moves.second = @second else :third
  if bases.third is none { return moves }
  moves.third = @third else :home
  moves
}

// Sends every runner home who isn't named, as a home run does.
pub fn Moves.with_everyone_scoring(self, bases: Bases) -> Moves {
  var moves = self
  if bases.first is not none { moves.first = @first else :home }
  if bases.second is not none { moves.second = @second else :home }
  if bases.third is not none { moves.third = @third else :home }
  moves
}

// ## Terms for claims

spec fn one_if(condition: Bool) -> Int {
  if condition { 1 } else { 0 }
}

pub spec fn Bases.size(self) -> Int {
  one_if(@first is not none) + one_if(@second is not none) + one_if(@third is not none)
}

pub spec fn Bases.are_within(self, lineup_size: Int) -> Bool {
  (@first else 0) <= lineup_size
    and (@second else 0) <= lineup_size
    and (@third else 0) <= lineup_size
}

spec fn Moves.count_to(self, to: Destination) -> Int {
  one_if(@batter == to) + one_if(@first == to) + one_if(@second == to) + one_if(@third == to)
}

pub spec fn Moves.are_from(self, bases: Bases) -> Bool {
  (@first is none or bases.first is not none)
    and (@second is none or bases.second is not none)
    and (@third is none or bases.third is not none)
}

proof fn everyone_ends_somewhere(runners: [Runner]) {
  claim runners.size
    == runners.count(runner => runner.to == :first)
      + runners.count(runner => runner.to == :second)
      + runners.count(runner => runner.to == :third)
      + runners.count(runner => runner.to is :home)
      + runners.count(runner => runner.to is :out | :forced_out)
}
