import random
import ./plays { Event }
import ./problem { Problem }
import ./runners { Bases, Moves }
import ./samples { append, bottom, owls_and_foxes, top }
import ./teams { Side }

fn game_of(plays: [Play], run_limit: RunLimit? = none) -> Game {
  var game = Game(owls_and_foxes(), run_limit)
  for play in plays { _ = game.submit(game.version(), :append(play)) }
  game
}

fn Game.flags(self) -> List<Problem?> { @sheet.entries.map(entry => entry.flag) }

// Ann doubles and goes to third on Bo's single. Then she scores on Cy's, and Di is out.
fn rally() -> Game {
  game_of([
    top(1, 1, :double),
    top(1, 2, :single, Moves { second: :third }),
    top(1, 3, :single, Moves { first: :second, third: :home }),
    top(1, 4, :out),
  ])
}

test "a single that becomes a fielder's choice flags the run that depended on it" {
  var game = rally()
  _ = game.submit(4, :correct(2, top(1, 2, :fielders_choice, Moves { second: :out })))
  expect game.flags() == [none, none, :base_empty, :turn_missing]
  expect game.sheet.score().away == 0 and game.sheet.situation.outs == 2

  _ = game.submit(5, :correct(3, top(1, 3, :single, Moves { first: :second })))
  expect game.flags() == [none, none, none, none]
  expect game.sheet.situation.bases == Bases { first: 3, second: 2 }
}

test "a run is flagged when a correction makes the runner ahead of it the third out" {
  // With one out, Cy is thrown out at home on Ann's single, and Di scores behind him.
  var game = game_of([
    top(1, 1, :out),
    top(1, 2, :home_run),
    top(1, 3, :triple),
    top(1, 4, :double),
    top(1, 1, :single, Moves { second: :home, third: :out }),
  ])
  expect game.sheet.score().away == 2

  _ = game.submit(5, :correct(2, top(1, 2, :out)))
  expect game.sheet.score().away == 0
  expect game.flags() == [none, none, none, none, :run_on_third_out]
}

test "a run on a hit batter is flagged when a correction means that it wasn't forced in" {
  var game = game_of([
    top(1, 1, :triple),
    top(1, 2, :walk),
    top(1, 3, :walk),
    top(1, 4, :hit_by_pitch, Moves { third: :home }),
  ])
  expect game.sheet.score().away == 1

  _ = game.submit(4, :correct(3, top(1, 3, :out)))
  expect game.sheet.score().away == 0
  expect game.flags() == [none, none, none, :dead_ball]
}

test "a batter who's out stretching a hit is flagged when a correction puts a runner in the way" {
  var game =
    game_of([top(1, 1, :out), top(1, 2, each(Event.double, :triple), Moves { batter: :out })])
  _ = game.submit(2, :correct(1, top(1, 1, :single)))
  expect game.flags() == [none, :passes_runner]
}

test "taking a correction back restores the plays that it flagged" {
  var game = rally()
  _ = game.submit(4, :correct(1, top(1, 1, :out)))
  _ = game.submit(5, :correct(1, top(1, 1, :double)))
  expect game.sheet == rally().sheet
}

test "a missed play can be inserted, and an extra one removed" {
  var game = game_of([top(1, 1, :single), top(1, 2, :home_run)])
  _ = game.submit(2, :insert(2, top(1, 2, :advance, Moves { first: :out })))
  expect game.sheet.score().away == 1 and game.sheet.situation.outs == 1

  _ = game.submit(3, :remove(2))
  expect game.sheet.score().away == 2 and game.sheet.situation.outs == 0
}

test "a correction has to name a play, and to fit there" {
  var game = rally()
  ball = top(1, 1, :ball)
  expect game.submit(
    4,
    each(Change.correct(5, ball), :insert(6, ball), :remove(5)),
  ) fails Rejection { reason: :no_such_play, .. }
  expect game.submit(4, each(Change.correct(2, ball), :insert(2, ball))) fails Rejection {
    reason: :impossible,
    problem: :turn_over,
    ..,
  }

  expect game == rally()
}

test "a new play that doesn't fit is refused, and changes nothing" {
  before = game_of([top(1, 1, :single)])
  var game = copy before
  expect game.submit(1, :append(top(1, 2, :advance, Moves { third: :home }))) fails Rejection {
    reason: :impossible,
    problem: :base_empty,
    ..,
  }

  expect game.submit(1, :append(bottom(1, 1, :ball))) fails Rejection {
    reason: :impossible,
    problem: :half_unfinished,
    ..,
  }

  expect game == before
}

test "a play for any version but the current one is refused" {
  var game = game_of([top(1, 1, :ball)])
  expect game.submit(each(0, 2), :append(top(1, 1, :strike))) fails Rejection { reason: :stale, .. }
}

test "a change that's sent again counts once, even after later changes" {
  var game = rally()
  expect game.submit(4, :remove(4)) == :recorded
  expect game.submit(5, :remove(3)) == :recorded
  before = copy game
  expect game.submit(4, :remove(4)) == :repeat
  expect game.submit(0, :append(top(1, 1, :double))) == :repeat
  expect game == before
}

test "a saved game is replayed by today's rules, and keeps a play that they would refuse" {
  plays = [top(1, 1, :fielders_choice), top(1, 2, :home_run)]
  changes = plays.map(play => Change.append(play))
  var game = restore(SavedGame { starters: owls_and_foxes(), plays, changes })
  expect game.flags() == [:base_empty, :turn_missing] and game.sheet.score().away == 1
  expect game.submit(0, changes[0]) == :repeat

  _ = game.submit(2, :correct(1, top(1, 1, :reached_on_error)))
  expect game.flags() == [none, none] and game.sheet.score().away == 2
}

test "a saved game that went on after a flagged ending is over, until that's removed" {
  plays = [top(1, 1, :end_half), top(1, 1, :end_game), bottom(1, 1, :home_run)]
  changes = plays.map(play => Change.append(play))
  var game = restore(SavedGame { starters: owls_and_foxes(), plays, changes })
  expect game.flags() == [none, :half_over, :game_over] and game.sheet.score().home == 0

  _ = game.submit(3, :remove(2))
  expect game.flags() == [none, none] and game.sheet.score().home == 1
}

test "a game takes only so many changes" {
  foul = top(1, 1, :foul)
  changes = List.filled(max_changes - 1, Change.append(foul))
  var game = restore(SavedGame { starters: owls_and_foxes(), plays: [], changes })
  expect game.submit(max_changes - 1, :append(foul)) succeeds
  expect game.submit(max_changes, :append(foul)) fails Rejection { reason: :too_many_changes, .. }
}

test "each edit of a revision counts toward that limit" {
  foul = top(1, 1, :foul)
  var game = Game(owls_and_foxes())
  for version in 0..49 {
    _ = game.submit(version, :revise(List.filled(100, append(foul))))
  }

  _ = game.submit(49, :append(foul))

  // The limit comes before a fault in an edit, and after the version.
  too_many = Change.revise(List.filled(100, append(top(1, 2, :foul))))
  expect game.submit(49, too_many) fails Rejection { reason: :stale, .. }
  expect game.submit(50, too_many) fails Rejection {
    reason: :too_many_changes,
    edit_number: none,
    ..,
  }

  last = Change.revise(List.filled(99, append(foul)))
  expect game.submit(50, last) == :recorded
  expect game.submit(51, :remove(1)) fails Rejection { reason: :too_many_changes, .. }
  expect game.submit(50, last) == :repeat
}

test "a full game with nothing to undo is refused for being full" {
  changes = List.filled(max_changes / 2, [Change.append(top(1, 1, :foul)), :undo])
  var game = restore(SavedGame {
    starters: owls_and_foxes(),
    plays: [],
    changes: changes.flat_map(pair => pair),
  })

  expect game.submit(max_changes, :undo) fails Rejection { reason: :too_many_changes, .. }
}

test "an undo brings back a play that today's rules would refuse" {
  choice = top(1, 1, :fielders_choice)
  changes = [Change.append(choice), :remove(1)]
  var game = restore(SavedGame { starters: owls_and_foxes(), plays: [], changes })
  expect game.submit(2, :undo) == :recorded
  expect game.plays == [choice] and game.flags() == [:base_empty]
}

// ## Generated games

// Generated Moves are nearly all impossible, so these are some that often aren't.
table Running | moves: Moves {
  nobody      | Moves {}
  steal       | Moves { first: :second }
  caught      | Moves { first: :out }
  force       | Moves { first: :forced_out }
  from_second | Moves { second: :home }
  from_third  | Moves { third: :home }
}

table Kind | event: Event {
  ball     | :ball
  strike   | :strike
  single   | :single
  double   | :double
  walk     | :walk
  homer    | :home_run
  out      | :out
}

data Mistake { place: u8, fix: Fix }
type Fix = correct(Kind, Running) | insert(Kind, Running) | remove

fn Game.next_play(self, kind: Kind, running: Running) -> Play {
  now = @sheet.situation
  Play {
    inning: now.inning,
    half: now.half,
    batter: now.batter(),
    event: kind.event,
    runners: running.moves,
  }
}

fn Game.random_play(self, edit rng: random.Rng) -> Play {
  @next_play(Kind.all[rng.below(Kind.all.size)], Running.all[rng.below(Running.all.size)])
}

fn Mistake.change(self, plays: [Play]) -> Change {
  index = @place % plays.size
  match @fix {
    :correct(kind, running) =>
      :correct(index + 1, Play { ..plays[index], event: kind.event, runners: running.moves })
    :insert(kind, running) =>
      :insert(index + 1, Play { ..plays[index], event: kind.event, runners: running.moves })
    :remove => :remove(index + 1)
  }
}

test "a corrected game is the game that a scorer without mistakes would have entered" (
  seed: u32,
  mistakes: List<Mistake>,
) {
  run_limit = each<RunLimit?>(none, 2)
  var game = Game(owls_and_foxes(), run_limit), rng = random.new(seed)
  while game.plays.size < 40 {
    play = game.random_play(edit rng)
    _ = game.submit(game.version(), :append(play)) catch e { expect e.reason is :impossible }
  }

  for mistake in mistakes.first_items(20) {
    _ = game.submit(game.version(), mistake.change(game.plays)) catch e {
      expect e.reason is :impossible
    }

    // Up to the first flag, a scorer could have entered these plays one by one.
    clean = game.sheet.entries.find_where(entry => entry.flag is not none) else game.plays.size
    expect game_of(game.plays[..clean], run_limit).sheet.entries == game.sheet.entries[..clean]

    // The plays that were flagged as impossible might as well not be there.
    counted = game.sheet.entries.filter(entry => entry.flag?.is_gap() else true)
    without = replay(owls_and_foxes(), run_limit, counted.map(entry => entry.play))
    expect without.entries == counted and without.situation == game.sheet.situation
    expect without.line_score == game.sheet.line_score
  }
}

test "a limit does what a scorer would who counted the runs and entered end_half" (seed: u32) {
  limit = each(1, 2, 5)
  var limited = Game(owls_and_foxes(), limit), by_hand = Game(owls_and_foxes())
  var rng = random.new(seed)
  while limited.plays.size < 40 {
    play = limited.random_play(edit rng)
    _ = by_hand.submit(by_hand.version(), :append(play)) catch why {
      expect limited.submit(limited.version(), :append(play)) fails Rejection { problem, .. }
        and problem == why.problem
      continue
    }

    expect limited.submit(limited.version(), :append(play)) == :recorded
    now = by_hand.sheet.situation
    runs = by_hand.sheet.line_score.of(now.half.batting).get(now.inning - 1) else 0
    if runs >= limit {
      ending = Play { inning: now.inning, half: now.half, batter: now.batter(), event: :end_half }
      _ = by_hand.submit(by_hand.version(), :append(ending))
    }

    expect limited.sheet.situation == by_hand.sheet.situation
    for side in Side.all {
      expect limited.sheet.line_score.of(side)
        == by_hand.sheet.line_score.of(side).map(scored => min(scored, limit))
    }
  }
}

type Step = alone(Mistake) | together(Mistake, Mistake, Mistake) | undo

test "undos go back through the games that came before" (steps: List<Step>) {
  var game = Game(owls_and_foxes(), each<RunLimit?>(none, 2)), earlier = List<Game>()
  for play in rally().plays {
    earlier.push(game)
    _ = game.submit(game.version(), :append(play))
  }

  for step in steps.first_items(30) {
    before = copy game
    change: Change = match step {
      :undo => :undo
      _ if game.plays.is_empty() => :append(top(1, 1, :single))
      :alone(mistake) => mistake.change(game.plays)
      :together(a, b, c) => :revise([a, b, c].flat_map(each => each.change(game.plays).edits()))
    }

    _ = game.submit(game.version(), change) catch e {
      expect game == before
      if change is :undo {
        expect e.reason is :nothing_to_undo and earlier.is_empty()
      } else {
        expect e.reason is :impossible | :edits_clash
      }

      continue
    }

    if change is :undo {
      expect earlier.pop() is some(then) and game.plays == then.plays and game.sheet == then.sheet
    } else {
      earlier.push(before)
    }
  }
}
