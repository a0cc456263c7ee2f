import ./runners { Moves }
import ./samples { bottom, owls_and_foxes, top }

fn game_of(plays: [Play]) -> Game {
  var game = Game(owls_and_foxes())
  for play in plays { _ = game.submit(game.version(), :append(play)) }
  game
}

test "a new play that doesn't fit is refused, and changes nothing" {
  before = game_of([top(1, 1, :single)])
  var game = copy before
  expect game.submit(1, :append(top(1, 2, :advance, Moves { third: :home }))) fails Rejection {
    reason: :impossible,
    problem: :base_empty,
    ..,
  }

  expect game.submit(1, :append(bottom(1, 1, :ball))) fails Rejection {
    reason: :impossible,
    problem: :half_unfinished,
    ..,
  }

  expect game == before
}

test "a play for any version but the current one is refused" {
  var game = game_of([top(1, 1, :ball)])
  expect game.submit(each(0, 2), :append(top(1, 1, :strike))) fails Rejection { reason: :stale, .. }
}

test "a game takes only so many changes" {
  foul = top(1, 1, :foul)
  changes = List.filled(max_changes - 1, Change.append(foul))
  var game = restore(SavedGame { starters: owls_and_foxes(), plays: [], changes })
  expect game.submit(max_changes - 1, :append(foul)) succeeds
  expect game.submit(max_changes, :append(foul)) fails Rejection { reason: :too_many_changes, .. }
}
