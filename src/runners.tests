const corners = Bases { first: 2, third: 1 }
const loaded = Bases { first: 3, second: 2, third: 1 }

test "runners go where they're sent, and the others stay" {
  expect advance(corners, 3, Moves { batter: :first, first: :third, third: :home }, 3)
    == Advance { bases: Bases { first: 3, third: 2 }, runs: 1, outs: 0 }
  expect advance(corners, 3, Moves { first: :out }, 3)
    == Advance { bases: Bases { third: 1 }, runs: 0, outs: 1 }
}

test "moves that can't have happened are refused" {
  expect advance(corners, 3, Moves { second: :home }, 3) fails :base_empty
  expect advance(corners, 3, Moves { batter: :first }, 3) fails :base_taken
  expect advance(corners, 3, Moves { batter: :second }, 3) fails :passes_runner
  expect advance(corners, 3, Moves { first: :home }, 3) fails :passes_runner
  expect advance(corners, 3, Moves { third: :second }, 3) fails :runs_backward
  expect advance(corners, 3, Moves { first: :forced_out }, 3) fails :not_forced
  expect advance(corners, 3, Moves { batter: :out, third: :forced_out }, 3) fails :not_forced
  expect advance(corners, 3, Moves { first: :out, third: :out }, 1) fails :too_many_outs
}

test "a run counts with the third out only if that could have been a tag" {
  double_play = Moves { batter: :forced_out, first: :forced_out, third: :home }
  expect advance(corners, 3, double_play, 3).runs == 1
  expect advance(corners, 3, double_play, 2) fails :run_on_third_out
  expect advance(corners, 3, Moves { ..double_play, first: :out }, 2)
    == Advance { bases: Bases {}, runs: 1, outs: 2 }
  expect advance(corners, 3, Moves { batter: :out, first: :home }, 1) fails :passes_runner
}

test "nobody scores behind the runner who makes the third out" {
  expect advance(corners, 3, Moves { first: :home, third: :out }, 2).runs == 1
  expect advance(corners, 3, Moves { first: :home, third: :out }, 1) fails :run_on_third_out

  // The runner from third gets home in time, but the batter can't have.
  home_run = Moves { batter: :home, first: :out, third: :home }
  expect advance(corners, 3, home_run, 1) fails :run_on_third_out
}

test "after the third out, the other runners needn't be placed" {
  expect advance(loaded, 4, Moves { batter: :first, third: :forced_out }, 1)
    == Advance { bases: Bases {}, runs: 0, outs: 1 }
}

test "a walk moves only the runners who are forced, and a home run moves them all" {
  expect Moves {}.with_forced_runners(corners) == Moves { first: :second }
  expect Moves {}.with_forced_runners(Bases { second: 1, third: 2 }) == Moves {}
  expect Moves { second: :home }.with_forced_runners(loaded)
    == Moves { first: :second, second: :home, third: :home }
  expect Moves {}.with_everyone_scoring(corners) == Moves { first: :home, third: :home }
}
