import ./plays { Substitution }
import ./runners { Bases, Moves }
import ./samples { bottom, owls_and_foxes, top }
import ./situation { Count }

fn sheet_of(plays: [Play]) -> Scoresheet { replay(owls_and_foxes(), plays) }

fn Scoresheet.flags(self) -> List<Problem?> { @entries.map(entry => entry.flag) }

test "runs go in the line score of the team and the inning that scored them" {
  sheet = sheet_of([
    top(1, 1, :double),
    top(1, 2, :home_run),
    top(1, 3, :end_half),
    bottom(1, 1, :home_run),
    bottom(1, 2, :end_half),
    top(2, 3, :home_run),
    top(2, 4, :end_half),
    bottom(2, 2, :end_game),
  ])
  expect sheet.line_score == LineScore { away: [2, 1], home: [1] }
  expect sheet.score() == PerSide<Int> { away: 3, home: 1 }
  expect sheet.entries.map(entry => entry.runs) == [0, 2, 0, 1, 0, 1, 0, 0]
  expect sheet.situation.is_final
}

test "a substitute takes a slot in either lineup" {
  substitution = Substitution { team: :home, slot: 2, player: "Kit" }
  sheet = sheet_of([top(1, 1, :substitution(substitution))])
  expect sheet.teams.home.lineup == ["Wes", "Kit", "Yan", "Zoe"]
  expect sheet.teams.away == owls_and_foxes().away
}

test "a run from an empty base is flagged, and doesn't count" {
  sheet = sheet_of([top(1, 1, :single), top(1, 2, :advance, Moves { third: :home })])
  expect sheet.flags() == [none, :base_empty]
  expect sheet.score().away == 0 and sheet.situation.bases == Bases { first: 1 }
}

test "plays after the third out aren't given to the other team" {
  outs = [top(1, 1, :out), top(1, 2, :out), top(1, 3, :out)]
  sheet = sheet_of(outs + [top(1, 4, :home_run), top(1, 1, :out), bottom(1, 1, :single)])
  expect sheet.flags() == [none, none, none, :half_over, :half_over, none]
  expect sheet.line_score == LineScore { away: [0], home: [0] }
}

test "a half that lacks an out is flagged once, and later innings still count" {
  sheet = sheet_of([top(1, 1, :triple), bottom(2, 1, :home_run), bottom(2, 2, :out)])
  expect sheet.flags() == [none, :half_unfinished, none]
  expect sheet.line_score == LineScore { away: [0], home: [0, 1] }
  expect sheet.situation.outs == 1
}

test "both teams keep their places in the order after a half that never ended" {
  sheet = sheet_of([
    top(1, 1, :single),
    top(1, 2, :end_half),
    bottom(1, 1, :single),
    top(2, 2, :single),
    top(2, 3, :end_half),
  ])
  expect sheet.flags() == [none, none, none, :half_unfinished, none]
  expect sheet.situation.half is :bottom and sheet.situation.batter() == 2
}

test "a batter doesn't inherit the count of a turn that never ended" {
  two_strikes = [top(1, 1, :ball), top(1, 1, :strike), top(1, 1, :strike)]
  sheet = sheet_of(two_strikes + [top(1, 2, :strike)])
  expect sheet.flags() == [none, none, none, :turn_missing]
  expect sheet.situation.outs == 0 and sheet.situation.count == Count { balls: 0, strikes: 1 }
}

test "a hit stays with its batter when the turn before it never ended" {
  sheet = sheet_of([top(1, 1, :ball), top(1, 2, :strike), top(1, 2, :single)])
  expect sheet.flags() == [none, :turn_missing, none]
  expect sheet.situation.bases == Bases { first: 2 } and sheet.situation.batter() == 3
}

test "a batter has to be in the lineup" {
  expect sheet_of([top(1, 5, :ball)]).flags() == [:no_such_slot]
}

fn Situation.box(self) -> (Int, Half, Int, Int) { (@inning, @half, @outs, @batter()) }

test "a finished game goes back over every half that's missing, but not to a play that didn't count" {
  shown = sheet_of([
    top(1, 1, :out),
    top(1, 2, :double),
    top(1, 3, :ball),
    bottom(1, 1, :advance, Moves { first: :out }),
    bottom(3, 1, :end_game),
    bottom(3, 1, :out),
  ]).shown_situation()
  expect shown.is_final and shown.box() == (1, :top, 1, 3)
  expect shown.bases == Bases {} and shown.count == Count { balls: 0, strikes: 0 }
}

test "a finished game's batter follows the order, even where a gap has moved it on" {
  expect sheet_of([top(1, 1, :out), top(2, 4, :end_game)]).shown_situation().box()
    == (1, :top, 1, 4)
}

test "a game stays where it ended if nobody has batted, or it has run out of innings" {
  expect sheet_of([bottom(2, 1, :end_game)]).shown_situation().box() == (2, :bottom, 0, 1)
  last = sheet_of([bottom(99, 1, :out), bottom(99, 2, :end_half)]).shown_situation()
  expect last.is_final and last.box() == (99, :bottom, 1, 2)
}

test "an ending that doesn't count leaves the game in the half that's due" {
  shown = sheet_of([top(1, 1, :end_half), top(1, 1, :end_game)]).shown_situation()
  expect not shown.is_final and shown.box() == (1, :bottom, 0, 1)
}

test "a batter's turn isn't over for having ended in an earlier half" {
  inning_ends = [top(1, 2, :end_half), bottom(1, 1, :end_half)]
  sheet = sheet_of([top(1, 1, :out)] + inning_ends + [top(2, 1, :home_run)])
  expect sheet.flags() == [none, none, none, :turn_missing] and sheet.score().away == 1

  // Nor does it matter that the half never ended, or that the other team's slot has just batted.
  expect sheet_of([top(1, 1, :out), top(2, 1, :home_run)]).flags() == [none, :half_unfinished]
  other_team = [top(1, 4, :out), top(1, 1, :end_half), bottom(1, 4, :home_run)]
  expect sheet_of(other_team).flags() == [:turn_missing, none, :turn_missing]
}

test "a turn is over only for the last to finish one, while the slot after is due up" {
  skipped = [top(1, 1, :out), top(1, 4, :ball)]
  expect sheet_of(skipped + [top(1, each(1, 3), :ball)]).flags()
    == [none, :turn_missing, :turn_missing]
  expect sheet_of(skipped + [top(1, 2, :ball), top(1, 1, :ball)]).flags()
    == [none, :turn_missing, :turn_missing, :turn_over]
}
