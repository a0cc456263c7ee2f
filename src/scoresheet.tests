import ./plays { Event, Substitution }
import ./runners { Bases, Moves }
import ./samples { bottom, owls_and_foxes, top }
import ./situation { Count }

fn sheet_of(plays: [Play], run_limit: RunLimit? = none) -> Scoresheet {
  replay(owls_and_foxes(), run_limit, plays)
}

fn Scoresheet.flags(self) -> List<Problem?> { @entries.map(entry => entry.flag) }

test "runs go in the line score of the team and the inning that scored them" {
  sheet = sheet_of([
    top(1, 1, :double),
    top(1, 2, :home_run),
    top(1, 3, :end_half),
    bottom(1, 1, :home_run),
    bottom(1, 2, :end_half),
    top(2, 3, :home_run),
    top(2, 4, :end_half),
    bottom(2, 2, :end_game),
  ])
  expect sheet.line_score == LineScore { away: [2, 1], home: [1] }
  expect sheet.score() == PerSide<Int> { away: 3, home: 1 }
  expect sheet.entries.map(entry => entry.runs) == [0, 2, 0, 1, 0, 1, 0, 0]
  expect sheet.situation.is_final
}

test "a substitute takes a slot in either lineup" {
  substitution = Substitution { team: :home, slot: 2, player: "Kit" }
  sheet = sheet_of([top(1, 1, :substitution(substitution))])
  expect sheet.teams.home.lineup == ["Wes", "Kit", "Yan", "Zoe"]
  expect sheet.teams.away == owls_and_foxes().away
}

test "a run from an empty base is flagged, and doesn't count" {
  sheet = sheet_of([top(1, 1, :single), top(1, 2, :advance, Moves { third: :home })])
  expect sheet.flags() == [none, :base_empty]
  expect sheet.score().away == 0 and sheet.situation.bases == Bases { first: 1 }
}

test "plays after the third out aren't given to the other team" {
  outs = [top(1, 1, :out), top(1, 2, :out), top(1, 3, :out)]
  sheet = sheet_of(outs + [top(1, 4, :home_run), top(1, 1, :out), bottom(1, 1, :single)])
  expect sheet.flags() == [none, none, none, :half_over, :half_over, none]
  expect sheet.line_score == LineScore { away: [0], home: [0] }
}

test "a half that lacks an out is flagged once, and later innings still count" {
  sheet = sheet_of([top(1, 1, :triple), bottom(2, 1, :home_run), bottom(2, 2, :out)])
  expect sheet.flags() == [none, :half_unfinished, none]
  expect sheet.line_score == LineScore { away: [0], home: [0, 1] }
  expect sheet.situation.outs == 1
}

test "both teams keep their places in the order after a half that never ended" {
  sheet = sheet_of([
    top(1, 1, :single),
    top(1, 2, :end_half),
    bottom(1, 1, :single),
    top(2, 2, :single),
    top(2, 3, :end_half),
  ])
  expect sheet.flags() == [none, none, none, :half_unfinished, none]
  expect sheet.situation.half is :bottom and sheet.situation.batter() == 2
}

test "a batter doesn't inherit the count of a turn that never ended" {
  two_strikes = [top(1, 1, :ball), top(1, 1, :strike), top(1, 1, :strike)]
  sheet = sheet_of(two_strikes + [top(1, 2, :strike)])
  expect sheet.flags() == [none, none, none, :turn_missing]
  expect sheet.situation.outs == 0 and sheet.situation.count == Count { balls: 0, strikes: 1 }
}

test "a hit stays with its batter when the turn before it never ended" {
  sheet = sheet_of([top(1, 1, :ball), top(1, 2, :strike), top(1, 2, :single)])
  expect sheet.flags() == [none, :turn_missing, none]
  expect sheet.situation.bases == Bases { first: 2 } and sheet.situation.batter() == 3
}

test "a batter has to be in the lineup" {
  expect sheet_of([top(1, 5, :ball)]).flags() == [:no_such_slot]
}

fn Situation.box(self) -> (Int, Half, Int, Int) { (@inning, @half, @outs, @batter()) }

test "a finished game goes back over every half that's missing, but not to a play that didn't count" {
  shown = sheet_of([
    top(1, 1, :out),
    top(1, 2, :double),
    top(1, 3, :ball),
    bottom(1, 1, :advance, Moves { first: :out }),
    bottom(3, 1, :end_game),
    bottom(3, 1, :out),
  ]).shown_situation()
  expect shown.is_final and shown.box() == (1, :top, 1, 3)
  expect shown.bases == Bases {} and shown.count == Count { balls: 0, strikes: 0 }
}

test "a finished game's batter follows the order, even where a gap has moved it on" {
  expect sheet_of([top(1, 1, :out), top(2, 4, :end_game)]).shown_situation().box()
    == (1, :top, 1, 4)
}

test "a game stays where it ended if nobody has batted, or it has run out of innings" {
  expect sheet_of([bottom(2, 1, :end_game)]).shown_situation().box() == (2, :bottom, 0, 1)
  last = sheet_of([bottom(99, 1, :out), bottom(99, 2, :end_half)]).shown_situation()
  expect last.is_final and last.box() == (99, :bottom, 1, 2)
}

test "an ending that comes after its half ends the game, which shows that half" {
  shown = sheet_of([top(1, 1, :end_half), top(1, 1, :end_game)]).shown_situation()
  expect shown.is_final and shown.box() == (1, :top, 0, 1)
}

test "an impossible substitution or ending leaves the half, the batter, the count and the runners" {
  before = sheet_of([top(1, 1, :single), top(1, 2, :ball)])
  kit = Event.substitution(Substitution { team: :away, slot: 1, player: "Kit" })
  (misfit, problem) = each(
    (top(1, 1, kit), Problem.turn_over),
    (top(1, 4, kit, Moves { third: :third }), Problem.base_empty),
    (top(1, 2, kit, Moves { first: :home }), Problem.dead_ball),
    (bottom(2, 3, kit, Moves { first: :first }), Problem.base_empty),
  )
  plays = before.entries.map(entry => entry.play)

  changed = sheet_of(plays + [misfit])
  expect changed.flags() == [none, none, problem] and changed.teams.away.lineup[0] == "Kit"
  expect changed.situation == before.situation and changed.line_score == before.line_score

  ended = sheet_of(plays + [Play { ..misfit, event: :end_game }, top(1, 2, kit)])
  expect ended.flags() == [none, none, problem, :game_over] and ended.teams == before.teams
  expect ended.shown_situation() == sheet_of(plays + [top(1, 2, :end_game)]).shown_situation()
}

test "a substitution for a slot that doesn't exist replaces nobody" {
  sheet = sheet_of([top(1, 1, :substitution(Substitution { team: :home, slot: 5, player: "Kit" }))])
  expect sheet.flags() == [:no_such_slot] and sheet.teams == owls_and_foxes()
}

test "a batter's turn isn't over for having ended in an earlier half" {
  inning_ends = [top(1, 2, :end_half), bottom(1, 1, :end_half)]
  sheet = sheet_of([top(1, 1, :out)] + inning_ends + [top(2, 1, :home_run)])
  expect sheet.flags() == [none, none, none, :turn_missing] and sheet.score().away == 1

  // Nor does it matter that the half never ended, or that the other team's slot has just batted.
  expect sheet_of([top(1, 1, :out), top(2, 1, :home_run)]).flags() == [none, :half_unfinished]
  other_team = [top(1, 4, :out), top(1, 1, :end_half), bottom(1, 4, :home_run)]
  expect sheet_of(other_team).flags() == [:turn_missing, none, :turn_missing]
}

test "with nobody on, a turn is over only for the last to finish one, while the next is due up" {
  skipped = [top(1, 1, :out), top(1, 4, :ball)]
  expect sheet_of(skipped + [top(1, each(1, 3), :ball)]).flags()
    == [none, :turn_missing, :turn_missing]
  expect sheet_of(skipped + [top(1, 2, :ball), top(1, 1, :ball)]).flags()
    == [none, :turn_missing, :turn_missing, :turn_over]
}

test "a turn is over for a runner on any base, but not once that runner or the half is gone" {
  on_base = [top(1, 1, each(Event.single, :double, :triple)), top(1, 2, :out)]
  sheet = sheet_of(on_base + [top(1, 1, :home_run)])
  expect sheet.flags() == [none, none, :turn_over]
  expect sheet.situation == sheet_of(on_base).situation and sheet.score().away == 0

  expect sheet_of(on_base + [top(1, 3, :home_run), top(1, 1, :ball)]).flags()
    == [none, none, none, :turn_missing]
  expect sheet_of(on_base + [each(top(2, 1, :home_run), bottom(1, 1, :home_run))]).flags()
    == [none, none, :half_unfinished]
}

test "a substitution that has a runner at bat changes the lineup, and doesn't bring the runner up" {
  on_base = [top(1, 1, :single), top(1, 2, :out), top(1, 3, :ball)]
  kit = Substitution { team: :home, slot: 1, player: "Kit" }
  sheet = sheet_of(on_base + [top(1, 1, :substitution(kit))])
  expect sheet.flags() == [none, none, none, :turn_over] and sheet.teams.home.lineup[0] == "Kit"
  expect sheet.situation == sheet_of(on_base).situation
}

// ## A run limit

fn Scoresheet.runs(self) -> List<Int> { @entries.map(entry => entry.runs) }

fn bases_loaded() -> List<Play> { [top(1, 1, :walk), top(1, 2, :walk), top(1, 3, :walk)] }

test "a grand slam is credited only with the runs that the limit allows" {
  limit = each(1..=4)
  sheet = sheet_of(bases_loaded() + [top(1, 4, :home_run)], limit)
  expect sheet.runs() == [0, 0, 0, limit] and sheet.score().away == limit
  expect sheet.line_score == LineScore { away: [limit], home: [] }
  expect sheet.situation.box() == (1, :bottom, 0, 1)
}

test "a half goes on while it's short of the limit" {
  sheet = sheet_of(bases_loaded() + [top(1, 4, :home_run)], 5)
  expect sheet.score().away == 4 and sheet.situation.box() == (1, :top, 0, 1)
}

test "the limit clears the bases and the count, and a turn that it cuts short starts again" {
  (event, leadoff) = each((Event.ball, 4), (Event.walk, 1))
  reached = bases_loaded() + [top(1, 4, :strike), top(1, 4, event, Moves { third: :home })]
  now = sheet_of(reached, 1).situation
  expect now.bases == Bases {} and now.count == Count { balls: 0, strikes: 0 }
  expect sheet_of(reached + [bottom(1, 1, :end_half)], 1).situation.box() == (2, :top, 0, leadoff)
}

test "a play that reaches the limit is judged as it would be with none" {
  two_out = [top(1, 1, :out), top(1, 2, :out), top(1, 3, :triple), top(1, 4, :double)]
  (play, problem) = each(
    (top(1, 1, :double, Moves { third: :home }), Problem.base_taken),
    (top(1, 1, :triple, Moves { third: :home }), Problem.passes_runner),
    (top(1, 1, :out, Moves { third: :home }), Problem.run_on_third_out),
  )
  sheet = sheet_of(two_out + [play], 1)
  expect sheet.flags().last() == some(problem)
  expect sheet.score().away == 0 and sheet.situation.box() == (1, :top, 2, 1)
}

test "the sides change once if a play both reaches the limit and makes the third out" {
  two_out = [top(1, 1, :out), top(1, 2, :out), top(1, 3, :triple)]
  sheet = sheet_of(two_out + [top(1, 4, :single, Moves { batter: :out, third: :home })], 1)
  expect sheet.score().away == 1 and sheet.situation.box() == (1, :bottom, 0, 1)
}

test "a game that ends at the limit shows only the outs that were made" {
  sacrifice = top(1, 2, :out, Moves { third: :home })
  sheet = sheet_of([top(1, 1, :triple), sacrifice, bottom(1, 1, :end_game)], 1)
  expect sheet.shown_situation().box() == (1, :top, 1, 3)
}

test "a half that never ended passes none of its runs on to the next" {
  sheet = sheet_of([top(1, 1, :home_run), bottom(1, 1, :home_run), top(2, 2, :home_run)], 2)
  expect sheet.flags() == [none, :half_unfinished, :half_unfinished]
  expect sheet.runs() == [1, 1, 1] and sheet.situation.box() == (2, :top, 0, 3)
}

test "reaching the limit in the last half of all ends the game" {
  sheet = sheet_of([bottom(99, 1, :home_run), bottom(99, 2, :home_run)], 1)
  expect sheet.flags() == [:half_unfinished, :game_over] and sheet.score().home == 1
  expect sheet.situation.is_final and sheet.shown_situation().box() == (99, :bottom, 0, 2)
}

test "a half with no limit goes on past the largest one" {
  homers = List.filled_by(100, index => top(1, index % 4 + 1, :home_run))
  expect sheet_of(homers).score().away == 100 and sheet_of(homers).situation.half is :top
  expect sheet_of(homers, 99).score().away == 99
  expect sheet_of(homers, 99).flags().last() == some(:half_over)
}
