// Substitutions that are flagged or refused.
import server/scenarios
import /src/board { Player }
import /src/protocol { Flag }
import /src/runners { Moves }
import /src/samples { top }
import ./helpers/messages { impossible, ok, submit }
import ./helpers/scoring {
  enter, enter_all, flags_after, nine_players, outline, scoreboard, substitute, summary,
  with_nine_a_side,
}
import ./helpers/server { send }

with scenarios

test "a substitution takes effect though a correction ends its half before it" {
  with_nine_a_side(() => {
    enter_all([:out, :out, :single, substitute(:home, 1, "Kit")])
    expect flags_after(:correct(3, top(1, 3, :out))) == [Flag { number: 4, problem: :half_over }]
    expect summary(scoreboard()) == "live, bottom 1, 0 out, 0-0, Kit up"
    expect scoreboard().batter.slot == 1 and scoreboard().flagged_plays == 1

    expect flags_after(:remove(4)) == []
    expect scoreboard().batter == Player { slot: 1, name: "Foxes 1" }
    expect send("ann", submit(6, :undo)) == ok(7, [Flag { number: 4, problem: :half_over }])
    expect scoreboard().batter == Player { slot: 1, name: "Kit" }
  })
}

test "a substitution takes effect after its turn is over, but can't be written there" {
  with_nine_a_side(() => {
    enter_all([:strike, :strike, :ball, substitute(:away, 1, "Kit")])
    expect flags_after(:correct(3, top(1, 1, :strike))) == [Flag { number: 4, problem: :turn_over }]
    shown = scoreboard()
    expect shown.teams.away.lineup[0] == "Kit"
    expect summary(shown) == "live, top 1, 1 out, 0-0, Owls 2 up"

    for event in [substitute(:home, 1, "Kit"), :end_game] {
      expect send("ann", submit(5, :append(top(1, 1, event)))) == impossible("turn_over")
    }

    expect scoreboard() == shown and shown.teams.home == nine_players("Foxes")
  })
}

test "a substitution takes effect whatever runners it names, unless the game has ended" {
  with_nine_a_side(() => {
    enter(:single)
    enter(substitute(:home, 1, "Kit"), Moves { first: :first })
    expect flags_after(:correct(1, top(1, 1, :out))) == [Flag { number: 2, problem: :base_empty }]
    expect scoreboard().teams.home.lineup[0] == "Kit"

    expect flags_after(:insert(2, top(1, 2, :end_game)))
      == [Flag { number: 3, problem: :game_over }]
    expect scoreboard().teams.home == nine_players("Foxes")
  })
}

test "a flagged substitute takes over a base, and is back there when the next one is undone" {
  with_nine_a_side(() => {
    enter_all([:single, :strike, :strike, :ball, substitute(:away, 1, "Kit")])
    flags = [Flag { number: 5, problem: :turn_over }]
    expect flags_after(:correct(4, top(1, 2, :strike))) == flags
    expect outline(scoreboard()) == "v6, 0 runs, 1 out, bases 1 - -, 3 up, 1 flagged"
    expect scoreboard().runners.first == Player { slot: 1, name: "Kit" }

    expect flags_after(:append(top(1, 3, substitute(:away, 1, "Lee")))) == flags
    expect scoreboard().runners.first == Player { slot: 1, name: "Lee" }
    expect send("ann", submit(7, :undo)) == ok(8, flags)
    expect scoreboard().runners.first == Player { slot: 1, name: "Kit" }
  })
}

test "a slot that doesn't exist is named before a gap, but after a substitution's other problems" {
  with_nine_a_side(() => {
    enter(:single)
    before = scoreboard()
    tenth = substitute(:home, 10, "Kit")
    refusals = [
      (top(1, 2, tenth), "no_such_slot"),
      (top(1, 4, tenth), "no_such_slot"),
      (top(1, 1, tenth), "turn_over"),
      (top(1, 2, tenth, Moves { first: :second }), "dead_ball"),
      (top(1, 2, tenth, Moves { third: :third }), "base_empty"),
    ]
    for (play, problem) in refusals {
      expect send("ann", submit(1, :append(play))) == impossible(problem)
    }

    expect scoreboard() == before and before.version == 1
  })
}
