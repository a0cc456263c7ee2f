// Plays for a batter who isn't due up.
import server/scenarios
import /src/protocol { Flag }
import /src/runners { Moves }
import /src/samples { insert, top }
import /src/teams { PerSide }
import ./helpers/messages { impossible, new_game, ok, submit }
import ./helpers/scoring {
  enter, enter_all, flags_after, follow_and_restart, listed_plays, outline, scoreboard, summary,
  with_nine_a_side,
}
import ./helpers/server { send, with_game }

with scenarios

test "a leadoff home run still counts when a correction ends that batter's turn an inning earlier" {
  with_nine_a_side(() => {
    enter_all([:out, :out, :single])
    enter(:advance, Moves { first: :out })
    enter_all([:out, :out, :out, :home_run])
    expect flags_after(:correct(4, top(1, 4, :out))) == [Flag { number: 8, problem: :turn_missing }]
    expect listed_plays()[7].runs == 1
    expect scoreboard().line_score.away == [0, 1]
    expect summary(scoreboard()) == "live, top 2, 0 out, 0-0, Owls 5 up"
  })
}

test "a turn is over only for a batter who has had one" {
  with_nine_a_side(() => {
    expect send("ann", submit(0, :append(top(1, 9, :ball)))) == impossible("turn_missing")
    enter(:single)
    expect send("ann", submit(1, :append(top(1, 1, :ball)))) == impossible("turn_over")
  })
}

test "a home run adds nothing once a revision has put its batter on base" {
  with_nine_a_side(() => {
    enter(:home_run)
    singles = [
      insert(1, top(1, 1, :single)),
      insert(1, top(1, 2, :single, Moves { first: :second })),
    ]
    expect send("ann", submit(1, :revise(singles)))
      == ok(2, [Flag { number: 3, problem: :turn_over }])
    expect listed_plays()[2].runs == 0 and scoreboard().score == PerSide<Int> { away: 0, home: 0 }
    expect outline(scoreboard()) == "v2, 0 runs, 0 out, bases 2 1 -, 3 up, 1 flagged"

    expect flags_after(:correct(3, top(1, 3, :home_run))) == []
    expect listed_plays()[2].runs == 3 and scoreboard().batter.slot == 4
  })
}

test "a runner's turn is over, and another slot's is only a gap" {
  with_nine_a_side(() => {
    enter_all([:walk, :walk])
    expect send("ann", submit(2, :append(top(1, 1, :ball)))) == impossible("turn_over")
    expect send("ann", submit(2, :append(top(1, 4, :ball)))) == impossible("turn_missing")
  })
}

test "a short lineup's batter may come up while still on base" {
  three_a_side = new_game.replace(`,"Di"`, "").replace(`,"Zoe"`, "")
  with_game(() => {
    follow_and_restart(() => {
      enter_all([:walk, :walk, :walk])
      expect outline(scoreboard()) == "v3, 0 runs, 0 out, bases 3 2 1, 1 up, 0 flagged"
      expect send("ann", submit(3, :append(top(1, 1, :ball)))) == ok(4)
      expect scoreboard().count.balls == 1
    })
  }, three_a_side)
}
