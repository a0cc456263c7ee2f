// Ending a game, and what a finished one shows.
import server/scenarios
import /src/board { Board, Player, Runners }
import /src/plays { Event }
import /src/protocol { Flag }
import /src/samples { bottom, top }
import /src/scoresheet { LineScore }
import ./helpers/messages { impossible, submit }
import ./helpers/scoring {
  enter, enter_all, flags_after, scoreboard, substitute, summary, with_nine_a_side,
}
import ./helpers/server { send }

with scenarios

fn seven_innings() -> List<Event> { [Event.home_run] + List.filled(42, Event.out) }

test "a game that ends on a third out shows that half-inning" {
  with_nine_a_side(() => {
    enter_all(seven_innings())
    expect summary(scoreboard()) == "live, top 8, 0 out, 0-0, Owls 5 up"
    enter(:end_game)
    shown = scoreboard()
    expect summary(shown) == "final, bottom 7, 3 out, 0-0, Foxes 4 up"
    expect shown.runners == Runners {}
    expect shown.line_score
      == LineScore { away: [1, 0, 0, 0, 0, 0, 0], home: [0, 0, 0, 0, 0, 0, 0] }
  })
}

test "a game whose ending is removed is back in the half that's due" {
  with_nine_a_side(() => {
    enter_all(seven_innings() + [Event.end_game])
    expect flags_after(:remove(44)) == []
    expect summary(scoreboard()) == "live, top 8, 0 out, 0-0, Owls 5 up"
  })
}

test "a finished game doesn't show a half that had only a substitution" {
  with_nine_a_side(() => {
    enter_all([:single, :out, :end_half, substitute(:home, 1, "Kit"), :end_game])
    shown = scoreboard()
    expect summary(shown) == "final, top 1, 1 out, 0-0, Owls 3 up"
    expect shown.runners == Runners {} and shown.line_score == LineScore { away: [0], home: [] }
    expect shown.teams.home.lineup[0] == "Kit"
  })
}

test "a finished game shows the outs that its last half has after a correction" {
  with_nine_a_side(() => {
    enter_all([:out, :out, :out, :end_game])
    expect flags_after(:remove(3)) == [Flag { number: 3, problem: :half_unfinished }]
    expect summary(scoreboard()) == "final, top 1, 2 out, 0-0, Owls 3 up"
  })
}

test "a game that ends in the middle of a half keeps its count and its runners" {
  with_nine_a_side(() => {
    enter_all([:out, :out, :out, :single, :ball, :end_game])
    expect summary(scoreboard()) == "final, bottom 1, 0 out, 1-0, Foxes 2 up"
    expect scoreboard().runners == Runners { first: Player { slot: 1, name: "Foxes 1" } }
  })
}

test "a game that ends before anyone bats shows its start" {
  with_nine_a_side(() => {
    enter(:end_game)
    expect summary(scoreboard()) == "final, top 1, 0 out, 0-0, Owls 1 up"
  })
}

test "a game stays finished though a correction ends the half before its ending" {
  with_nine_a_side(() => {
    enter_all([:out, :out, :single, :end_game])
    expect flags_after(:correct(3, top(1, 3, :out))) == [Flag { number: 4, problem: :half_over }]
    shown = scoreboard()
    expect summary(shown) == "final, top 1, 3 out, 0-0, Owls 4 up"
    expect shown.runners == Runners {} and shown.line_score == LineScore { away: [0], home: [] }
    expect send("ann", submit(5, :append(bottom(1, 1, :ball)))) == impossible("game_over")

    expect flags_after(:correct(4, bottom(1, 1, :end_game))) == []
    expect scoreboard() == Board { ..shown, version: 6, flagged_plays: 0 }
  })
}
