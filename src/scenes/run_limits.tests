// Games with a run limit, and games without.
import tasks
import server/scenarios
import /src/board { Runners }
import /src/plays { Event, Half, Play }
import /src/protocol { Flag }
import /src/runners { Moves }
import /src/samples { bottom, correct, top }
import /src/scoresheet { LineScore }
import /src/teams { PerSide }
import ./helpers/messages {
  delta, for_game, impossible, new_game, ok, refusal, repeated, submit, subscribe,
}
import ./helpers/rally { enter_four_hits }
import ./helpers/scoring {
  enter, enter_all, entries_in, flags_after, listed_plays, nine_a_side, nothing_more, outline,
  previewed, scoreboard, summary, with_nine_a_side, with_older_data,
}
import ./helpers/server { Stop, receive, restart, send, sign_in, with_scorers, with_server }

with scenarios

// The away team is one run short of a limit of 3.
fn with_one_run_left(scene: fn(), after_restart: fn() = nothing_more) {
  with_nine_a_side(() => {
    enter_four_hits()
    expect outline(scoreboard()) == "v4, 2 runs, 0 out, bases - 4 3, 5 up, 0 flagged"
    scene()
  }, after_restart, run_limit: 3)
}

fn sacrifice() -> Play { top(1, 5, :out, Moves { third: :home }) }

test "the play that reaches the limit ends the half, and the team's next starts from nothing" {
  with_one_run_left(() => {
    _ = send("phone", subscribe)
    expect send("ann", submit(4, :append(sacrifice()))) == ok(5)
    expect receive("phone") == delta(
      `"version":5,"half":"bottom","batter":{"slot":1,"name":"Foxes 1"},"runners":{},`
        + `"line_score":{"away":[3],"home":[]},"score":{"away":3,"home":0}`
    )

    for event in [Event.ball, :end_half] {
      expect send("ann", submit(5, :append(top(1, 6, event)))) == impossible("half_over")
    }

    enter_all([:out, :out, :out])
    expect summary(scoreboard()) == "live, top 2, 0 out, 0-0, Owls 6 up"
    enter(:home_run)
    expect scoreboard().line_score.away == [3, 1]
    expect summary(scoreboard()) == "live, top 2, 0 out, 0-0, Owls 7 up"
  })
}

test "the limit outlasts a restart, and a batter whose turn it cuts short leads off again" {
  with_one_run_left(
    () => {
      double = top(1, 5, :double, Moves { third: :home })
      expect send("ann", submit(4, :append(double))) == impossible("base_taken")
    },
    after_restart: () => {
      expect send("ann", submit(4, :append(top(1, 5, :ball, Moves { third: :home })))) == ok(5)
      expect summary(scoreboard()) == "live, bottom 1, 0 out, 0-0, Foxes 1 up"
      expect scoreboard().score == PerSide<Int> { away: 3, home: 0 }

      for slot in 1..=3 {
        expect send("ann", submit(4 + slot, :append(bottom(1, slot, :out)))) == ok(5 + slot)
      }

      expect summary(scoreboard()) == "live, top 2, 0 out, 0-0, Owls 5 up"
    },
  )
}

test "the home team has the limit too, and a game that ends there shows its half" {
  with_one_run_left(() => {
    expect send("ann", submit(4, :append(sacrifice()))) == ok(5)
    enter_all([:home_run, :home_run, :home_run])
    expect summary(scoreboard()) == "live, top 2, 0 out, 0-0, Owls 6 up"
    expect scoreboard().line_score == LineScore { away: [3], home: [3] }
    enter(:end_game)
    expect summary(scoreboard()) == "final, bottom 1, 0 out, 0-0, Foxes 4 up"
  })
}

test "a correction that takes away the last run reopens the half, until it's undone" {
  with_one_run_left(() => {
    expect send("ann", submit(4, :append(sacrifice()))) == ok(5)
    enter(:single)
    expect flags_after(:correct(5, top(1, 5, :out)))
      == [Flag { number: 6, problem: :half_unfinished }]
    expect scoreboard().score == PerSide<Int> { away: 2, home: 0 }
    expect send("ann", submit(7, :undo)) == ok(8)
    expect scoreboard().score == PerSide<Int> { away: 3, home: 0 }
  })
}

test "a revision that reaches the limit sooner flags the rest of the half, as its preview shows" {
  with_one_run_left(() => {
    expect send("ann", submit(4, :append(sacrifice()))) == ok(5)
    edits = [correct(4, top(1, 4, :triple, Moves { first: :home, second: :home }))]
    shown = previewed(5, edits)
    expect summary(shown.state) == "live, bottom 1, 0 out, 0-0, Foxes 1 up"
    expect shown.state.score == PerSide<Int> { away: 3, home: 0 }
    expect entries_in(shown).map(entry => entry.flag) == [none, none, none, none, :half_over]

    expect send("ann", submit(5, :revise(edits)))
      == ok(6, [Flag { number: 5, problem: :half_over }])
    expect scoreboard() == shown.state
    for slot in 1..=3 {
      _ = send("ann", submit(5 + slot, :append(bottom(1, slot, :out))))
    }

    expect summary(scoreboard()) == "live, top 2, 0 out, 0-0, Owls 5 up"
  })
}

test "a play is listed with only the runs that count, which a correction can change" {
  with_one_run_left(() => {
    enter(:home_run)
    expect listed_plays().map(entry => entry.runs) == [0, 0, 1, 1, 1]
    expect scoreboard().line_score.away == [3] and scoreboard().score.away == 3

    expect flags_after(:correct(4, top(1, 4, :double, Moves { first: :third, second: :out }))) == []
    expect listed_plays().map(entry => entry.runs) == [0, 0, 1, 0, 2]
    expect scoreboard().line_score.away == [3] and scoreboard().score.away == 3
  })
}

test "a game stays finished though a revision reaches the limit before its ending" {
  flags = [Flag { number: 2, problem: :half_over }]
  with_nine_a_side(
    () => {
      enter_all([:triple, :end_game])
      edits = [correct(1, top(1, 1, :home_run))]
      shown = previewed(2, edits)
      expect shown.plays.map(listed => (listed.runs, listed.flag, listed.was))
        == [(1, none, 1), (0, :half_over, 2)]
      expect summary(shown.state) == "final, top 1, 0 out, 0-0, Owls 2 up"
      expect shown.state.runners == Runners {} and shown.state.batter.slot == 2
      expect shown.state.line_score == LineScore { away: [1], home: [] }

      expect send("ann", submit(2, :revise(edits))) == ok(3, flags)
      expect scoreboard() == shown.state
    },
    after_restart: () => { expect send("ann", nine_a_side(1)) == repeated(0, flags) },
    run_limit: 1,
  )
}

// ## Setting a limit

fn new_game_with_limit(limit: Str) -> Text {
  new_game.trim_suffix("}") + `,"run_limit":` + limit + "}"
}

test "a new game is a repeat only with the same limit, however the server was stopped" {
  with_scorers(() => {
    expect send("ann", new_game_with_limit("3")) == ok(0)
    expect send("ann", for_game("h", new_game)) == for_game("h", ok(0))
    restart(each(Stop.all))
    expect send("bo", new_game_with_limit("3")) == repeated(0)
    expect send("bo", for_game("h", new_game_with_limit("null"))) == for_game("h", repeated(0))
    others = [
      new_game_with_limit("4"),
      new_game,
      new_game_with_limit("3").replace("Owls", "Bats"),
      for_game("h", new_game_with_limit("3")),
    ]
    for request in others { expect send("bo", request) == refusal("game_exists") }
  })
}

test "a limit is a whole number from 1 to 99" {
  with_server(() => {
    for limit in ["1", "99"] {
      sign_in(limit)
      expect send(limit, for_game(limit, new_game_with_limit(limit))) == for_game(limit, ok(0))
    }

    expect send("1", new_game_with_limit("3")) == ok(0)
    for limit in ["0", "100", "2.5", "-1", `"3"`] {
      sign_in(limit)
      expect send(limit, new_game_with_limit(limit))
        .starts_with(`{"type":"error","reason":"bad_request"`)
    }
  })
}

test "when two scorers start a game with different limits, one is recorded and the other is told" {
  with_scorers(() => {
    (one, two) = simulate(
      only: [],
      () => tasks.all(
        () => send("ann", new_game_with_limit("1")),
        () => send("bo", new_game_with_limit("2")),
      ),
    )
    expect [one, two].sorted() == [refusal("game_exists"), ok(0)]
    enter(:home_run)
    expect scoreboard().half == if one == ok(0) { Half.bottom } else { Half.top }
  })
}

// ## No limit

fn bat_on_after_the_sacrifice() {
  expect send("ann", submit(4, :append(sacrifice()))) == ok(5)
  expect summary(scoreboard()) == "live, top 1, 1 out, 0-0, Owls 6 up"
  expect outline(scoreboard()) == "v5, 3 runs, 1 out, bases - 4 -, 6 up, 0 flagged"
}

test "a team bats on in a game with no limit" {
  with_nine_a_side(() => {
    enter_four_hits()
    bat_on_after_the_sacrifice()
  })
}

// The last server without `run_limit` left this data folder, with that same game at version 4.
const saved_before_run_limit = embed "saved_before_run_limit/"

test "a game that an older server saved has no limit" {
  with_older_data(saved_before_run_limit, () => {
    expect send("bo", nine_a_side(none)) == repeated(0)
    expect send("bo", nine_a_side(3)) == refusal("game_exists")
    bat_on_after_the_sacrifice()
  })
}
