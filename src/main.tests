// These tests run the real main on a simulated network, disk and clock.
import concurrency_check
import json
import tasks
import server/scenarios {
  checkpoint, send_sigterm, set_disk_fault, wait, write_bytes, write_bytes_until,
}
import ./board { Board }
import ./plays { Event, Half, Play }
import ./protocol { Flag, Message }
import ./runners { Moves }
import ./samples { Fields, append, bottom, correct, insert, overwrite, remove, top }
import ./scenes/helpers/messages {
  at_edit, delta, for_game, get_plays, impossible, new_game, new_game_between, ok, preview, refusal,
  repeated, sign_in_request, submit, subscribe,
}
import ./scenes/helpers/rally {
  both_corrections, enter_four_hits, fielders_choice, fouls, mended_single, with_rally,
}
import ./scenes/helpers/scoring {
  enter, enter_all, entries_in, flags_after, listed_plays, nine_a_side, nothing_more, outline,
  previewed, scoreboard, substitute, summary, with_nine_a_side, with_older_data,
}
import ./scenes/helpers/server {
  Stop, receive, restart, send, sign_in, with_game, with_scorers, with_server,
}
import ./scoresheet { LineScore }
import ./teams { Name, PerSide, Team, Teams }

test "a subscriber isn't shown a play that couldn't be saved" with scenarios {
  with_game(() => {
    _ = send("phone", subscribe)
    set_disk_fault(:full)
    expect send("ann", submit(0, :append(top(1, 1, :home_run)))) == refusal("unavailable")
    expect receive("phone") == ""

    set_disk_fault(:ok)
    wait(5s)
    expect send("ann", submit(0, :append(top(1, 1, :out)))) == ok(1)
    expect receive("phone")
      .starts_with(`{"type":"delta","game":"g","changes":{"version":1,"outs":1,`)
  })
}

// ## Taking changes back

test "an undo takes back a whole revision once, and further ones go back to the start"
    with scenarios {
  with_rally(
    () => {
      (board, entries) = (scoreboard(), listed_plays())
      expect send("ann", submit(5, :revise(both_corrections()))) == ok(6)
      expect send("ann", submit(6, :undo)) == ok(7) and send("bo", submit(6, :undo)) == repeated(7)
      expect send("ann", submit(5, :revise(both_corrections()))) == repeated(6)
      expect scoreboard() == Board { ..board, version: 7 } and listed_plays() == entries
    },
    after_restart: () => {
      expect send("ann", submit(7, :undo)) == ok(8) and listed_plays().size == 4
      expect outline(scoreboard()) == "v8, 2 runs, 0 out, bases - 4 3, 5 up, 0 flagged"

      for version in 8..12 {
        expect send("ann", submit(version, :undo)) == ok(version + 1)
      }

      expect send("ann", submit(12, :undo)) == refusal("nothing_to_undo")
      expect scoreboard().version == 12 and listed_plays() == []

      expect send("ann", submit(6, :undo)) == repeated(7)
      for version in [5, 13] {
        expect send("ann", submit(version, :undo)) == refusal("stale")
      }

      expect send("ann", for_game("h", submit(0, :undo))) == refusal("no_such_game")
    },
  )
}

// The game is at version 7. Its second play was corrected, and then its third was removed.
fn undo_a_removal_and_a_correction(scorer: Str) {
  flags = [3, 4, 5].map(number => Flag { number, problem: :base_empty })
  expect send(scorer, submit(7, :undo)) == ok(8, flags)
  expect listed_plays().size == 5
  expect send(scorer, submit(8, :correct(3, mended_single()))) == ok(9)
  expect send(scorer, submit(9, :undo)) == ok(10, flags)
  expect send(scorer, submit(10, :undo)) == ok(11)
  expect outline(scoreboard()) == "v11, 3 runs, 1 out, bases - 4 -, 6 up, 0 flagged"
}

test "an undo brings back flagged plays, whoever made the change" with scenarios {
  with_rally(() => {
    _ = send("ann", submit(5, :correct(2, fielders_choice())))
    _ = send("ann", submit(6, :remove(3)))
    undo_a_removal_and_a_correction("bo")
  })
}

// The last server without `undo` left this data folder, with that same game at version 7.
const saved_before_undo = embed "saved_before_undo/"

test "an undo takes back changes that an older server saved" with scenarios {
  with_older_data(saved_before_undo, () => {
    expect send("bo", submit(6, :revise([remove(3)]))).contains(`"version":7,"is_repeat":true`)
    undo_a_removal_and_a_correction("bo")
  })
}

test "edits and undos all count toward the limit on changes" with scenarios {
  with_rally(
    () => {
      for version in 5..54 {
        expect send("ann", submit(version, :revise(fouls(100)))) == ok(version + 1)
      }

      for request in [submit(54, :revise(fouls(96))), preview(54, fouls(96))] {
        expect send("ann", request) == refusal("too_many_changes")
      }

      expect send("ann", submit(54, :revise(fouls(94)))) == ok(55) and listed_plays().size == 4_999
      expect send("ann", submit(55, :undo)) == ok(56) and listed_plays().size == 4_905
      expect send("ann", submit(56, :undo)) == refusal("too_many_changes")
    },
    after_restart: () => {
      expect send("ann", submit(56, :undo)) == refusal("too_many_changes")
    },
  )
}

// ## A run limit

// The away team is one run short of a limit of 3.
fn with_one_run_left(scene: fn(), after_restart: fn() = nothing_more) {
  with_nine_a_side(() => {
    enter_four_hits()
    expect outline(scoreboard()) == "v4, 2 runs, 0 out, bases - 4 3, 5 up, 0 flagged"
    scene()
  }, after_restart, run_limit: 3)
}

fn sacrifice() -> Play { top(1, 5, :out, Moves { third: :home }) }

fn new_game_with_limit(limit: Str) -> Text {
  new_game.trim_suffix("}") + `,"run_limit":` + limit + "}"
}

test "the play that reaches the limit ends the half, and the team's next starts from nothing"
    with scenarios {
  with_one_run_left(() => {
    _ = send("phone", subscribe)
    expect send("ann", submit(4, :append(sacrifice()))) == ok(5)
    expect receive("phone") == delta(
      `"version":5,"half":"bottom","batter":{"slot":1,"name":"Foxes 1"},"runners":{},`
        + `"line_score":{"away":[3],"home":[]},"score":{"away":3,"home":0}`
    )

    for event in [Event.ball, :end_half] {
      expect send("ann", submit(5, :append(top(1, 6, event)))) == impossible("half_over")
    }

    enter_all([:out, :out, :out])
    expect summary(scoreboard()) == "live, top 2, 0 out, 0-0, Owls 6 up"
    enter(:home_run)
    expect scoreboard().line_score.away == [3, 1]
    expect summary(scoreboard()) == "live, top 2, 0 out, 0-0, Owls 7 up"
  })
}

test "the limit outlasts a restart, and a batter whose turn it cuts short leads off again"
    with scenarios {
  with_one_run_left(
    () => {
      double = top(1, 5, :double, Moves { third: :home })
      expect send("ann", submit(4, :append(double))) == impossible("base_taken")
    },
    after_restart: () => {
      expect send("ann", submit(4, :append(top(1, 5, :ball, Moves { third: :home })))) == ok(5)
      expect summary(scoreboard()) == "live, bottom 1, 0 out, 0-0, Foxes 1 up"
      expect scoreboard().score == PerSide<Int> { away: 3, home: 0 }

      for slot in 1..=3 {
        expect send("ann", submit(4 + slot, :append(bottom(1, slot, :out)))) == ok(5 + slot)
      }

      expect summary(scoreboard()) == "live, top 2, 0 out, 0-0, Owls 5 up"
    },
  )
}

test "the home team has the limit too, and a game that ends there shows its half" with scenarios {
  with_one_run_left(() => {
    expect send("ann", submit(4, :append(sacrifice()))) == ok(5)
    enter_all([:home_run, :home_run, :home_run])
    expect summary(scoreboard()) == "live, top 2, 0 out, 0-0, Owls 6 up"
    expect scoreboard().line_score == LineScore { away: [3], home: [3] }
    enter(:end_game)
    expect summary(scoreboard()) == "final, bottom 1, 0 out, 0-0, Foxes 4 up"
  })
}

test "a correction that takes away the last run reopens the half, until it's undone"
    with scenarios {
  with_one_run_left(() => {
    expect send("ann", submit(4, :append(sacrifice()))) == ok(5)
    enter(:single)
    expect flags_after(:correct(5, top(1, 5, :out)))
      == [Flag { number: 6, problem: :half_unfinished }]
    expect scoreboard().score == PerSide<Int> { away: 2, home: 0 }
    expect send("ann", submit(7, :undo)) == ok(8)
    expect scoreboard().score == PerSide<Int> { away: 3, home: 0 }
  })
}

test "a revision that reaches the limit sooner flags the rest of the half, as its preview shows"
    with scenarios {
  with_one_run_left(() => {
    expect send("ann", submit(4, :append(sacrifice()))) == ok(5)
    edits = [correct(4, top(1, 4, :triple, Moves { first: :home, second: :home }))]
    shown = previewed(5, edits)
    expect summary(shown.state) == "live, bottom 1, 0 out, 0-0, Foxes 1 up"
    expect shown.state.score == PerSide<Int> { away: 3, home: 0 }
    expect entries_in(shown).map(entry => entry.flag) == [none, none, none, none, :half_over]

    expect send("ann", submit(5, :revise(edits)))
      == ok(6, [Flag { number: 5, problem: :half_over }])
    expect scoreboard() == shown.state
    for slot in 1..=3 {
      _ = send("ann", submit(5 + slot, :append(bottom(1, slot, :out))))
    }

    expect summary(scoreboard()) == "live, top 2, 0 out, 0-0, Owls 5 up"
  })
}

test "a play is listed with only the runs that count, which a correction can change"
    with scenarios {
  with_one_run_left(() => {
    enter(:home_run)
    expect listed_plays().map(entry => entry.runs) == [0, 0, 1, 1, 1]
    expect scoreboard().line_score.away == [3] and scoreboard().score.away == 3

    expect flags_after(:correct(4, top(1, 4, :double, Moves { first: :third, second: :out }))) == []
    expect listed_plays().map(entry => entry.runs) == [0, 0, 1, 0, 2]
    expect scoreboard().line_score.away == [3] and scoreboard().score.away == 3
  })
}

test "a new game is a repeat only with the same limit, however the server was stopped"
    with scenarios {
  with_scorers(() => {
    expect send("ann", new_game_with_limit("3")) == ok(0)
    expect send("ann", for_game("h", new_game)) == for_game("h", ok(0))
    restart(each(Stop.all))
    expect send("bo", new_game_with_limit("3")) == repeated(0)
    expect send("bo", for_game("h", new_game_with_limit("null"))) == for_game("h", repeated(0))
    others = [
      new_game_with_limit("4"),
      new_game,
      new_game_with_limit("3").replace("Owls", "Bats"),
      for_game("h", new_game_with_limit("3")),
    ]
    for request in others { expect send("bo", request) == refusal("game_exists") }
  })
}

test "a limit is a whole number from 1 to 99" with scenarios {
  with_server(() => {
    for limit in ["1", "99"] {
      sign_in(limit)
      expect send(limit, for_game(limit, new_game_with_limit(limit))) == for_game(limit, ok(0))
    }

    expect send("1", new_game_with_limit("3")) == ok(0)
    for limit in ["0", "100", "2.5", "-1", `"3"`] {
      sign_in(limit)
      expect send(limit, new_game_with_limit(limit))
        .starts_with(`{"type":"error","reason":"bad_request"`)
    }
  })
}

fn bat_on_after_the_sacrifice(scorer: Str) {
  expect send(scorer, submit(4, :append(sacrifice()))) == ok(5)
  expect summary(scoreboard()) == "live, top 1, 1 out, 0-0, Owls 6 up"
  expect outline(scoreboard()) == "v5, 3 runs, 1 out, bases - 4 -, 6 up, 0 flagged"
}

test "a team bats on in a game with no limit" with scenarios {
  with_nine_a_side(() => {
    enter_four_hits()
    bat_on_after_the_sacrifice("ann")
  })
}

// The last server without `run_limit` left this data folder, with that same game at version 4.
const saved_before_run_limit = embed "saved_before_run_limit/"

test "a game that an older server saved has no limit" with scenarios {
  with_older_data(saved_before_run_limit, () => {
    expect send("bo", nine_a_side(none)) == repeated(0)
    expect send("bo", nine_a_side(3)) == refusal("game_exists")
    bat_on_after_the_sacrifice("bo")
  })
}

// ## Scorers whose messages cross

test "when both scorers send a play at once, it counts once" with scenarios {
  with_game(() => {
    request = submit(0, :append(top(1, 1, :home_run)))
    replies = simulate(only: [], () => tasks.map(["ann", "bo"], scorer => send(scorer, request)))
    expect replies.sorted() == [ok(1), repeated(1)]
    expect send("phone", subscribe).contains(`"score":{"away":1,"home":0}`)
  })
}

test "when they disagree, one is recorded and the other is told" with scenarios {
  with_game(() => {
    (hit, miss) = simulate(
      only: [],
      () => tasks.all(
        () => send("ann", submit(0, :append(top(1, 1, :home_run)))),
        () => send("bo", submit(0, :append(top(1, 1, :out)))),
      ),
    )
    expect [hit, miss].sorted() == [refusal("stale"), ok(1)]
    expect send("phone", subscribe).contains(if hit == ok(1) { `"outs":0` } else { `"outs":1` })
  })
}

test "when they start a game with different limits, one is recorded and the other is told"
    with scenarios {
  with_scorers(() => {
    (one, two) = simulate(
      only: [],
      () => tasks.all(
        () => send("ann", new_game_with_limit("1")),
        () => send("bo", new_game_with_limit("2")),
      ),
    )
    expect [one, two].sorted() == [refusal("game_exists"), ok(0)]
    enter(:home_run)
    expect scoreboard().half == if one == ok(0) { Half.bottom } else { Half.top }
  })
}

// With so few versions, the scorers often name the same one, and the first batter stays at bat.
type EarlyVersion = Int where 0 <= it <= 2
type Action = add_ball | add_foul | make_first_a_foul | remove_first | swap_first_for_two | undo
type Step = write(EarlyVersion, Action) | read
type Steps = List<Step> where it.size <= 4

data Ledger { edits: List<Action> = [], pitches: List<Event> = [], earlier: List<List<Event>> = [] }

fn Step.request(self) -> Text {
  :write(version, change) = self else return get_plays
  foul = top(1, 1, :foul)
  match change {
    :add_ball => submit(version, :append(top(1, 1, :ball)))
    :add_foul => submit(version, :append(foul))
    :make_first_a_foul => submit(version, :correct(1, foul))
    :remove_first => submit(version, :remove(1))
    :swap_first_for_two => submit(version, :revise([remove(1), append(foul), insert(1, foul)]))
    :undo => submit(version, :undo)
  }
}

// Takes one step, and returns whether that explains the reply.
fn Ledger.explains(edit self, step: Step, reply: Str) -> Bool {
  :write(version, change) = step
    else return json.try_decode<Message>(reply) is some(:plays(list))
      and list.version == @edits.size
      and list.plays.map(entry => entry.play.event) == @pitches

  if @edits.get(version) == change { return reply == repeated(version + 1) }
  if version != @edits.size { return reply == refusal("stale") }
  before = @pitches
  match change {
    :add_ball => @pitches.push(:ball)
    :add_foul => @pitches.push(:foul)
    :make_first_a_foul | :remove_first if @pitches.is_empty() =>
      return reply == refusal("no_such_play")
    :make_first_a_foul => @pitches[0] = :foul
    :remove_first => _ = @pitches.remove(0)
    :swap_first_for_two if @pitches.is_empty() =>
      return reply == at_edit(1, refusal("no_such_play"))
    :swap_first_for_two => @pitches = [Event.foul] + @pitches[1..] + [Event.foul]
    :undo => @pitches = @earlier.pop() else return reply == refusal("nothing_to_undo")
  }

  if change is not :undo { @earlier.push(before) }
  @edits.push(change)
  reply == ok(version + 1)
}

test "racing scorers get the replies of some order of their requests" (ann: Steps, bo: Steps)
    with scenarios {
  with_game(() => {
    pace = concurrency_check.Timing { gaps: [0s, 1ms, 150ms] }
    calls = concurrency_check.merge(tasks.map([("ann", ann), ("bo", bo)], ((scorer, steps)) => {
      all_steps = [Step.write(0, :add_ball)] + steps + [Step.read]
      all_steps.map(
        step => concurrency_check.call(step, pace, sent => send(scorer, sent.request()))
      )
    }))

    expect calls.all(call => call.result is not none)
    violation = concurrency_check.find_violation(
      Ledger {},
      calls,
      (ledger, call) => ledger.explains(call.request, call.result else ""),
    )
    expect violation is none
  })
}

// ## Slow clients and failures

test "a subscriber that stops reading holds nobody up, and then skips ahead" with scenarios {
  // With teams this large, a dozen substitutions fill the subscriber's socket.
  team = Team { name: "Giants", lineup: List.filled<Name>(40, "n".repeat(64)) }
  with_game(
    () => {
      for subscriber in ["stalled", "reading"] { _ = send(subscriber, subscribe) }

      for version in 0..40 {
        substitution = substitute(:away, 1, "sub {version + 1}")
        expect send("ann", submit(version, :append(top(1, 1, substitution)))) == ok(version + 1)
        expect receive("reading").contains(`"version":` + "{version + 1},")
      }

      deltas = receive("stalled").lines().map(line => copy line)
      expect deltas.size < 20
      expect deltas.last() is some(last) and last.contains(`"batter":{"slot":1,"name":"sub 40"}`)
    },
    new_game_between(Teams { away: team, home: team }),
  )
}

test "a client that reads nothing for a minute while output is waiting is dropped" with scenarios {
  with_game(() => {
    requests = "{subscribe}\n".repeat(300)  // The replies are more than the socket holds.
    for (pause, is_dropped) in [(50s, false), (70s, true)] {
      _ = write_bytes("stalled for {pause}", requests, 0s)
      wait(pause)
      expect write_bytes("stalled for {pause}", "", 1s).is_closed() == is_dropped
    }
  })
}

test "a subscriber hears of a play only once a slow disk has it, and misses none meanwhile"
    with scenarios {
  with_game(() => {
    _ = send("phone", subscribe)
    set_disk_fault(:slow(5s))
    _ = write_bytes("ann", submit(0, :append(top(1, 1, :ball))) + "\n", 1s)
    _ = write_bytes("bo", submit(1, :append(top(1, 1, :strike))) + "\n", 1s)
    expect receive("phone") == ""

    wait(20s)
    expect receive("ann") == ok(1) and receive("bo") == ok(2)
    expect receive("phone").ends_with(`"version":2,"count":{"balls":1,"strikes":1}}}`)
  })
}

test "nobody is shown a game or a list of plays that isn't on disk yet" with scenarios {
  with_game(() => {
    (change, question) = each(
      (for_game("h", new_game), for_game("h", subscribe)),
      (submit(0, :append(top(1, 1, :ball))), subscribe),
      (submit(0, :append(top(1, 1, :ball))), get_plays),
      (submit(0, :append(top(1, 1, :ball))), preview(1, [append(top(1, 1, :ball))])),
    )
    set_disk_fault(:slow(1m))
    expect send("ann", change) == ""
    expect send("bo", question) == ""
  })
}

test "a scorer isn't told that nothing was done when a change may have been saved" with scenarios {
  with_game(() => {
    _ = send("phone", subscribe)
    request = submit(0, :append(top(1, 1, :home_run)))
    set_disk_fault(:error)
    expect write_bytes("ann", "{request}\n", 2m).bytes().utf8_lossy()
      == refusal("outcome_unknown") + "\n"

    // The subscriber can't be told what's so, and is sent away rather than left out of date.
    pushed = write_bytes("phone", "", 2m)
    expect pushed.bytes() == refusal("unavailable") + "\n" and pushed.is_closed()
  })
}

fn expect_to_be_sent_away(connection: Str, limit: Duration) {
  early = write_bytes(connection, "", limit - 1s)
  expect early.bytes().is_empty() and not early.is_closed()
  last = write_bytes(connection, "", 2s)
  expect last.bytes() == refusal("unavailable") + "\n" and last.is_closed()
}

test "a scorer whose line stops partway is told after 30 seconds, and the play doesn't count"
    with scenarios {
  with_game(() => {
    request = submit(0, :append(top(1, 1, :home_run)))
    _ = write_bytes("ann", request[..request.size / 2], 0s)
    expect_to_be_sent_away("ann", 30s)
    expect scoreboard().version == 0
  })
}

type Meanwhile = nothing | another_byte | a_play_by_ann

test "any client's unfinished line ends in an error after 30 seconds, and is never carried out" (
  is_scorer: Bool,
  is_subscriber: Bool,
  cut: u8,
  steps: List<Meanwhile>,
) with scenarios {
  with_game(() => {
    if is_scorer { sign_in("slow") }
    if is_subscriber { _ = send("slow", subscribe) }

    // It may lack only its newline.
    request = for_game("h", new_game)
    var sent = request.size - cut % request.size
    since = checkpoint()
    _ = write_bytes("slow", request[..sent], 0s)
    for step in steps.first_items(10) {
      wait(2s)
      if step is :a_play_by_ann { enter(:foul) }
      if step is :another_byte and sent < request.size {
        _ = write_bytes("slow", request[sent..sent + 1], 0s)
        sent += 1
      }
    }

    last = write_bytes_until("slow", "", 2m, _ => false)
    expect last.is_closed() and 30_000 <= checkpoint().at - since.at < 31_000
    expect last.bytes().utf8_lossy().lines().filter(line => not line.contains("delta"))
      == [refusal("unavailable")]
    expect send("bo", for_game("h", get_plays)) == refusal("no_such_game")
  })
}

test "a client that neither signs in nor subscribes is told and dropped after a minute"
    with scenarios {
  with_server(() => {
    expect send("stranger", get_plays) == refusal("not_signed_in")
    expect_to_be_sent_away("stranger", 1m)
    expect_to_be_sent_away("client that never sends", 1m)
  })
}

test "a scorer and a subscriber may be silent for two minutes between lines" with scenarios {
  with_game(() => {
    _ = send("phone", subscribe)
    for client in ["ann", "phone"] {
      silence = write_bytes(client, "", 2m)
      expect silence.bytes().is_empty() and not silence.is_closed()
    }

    expect send("ann", submit(0, :append(top(1, 1, :end_game)))) == ok(1)
    expect receive("phone") == delta(`"version":1,"is_final":true`)
  })
}

// With 100 strangers in line, each turn takes 200 ms to come round.
fn with_flood(scene: fn()) {
  with_game(() => {
    for n in 0..100 {
      _ = write_bytes("stranger {n}", "{get_plays}\n".repeat(1000), 0s)
    }

    scene()
  })
}

fn is_answered_at_once(connection: Str, line: Str) -> Bool {
  not write_bytes(connection, "{line}\n", 50ms).bytes().is_empty()
}

test "in a flood, a guest waits for each reply after its fifth, but never to sign in"
    with scenarios {
  with_flood(() => {
    for _ in 0..5 { expect is_answered_at_once("tablet", subscribe) }
    expect not is_answered_at_once("tablet", subscribe)
    expect receive("tablet").starts_with(`{"type":"state"`)

    expect is_answered_at_once("tablet", sign_in_request)
    expect is_answered_at_once("tablet", get_plays)
    expect is_answered_at_once("another tablet", sign_in_request)
  })
}

test "in a flood, a guest's line of over 4 KB waits, and a scorer's doesn't" with scenarios {
  with_flood(() => {
    expect is_answered_at_once("ann", subscribe.pad_start(4097))
    expect is_answered_at_once("phone", subscribe.pad_start(4096))
    expect not is_answered_at_once("phone", subscribe.pad_start(4097))
    expect receive("phone").starts_with(`{"type":"state"`)
    expect not is_answered_at_once("phone", subscribe.pad_start(70_000))
    expect receive("phone").starts_with(`{"type":"error","reason":"bad_request"`)
  })
}

test "a flood delays no delta for a subscriber who only listens" with scenarios {
  with_flood(() => {
    expect is_answered_at_once("phone", subscribe)
    for version in 0..20 {
      expect is_answered_at_once("ann", submit(version, :append(top(1, 1, :foul))))
      expect write_bytes("phone", "", 10ms).bytes().contains(`"version":` + "{version + 1}")
    }
  })
}

test "guests share 500 turns a second, and every request is answered" with scenarios {
  with_server(() => {
    guests = ["a", "b", "c", "d"].first_items(each(1, 4))
    requests = 5 + 1000 / guests.size
    since = checkpoint()
    replies = tasks.map(guests, guest => send(guest, List.filled(requests, get_plays).join("\n")))
    expect 2000 <= checkpoint().at - since.at < 2300
    for reply in replies {
      expect reply == List.filled(requests, refusal("not_signed_in")).join("\n")
    }
  })
}

test "a shutdown doesn't wait for a flood to end" with scenarios {
  with_flood(() => {
    since = checkpoint()
    send_sigterm()
    expect since.exit_codes() == [0]
    expect checkpoint().at - since.at <= 4000
  })
}

// This runs many times, with a crash, a power loss, a full disk or a failed sync at each write.
test "whatever fails, a change that anyone was told of is kept, and a retry counts once"
    with scenarios {
  with_game(() => {
    expect send("ann", submit(0, :append(top(1, 1, :triple)))) == ok(1)
    _ = send("phone", subscribe)
    request = each(
      submit(1, :append(top(1, 2, :single, Moves { third: :home }))),
      submit(1, :correct(1, top(1, 1, :home_run))),
    )
    (reply, pushed) = simulate(() => tasks.all(() => send("ann", request), () => receive("phone")))

    restart(:power_loss)
    retry = send("ann", request)
    if reply == ok(2) or pushed.contains("delta") {
      expect retry == repeated(2)
    } else {
      expect retry == ok(2) or retry == repeated(2)
    }

    state = send("scoreboard", subscribe)
    expect state.contains(`"version":2,`) and state.contains(`"score":{"away":1,"home":0}`)
  })
}

test "whatever fails, a revision or an undo is seen and kept whole or not at all" with scenarios {
  with_game(() => {
    triple_and_run = [
      append(top(1, 1, :triple)),
      append(top(1, 2, :single, Moves { third: :home })),
    ]
    expect send("ann", submit(0, :revise(triple_and_run))) == ok(1)
    var followed = Fields()
    overwrite(edit followed, send("phone", subscribe))
    before = "v1, 1 runs, 0 out, bases 2 - -, 3 up, 0 flagged"
    (request, after) = each(
      (
        submit(1, :revise([correct(1, top(1, 1, :out)), remove(2), append(top(1, 2, :double))])),
        "v2, 0 runs, 1 out, bases - 2 -, 3 up, 0 flagged",
      ),
      (submit(1, :undo), "v2, 0 runs, 0 out, bases - - -, 1 up, 0 flagged"),
    )
    (reply, pushed) = simulate(() => tasks.all(() => send("ann", request), () => receive("phone")))

    is_shown = pushed.contains("delta")
    for line in pushed.lines().filter(line => line.contains("delta")) {
      overwrite(edit followed, line)
      expect outline(json.decode<Board>(json.encode(followed))) == after
    }

    restart(:power_loss)
    kept = outline(scoreboard())
    expect kept == after or (kept == before and reply != ok(2) and not is_shown)
    expect send("ann", request) == if kept == after { repeated(2) } else { ok(2) }
    expect outline(scoreboard()) == after
  })
}

test "whatever fails, a subscriber that's still connected ends up with the current state"
    with scenarios {
  with_game(() => {
    _ = send("phone", subscribe)
    _ = simulate(() => send("ann", submit(0, :append(top(1, 1, :home_run)))))

    wait(1m)
    pushed = write_bytes("phone", "", 1s)
    has_run = send("scoreboard", subscribe).contains(`"score":{"away":1,`)
    expect pushed.is_closed() or pushed.bytes().contains(`"score":{"away":1,`) == has_run
  })
}
