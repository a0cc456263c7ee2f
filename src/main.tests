// These tests run the real main on a simulated network, disk and clock.
import concurrency_check
import json
import tasks
import server/scenarios {
  checkpoint, send_sigterm, set_disk_fault, wait, write_bytes, write_bytes_until,
}
import ./board { Board }
import ./plays { Event }
import ./protocol { Message }
import ./runners { Moves }
import ./samples { Fields, append, correct, insert, overwrite, remove, top }
import ./scenes/helpers/messages {
  at_edit, delta, for_game, get_plays, new_game, new_game_between, ok, preview, refusal, repeated,
  sign_in_request, submit, subscribe,
}
import ./scenes/helpers/scoring { enter, outline, scoreboard, substitute }
import ./scenes/helpers/server { receive, restart, send, sign_in, with_game, with_server }
import ./teams { Name, Team, Teams }

test "a subscriber isn't shown a play that couldn't be saved" with scenarios {
  with_game(() => {
    _ = send("phone", subscribe)
    set_disk_fault(:full)
    expect send("ann", submit(0, :append(top(1, 1, :home_run)))) == refusal("unavailable")
    expect receive("phone") == ""

    set_disk_fault(:ok)
    wait(5s)
    expect send("ann", submit(0, :append(top(1, 1, :out)))) == ok(1)
    expect receive("phone")
      .starts_with(`{"type":"delta","game":"g","changes":{"version":1,"outs":1,`)
  })
}

// ## Scorers whose messages cross

test "when both scorers send a play at once, it counts once" with scenarios {
  with_game(() => {
    request = submit(0, :append(top(1, 1, :home_run)))
    replies = simulate(only: [], () => tasks.map(["ann", "bo"], scorer => send(scorer, request)))
    expect replies.sorted() == [ok(1), repeated(1)]
    expect send("phone", subscribe).contains(`"score":{"away":1,"home":0}`)
  })
}

test "when they disagree, one is recorded and the other is told" with scenarios {
  with_game(() => {
    (hit, miss) = simulate(
      only: [],
      () => tasks.all(
        () => send("ann", submit(0, :append(top(1, 1, :home_run)))),
        () => send("bo", submit(0, :append(top(1, 1, :out)))),
      ),
    )
    expect [hit, miss].sorted() == [refusal("stale"), ok(1)]
    expect send("phone", subscribe).contains(if hit == ok(1) { `"outs":0` } else { `"outs":1` })
  })
}

// With so few versions, the scorers often name the same one, and the first batter stays at bat.
type EarlyVersion = Int where 0 <= it <= 2
type Action = add_ball | add_foul | make_first_a_foul | remove_first | swap_first_for_two | undo
type Step = write(EarlyVersion, Action) | read
type Steps = List<Step> where it.size <= 4

data Ledger { edits: List<Action> = [], pitches: List<Event> = [], earlier: List<List<Event>> = [] }

fn Step.request(self) -> Text {
  :write(version, change) = self else return get_plays
  foul = top(1, 1, :foul)
  match change {
    :add_ball => submit(version, :append(top(1, 1, :ball)))
    :add_foul => submit(version, :append(foul))
    :make_first_a_foul => submit(version, :correct(1, foul))
    :remove_first => submit(version, :remove(1))
    :swap_first_for_two => submit(version, :revise([remove(1), append(foul), insert(1, foul)]))
    :undo => submit(version, :undo)
  }
}

// Takes one step, and returns whether that explains the reply.
fn Ledger.explains(edit self, step: Step, reply: Str) -> Bool {
  :write(version, change) = step
    else return json.try_decode<Message>(reply) is some(:plays(list))
      and list.version == @edits.size
      and list.plays.map(entry => entry.play.event) == @pitches

  if @edits.get(version) == change { return reply == repeated(version + 1) }
  if version != @edits.size { return reply == refusal("stale") }
  before = @pitches
  match change {
    :add_ball => @pitches.push(:ball)
    :add_foul => @pitches.push(:foul)
    :make_first_a_foul | :remove_first if @pitches.is_empty() =>
      return reply == refusal("no_such_play")
    :make_first_a_foul => @pitches[0] = :foul
    :remove_first => _ = @pitches.remove(0)
    :swap_first_for_two if @pitches.is_empty() =>
      return reply == at_edit(1, refusal("no_such_play"))
    :swap_first_for_two => @pitches = [Event.foul] + @pitches[1..] + [Event.foul]
    :undo => @pitches = @earlier.pop() else return reply == refusal("nothing_to_undo")
  }

  if change is not :undo { @earlier.push(before) }
  @edits.push(change)
  reply == ok(version + 1)
}

test "racing scorers get the replies of some order of their requests" (ann: Steps, bo: Steps)
    with scenarios {
  with_game(() => {
    pace = concurrency_check.Timing { gaps: [0s, 1ms, 150ms] }
    calls = concurrency_check.merge(tasks.map([("ann", ann), ("bo", bo)], ((scorer, steps)) => {
      all_steps = [Step.write(0, :add_ball)] + steps + [Step.read]
      all_steps.map(
        step => concurrency_check.call(step, pace, sent => send(scorer, sent.request()))
      )
    }))

    expect calls.all(call => call.result is not none)
    violation = concurrency_check.find_violation(
      Ledger {},
      calls,
      (ledger, call) => ledger.explains(call.request, call.result else ""),
    )
    expect violation is none
  })
}

// ## Slow clients and failures

test "a subscriber that stops reading holds nobody up, and then skips ahead" with scenarios {
  // With teams this large, a dozen substitutions fill the subscriber's socket.
  team = Team { name: "Giants", lineup: List.filled<Name>(40, "n".repeat(64)) }
  with_game(
    () => {
      for subscriber in ["stalled", "reading"] { _ = send(subscriber, subscribe) }

      for version in 0..40 {
        substitution = substitute(:away, 1, "sub {version + 1}")
        expect send("ann", submit(version, :append(top(1, 1, substitution)))) == ok(version + 1)
        expect receive("reading").contains(`"version":` + "{version + 1},")
      }

      deltas = receive("stalled").lines().map(line => copy line)
      expect deltas.size < 20
      expect deltas.last() is some(last) and last.contains(`"batter":{"slot":1,"name":"sub 40"}`)
    },
    new_game_between(Teams { away: team, home: team }),
  )
}

test "a client that reads nothing for a minute while output is waiting is dropped" with scenarios {
  with_game(() => {
    requests = "{subscribe}\n".repeat(300)  // The replies are more than the socket holds.
    for (pause, is_dropped) in [(50s, false), (70s, true)] {
      _ = write_bytes("stalled for {pause}", requests, 0s)
      wait(pause)
      expect write_bytes("stalled for {pause}", "", 1s).is_closed() == is_dropped
    }
  })
}

test "a subscriber hears of a play only once a slow disk has it, and misses none meanwhile"
    with scenarios {
  with_game(() => {
    _ = send("phone", subscribe)
    set_disk_fault(:slow(5s))
    _ = write_bytes("ann", submit(0, :append(top(1, 1, :ball))) + "\n", 1s)
    _ = write_bytes("bo", submit(1, :append(top(1, 1, :strike))) + "\n", 1s)
    expect receive("phone") == ""

    wait(20s)
    expect receive("ann") == ok(1) and receive("bo") == ok(2)
    expect receive("phone").ends_with(`"version":2,"count":{"balls":1,"strikes":1}}}`)
  })
}

test "nobody is shown a game or a list of plays that isn't on disk yet" with scenarios {
  with_game(() => {
    (change, question) = each(
      (for_game("h", new_game), for_game("h", subscribe)),
      (submit(0, :append(top(1, 1, :ball))), subscribe),
      (submit(0, :append(top(1, 1, :ball))), get_plays),
      (submit(0, :append(top(1, 1, :ball))), preview(1, [append(top(1, 1, :ball))])),
    )
    set_disk_fault(:slow(1m))
    expect send("ann", change) == ""
    expect send("bo", question) == ""
  })
}

test "a scorer isn't told that nothing was done when a change may have been saved" with scenarios {
  with_game(() => {
    _ = send("phone", subscribe)
    request = submit(0, :append(top(1, 1, :home_run)))
    set_disk_fault(:error)
    expect write_bytes("ann", "{request}\n", 2m).bytes().utf8_lossy()
      == refusal("outcome_unknown") + "\n"

    // The subscriber can't be told what's so, and is sent away rather than left out of date.
    pushed = write_bytes("phone", "", 2m)
    expect pushed.bytes() == refusal("unavailable") + "\n" and pushed.is_closed()
  })
}

fn expect_to_be_sent_away(connection: Str, limit: Duration) {
  early = write_bytes(connection, "", limit - 1s)
  expect early.bytes().is_empty() and not early.is_closed()
  last = write_bytes(connection, "", 2s)
  expect last.bytes() == refusal("unavailable") + "\n" and last.is_closed()
}

test "a scorer whose line stops partway is told after 30 seconds, and the play doesn't count"
    with scenarios {
  with_game(() => {
    request = submit(0, :append(top(1, 1, :home_run)))
    _ = write_bytes("ann", request[..request.size / 2], 0s)
    expect_to_be_sent_away("ann", 30s)
    expect scoreboard().version == 0
  })
}

type Meanwhile = nothing | another_byte | a_play_by_ann

test "any client's unfinished line ends in an error after 30 seconds, and is never carried out" (
  is_scorer: Bool,
  is_subscriber: Bool,
  cut: u8,
  steps: List<Meanwhile>,
) with scenarios {
  with_game(() => {
    if is_scorer { sign_in("slow") }
    if is_subscriber { _ = send("slow", subscribe) }

    // It may lack only its newline.
    request = for_game("h", new_game)
    var sent = request.size - cut % request.size
    since = checkpoint()
    _ = write_bytes("slow", request[..sent], 0s)
    for step in steps.first_items(10) {
      wait(2s)
      if step is :a_play_by_ann { enter(:foul) }
      if step is :another_byte and sent < request.size {
        _ = write_bytes("slow", request[sent..sent + 1], 0s)
        sent += 1
      }
    }

    last = write_bytes_until("slow", "", 2m, _ => false)
    expect last.is_closed() and 30_000 <= checkpoint().at - since.at < 31_000
    expect last.bytes().utf8_lossy().lines().filter(line => not line.contains("delta"))
      == [refusal("unavailable")]
    expect send("bo", for_game("h", get_plays)) == refusal("no_such_game")
  })
}

test "a client that neither signs in nor subscribes is told and dropped after a minute"
    with scenarios {
  with_server(() => {
    expect send("stranger", get_plays) == refusal("not_signed_in")
    expect_to_be_sent_away("stranger", 1m)
    expect_to_be_sent_away("client that never sends", 1m)
  })
}

test "a scorer and a subscriber may be silent for two minutes between lines" with scenarios {
  with_game(() => {
    _ = send("phone", subscribe)
    for client in ["ann", "phone"] {
      silence = write_bytes(client, "", 2m)
      expect silence.bytes().is_empty() and not silence.is_closed()
    }

    expect send("ann", submit(0, :append(top(1, 1, :end_game)))) == ok(1)
    expect receive("phone") == delta(`"version":1,"is_final":true`)
  })
}

// With 100 strangers in line, each turn takes 200 ms to come round.
fn with_flood(scene: fn()) {
  with_game(() => {
    for n in 0..100 {
      _ = write_bytes("stranger {n}", "{get_plays}\n".repeat(1000), 0s)
    }

    scene()
  })
}

fn is_answered_at_once(connection: Str, line: Str) -> Bool {
  not write_bytes(connection, "{line}\n", 50ms).bytes().is_empty()
}

test "in a flood, a guest waits for each reply after its fifth, but never to sign in"
    with scenarios {
  with_flood(() => {
    for _ in 0..5 { expect is_answered_at_once("tablet", subscribe) }
    expect not is_answered_at_once("tablet", subscribe)
    expect receive("tablet").starts_with(`{"type":"state"`)

    expect is_answered_at_once("tablet", sign_in_request)
    expect is_answered_at_once("tablet", get_plays)
    expect is_answered_at_once("another tablet", sign_in_request)
  })
}

test "in a flood, a guest's line of over 4 KB waits, and a scorer's doesn't" with scenarios {
  with_flood(() => {
    expect is_answered_at_once("ann", subscribe.pad_start(4097))
    expect is_answered_at_once("phone", subscribe.pad_start(4096))
    expect not is_answered_at_once("phone", subscribe.pad_start(4097))
    expect receive("phone").starts_with(`{"type":"state"`)
    expect not is_answered_at_once("phone", subscribe.pad_start(70_000))
    expect receive("phone").starts_with(`{"type":"error","reason":"bad_request"`)
  })
}

test "a flood delays no delta for a subscriber who only listens" with scenarios {
  with_flood(() => {
    expect is_answered_at_once("phone", subscribe)
    for version in 0..20 {
      expect is_answered_at_once("ann", submit(version, :append(top(1, 1, :foul))))
      expect write_bytes("phone", "", 10ms).bytes().contains(`"version":` + "{version + 1}")
    }
  })
}

test "guests share 500 turns a second, and every request is answered" with scenarios {
  with_server(() => {
    guests = ["a", "b", "c", "d"].first_items(each(1, 4))
    requests = 5 + 1000 / guests.size
    since = checkpoint()
    replies = tasks.map(guests, guest => send(guest, List.filled(requests, get_plays).join("\n")))
    expect 2000 <= checkpoint().at - since.at < 2300
    for reply in replies {
      expect reply == List.filled(requests, refusal("not_signed_in")).join("\n")
    }
  })
}

test "a shutdown doesn't wait for a flood to end" with scenarios {
  with_flood(() => {
    since = checkpoint()
    send_sigterm()
    expect since.exit_codes() == [0]
    expect checkpoint().at - since.at <= 4000
  })
}

// This runs many times, with a crash, a power loss, a full disk or a failed sync at each write.
test "whatever fails, a change that anyone was told of is kept, and a retry counts once"
    with scenarios {
  with_game(() => {
    expect send("ann", submit(0, :append(top(1, 1, :triple)))) == ok(1)
    _ = send("phone", subscribe)
    request = each(
      submit(1, :append(top(1, 2, :single, Moves { third: :home }))),
      submit(1, :correct(1, top(1, 1, :home_run))),
    )
    (reply, pushed) = simulate(() => tasks.all(() => send("ann", request), () => receive("phone")))

    restart(:power_loss)
    retry = send("ann", request)
    if reply == ok(2) or pushed.contains("delta") {
      expect retry == repeated(2)
    } else {
      expect retry == ok(2) or retry == repeated(2)
    }

    state = send("scoreboard", subscribe)
    expect state.contains(`"version":2,`) and state.contains(`"score":{"away":1,"home":0}`)
  })
}

test "whatever fails, a revision or an undo is seen and kept whole or not at all" with scenarios {
  with_game(() => {
    triple_and_run = [
      append(top(1, 1, :triple)),
      append(top(1, 2, :single, Moves { third: :home })),
    ]
    expect send("ann", submit(0, :revise(triple_and_run))) == ok(1)
    var followed = Fields()
    overwrite(edit followed, send("phone", subscribe))
    before = "v1, 1 runs, 0 out, bases 2 - -, 3 up, 0 flagged"
    (request, after) = each(
      (
        submit(1, :revise([correct(1, top(1, 1, :out)), remove(2), append(top(1, 2, :double))])),
        "v2, 0 runs, 1 out, bases - 2 -, 3 up, 0 flagged",
      ),
      (submit(1, :undo), "v2, 0 runs, 0 out, bases - - -, 1 up, 0 flagged"),
    )
    (reply, pushed) = simulate(() => tasks.all(() => send("ann", request), () => receive("phone")))

    is_shown = pushed.contains("delta")
    for line in pushed.lines().filter(line => line.contains("delta")) {
      overwrite(edit followed, line)
      expect outline(json.decode<Board>(json.encode(followed))) == after
    }

    restart(:power_loss)
    kept = outline(scoreboard())
    expect kept == after or (kept == before and reply != ok(2) and not is_shown)
    expect send("ann", request) == if kept == after { repeated(2) } else { ok(2) }
    expect outline(scoreboard()) == after
  })
}

test "whatever fails, a subscriber that's still connected ends up with the current state"
    with scenarios {
  with_game(() => {
    _ = send("phone", subscribe)
    _ = simulate(() => send("ann", submit(0, :append(top(1, 1, :home_run)))))

    wait(1m)
    pushed = write_bytes("phone", "", 1s)
    has_run = send("scoreboard", subscribe).contains(`"score":{"away":1,`)
    expect pushed.is_closed() or pushed.bytes().contains(`"score":{"away":1,`) == has_run
  })
}
