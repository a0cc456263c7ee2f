// A disk that's slow, full or failing, and crashes partway through a change.
import json
import tasks
import server/scenarios { set_disk_fault, wait, write_bytes }
import /src/board { Board }
import /src/runners { Moves }
import /src/samples { Fields, append, correct, overwrite, remove, top }
import ./helpers/messages {
  for_game, get_plays, new_game, ok, preview, refusal, repeated, submit, subscribe,
}
import ./helpers/scoring { outline, scoreboard }
import ./helpers/server { receive, restart, send, with_game }

with scenarios

test "a subscriber isn't shown a play that couldn't be saved" {
  with_game(() => {
    _ = send("phone", subscribe)
    set_disk_fault(:full)
    expect send("ann", submit(0, :append(top(1, 1, :home_run)))) == refusal("unavailable")
    expect receive("phone") == ""

    set_disk_fault(:ok)
    wait(5s)
    expect send("ann", submit(0, :append(top(1, 1, :out)))) == ok(1)
    expect receive("phone")
      .starts_with(`{"type":"delta","game":"g","changes":{"version":1,"outs":1,`)
  })
}

test "a subscriber hears of a play only once a slow disk has it, and misses none meanwhile" {
  with_game(() => {
    _ = send("phone", subscribe)
    set_disk_fault(:slow(5s))
    _ = write_bytes("ann", submit(0, :append(top(1, 1, :ball))) + "\n", 1s)
    _ = write_bytes("bo", submit(1, :append(top(1, 1, :strike))) + "\n", 1s)
    expect receive("phone") == ""

    wait(20s)
    expect receive("ann") == ok(1) and receive("bo") == ok(2)
    expect receive("phone").ends_with(`"version":2,"count":{"balls":1,"strikes":1}}}`)
  })
}

test "nobody is shown a game or a list of plays that isn't on disk yet" {
  with_game(() => {
    (change, question) = each(
      (for_game("h", new_game), for_game("h", subscribe)),
      (submit(0, :append(top(1, 1, :ball))), subscribe),
      (submit(0, :append(top(1, 1, :ball))), get_plays),
      (submit(0, :append(top(1, 1, :ball))), preview(1, [append(top(1, 1, :ball))])),
    )
    set_disk_fault(:slow(1m))
    expect send("ann", change) == ""
    expect send("bo", question) == ""
  })
}

test "a scorer isn't told that nothing was done when a change may have been saved" {
  with_game(() => {
    _ = send("phone", subscribe)
    request = submit(0, :append(top(1, 1, :home_run)))
    set_disk_fault(:error)
    expect write_bytes("ann", "{request}\n", 2m).bytes().utf8_lossy()
      == refusal("outcome_unknown") + "\n"

    // The subscriber can't be told what's so, and is sent away rather than left out of date.
    pushed = write_bytes("phone", "", 2m)
    expect pushed.bytes() == refusal("unavailable") + "\n" and pushed.is_closed()
  })
}

// This runs many times, with a crash, a power loss, a full disk or a failed sync at each write.
test "whatever fails, a change that anyone was told of is kept, and a retry counts once" {
  with_game(() => {
    expect send("ann", submit(0, :append(top(1, 1, :triple)))) == ok(1)
    _ = send("phone", subscribe)
    request = each(
      submit(1, :append(top(1, 2, :single, Moves { third: :home }))),
      submit(1, :correct(1, top(1, 1, :home_run))),
    )
    (reply, pushed) = simulate(() => tasks.all(() => send("ann", request), () => receive("phone")))

    restart(:power_loss)
    retry = send("ann", request)
    if reply == ok(2) or pushed.contains("delta") {
      expect retry == repeated(2)
    } else {
      expect retry == ok(2) or retry == repeated(2)
    }

    state = send("scoreboard", subscribe)
    expect state.contains(`"version":2,`) and state.contains(`"score":{"away":1,"home":0}`)
  })
}

test "whatever fails, a revision or an undo is seen and kept whole or not at all" {
  with_game(() => {
    triple_and_run = [
      append(top(1, 1, :triple)),
      append(top(1, 2, :single, Moves { third: :home })),
    ]
    expect send("ann", submit(0, :revise(triple_and_run))) == ok(1)
    var followed = Fields()
    overwrite(edit followed, send("phone", subscribe))
    before = "v1, 1 runs, 0 out, bases 2 - -, 3 up, 0 flagged"
    (request, after) = each(
      (
        submit(1, :revise([correct(1, top(1, 1, :out)), remove(2), append(top(1, 2, :double))])),
        "v2, 0 runs, 1 out, bases - 2 -, 3 up, 0 flagged",
      ),
      (submit(1, :undo), "v2, 0 runs, 0 out, bases - - -, 1 up, 0 flagged"),
    )
    (reply, pushed) = simulate(() => tasks.all(() => send("ann", request), () => receive("phone")))

    is_shown = pushed.contains("delta")
    for line in pushed.lines().filter(line => line.contains("delta")) {
      overwrite(edit followed, line)
      expect outline(json.decode<Board>(json.encode(followed))) == after
    }

    restart(:power_loss)
    kept = outline(scoreboard())
    expect kept == after or (kept == before and reply != ok(2) and not is_shown)
    expect send("ann", request) == if kept == after { repeated(2) } else { ok(2) }
    expect outline(scoreboard()) == after
  })
}

test "whatever fails, a subscriber that's still connected ends up with the current state" {
  with_game(() => {
    _ = send("phone", subscribe)
    _ = simulate(() => send("ann", submit(0, :append(top(1, 1, :home_run)))))

    wait(1m)
    pushed = write_bytes("phone", "", 1s)
    has_run = send("scoreboard", subscribe).contains(`"score":{"away":1,`)
    expect pushed.is_closed() or pushed.bytes().contains(`"score":{"away":1,`) == has_run
  })
}
