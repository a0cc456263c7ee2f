// Making several edits as one change, and previewing them.
import json
import server/scenarios
import /src/protocol { Flag }
import /src/revision { Edit }
import /src/samples { append, correct, insert, remove, top }
import ./helpers/messages {
  at_edit, delta, for_game, get_plays, impossible, ok, preview, refusal, repeated, submit,
  subscribe,
}
import ./helpers/rally { both_corrections, fielders_choice, fouls, mended_single, with_rally }
import ./helpers/scoring { entries_in, listed_plays, outline, previewed, scoreboard }
import ./helpers/server { receive, send, sign_in, with_game }

with scenarios

test "a revision is judged by its result, and subscribers go straight to that" {
  with_rally(() => {
    _ = send("phone", subscribe)
    expect send("ann", submit(5, :correct(3, mended_single()))) == impossible("base_taken")
    expect send("ann", submit(5, :revise(both_corrections()))) == ok(6)
    expect receive("phone") == delta(
      `"version":6,"outs":2,"line_score":{"away":[2],"home":[]},"score":{"away":2,"home":0}`
    )
  })
}

test "a revision keeps and flags the plays that it didn't write" {
  with_rally(() => {
    flags = [3, 4].map(number => Flag { number, problem: :base_empty })
    expect send("ann", submit(5, :revise([remove(5), correct(2, fielders_choice())])))
      == ok(6, flags)
  })
}

test "a refused revision or preview names the edit at fault, and changes nothing" {
  with_rally(() => {
    before = send("ann", get_plays)
    refusals: List<(List<Edit>, Text)> = [
      ([correct(2, fielders_choice()), remove(6)], at_edit(2, refusal("no_such_play"))),
      ([remove(3), correct(3, mended_single())], at_edit(2, refusal("edits_clash"))),
      (
        [append(top(1, 6, :ball)), correct(2, fielders_choice())],
        at_edit(1, impossible("turn_missing")),
      ),
      (
        [append(top(1, 9, :ball)), correct(1, top(1, 1, :fielders_choice))],
        at_edit(2, impossible("base_empty")),
      ),
      (
        [correct(3, mended_single()), insert(7, top(1, 6, :ball))],
        at_edit(2, refusal("no_such_play")),
      ),
      ([correct(3, mended_single())], at_edit(1, impossible("base_taken"))),
      ([remove(6)], at_edit(1, refusal("no_such_play"))),
    ]
    for (edits, expected) in refusals {
      for request in [submit(5, :revise(edits)), preview(5, edits)] {
        expect send("ann", request) == expected
      }

      for request in [submit(4, :revise(edits)), preview(4, edits), preview(6, edits)] {
        expect send("ann", request) == refusal("stale")
        expect send("ann", for_game("h", request)) == refusal("no_such_game")
      }
    }

    expect send("ann", submit(5, :remove(6))) == refusal("no_such_play")
    expect send("ann", get_plays) == before
  })
}

test "a revision has 1 to 100 edits, each of which is just an edit" {
  with_rally(() => {
    one = submit(5, :revise([remove(3)]))
    requests = [
      one.replace(json.encode([remove(3)]), "[]"),
      one.replace(json.encode([remove(3)]), json.encode(fouls(101))),
      one.replace(`"remove","number":3`, `"undo"`),
      one.replace(`"number":3`, `"number":0`),
      one.replace(`"number":3`, `"number":3,"version":5`),
    ]
    previews = requests.map(request => request.replace(`"revise"`, `"preview"`))
    for index, request in requests + previews {
      sign_in("scorer {index}")
      expect send("scorer {index}", request).starts_with(`{"type":"error","reason":"bad_request"`)
    }

    expect send("ann", submit(5, :revise(fouls(100)))) == ok(6)
  })
}

test "the same edits in the same order are a repeat, and so is one edit by itself" {
  with_rally(() => {
    expect send("ann", submit(5, :revise(both_corrections()))) == ok(6)
    expect send("bo", submit(5, :revise(both_corrections()))) == repeated(6)
    expect send("bo", submit(5, :revise(both_corrections().reversed()))) == refusal("stale")
    expect send("bo", preview(5, both_corrections())) == refusal("stale")

    ball = top(1, 6, :ball)
    expect send("ann", submit(6, :append(ball))) == ok(7)
    expect send("bo", submit(6, :revise([append(ball)]))) == repeated(7)
    expect send("bo", submit(6, :revise([insert(6, ball)]))) == refusal("stale")
    expect scoreboard().count.balls == 1

    for index, alone in [insert(6, ball), correct(6, top(1, 6, :foul)), remove(6)] {
      expect send("ann", submit(7 + index, :revise([alone]))) == ok(8 + index)

      // An edit is a request without its game and its version.
      request = `{"game":"g","version":` + "{7 + index}," + json.encode(alone)[1..]
      expect send("bo", request) == repeated(8 + index)
    }
  })
}

// ## Previews

test "a preview shows what a revision would flag, and changes nothing" {
  with_rally(() => {
    before = send("ann", get_plays)
    _ = send("phone", subscribe)
    half_done = previewed(5, [correct(2, fielders_choice())])
    expect outline(half_done.state) == "v6, 0 runs, 1 out, bases 2 - -, 3 up, 3 flagged"
    expect entries_in(half_done).map(entry => entry.flag)
      == [none, none, :base_empty, :base_empty, :base_empty]
    expect half_done.plays.map(listed => listed.was) == [1, 2, 3, 4, 5]

    done = previewed(5, both_corrections())
    expect outline(done.state) == "v6, 2 runs, 2 out, bases - 4 -, 6 up, 0 flagged"
    expect send("ann", get_plays) == before and receive("phone") == ""

    expect send("ann", submit(5, :revise(both_corrections()))) == ok(6)
    expect scoreboard() == done.state
  })
}

test "a preview lists the plays that the revision then leaves, with their old numbers" {
  with_rally(() => {
    edits = [
      remove(5),
      insert(2, top(1, 2, :ball)),
      append(top(1, 5, :out)),
      insert(5, top(1, 5, :foul)),
      insert(2, top(1, 2, :strike)),
    ]
    shown = previewed(5, edits)
    expect entries_in(shown).map(entry => entry.play.event)
      == [:single, :ball, :strike, :single, :single, :double, :foul, :out]
    expect shown.plays.map(listed => listed.was) == [1, none, none, 2, 3, 4, none, none]
    expect outline(shown.state) == "v6, 2 runs, 1 out, bases - 4 3, 6 up, 0 flagged"

    expect send("ann", submit(5, :revise(edits))) == ok(6)
    expect scoreboard() == shown.state and listed_plays() == entries_in(shown)
  })
}

test "a preview's JSON is a subscriber's state and get_plays' list, with `was` beside each play" {
  with_game(() => {
    expect send("ann", submit(0, :append(top(1, 1, :ball)))) == ok(1)
    edits =
      `[{"type":"insert","number":1,"play":{"inning":1,"half":"top","batter":1,"event":"out"}}]`
    shown = send("ann", `{"type":"preview","game":"g","version":1,"edits":` + edits + "}")
    _ = send("ann", `{"type":"revise","game":"g","version":1,"edits":` + edits + "}")

    box = `{"play":{"inning":1,"half":"top","batter":1,`
    expect shown
      == send("phone", subscribe).replace(`"type":"state"`, `"type":"preview"`).trim_suffix("}")
        + `,"plays":[`
        + box
        + `"event":"out","runners":{}},"runs":0,"outs":1},`
        + box
        + `"event":"ball","runners":{}},"runs":0,"outs":0,"flag":"turn_over","was":1}]}`
  })
}
