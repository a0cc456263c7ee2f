// Correcting, inserting and removing one play.
import server/scenarios
import /src/protocol { Flag }
import /src/runners { Moves }
import /src/samples { correct, top }
import ./helpers/messages { at_edit, delta, impossible, ok, submit, subscribe }
import ./helpers/scoring { enter, flags_after, scoreboard, with_nine_a_side }
import ./helpers/server { receive, send, with_game }

with scenarios

test "a correction reaches subscribers, and the scorer is told what it flagged" {
  with_game(() => {
    _ = send("ann", submit(0, :append(top(1, 1, :triple))))
    _ = send("ann", submit(1, :append(top(1, 2, :advance, Moves { third: :home }))))
    _ = send("phone", subscribe)

    double = `"play":{"inning":1,"half":"top","batter":1,"event":"double"}}`
    expect send("bo", `{"type":"correct","game":"g","version":2,"number":1,` + double)
      == `{"type":"ok","game":"g","version":3,"is_repeat":false,"flags":[{"number":2,"problem":"base_empty"}]}`
    expect receive("phone") == delta(
      `"version":3,"runners":{"second":{"slot":1,"name":"Ann"}},`
        + `"line_score":{"away":[0],"home":[]},"score":{"away":0,"home":0},"flagged_plays":1`
    )

    steal =
      `"play":{"inning":1,"half":"top","batter":2,"event":"advance","runners":{"second":"third"}}}`
    expect send("bo", `{"type":"insert","game":"g","version":3,"number":2,` + steal) == ok(4)
    expect receive("phone").contains(`"score":{"away":1,"home":0},"flagged_plays":0`)

    expect send("bo", `{"type":"remove","game":"g","version":4,"number":3}`) == ok(5)
    expect receive("phone").contains(`"runners":{"third":{"slot":1,"name":"Ann"}}`)
  })
}

test "a correction that leaves its play the same is still a change, and still has to fit" {
  with_nine_a_side(() => {
    run = top(1, 2, :advance, Moves { third: :home })
    enter(:triple)
    enter(run.event, run.runners)
    _ = send("phone", subscribe)
    expect send("ann", submit(2, :correct(1, top(1, 1, :triple)))) == ok(3)
    expect receive("phone") == delta(`"version":3`)

    expect flags_after(:correct(1, top(1, 1, :double)))
      == [Flag { number: 2, problem: :base_empty }]
    expect send("ann", submit(4, :correct(2, run))) == impossible("base_empty")
    expect send("ann", submit(4, :revise([correct(2, run)])))
      == at_edit(1, impossible("base_empty"))
    expect scoreboard().version == 4
  })
}
