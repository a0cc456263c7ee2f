// What a subscriber is sent.
import server/scenarios { wait, write_bytes }
import /src/samples { top }
import ./helpers/messages {
  delta, for_game, foxes, get_plays, new_game, ok, owls, refusal, submit, subscribe,
}
import ./helpers/scoring { enter, substitute, with_nine_a_side }
import ./helpers/server { receive, send, sign_in, with_game }

with scenarios

test "a subscriber gets the whole state, and then only what changes" {
  with_game(() => {
    expect send("phone", subscribe)
      == `{"type":"state","game":"g","state":{"version":0,"teams":{"away":`
        + owls
        + `,"home":`
        + foxes
        + `},"inning":1,"half":"top","outs":0,"count":{"balls":0,"strikes":0},`
        + `"batter":{"slot":1,"name":"Ann"},"runners":{},"line_score":{"away":[],"home":[]},`
        + `"score":{"away":0,"home":0},"flagged_plays":0,"is_final":false}}`

    _ = send("ann", submit(0, :append(top(1, 1, :double))))
    expect receive("phone") == delta(
      `"version":1,"batter":{"slot":2,"name":"Bo"},`
        + `"runners":{"second":{"slot":1,"name":"Ann"}},"line_score":{"away":[0],"home":[]}`
    )

    wait(2h)  // A rain delay doesn't disconnect anyone.
    _ = send("ann", submit(1, :append(top(1, 2, :ball))))
    expect receive("phone") == delta(`"version":2,"count":{"balls":1,"strikes":0}`)

    _ = send("ann", submit(2, :append(top(1, 2, substitute(:away, 1, "Kit")))))
    expect receive("phone").contains(`"runners":{"second":{"slot":1,"name":"Kit"}}`)

    _ = send("ann", submit(3, :append(top(1, 2, :home_run))))
    expect receive("phone")
      .contains(`"runners":{},"line_score":{"away":[2],"home":[]},"score":{"away":2,"home":0}`)
  })
}

test "a subscriber learns that the game has ended, and that a correction reopened it" {
  with_game(() => {
    _ = send("phone", subscribe)
    expect send("ann", submit(0, :append(top(1, 1, :end_game)))) == ok(1)
    expect receive("phone") == delta(`"version":1,"is_final":true`)
    expect send("latecomer", subscribe).ends_with(`"is_final":true}}`)

    expect send("ann", `{"type":"remove","game":"g","version":1,"number":1}`) == ok(2)
    expect receive("phone") == delta(`"version":2,"is_final":false`)
  })
}

test "a subscriber hears only of the game that it last subscribed to" {
  with_game(() => {
    other_game = for_game("h", subscribe)
    expect send("phone", other_game) == refusal("no_such_game")
    _ = send("ann", for_game("h", new_game))
    for request in [subscribe, other_game] {
      expect send("phone", request).starts_with(`{"type":"state"`)
    }

    expect send("ann", submit(0, :append(top(1, 1, :ball)))) == ok(1)
    expect receive("phone") == ""
  })
}

test "subscribing to the same game again sends its whole state as it is now" {
  with_game(() => {
    _ = send("phone", subscribe)
    enter(:home_run)
    expect send("phone", subscribe).lines().last() == send("latecomer", subscribe)
  })
}

test "a subscriber that's partway through a request still gets its changes" {
  with_game(() => {
    _ = send("phone", subscribe)
    _ = write_bytes("phone", subscribe[..10], 1s)
    expect send("ann", submit(0, :append(top(1, 1, :end_game)))) == ok(1)
    expect receive("phone") == delta(`"version":1,"is_final":true`)
    expect send("phone", subscribe[10..]).starts_with(`{"type":"state"`)
  })
}

test "a subscription outlasts refused requests and a sign-in, and a reply comes before its delta" {
  with_nine_a_side(() => {
    _ = send("tablet", subscribe)
    expect send("tablet", for_game("h", subscribe)) == refusal("no_such_game")
    expect send("tablet", get_plays) == refusal("not_signed_in")
    enter(:ball)
    expect receive("tablet")
      == delta(`"version":1,"count":{"balls":1,"strikes":0},"line_score":{"away":[0],"home":[]}`)

    sign_in("tablet")
    expect send("tablet", submit(1, :append(top(1, 1, :ball))))
      == ok(2) + "\n" + delta(`"version":2,"count":{"balls":2,"strikes":0}`)
  })
}
