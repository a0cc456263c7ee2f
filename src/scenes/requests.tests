// How lines are read, and which refusals close their connection.
import server/scenarios { write_bytes }
import /src/game { Change }
import /src/samples { top }
import ./helpers/messages {
  for_game, get_plays, new_game, ok, refusal, sign_in_request, submit, token,
}
import ./helpers/scoring { scoreboard, with_nine_a_side }
import ./helpers/server { send, with_game, with_server }

with scenarios

test "a line that isn't a request closes the connection" {
  with_server(() => {
    line = each("hello", new_game.replace("lineup", "linup"), "x".repeat(70_000))
    reply = write_bytes("stranger", "{line}\n{new_game}\n", 1s)
    expect reply.bytes().starts_with(`{"type":"error","reason":"bad_request","detail":`)
    expect reply.bytes().utf8_lossy().lines().size == 1 and reply.is_closed()
  })
}

test "a refused play gets its reason, and the connection stays open" {
  with_game(() => {
    expect send("ann", submit(0, :append(top(1, 2, :out))))
      == `{"type":"error","reason":"impossible","problem":"turn_missing"}`
    expect send("ann", submit(7, :append(top(1, 1, :out)))) == refusal("stale")
    for request in [submit(0, :append(top(1, 1, :out))), get_plays] {
      expect send("ann", for_game("h", request)) == refusal("no_such_game")
    }
  })
}

test "lines that arrive together are answered in order, until a wrong token closes the connection" {
  with_nine_a_side(() => {
    ball = Change.append(top(1, 1, :ball))
    lines = [
      sign_in_request,
      submit(0, ball),
      sign_in_request.replace(token, "guess"),
      submit(1, ball),
    ]
    reply = write_bytes("tablet", lines.join("\r\n") + "\r\n", 1s)
    expect reply.bytes() == `{"type":"signed_in"}` + "\n{ok(1)}\n{refusal("bad_token")}\n"
    expect reply.is_closed() and scoreboard().version == 1
  })
}
