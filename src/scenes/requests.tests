// What a bad or refused request does to its connection.
import server/scenarios { write_bytes }
import /src/samples { top }
import ./helpers/messages { for_game, get_plays, new_game, refusal, submit }
import ./helpers/server { send, with_game, with_server }

with scenarios

test "a line that isn't a request closes the connection" {
  with_server(() => {
    line = each("hello", new_game.replace("lineup", "linup"), "x".repeat(70_000))
    reply = write_bytes("stranger", "{line}\n{new_game}\n", 1s)
    expect reply.bytes().starts_with(`{"type":"error","reason":"bad_request","detail":`)
    expect reply.bytes().utf8_lossy().lines().size == 1 and reply.is_closed()
  })
}

test "a refused play gets its reason, and the connection stays open" {
  with_game(() => {
    expect send("ann", submit(0, :append(top(1, 2, :out))))
      == `{"type":"error","reason":"impossible","problem":"turn_missing"}`
    expect send("ann", submit(7, :append(top(1, 1, :out)))) == refusal("stale")
    for request in [submit(0, :append(top(1, 1, :out))), get_plays] {
      expect send("ann", for_game("h", request)) == refusal("no_such_game")
    }
  })
}
