// Who may score, and what becomes of their tokens.
import server/scenarios { count_writes_containing, send_sigterm, server_log, write_bytes }
import /src/game { Change }
import /src/samples { remove, top }
import ./helpers/messages {
  get_plays, new_game, ok, preview, refusal, sign_in_request, submit, subscribe, token,
}
import ./helpers/server { send, with_game, with_server }

with scenarios

test "only a client with a scorer's token can score" {
  with_server(() => {
    for request in [new_game, submit(0, :append(top(1, 1, :ball))), get_plays] {
      expect send("parent", request) == refusal("not_signed_in")
    }

    guess = sign_in_request.replace("abc", "cba")
    reply = write_bytes("parent", "{guess}\n{new_game}\n", 1s)
    expect reply.bytes() == refusal("bad_token") + "\n" and reply.is_closed()
  })
}

test "a scorer's sign-in lets no other connection change or list a game" {
  with_game(() => {
    ball = top(1, 1, :ball)
    expect send("ann", submit(0, :append(ball))) == ok(1)
    _ = send("parent", subscribe)
    changes = [
      Change.append(ball),
      :correct(1, ball),
      :insert(1, ball),
      :remove(1),
      :revise([remove(1)]),
      :undo,
    ]
    for request in changes.map(change => submit(1, change)) + [preview(1, [remove(1)]), get_plays] {
      expect send("parent", request) == refusal("not_signed_in")
    }

    expect send("ann", submit(1, :append(ball))) == ok(2)
  })
}

test "a token is never logged or saved, even from a request that was refused" {
  with_game(() => {
    expect send("typo", sign_in_request.replace(token, "{token}x")) == refusal("bad_token")
    expect send("garbled", sign_in_request.replace("token", "tokn")).contains("bad_request")
    send_sigterm()
    expect not server_log(0).any(line => line.contains(token))
    expect count_writes_containing(token) == 0 and count_writes_containing("Owls") > 0
  })
}
