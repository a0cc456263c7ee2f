// These tests run the real main on a simulated network, disk and clock.
import server/scenarios { power_loss, start, write_bytes }

const owls = `{"name":"Owls","lineup":["Ann","Bo","Cy","Di"]}`
const foxes = `{"name":"Foxes","lineup":["Wes","Xia","Yan","Zoe"]}`
const new_game = `{"type":"new_game","game":"g","teams":{"away":` + owls + `,"home":` + foxes + "}}"
const token = "0123456789abcdef"
const sign_in_request = `{"type":"sign_in","token":"` + token + `"}`

fn with_server(scene: fn()) {
  scenarios.run(main, settings: ["--listen", "127.0.0.1:8090", "SCORER_TOKENS=ann:{token}"], scene)
}

// Sends a line on the named connection, which stays open, and returns what arrives in answer.
fn send(connection: Str, line: Str) -> Text {
  write_bytes(connection, "{line}\n", 10s).bytes().utf8_lossy().trim_end()
}

fn sign_in(connection: Str) {
  expect send(connection, sign_in_request) == `{"type":"signed_in"}`
}

fn refusal(reason: Str) -> Text { `{"type":"error","reason":"` + reason + `"}` }

test "a game outlasts a power failure, and its name can't be given to another" with scenarios {
  with_server(() => {
    sign_in("ann")
    expect send("ann", new_game) == `{"type":"ok","game":"g"}`
    power_loss()
    start([])
    sign_in("bo")
    expect send("bo", new_game.replace("Owls", "Bats")) == refusal("game_exists")
    expect send("bo", new_game) == `{"type":"ok","game":"g"}`
  })
}

test "a line that isn't a request closes the connection" with scenarios {
  with_server(() => {
    line = each("hello", new_game.replace("lineup", "linup"), "x".repeat(70_000))
    reply = write_bytes("stranger", "{line}\n{new_game}\n", 1s)
    expect reply.bytes().starts_with(`{"type":"error","reason":"bad_request","detail":`)
    expect reply.bytes().utf8_lossy().lines().size == 1 and reply.is_closed()
  })
}

test "only a client with a scorer's token can score" with scenarios {
  with_server(() => {
    expect send("parent", new_game) == refusal("not_signed_in")

    guess = sign_in_request.replace("abc", "cba")
    reply = write_bytes("parent", "{guess}\n{new_game}\n", 1s)
    expect reply.bytes() == refusal("bad_token") + "\n" and reply.is_closed()
  })
}
