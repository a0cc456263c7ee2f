// These tests run the real main on a simulated network, disk and clock.
import server/scenarios { power_loss, start, write_bytes }

const owls = `{"name":"Owls","lineup":["Ann","Bo","Cy","Di"]}`
const foxes = `{"name":"Foxes","lineup":["Wes","Xia","Yan","Zoe"]}`
const new_game = `{"type":"new_game","game":"g","teams":{"away":` + owls + `,"home":` + foxes + "}}"

fn with_server(scene: fn()) {
  scenarios.run(main, settings: ["--listen", "127.0.0.1:8090"], scene)
}

// Sends a line on the named connection, which stays open, and returns what arrives in answer.
fn send(connection: Str, line: Str) -> Text {
  write_bytes(connection, "{line}\n", 10s).bytes().utf8_lossy().trim_end()
}

fn refusal(reason: Str) -> Text { `{"type":"error","reason":"` + reason + `"}` }

test "a game outlasts a power failure, and its name can't be given to another" with scenarios {
  with_server(() => {
    expect send("ann", new_game) == `{"type":"ok","game":"g"}`
    power_loss()
    start([])
    expect send("bo", new_game.replace("Owls", "Bats")) == refusal("game_exists")
    expect send("bo", new_game) == `{"type":"ok","game":"g"}`
  })
}

test "a line that isn't a request closes the connection" with scenarios {
  with_server(() => {
    line = each("hello", new_game.replace("lineup", "linup"), "x".repeat(70_000))
    reply = write_bytes("stranger", "{line}\n{new_game}\n", 1s)
    expect reply.bytes().starts_with(`{"type":"error","reason":"bad_request","detail":`)
    expect reply.bytes().utf8_lossy().lines().size == 1 and reply.is_closed()
  })
}
