// Runs the real main on a simulated network, disk and clock, and talks to it.
import server/scenarios { close, kill, power_loss, send_sigterm, start, write_bytes }
import /src/main
import ./messages { new_game, ok, sign_in_request, token }

pub fn with_server(scene: fn(), files: [(Str, [u8])] = []) {
  settings: [Str] = ["--listen", "127.0.0.1:8090", "SCORER_TOKENS=ann:{token}"]
  scenarios.run(main.main, settings: settings, files: files, scene)
}

// Sends a line on the named connection, which stays open, and returns what arrives in answer.
pub fn send(connection: Str, line: Str) -> Text {
  write_bytes(connection, "{line}\n", 10s).bytes().utf8_lossy().trim_end()
}

pub fn receive(connection: Str) -> Text {
  write_bytes(connection, "", 1s).bytes().utf8_lossy().trim_end()
}

pub fn sign_in(connection: Str) {
  expect send(connection, sign_in_request) == `{"type":"signed_in"}`
}

const scorers: List<Text> = ["ann", "bo"]

// Starts the server, with the scorers "ann" and "bo" signed in.
pub fn with_scorers(scene: fn(), files: [(Str, [u8])] = []) {
  with_server(() => {
    for scorer in scorers { sign_in(scorer) }
    scene()
  }, files)
}

// The same, once "ann" has created a game with that request.
pub fn with_game(scene: fn(), request: Str = new_game) {
  with_scorers(() => {
    expect send("ann", request) == ok(0)
    scene()
  })
}

pub type Stop = kill | power_loss | sigterm

// Stops the server and starts it again. Both scorers reconnect and sign in.
pub fn restart(stop: Stop) {
  match stop {
    :kill => kill()
    :power_loss => power_loss()
    :sigterm => send_sigterm()
  }

  start([])
  for scorer in scorers {
    close(scorer)
    sign_in(scorer)
  }
}
