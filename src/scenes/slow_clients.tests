// Clients that are slow to read or to send.
import server/scenarios { checkpoint, wait, write_bytes, write_bytes_until }
import /src/samples { top }
import /src/teams { Name, Team, Teams }
import ./helpers/messages {
  delta, for_game, get_plays, new_game, new_game_between, ok, refusal, submit, subscribe,
}
import ./helpers/scoring { enter, scoreboard, substitute }
import ./helpers/server { receive, send, sign_in, with_game, with_server }

with scenarios

// ## Slow to read

test "a subscriber that stops reading holds nobody up, and then skips ahead" {
  // With teams this large, a dozen substitutions fill the subscriber's socket.
  team = Team { name: "Giants", lineup: List.filled<Name>(40, "n".repeat(64)) }
  with_game(
    () => {
      for subscriber in ["stalled", "reading"] { _ = send(subscriber, subscribe) }

      for version in 0..40 {
        substitution = substitute(:away, 1, "sub {version + 1}")
        expect send("ann", submit(version, :append(top(1, 1, substitution)))) == ok(version + 1)
        expect receive("reading").contains(`"version":` + "{version + 1},")
      }

      deltas = receive("stalled").lines().map(line => copy line)
      expect deltas.size < 20
      expect deltas.last() is some(last) and last.contains(`"batter":{"slot":1,"name":"sub 40"}`)
    },
    new_game_between(Teams { away: team, home: team }),
  )
}

test "a client that reads nothing for a minute while output is waiting is dropped" {
  with_game(() => {
    requests = "{subscribe}\n".repeat(300)  // The replies are more than the socket holds.
    for (pause, is_dropped) in [(50s, false), (70s, true)] {
      _ = write_bytes("stalled for {pause}", requests, 0s)
      wait(pause)
      expect write_bytes("stalled for {pause}", "", 1s).is_closed() == is_dropped
    }
  })
}

// ## Slow to send

fn expect_to_be_sent_away(connection: Str, limit: Duration) {
  early = write_bytes(connection, "", limit - 1s)
  expect early.bytes().is_empty() and not early.is_closed()
  last = write_bytes(connection, "", 2s)
  expect last.bytes() == refusal("unavailable") + "\n" and last.is_closed()
}

test "a scorer whose line stops partway is told after 30 seconds, and the play doesn't count" {
  with_game(() => {
    request = submit(0, :append(top(1, 1, :home_run)))
    _ = write_bytes("ann", request[..request.size / 2], 0s)
    expect_to_be_sent_away("ann", 30s)
    expect scoreboard().version == 0
  })
}

type Meanwhile = nothing | another_byte | a_play_by_ann

test "any client's unfinished line ends in an error after 30 seconds, and is never carried out" (
  is_scorer: Bool,
  is_subscriber: Bool,
  cut: u8,
  steps: List<Meanwhile>,
) {
  with_game(() => {
    if is_scorer { sign_in("slow") }
    if is_subscriber { _ = send("slow", subscribe) }

    // It may lack only its newline.
    request = for_game("h", new_game)
    var sent = request.size - cut % request.size
    since = checkpoint()
    _ = write_bytes("slow", request[..sent], 0s)
    for step in steps.first_items(10) {
      wait(2s)
      if step is :a_play_by_ann { enter(:foul) }
      if step is :another_byte and sent < request.size {
        _ = write_bytes("slow", request[sent..sent + 1], 0s)
        sent += 1
      }
    }

    last = write_bytes_until("slow", "", 2m, _ => false)
    expect last.is_closed() and 30_000 <= checkpoint().at - since.at < 31_000
    expect last.bytes().utf8_lossy().lines().filter(line => not line.contains("delta"))
      == [refusal("unavailable")]
    expect send("bo", for_game("h", get_plays)) == refusal("no_such_game")
  })
}

test "a client that neither signs in nor subscribes is told and dropped after a minute" {
  with_server(() => {
    expect send("stranger", get_plays) == refusal("not_signed_in")
    expect_to_be_sent_away("stranger", 1m)
    expect_to_be_sent_away("client that never sends", 1m)
  })
}

test "a scorer and a subscriber may be silent for two minutes between lines" {
  with_game(() => {
    _ = send("phone", subscribe)
    for client in ["ann", "phone"] {
      silence = write_bytes(client, "", 2m)
      expect silence.bytes().is_empty() and not silence.is_closed()
    }

    expect send("ann", submit(0, :append(top(1, 1, :end_game)))) == ok(1)
    expect receive("phone") == delta(`"version":1,"is_final":true`)
  })
}
