// Guests who send requests without pause. test/flood.py floods the built server.
import tasks
import server/scenarios { checkpoint, send_sigterm, write_bytes }
import /src/samples { top }
import ./helpers/messages { get_plays, refusal, sign_in_request, submit, subscribe }
import ./helpers/server { receive, send, with_game, with_server }

with scenarios

// With 100 strangers in line, each turn takes 200 ms to come round.
fn with_flood(scene: fn()) {
  with_game(() => {
    for n in 0..100 {
      _ = write_bytes("stranger {n}", "{get_plays}\n".repeat(1000), 0s)
    }

    scene()
  })
}

fn is_answered_at_once(connection: Str, line: Str) -> Bool {
  not write_bytes(connection, "{line}\n", 50ms).bytes().is_empty()
}

test "in a flood, a guest waits for each reply after its fifth, but never to sign in" {
  with_flood(() => {
    for _ in 0..5 { expect is_answered_at_once("tablet", subscribe) }
    expect not is_answered_at_once("tablet", subscribe)
    expect receive("tablet").starts_with(`{"type":"state"`)

    expect is_answered_at_once("tablet", sign_in_request)
    expect is_answered_at_once("tablet", get_plays)
    expect is_answered_at_once("another tablet", sign_in_request)
  })
}

test "in a flood, a guest's line of over 4 KB waits, and a scorer's doesn't" {
  with_flood(() => {
    expect is_answered_at_once("ann", subscribe.pad_start(4097))
    expect is_answered_at_once("phone", subscribe.pad_start(4096))
    expect not is_answered_at_once("phone", subscribe.pad_start(4097))
    expect receive("phone").starts_with(`{"type":"state"`)
    expect not is_answered_at_once("phone", subscribe.pad_start(70_000))
    expect receive("phone").starts_with(`{"type":"error","reason":"bad_request"`)
  })
}

test "a flood delays no delta for a subscriber who only listens" {
  with_flood(() => {
    expect is_answered_at_once("phone", subscribe)
    for version in 0..20 {
      expect is_answered_at_once("ann", submit(version, :append(top(1, 1, :foul))))
      expect write_bytes("phone", "", 10ms).bytes().contains(`"version":` + "{version + 1}")
    }
  })
}

test "guests share 500 turns a second, and every request is answered" {
  with_server(() => {
    guests = ["a", "b", "c", "d"].first_items(each(1, 4))
    requests = 5 + 1000 / guests.size
    since = checkpoint()
    replies = tasks.map(guests, guest => send(guest, List.filled(requests, get_plays).join("\n")))
    expect 2000 <= checkpoint().at - since.at < 2300
    for reply in replies {
      expect reply == List.filled(requests, refusal("not_signed_in")).join("\n")
    }
  })
}

test "a shutdown doesn't wait for a flood to end" {
  with_flood(() => {
    since = checkpoint()
    send_sigterm()
    expect since.exit_codes() == [0]
    expect checkpoint().at - since.at <= 4000
  })
}
