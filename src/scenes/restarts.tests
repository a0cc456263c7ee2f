// Stopping the server, and resuming its games.
import server/scenarios { checkpoint, send_sigterm }
import /src/protocol { Flag }
import /src/runners { Moves }
import /src/samples { top }
import ./helpers/messages {
  for_game, get_plays, new_game, ok, refusal, repeated, submit, subscribe,
}
import ./helpers/scoring { substitute }
import ./helpers/server { Stop, restart, send, with_game }

with scenarios

test "a game outlasts a power failure, and its name can't be given to another" {
  with_game(() => {
    restart(:power_loss)
    expect send("bo", new_game.replace("Owls", "Bats")) == refusal("game_exists")
    expect send("bo", new_game) == repeated(0)
  })
}

test "plays are listed with their runs and outs, however the server was stopped" {
  with_game(() => {
    home_run = `{"inning":1,"half":"top","batter":1,"event":"home_run"`
    expect send("ann", `{"type":"play","game":"g","version":0,"play":` + home_run + "}}") == ok(1)

    restart(each(Stop.all))
    expect send("ann", get_plays)
      == `{"type":"plays","game":"g","version":1,"plays":[{"play":`
        + home_run
        + `,"runners":{}},"runs":1,"outs":0}]}`
    expect send("ann", submit(1, :append(top(1, 2, :out)))) == ok(2)
  })
}

fn all_games(scorer: Str) -> List<Text> {
  ["g", "h", "i"].flat_map(
    id => [subscribe, get_plays].map(request => send(scorer, for_game(id, request)))
  )
}

// The first stop leaves a snapshot, so after a crash the games come from both that and the log.
test "every game resumes with its corrections, flags and repeats" {
  with_game(() => {
    changes = [
      submit(0, :append(top(1, 1, :triple))),
      submit(1, :append(top(1, 2, substitute(:away, 1, "Kit")))),
      submit(2, :append(top(1, 2, :ball, Moves { third: :home }))),
      submit(3, :correct(1, top(1, 1, :double))),
    ]
    for change in changes { _ = send("ann", change) }
    expect send("ann", for_game("h", new_game)) == for_game("h", ok(0))

    restart(:sigterm)
    expect send("ann", for_game("h", changes[0])) == for_game("h", ok(1))
    expect send("ann", for_game("i", new_game)) == for_game("i", ok(0))
    before = all_games("ann")
    restart(each(Stop.all))
    expect all_games("bo") == before
    flags = [Flag { number: 3, problem: :base_empty }]
    expect send("bo", new_game) == repeated(0, flags)
    for version, change in changes { expect send("bo", change) == repeated(version + 1, flags) }
  })
}

test "a shutdown doesn't wait for subscribers" {
  with_game(() => {
    _ = send("phone", subscribe)
    since = checkpoint()
    send_sigterm()
    expect since.exit_codes() == [0]
    expect checkpoint().at - since.at < 1000
  })
}
