// Scripted scorers and subscribers, which come and go while the real main runs.
import fake_net
import json
import system { FakeDisk, FakeEnv }
import test_peers { Client, Step, with_peers }
import server/fakes
import ./board { Board }
import ./game { Change, Game }
import ./main
import ./protocol { Message }
import ./runners { Moves }
import ./samples { Fields, append, bottom, correct, overwrite, owls_and_foxes, remove, top }
import ./scenes/helpers/messages {
  get_plays, new_game_between, sign_in_request, submit, subscribe, token,
}
import ./talk

const port = 8090

fn server_settings() -> FakeEnv {
  FakeEnv {
    vars: Map.of_pairs([("SCORER_TOKENS", "ann:{token}")]),
    arguments: ["--listen", "127.0.0.1:{port}"],
  }
}

with fake_net,
  Env = server_settings(),
  Signal = fakes.FakeSignal { at_ms: 60_000 },
  Fs, Disk, FileInfo, FileControl = FakeDisk.new()

fn story() -> List<Change> {
  [
    :append(top(1, 1, :double)),
    :append(top(1, 2, :ball)),
    :append(top(1, 2, :single, Moves { second: :third })),
    :append(top(1, 3, :out, Moves { third: :home })),
    :append(top(1, 4, :out, Moves { first: :out })),
    :append(bottom(1, 1, :home_run)),
    :correct(3, top(1, 2, :fielders_choice, Moves { second: :out })),
    :append(bottom(1, 2, :strike)),
    :correct(4, top(1, 3, :out)),
    :correct(5, top(1, 4, :out)),
    :remove(2),
    :insert(1, top(1, 1, :foul)),
    :revise([remove(1), correct(6, bottom(1, 1, :triple)), append(bottom(1, 2, :ball))]),
    :undo,
    :undo,
  ]
}

fn say(after_ms: Int, request: Str) -> Step { test_peers.send(after_ms, "{request}\n") }

fn tell_story(after_ms: Int, version: Size) -> Step {
  say(after_ms, submit(version, story()[version]))
}

fn join_as_scorer(after_ms: Int) -> List<Step> {
  [Step { after_ms, action: :dial(port) }, say(0, sign_in_request)]
}

fn join_as_subscriber(after_ms: Int) -> List<Step> {
  [Step { after_ms, action: :dial(port) }, say(0, subscribe)]
}

// A change is made each second. Ann's tablet drops out before she has her reply to the sixth, and
// Bo goes on from there. She comes back, sends that one again, and makes the last six.
fn scorers() -> List<Client> {
  ann = join_as_scorer(500)
    + [say(0, new_game_between(owls_and_foxes()))]
    + List.filled_by(6, version => tell_story(1000, version))
    + [Step { action: :reset }]
    + join_as_scorer(3500)
    + [tell_story(0, 5)]
    + List.filled_by(6, i => tell_story(1000, 9 + i))
  bo = join_as_scorer(5600) + List.filled_by(4, i => tell_story(1000, 5 + i))
  [Client { name: "ann", steps: ann }, Client { name: "bo", steps: bo }]
}

fn subscribers() -> List<Client> {
  drop_out = Step { after_ms: 3000, action: :reset }
  trickle = Step { action: :limit_reads(100, 1000) }
  [
    Client { name: "scoreboard", steps: join_as_subscriber(1000) },
    Client {
      name: "phone",
      steps: join_as_subscriber(2000) + [drop_out] + join_as_subscriber(3000),
    },
    Client { name: "overlay", steps: join_as_subscriber(1000) + [trickle] },
  ]
}

fn board_at(version: Int) -> Board {
  var game = Game(owls_and_foxes())
  for change in story()[..version] { _ = game.submit(game.version(), change) }
  Board.of(game)
}

test "subscribers stay right while scorers correct, and while anyone drops out and rejoins" {
  var states = Map<Text, Fields>(), seen = Map<Text, List<Board>>(), replies = List<Message?>()
  outcome = with_peers(2m, [], scorers() + subscribers(), (event, received) => {
    while test_peers.read_line(edit received) is some(line) {
      if event.peer is "ann" | "bo" {
        replies.push(json.try_decode<Message>(line.utf8_lossy()))
        continue
      }

      edit state = states.get_or_insert(event.peer, Map())
      overwrite(edit state, line) catch e { panic("a subscriber got a bad line: {e}") }
      board = json.try_decode<Board>(json.encode(state)) else panic("that isn't a whole state")
      seen.get_or_insert(event.peer, []).push(board)
    }

    []
  }, main.main)

  expect outcome.result == 0 and outcome.unfinished_steps.is_empty()
  expect replies.all(reply => reply is some(:signed_in | :ok(_)))
  for subscriber in subscribers() {
    boards = seen[subscriber.name]
    for board in boards { expect board == board_at(board.version) }
    expect boards.last()?.version == story().size
  }

  expect seen["scoreboard"].size == story().size + 1
  expect seen["scoreboard"].any(board => board.flagged_plays > 0)
}

// ## Clients on the Internet, whose addresses have limits that a scene's loopback address doesn't

fn from_address(address: Str, steps: [Step]) -> Client {
  Client { name: address, steps: [Step { action: :set_source(address) }] + steps }
}

fn guess(after_ms: Int) -> List<Step> {
  [Step { after_ms, action: :dial(port) }, say(0, sign_in_request.replace(token, "guess"))]
}

// Each is on a new connection, and they come too fast for the throttle to forgive any.
fn guesses(count: Size) -> List<Step> { List.filled_by(count, _ => guess(20)).join([]) }

// Returns each reply in order, as its reason if it's an error.
fn replies_to(clients: [Client]) -> List<Text> {
  var replies = List<Text>()
  _ = with_peers(2m, [], clients, (_, received) => {
    while test_peers.read_line(edit received) is some(line) {
      replies.push(match json.try_decode<Message>(line.utf8_lossy()) {
        some(:error(why)) => why.reason.name
        some(:signed_in) => "signed_in"
        else => line.utf8_lossy()
      })
    }

    []
  }, main.main)

  replies
}

test "an address that keeps guessing is held off, but a scorer there still signs in" {
  expect replies_to([from_address("8.8.8.8", guesses(40) + join_as_scorer(40))])
    == List.filled<Text>(30, "bad_token") + List.filled<Text>(10, "unavailable") + ["signed_in"]
}

test "one address can't keep other guests out, and together they can't keep scorers out" {
  expect talk.options.effective_max_connections() == 10

  // The first address uses up its guesses, and then stays connected as often as it's allowed to.
  guesser = from_address("8.8.8.8", guesses(30) + [Step { after_ms: 20, action: :close }])
  held_off = List.filled_by(8, n => Client {
    ..from_address("8.8.8.8", guess(1000 + 20 * n)),
    name: "held off {n}",
  })

  parents = List.filled_by(2, n => from_address("9.9.9.{n}", join_as_subscriber(1500 + 20 * n)))
  scorers = List.filled_by(2, n => from_address("7.7.7.{n}", join_as_scorer(2000)))
  expect replies_to([guesser] + held_off + parents + scorers)[30..]
    == List.filled<Text>(7, "unavailable")
      + ["server_full", "no_such_game", "server_full", "signed_in", "signed_in"]
}

test "guests who are waiting their turns can't keep scorers out" {
  long_lines = (get_plays.pad_start(5000) + "\n").repeat(20)
  crowd = List.filled_by(10, n => Client {
    name: "stranger {n}",
    steps: [Step { after_ms: 1000, action: :dial(port) }, test_peers.send(0, long_lines)],
  })

  replies = replies_to(crowd + [Client { name: "ann", steps: join_as_scorer(1010) }])
  expect replies.has("signed_in") and replies.count(reply => reply == "not_signed_in") == 8 * 20
}
