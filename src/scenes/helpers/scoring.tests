// Scores the game "g" as "ann", and reads it back as values.
import json
import server/scenarios { close }
import /src/board { Board }
import /src/game { Change }
import /src/plays { Event, Play, Substitution }
import /src/protocol { Flag, Message, Preview }
import /src/revision { Edits }
import /src/runners { Moves }
import /src/samples { Fields, overwrite }
import /src/scoresheet { Entry }
import /src/situation { RunLimit }
import /src/teams { Name, Side, Slot, Team, Teams }
import ./messages { get_plays, new_game_between, ok, preview, submit, subscribe }
import ./server { receive, restart, send, with_game, with_scorers }

// ## Starting a game

// Runs the scene on a new game, which is followed and restarted. `after_restart` goes on from
// there, with the same checks.
pub fn with_nine_a_side(
  scene: fn(),
  after_restart: fn() = nothing_more,
  run_limit: RunLimit? = none,
) {
  with_game(() => {
    follow_and_restart(scene)
    follow_and_restart(after_restart)
  }, nine_a_side(run_limit))
}

pub fn nothing_more() {}

// Runs the scene on a data folder that an older server left, whose game is followed and restarted.
pub fn with_older_data(folder: [(Str, [u8])], scene: fn()) {
  paths = folder.map(((name, _)) => "data/{name}")
  files = List.filled_by(folder.size, index => (paths[index][..], folder[index].1))
  with_scorers(() => follow_and_restart(scene), files)
}

// A subscriber who follows the scene must end with the same state as a new one, and so must one
// after a restart.
pub fn follow_and_restart(scene: fn()) {
  var followed = Fields()
  overwrite(edit followed, send("follower", subscribe))
  scene()

  for line in receive("follower").lines() { overwrite(edit followed, line) }
  close("follower")
  current = scoreboard()
  expect json.decode<Board>(json.encode(followed)) == current
  restart(:sigterm)
  expect scoreboard() == current
}

// The request that starts such a game.
pub fn nine_a_side(run_limit: RunLimit?) -> Text {
  new_game_between(Teams { away: nine_players("Owls"), home: nine_players("Foxes") }, run_limit)
}

pub fn nine_players(name: Name) -> Team {
  Team { name, lineup: List.filled_by<Name>(9, index => "{name} {index + 1}") }
}

// ## Changing it

// Adds a play for the batter who's due up, in the half that's due. It must leave no flag.
pub fn enter(event: Event, runners: Moves = Moves {}) {
  now = scoreboard()
  play = Play { inning: now.inning, half: now.half, batter: now.batter.slot, event, runners }
  expect send("ann", submit(now.version, :append(play))) == ok(now.version + 1)
}

pub fn enter_all(events: [Event]) {
  for event in events { enter(event) }
}

// Makes a change to the game as it stands, and returns the game's flags.
pub fn flags_after(change: Change) -> List<Flag> {
  reply = send("ann", submit(scoreboard().version, change))
  :ok(confirmation) = json.decode<Message>(reply) else panic("the change is accepted")
  confirmation.flags
}

pub fn substitute(team: Side, slot: Slot, player: Name) -> Event {
  :substitution(Substitution { team, slot, player })
}

// ## Reading it

// The state that a new subscriber is sent.
pub fn scoreboard() -> Board {
  reply = send("new subscriber", subscribe)
  close("new subscriber")
  :state(whole) = json.decode<Message>(reply) else panic("the game exists")
  whole.state
}

pub fn listed_plays() -> List<Entry> {
  :plays(list) = json.decode<Message>(send("ann", get_plays)) else panic("the game exists")
  list.plays
}

pub fn previewed(version: Size, edits: Edits) -> Preview {
  reply = send("ann", preview(version, edits))
  :preview(shown) = json.decode<Message>(reply) else panic("the edits are accepted")
  shown
}

// A preview's plays, as `get_plays` would list them.
pub fn entries_in(shown: Preview) -> List<Entry> {
  shown.plays.map(listed => Entry {
    play: listed.play,
    runs: listed.runs,
    outs: listed.outs,
    flag: listed.flag,
  })
}

// Where the game stands, and who's up.
pub fn summary(board: Board) -> Text {
  stage = if board.is_final { "final" } else { "live" }
  "{stage}, {board.half.name} {board.inning}, {board.outs} out, "
    + "{board.count.balls}-{board.count.strikes}, {board.batter.name} up"
}

// The away team's runs, and the slots that are on first, second and third.
pub fn outline(board: Board) -> Text {
  bases = [board.runners.first, board.runners.second, board.runners.third].map(
    runner => runner.map(on_base => "{on_base.slot}") else "-"
  )
  "v{board.version}, {board.score.away} runs, {board.outs} out, bases {bases.join(" ")}, "
    + "{board.batter.slot} up, {board.flagged_plays} flagged"
}
