// What crosses the network. Each message is one line of JSON, whose "type" says what it is.
import json { Json }
import ./board { Board, Delta }
import ./plays { Play, PlayNumber }
import ./problem { Problem }
import ./rejection { Rejection }
import ./revision { Edits }
import ./scoresheet { Entry }
import ./situation { Outs, RunLimit }
import ./teams { Teams }

pub type GameId = Text where 1 <= it.size <= 64

// ## From a client

pub type Request =
  | subscribe(WhichGame)
  | sign_in(SignIn)
  | new_game(NewGame)
  | play(NewPlay)
  | correct(PlayAt)
  | insert(PlayAt)
  | remove(WhichPlay)
  | revise(Revision)
  | preview(Revision)
  | undo(WhichVersion)
  | get_plays(WhichGame)

pub Request is Json { tag = :member("type") }

pub data SignIn { token: Text }
pub data WhichGame { game: GameId }
pub data WhichVersion { game: GameId, version: Size }
pub data NewGame { game: GameId, teams: Teams, run_limit: RunLimit? = none }
pub data NewPlay { game: GameId, version: Size, play: Play }
pub data PlayAt { game: GameId, version: Size, number: PlayNumber, play: Play }
pub data WhichPlay { game: GameId, version: Size, number: PlayNumber }
pub data Revision { game: GameId, version: Size, edits: Edits }

// ## From the server

pub type Message =
  | state(WholeState)
  | delta(Update)
  | signed_in
  | ok(Confirmation)
  | plays(PlayList)
  | preview(Preview)
  | error(Rejection)

pub Message is Json { tag = :member("type") }

pub data WholeState { game: GameId, state: Board }
pub data Update { game: GameId, changes: Delta }

// `version` is the one that the request produced, and `flags` lists all of the game's flagged
// plays.
pub data Confirmation { game: GameId, version: Size, is_repeat: Bool, flags: List<Flag> }
pub data Flag { number: PlayNumber, problem: Problem }

pub data PlayList { game: GameId, version: Size, plays: List<Entry> }

// `was` is the number that a play has now, unless the revision adds it.
pub data Preview { game: GameId, state: Board, plays: List<PreviewEntry> }
pub data PreviewEntry { play: Play, runs: Size, outs: Outs, flag: Problem?, was: PlayNumber? }

pub fn Message.line(self) -> Text {
  // A client reads back exactly the message that was meant.
  claim json.try_decode<Message>(result) == self

  json.encode(self) + "\n"
}
