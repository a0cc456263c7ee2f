// What crosses the network. Each message is one line of JSON, whose "type" says what it is.
import json { Json }
import ./board { Board, Delta }
import ./plays { Play }
import ./rejection { Rejection }
import ./scoresheet { Entry }
import ./teams { Teams }

pub type GameId = Text where 1 <= it.size <= 64

// ## From a client

pub type Request =
  | subscribe(WhichGame)
  | sign_in(SignIn)
  | new_game(NewGame)
  | play(NewPlay)
  | get_plays(WhichGame)

pub Request is Json { tag = :member("type") }

pub data SignIn { token: Text }
pub data WhichGame { game: GameId }
pub data NewGame { game: GameId, teams: Teams }
pub data NewPlay { game: GameId, version: Size, play: Play }

// ## From the server

pub type Message =
  | state(WholeState)
  | delta(Update)
  | signed_in
  | ok(Confirmation)
  | plays(PlayList)
  | error(Rejection)

pub Message is Json { tag = :member("type") }

pub data WholeState { game: GameId, state: Board }
pub data Update { game: GameId, changes: Delta }

// `version` is the one that the request produced.
pub data Confirmation { game: GameId, version: Size }

pub data PlayList { game: GameId, version: Size, plays: List<Entry> }

pub fn Message.line(self) -> Text { json.encode(self) + "\n" }
