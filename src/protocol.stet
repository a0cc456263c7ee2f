// What crosses the network. Each message is one line of JSON, whose "type" says what it is.
import bytes { Bytes }
import json { Json }
import ./teams { Teams }

pub type GameId = Text where 1 <= it.size <= 64

// ## From a client

pub type Request = sign_in(SignIn) | new_game(NewGame)
pub Request is Json { tag = :member("type") }

pub data SignIn { token: Text }
pub data NewGame is Bytes { game: GameId, teams: Teams }

// ## From the server

pub type Message = signed_in | ok(Confirmation) | error(Rejection)
pub Message is Json { tag = :member("type") }

pub data Confirmation { game: GameId }

pub data Rejection { reason: Refusal, detail: Text? = none }

pub type Refusal =
  | bad_request
  | bad_token
  | not_signed_in
  | game_exists
  | too_many_games
  | unavailable      // Nothing was done, and the request can be sent again later.
  | outcome_unknown  // The change may have been saved. It's safe to send it again.
  | server_full

pub fn Message.line(self) -> Text { json.encode(self) + "\n" }

pub fn rejection(reason: Refusal, take detail: Text? = none) -> Message {
  :error(Rejection { reason, detail })
}
