// Why a request wasn't carried out.
import json { Json }
import ./problem { Problem }

pub type Reason =
  | bad_request
  | bad_token
  | not_signed_in
  | no_such_game
  | no_such_play
  | edits_clash  // Two edits of a revision correct or remove the same play.
  | game_exists  // There's a game with that id, between other teams or with another run limit.
  | stale        // The game isn't at the version that the scorer named.
  | impossible   // The play doesn't fit where it was put, and `problem` says why.
  | nothing_to_undo
  | too_many_games
  | too_many_changes
  | server_full
  | unavailable      // Nothing was done, and the request can be sent again later.
  | outcome_unknown  // The change may have been saved. It's safe to send it again.

pub data Rejection {
  reason: Reason,
  problem: Problem? = none,
  edit_number: Int? = none,  // which of a revision's edits is at fault, counting from 1
  detail: Text? = none,
}

pub Rejection is Json { edit_number as "edit" }
