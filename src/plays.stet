// A play, as a scorer records it.
import bytes { Bytes }
import json { Json }
import ./runners { Moves }
import ./teams { Name, Side, Slot }

pub const last_inning = 99

pub type Inning = Int where 1 <= it <= last_inning

pub table Half | batting: Side {
  top          | :away
  bottom       | :home
}

pub data Substitution { team: Side, slot: Slot, player: Name }

pub type Event =
  | ball
  | strike
  | foul
  | single
  | double
  | triple
  | home_run
  | walk  // This is for a walk whose pitches weren't all recorded, or an intentional one.
  | hit_by_pitch
  | reached_on_error
  | fielders_choice
  | out
  | advance  // Only the runners move, as in a steal, a balk or a pickoff.
  | substitution(Substitution)
  | end_half  // The half-inning ends short of three outs, as at a time limit.
  | end_game

// A play names its box in the scorebook: the half-inning, and the slot that was at bat. So no
// correction of an earlier play can hand it to another team or another batter.
pub data Play is Json, Bytes {
  inning: Inning,
  half: Half,
  batter: Slot,
  event: Event,
  runners: Moves = Moves {},
}

// A play's number is its position in the list, counting from 1.
pub type PlayNumber = Int where it >= 1

// Numbers the half-innings in the order that they're played.
pub fn half_number(inning: Inning, half: Half) -> Int { 2 * inning + Int(half) }
