// Why a play doesn't fit the game as it stands.
import json { Json }

pub type Problem =
  | game_over          // It comes after the end of the game.
  | half_over          // It belongs to a half-inning that has ended.
  | turn_over          // Its batter isn't due up, and has just batted in that half or is on base.
  | no_such_slot       // It names a slot beyond the end of the lineup.
  | batter_cannot_run  // It sends the batter somewhere that its event doesn't allow.
  | dead_ball          // A move on a foul, a hit batter, a substitution or an ending wasn't forced.
  | base_empty         // It moves a runner from an empty base, or is a fielder's choice with
                       // nobody on.
  | base_taken         // It leaves two runners on one base.
  | passes_runner      // It takes a runner past the one ahead.
  | runs_backward      // It takes a runner back to an earlier base.
  | not_forced         // It forces out a runner who didn't have to run.
  | too_many_outs      // It would make a fourth out.
  | run_on_third_out   // It scores a run, though the third out isn't a tag of someone behind it.
  | half_unfinished    // The half-inning before it never ended.
  | turn_missing       // Another batter was due up, whose turn never ended.

pub Problem is Json

// A gap means that something is missing before a play. The play itself is possible, so it counts.
pub fn Problem.is_gap(self) -> Bool { self is :half_unfinished | :turn_missing }
