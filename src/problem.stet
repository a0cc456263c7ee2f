// Why a play doesn't fit the game as it stands.
import json { Json }

pub type Problem =
  | base_empty        // It moves a runner from a base that nobody is on.
  | base_taken        // It leaves two runners on one base.
  | passes_runner     // It takes a runner past the one ahead.
  | runs_backward     // It takes a runner back to an earlier base.
  | not_forced        // It forces out a runner who didn't have to run.
  | too_many_outs     // It would make a fourth out.
  | run_on_third_out  // It scores a run, though the third out is a force or the batter.

pub Problem is Json
