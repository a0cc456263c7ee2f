// Taking changes back.
import server/scenarios
import /src/board { Board }
import /src/protocol { Flag }
import /src/samples { remove }
import ./helpers/messages { for_game, ok, preview, refusal, repeated, submit }
import ./helpers/rally { both_corrections, fielders_choice, fouls, mended_single, with_rally }
import ./helpers/scoring { listed_plays, outline, scoreboard, with_older_data }
import ./helpers/server { send }

with scenarios

test "an undo takes back a whole revision once, and further ones go back to the start" {
  with_rally(
    () => {
      (board, entries) = (scoreboard(), listed_plays())
      expect send("ann", submit(5, :revise(both_corrections()))) == ok(6)
      expect send("ann", submit(6, :undo)) == ok(7) and send("bo", submit(6, :undo)) == repeated(7)
      expect send("ann", submit(5, :revise(both_corrections()))) == repeated(6)
      expect scoreboard() == Board { ..board, version: 7 } and listed_plays() == entries
    },
    after_restart: () => {
      expect send("ann", submit(7, :undo)) == ok(8) and listed_plays().size == 4
      expect outline(scoreboard()) == "v8, 2 runs, 0 out, bases - 4 3, 5 up, 0 flagged"

      for version in 8..12 {
        expect send("ann", submit(version, :undo)) == ok(version + 1)
      }

      expect send("ann", submit(12, :undo)) == refusal("nothing_to_undo")
      expect scoreboard().version == 12 and listed_plays() == []

      expect send("ann", submit(6, :undo)) == repeated(7)
      for version in [5, 13] {
        expect send("ann", submit(version, :undo)) == refusal("stale")
      }

      expect send("ann", for_game("h", submit(0, :undo))) == refusal("no_such_game")
    },
  )
}

// The game is at version 7. Its second play was corrected, and then its third was removed.
fn undo_a_removal_and_a_correction() {
  flags = [3, 4, 5].map(number => Flag { number, problem: :base_empty })
  expect send("bo", submit(7, :undo)) == ok(8, flags)
  expect listed_plays().size == 5
  expect send("bo", submit(8, :correct(3, mended_single()))) == ok(9)
  expect send("bo", submit(9, :undo)) == ok(10, flags)
  expect send("bo", submit(10, :undo)) == ok(11)
  expect outline(scoreboard()) == "v11, 3 runs, 1 out, bases - 4 -, 6 up, 0 flagged"
}

test "an undo brings back flagged plays, whoever made the change" {
  with_rally(() => {
    _ = send("ann", submit(5, :correct(2, fielders_choice())))
    _ = send("ann", submit(6, :remove(3)))
    undo_a_removal_and_a_correction()
  })
}

// The last server without `undo` left this data folder, with that same game at version 7.
const saved_before_undo = embed "saved_before_undo/"

test "an undo takes back changes that an older server saved" {
  with_older_data(saved_before_undo, () => {
    expect send("bo", submit(6, :revise([remove(3)]))).contains(`"version":7,"is_repeat":true`)
    undo_a_removal_and_a_correction()
  })
}

test "edits and undos all count toward the limit on changes" {
  with_rally(
    () => {
      for version in 5..54 {
        expect send("ann", submit(version, :revise(fouls(100)))) == ok(version + 1)
      }

      for request in [submit(54, :revise(fouls(96))), preview(54, fouls(96))] {
        expect send("ann", request) == refusal("too_many_changes")
      }

      expect send("ann", submit(54, :revise(fouls(94)))) == ok(55) and listed_plays().size == 4_999
      expect send("ann", submit(55, :undo)) == ok(56) and listed_plays().size == 4_905
      expect send("ann", submit(56, :undo)) == refusal("too_many_changes")
    },
    after_restart: () => {
      expect send("ann", submit(56, :undo)) == refusal("too_many_changes")
    },
  )
}
