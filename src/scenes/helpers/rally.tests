// A rally in the top of the first, which the scenes on revisions, undo and run limits rework.
import /src/plays { Play }
import /src/revision { Edit }
import /src/runners { Moves }
import /src/samples { append, correct, top }
import ./scoring { enter, nothing_more, outline, scoreboard, with_nine_a_side }

pub fn enter_four_hits() {
  enter(:single)
  enter(:single, Moves { first: :second })
  enter(:single, Moves { first: :second, second: :home })
  enter(:double, Moves { first: :third, second: :home })
}

// Five plays score three runs. The second should have been a fielder's choice.
pub fn with_rally(scene: fn(), after_restart: fn() = nothing_more) {
  with_nine_a_side(() => {
    enter_four_hits()
    enter(:out, Moves { third: :home })
    expect outline(scoreboard()) == "v5, 3 runs, 1 out, bases - 4 -, 6 up, 0 flagged"
    scene()
  }, after_restart)
}

// This takes the lead runner off, so the third play no longer fits until it's mended.
pub fn fielders_choice() -> Play { top(1, 2, :fielders_choice, Moves { first: :forced_out }) }
pub fn mended_single() -> Play { top(1, 3, :single, Moves { first: :second }) }

pub fn both_corrections() -> List<Edit> {
  [correct(3, mended_single()), correct(2, fielders_choice())]
}

// Pitches to the batter who's up after the rally.
pub fn fouls(count: Size) -> List<Edit> { List.filled(count, append(top(1, 6, :foul))) }
