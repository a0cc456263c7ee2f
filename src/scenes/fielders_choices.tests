// A fielder's choice needs a runner to play on.
import server/scenarios
import /src/board { Player, Runners }
import /src/protocol { Flag }
import /src/samples { top }
import ./helpers/messages { impossible, submit }
import ./helpers/scoring { enter_all, flags_after, scoreboard, summary, with_nine_a_side }
import ./helpers/server { send }

with scenarios

// Slot 1 triples and holds on a fielder's choice. Then the triple is corrected to an out.
fn take_the_runner_off_a_fielders_choice() {
  enter_all([:triple, :fielders_choice])
  expect flags_after(:correct(1, top(1, 1, :out))) == [Flag { number: 2, problem: :base_empty }]
}

test "a fielder's choice is flagged when a correction empties the bases" {
  with_nine_a_side(() => {
    take_the_runner_off_a_fielders_choice()
    expect summary(scoreboard()) == "live, top 1, 1 out, 0-0, Owls 2 up"
    expect scoreboard().runners == Runners {}
  })
}

test "a fielder's choice counts again when its runner is put back" {
  with_nine_a_side(() => {
    take_the_runner_off_a_fielders_choice()
    expect flags_after(:correct(1, top(1, 1, :triple))) == []
    expect summary(scoreboard()) == "live, top 1, 0 out, 0-0, Owls 3 up"
    expect scoreboard().runners == Runners {
      first: Player { slot: 2, name: "Owls 2" },
      third: Player { slot: 1, name: "Owls 1" },
    }
  })
}

test "a fielder's choice is refused with nobody on base" {
  with_nine_a_side(() => {
    expect send("ann", submit(0, :append(top(1, 1, :fielders_choice)))) == impossible("base_empty")
    expect scoreboard().version == 0
  })
}
