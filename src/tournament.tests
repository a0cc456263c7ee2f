import bytes
import ./samples { append, owls_and_foxes, top }

// With so few games and plays, the steps often meet, and leave games empty, flagged or over.
type Id = a | b | c

type Step =
  | create(RunLimit?)
  | add_ball
  | add_end
  | end_at_the_start
  | remove_first
  | add_two_fouls
  | undo

fn Tournament.command_for(self, id: Id, step: Step) -> Command {
  version = @games.get(id.name)?.version() else 0
  match step {
    :create(run_limit) => Command.new_game(id.name, owls_and_foxes(), run_limit)
    :add_ball => :submit(id.name, version, :append(top(1, 1, :ball)))
    :add_end => :submit(id.name, version, :append(top(1, 1, :end_game)))
    :end_at_the_start => :submit(id.name, version, :insert(1, top(1, 1, :end_game)))
    :remove_first => :submit(id.name, version, :remove(1))
    :add_two_fouls => :submit(id.name, version, :revise(List.filled(2, append(top(1, 1, :foul)))))
    :undo => :submit(id.name, version, :undo)
  }
}

test "a snapshot taken after any command brings back every game" (steps: List<(Id, Step)>) {
  var live = Tournament {}
  for (id, step) in [(Id.a, Step.create(none)), (Id.b, Step.create(none))] + steps {
    _ = live.execute(live.command_for(id, step)) catch _ {}

    var restored = Tournament {}
    live.each_row(row => {
      restored.restore(bytes.try_decode<GameRow>(bytes.encode(row)) else panic("a row reads back"))
    })

    expect restored.games == live.games
  }
}
