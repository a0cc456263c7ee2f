import ./plays { Substitution }
import ./samples { owls_and_foxes, top }

// Applies an event to whoever is at bat.
fn Situation.then(self, event: Event, runners: Moves = Moves {}) -> Outcome {
  @after(owls_and_foxes(), Play { inning: @inning, half: @half, batter: @batter(), event, runners })
}

fn after_events(events: [Event]) -> Situation {
  var now = Situation()
  for event in events { now = now.then(event).next }
  now
}

test "a foul is a strike, but never the third" {
  expect after_events([:foul, :ball, :strike, :foul, :foul]).count == Count { balls: 1, strikes: 2 }
}

test "three strikes are an out, and four balls are a walk" {
  now = after_events([:strike, :ball, :strike, :strike, :ball, :ball, :ball, :ball])
  expect now.outs == 1 and now.bases == Bases { first: 2 }
  expect now.batter() == 3 and now.count == no_count
}

test "with the bases loaded, a walk forces in a run and a home run scores four" {
  loaded = after_events([:walk, :hit_by_pitch, :walk])
  expect loaded.then(:walk).runs == 1
  expect loaded.then(:ball).runs == 0
  expect loaded.then(:home_run).runs == 4 and loaded.then(:home_run).next.bases == Bases {}
}

test "ball four forces the runners along, just as a walk does" {
  full_count = [Event.ball, :strike, :ball, :foul, :ball]
  walk = each(Event.ball, :walk, :hit_by_pitch)

  loaded = after_events([Event.walk, :walk, :walk] + full_count).then(walk)
  expect loaded.runs == 1 and loaded.next.bases == Bases { first: 4, second: 3, third: 2 }

  corners = after_events([Event.triple, :walk] + full_count).then(walk)
  expect corners.runs == 0 and corners.next.bases == Bases { first: 3, second: 2, third: 1 }
}

test "each way of reaching base puts the batter on the base that it earns" {
  start = Situation()
  to_first = each(Event.single, :walk, :hit_by_pitch, :reached_on_error)
  expect start.then(to_first).next.bases == Bases { first: 1 }
  expect start.then(to_first, Moves { batter: :first }) == start.then(to_first)
  expect start.then(:double).next.bases == Bases { second: 1 }

  on_third = after_events([:triple])
  expect on_third.then(:fielders_choice).next.bases == Bases { first: 2, third: 1 }
  expect on_third.then(:fielders_choice, Moves { batter: :first })
    == on_third.then(:fielders_choice)
}

test "a fielder's choice needs a runner on some base, whoever it names" {
  named = each(
    Moves {},
    Moves { first: :forced_out },
    Moves { batter: :second },
    Moves { batter: :forced_out },
  )
  expect Situation().then(:fielders_choice, named) fails :base_empty

  on_base = after_events([each(Event.single, :double, :triple)])
  expect on_base.then(:fielders_choice, Moves {}.with_forced_runners(on_base.bases)) succeeds

  // Runners who were left in a half that never ended aren't there to be played on.
  expect on_base.after(owls_and_foxes(), top(2, 2, :fielders_choice)) fails :base_empty
}

test "a batter may go further than a hit, but not less far" {
  start = Situation()
  expect start.then(:triple).next.bases == Bases { third: 1 }
  expect start.then(:single, Moves { batter: :second }).next.bases == Bases { second: 1 }
  expect start.then(:double, Moves { batter: :out }).outs == 1
  expect start.then(:double, Moves { batter: :first }) fails :batter_cannot_run
  expect start.then(each(Event.ball, :out), Moves { batter: :first }) fails :batter_cannot_run
}

test "a batter who's tagged out has still reached the base that the hit earned" {
  on_first = after_events([:single])
  tagged = Moves { batter: :out }
  expect on_first.then(:triple, Moves { ..tagged, first: :second }) fails :passes_runner
  expect on_first.then(:home_run, Moves { ..tagged, first: :third }) fails :passes_runner

  // The batter may be out for sharing a base, or for passing a runner beyond the one that's earned.
  expect on_first.then(:double, Moves { ..tagged, first: :second }).next.bases
    == Bases { second: 1 }
  expect on_first.then(:single, tagged).next.bases == Bases { first: 1 }

  // After the third out, the runner needn't be placed.
  expect after_events([:out, :out, :single]).then(:double, tagged).next.half is :bottom
}

test "a batter may run on a dropped third strike, if first is open or there are two outs" {
  run = Moves { batter: :first }
  expect after_events([:strike, :strike]).then(:strike, run).next.bases == Bases { first: 1 }

  both_run = Moves { ..run, first: :second }
  expect after_events([:walk, :out, :foul, :foul]).then(:strike, both_run) fails :batter_cannot_run
  expect after_events([:walk, :out, :out, :foul, :foul]).then(:strike, both_run).outs == 0
}

test "runners may steal on a pitch, but not on a foul" {
  now = after_events([:single])
  expect now.then(:ball, Moves { first: :second }).next.bases == Bases { second: 1 }
  expect now.then(:foul, Moves { first: :second }) fails :dead_ball
}

test "runners may take an extra base on a walk, but not on a hit batter" {
  corners = after_events([:triple, :walk])
  extra =
    each(Moves { third: :home }, Moves { first: :out }, Moves { batter: :second, first: :out })
  expect corners.then(:walk, extra) succeeds
  expect corners.then(:hit_by_pitch, extra) fails :dead_ball
}

test "on a dead ball, a scorer may name where the runners are bound to be" {
  corners = after_events([:triple, :walk])
  forced = Moves { batter: :first, first: :second, third: :third }
  expect corners.then(:hit_by_pitch, forced) == corners.then(:hit_by_pitch)

  event = each(Event.foul, :end_half, :end_game)
  expect corners.then(event, Moves { first: :first, third: :third }) == corners.then(event)
}

test "the sides change after three outs, and each team goes on through its order" {
  now = after_events([:out, :double, :out, :out])
  expect now.half is :bottom and now.outs == 0 and now.bases == Bases {} and now.batter() == 1

  later = after_events([:out, :out, :out, :single, :end_half])
  expect later.inning == 2 and later.half is :top and later.batter() == 4
}

test "a batter leads off again if a runner makes the third out" {
  now = after_events([:out, :out, :single, :ball]).then(:advance, Moves { first: :out }).next
  again = now.then(:end_half).next
  expect again.batter() == 4 and again.count == no_count
}

test "a play is refused once its turn, its half or the game is over" {
  teams = owls_and_foxes()
  expect after_events([:out]).after(teams, top(1, 1, :ball)) fails :turn_over
  expect after_events([:end_half]).after(teams, top(1, 1, :ball)) fails :half_over

  var ended = Situation()
  ended.end_game()
  expect ended.then(:ball) fails :game_over
  expect after_events(List.filled(2 * 99 * 3, Event.out)).then(:ball) fails :game_over
}

test "a substitute has to take a slot in the lineup" {
  substitution = Substitution { team: :home, slot: 5, player: "Kit" }
  expect Situation().then(:substitution(substitution)) fails :no_such_slot
}
