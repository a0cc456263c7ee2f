// The claim on Message.line holds whatever the names are, so these pin the ones that clients use.
import ./plays { Event, Substitution }
import ./runners { Destination, Moves }
import ./samples { bottom, remove }
import ./scenes/helpers/messages { preview, submit }

fn decode_play(fields: Str) -> Play {
  json.decode_strict<Play>(`{"inning":2,"half":"bottom","batter":3,` + fields + "}")
}

test "events have the names that README.md gives" {
  events = [
    ("ball", Event.ball),
    ("strike", :strike),
    ("foul", :foul),
    ("single", :single),
    ("double", :double),
    ("triple", :triple),
    ("home_run", :home_run),
    ("walk", :walk),
    ("hit_by_pitch", :hit_by_pitch),
    ("reached_on_error", :reached_on_error),
    ("fielders_choice", :fielders_choice),
    ("out", :out),
    ("advance", :advance),
    ("end_half", :end_half),
    ("end_game", :end_game),
  ]
  for (name, event) in events {
    expect decode_play(`"event":"` + name + `"`) == bottom(2, 3, event)
  }

  expect decode_play(`"event":{"substitution":{"team":"home","slot":2,"player":"Kit"}}`)
    == bottom(2, 3, :substitution(Substitution { team: :home, slot: 2, player: "Kit" }))
}

test "runners and where they go have the names that README.md gives" {
  safe =
    `"event":"single","runners":{"batter":"first","first":"second","second":"third","third":"home"}`
  expect decode_play(safe).runners
    == Moves { batter: :first, first: :second, second: :third, third: :home }

  put_out = `"event":"out","runners":{"first":"forced_out","second":"out"}`
  expect decode_play(put_out).runners == Moves { first: :forced_out, second: :out }
}

test "requests have the names that README.md gives" {
  ball = bottom(2, 3, :ball)
  play = `"play":{"inning":2,"half":"bottom","batter":3,"event":"ball","runners":{}}`
  at = `"game":"g","version":7`
  edits = `"edits":[{"type":"remove","number":4}]`
  expect submit(7, :append(ball)) == `{"type":"play",` + "{at},{play}}"
  expect submit(7, :correct(4, ball)) == `{"type":"correct",` + at + `,"number":4,` + "{play}}"
  expect submit(7, :insert(4, ball)) == `{"type":"insert",` + at + `,"number":4,` + "{play}}"
  expect submit(7, :remove(4)) == `{"type":"remove",` + at + `,"number":4}`
  expect submit(7, :revise([remove(4)])) == `{"type":"revise",` + "{at},{edits}}"
  expect preview(7, [remove(4)]) == `{"type":"preview",` + "{at},{edits}}"
  expect submit(7, :undo) == `{"type":"undo",` + "{at}}"
}

test "problems keep their names" {
  expect Problem.all.map(problem => json.encode(problem)).join(" ").replace(`"`, "")
    == "game_over half_over turn_over no_such_slot batter_cannot_run dead_ball base_empty base_taken "
      + "passes_runner runs_backward not_forced too_many_outs run_on_third_out half_unfinished turn_missing"
}

test "a play, a name or a lineup beyond the limits isn't read" {
  expect json.try_decode<Play>(`{"inning":99,"half":"top","batter":40,"event":"ball"}`) is not none
  for box in [
    `"inning":0,"batter":1`,
    `"inning":100,"batter":1`,
    `"inning":1,"batter":0`,
    `"inning":1,"batter":41`,
  ] {
    expect json.try_decode<Play>("\{" + box + `,"half":"top","event":"ball"}`) is none
  }

  expect is_read(id_size: 64, name_size: 64, players: 40)
  for size in [0, 65] { expect not is_read(size, 1, 1) and not is_read(1, size, 1) }
  for players in [0, 41] { expect not is_read(1, 1, players) }
}

fn is_read(id_size: Size, name_size: Size, players: Size) -> Bool {
  lineup = json.encode(List.filled(players, "n".repeat(name_size)))
  team = `{"name":"Owls","lineup":` + lineup + "}"
  teams = `{"away":` + team + `,"home":` + team + "}"
  line = `{"type":"new_game","game":"` + "g".repeat(id_size) + `","teams":` + teams + "}"
  json.try_decode<Request>(line) is not none
}
