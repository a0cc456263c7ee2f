// Teams, plays, edits and a subscriber's state, which the tests share.
import json
import ./plays { Event, Half, Inning, Play, PlayNumber }
import ./revision { Appended, Edit, Numbered, Removed }
import ./runners { Moves }
import ./teams { Slot, Team, Teams }

pub fn owls_and_foxes() -> Teams {
  Teams {
    away: Team { name: "Owls", lineup: ["Ann", "Bo", "Cy", "Di"] },
    home: Team { name: "Foxes", lineup: ["Wes", "Xia", "Yan", "Zoe"] },
  }
}

pub fn top(inning: Inning, batter: Slot, take event: Event, runners: Moves = Moves {}) -> Play {
  Play { inning, half: :top, batter, event, runners }
}

pub fn bottom(inning: Inning, batter: Slot, take event: Event, runners: Moves = Moves {}) -> Play {
  Play { inning, half: :bottom, batter, event, runners }
}

pub fn append(play: Play) -> Edit { :play(Appended { play }) }
pub fn correct(number: PlayNumber, play: Play) -> Edit { :correct(Numbered { number, play }) }
pub fn insert(number: PlayNumber, play: Play) -> Edit { :insert(Numbered { number, play }) }
pub fn remove(number: PlayNumber) -> Edit { :remove(Removed { number }) }

// A state as a client in any language would keep it: the JSON of each field, by its name.
pub type Fields = Map<Text, json.RawJson>

pub fn overwrite(edit state: Fields, line: [u8]) {
  message = json.parse(line)
  is_whole = message.at("type").text() == "state"
  if is_whole { state.clear() }
  for name, value in message.at(if is_whole { "state" } else { "changes" }).decode<Fields>() {
    state[name] = value
  }
}
