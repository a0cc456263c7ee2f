// Teams and plays that the tests share.
import ./plays { Event, Half, Inning, Play }
import ./runners { Moves }
import ./teams { Slot, Team, Teams }

pub fn owls_and_foxes() -> Teams {
  Teams {
    away: Team { name: "Owls", lineup: ["Ann", "Bo", "Cy", "Di"] },
    home: Team { name: "Foxes", lineup: ["Wes", "Xia", "Yan", "Zoe"] },
  }
}

pub fn top(inning: Inning, batter: Slot, take event: Event, runners: Moves = Moves {}) -> Play {
  Play { inning, half: :top, batter, event, runners }
}

pub fn bottom(inning: Inning, batter: Slot, take event: Event, runners: Moves = Moves {}) -> Play {
  Play { inning, half: :bottom, batter, event, runners }
}
