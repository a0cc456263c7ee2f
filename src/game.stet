// One game: its list of plays, and the changes that scorers have made to that list.
import bytes { Bytes }
import ./plays { Play }
import ./rejection { Rejection }
import ./scoresheet { Scoresheet, replay }
import ./teams { Teams }

const max_changes = 5_000  // A nine-inning game takes about 400.

pub type Change = append(Play)
pub Change is Bytes

pub type Game {
  pub readonly starters: Teams,
  pub readonly plays: List<Play>,
  pub readonly changes: List<Change>,
  pub readonly sheet: Scoresheet,
}

// What a snapshot keeps of a game. The scoresheet is worked out again.
pub data SavedGame is Bytes { starters: Teams, plays: List<Play>, changes: List<Change> }

pub fn Game.new(starters: Teams) -> Game { restore(SavedGame { starters, plays: [], changes: [] }) }

pub fn Game.save(self) -> SavedGame {
  SavedGame { starters: @starters, plays: @plays, changes: @changes }
}

pub fn restore(saved: SavedGame) -> Game {
  SavedGame { starters, plays, changes } = saved
  Game { starters, plays, changes, sheet: replay(starters, plays) }
}

// The number of changes so far.
pub fn Game.version(self) -> Size { @changes.size }

// Makes a change for a scorer who last saw the game at `version`.
pub fn Game.submit(edit self, version: Size, change: Change) {
  if version != @version() { fail Rejection { reason: :stale } }
  if @changes.size >= max_changes { fail Rejection { reason: :too_many_changes } }

  // Every change replays the whole game, which takes microseconds, so there's only one path.
  :append(play) = change
  plays = @plays + [play]
  sheet = replay(@starters, plays)
  if sheet.entries[plays.size - 1].flag is some(problem) {
    fail Rejection { reason: :impossible, problem }
  }

  @plays = plays
  @sheet = sheet
  @changes.push(change)
}
