// Several edits to a list of plays, whose numbers all refer to the list as it stood before them.
must only panic explicitly

import bytes { Bytes }
import json { Json }
import ./plays { Play, PlayNumber }
import ./rejection { Rejection }

const max_edits = 100

pub type Edits = List<Edit> where 1 <= it.size <= max_edits

// An edit's position in its revision, counting from 1.
pub type EditNumber = Int where it >= 1

pub type Edit = play(Appended) | correct(Numbered) | insert(Numbered) | remove(Removed)

pub Edit is Json { tag = :member("type") }
pub Edit is Bytes

pub data Appended { play: Play }
pub data Numbered { number: PlayNumber, play: Play }
pub data Removed { number: PlayNumber }

// A play in a revised list, and where it came from.
pub data Row {
  play: Play,
  was: PlayNumber? = none,         // its number before the revision, unless it was added
  written_by: EditNumber? = none,  // the edit that added or corrected it
}

pub fn revised(plays: [Play], edits: [Edit]) -> List<Row> {
  var rows = List.filled_by(plays.size, index => Row { play: plays[index], was: index + 1 })
  apply(edit rows, edits)
  rows
}

// This moves the plays. `map` would copy them, which makes a change to a long game a third slower.
pub fn plays_in(take rows: List<Row>) -> List<Play> {
  var plays = List<Play>()
  plays.reserve(rows.size)
  for row in take rows { plays.push(row.play) }
  plays
}

// Makes the edits in place. If it fails, the earlier ones have been made, so give it a draft.
pub fn apply(edit rows: List<Row>, edits: [Edit]) {
  size = rows.size
  for done, next in edits {
    earlier = edits[..done]
    edit_number = done + 1
    number = next.number(size)
    if number > size + if next.adds() { 1 } else { 0 } {
      fail Rejection { reason: :no_such_play, edit_number }
    }

    if not next.adds() and earlier.any(other => not other.adds() and other.number(size) == number) {
      fail Rejection { reason: :edits_clash, edit_number }
    }

    // The earlier edits have moved the place that this number names.
    added = earlier.count(other => other.adds() and other.number(size) <= number)
    removed = earlier.count(other => other is :remove(_) and other.number(size) < number)
    index = number - 1 + added - removed
    match next {
      :play(Appended { play }) | :insert(Numbered { play, .. }) =>
        rows.insert(index, Row { play, written_by: edit_number })
      :correct(Numbered { play, .. }) => rows[index] = Row {
        play,
        was: number,
        written_by: edit_number,
      }
      :remove(_) => _ = rows.remove(index)
    }
  }
}

fn Edit.adds(self) -> Bool { self is :play(_) | :insert(_) }

// The number that this names in a list of `size` plays.
fn Edit.number(self, size: Size) -> PlayNumber {
  match self {
    :play(_) => size + 1
    :correct(at) | :insert(at) => at.number
    :remove(at) => at.number
  }
}
