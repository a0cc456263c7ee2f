// Several edits to a list of plays, whose numbers all refer to the list as it stood before them.
must only panic explicitly

part proofs/revision

import bytes { Bytes }
import json { Json }
import ./plays { Play, PlayNumber }
import ./rejection { Reason, Rejection }

const max_edits = 100

pub type Edits = List<Edit> where 1 <= it.size <= max_edits

// An edit's position in its revision, counting from 1.
pub type EditNumber = Int where it >= 1

pub type Edit = play(Appended) | correct(Numbered) | insert(Numbered) | remove(Removed)

pub Edit is Json { tag = :member("type") }
pub Edit is Bytes

pub data Appended { play: Play }
pub data Numbered { number: PlayNumber, play: Play }
pub data Removed { number: PlayNumber }

// A play in a revised list, and where it came from.
pub data Row {
  play: Play,
  was: PlayNumber? = none,         // its number before the revision, unless it was added
  written_by: EditNumber? = none,  // the edit that added or corrected it
}

pub fn revised(plays: [Play], edits: [Edit]) -> List<Row> {
  claim succeeds == are_sound(edits, plays.size)
  claim if succeeds { as_lines(result) == laid_out(numbered(plays), edits) }
  claim if fails why { blames_first_fault(why, edits, plays.size) }

  var rows = List.filled_by(plays.size, index => Row { play: plays[index], was: index + 1 })
  apply(edit rows, edits)
  rows
}

// This moves the plays. `map` would copy them, which makes a change to a long game a third slower.
pub fn plays_in(take rows: List<Row>) -> List<Play> {
  claim result == plays_of(as_lines(old rows))

  var plays = List<Play>()
  plays.reserve(rows.size)
  for row in take rows { plays.push(row.play) }

  plays
}

// Makes the edits in place. If it fails, the earlier ones have been made, so give it a draft.
pub fn apply(edit rows: List<Row>, edits: [Edit]) {
  spec before = as_lines(old rows)
  claim succeeds == are_sound(edits, before.size)
  claim if succeeds { as_lines(rows) == laid_out(before, edits) }
  claim if fails why { blames_first_fault(why, edits, before.size) }

  size = rows.size
  proof no_edits_change_nothing(before, size + 1)
  for done, next in edits {
    invariant as_lines(rows) == laid_out(before, edits[..done])

    earlier = edits[..done]
    edit_number = done + 1
    number = next.number(size)
    if number > size + if next.adds() { 1 } else { 0 } {
      fail Rejection { reason: :no_such_play, edit_number }
    }

    if not next.adds() and earlier.any(other => not other.adds() and other.number(size) == number) {
      fail Rejection { reason: :edits_clash, edit_number }
    }

    // The earlier edits have moved the place that this number names.
    added = earlier.count(other => other.adds() and other.number(size) <= number)
    removed = earlier.count(other => other is :remove(_) and other.number(size) < number)
    index = number - 1 + added - removed
    prove edits[..done + 1] == earlier + [next]
    proof place_is_counted(before, earlier, number)
    prove index == place(before, earlier, number)
    proof one_more_edit(before, earlier, next)
    match next {
      :play(Appended { play }) | :insert(Numbered { play, .. }) =>
        rows.insert(index, Row { play, written_by: edit_number })
      :correct(Numbered { play, .. }) => rows[index] = Row {
        play,
        was: number,
        written_by: edit_number,
      }
      :remove(_) => _ = rows.remove(index)
    }
  }
}

fn Edit.adds(self) -> Bool { self is :play(_) | :insert(_) }

// The number that this names in a list of `size` plays.
fn Edit.number(self, size: Size) -> PlayNumber {
  match self {
    :play(_) => size + 1
    :correct(at) | :insert(at) => at.number
    :remove(at) => at.number
  }
}

// ## Terms for claims
// These go through the old list number by number, where the code goes edit by edit.

// A Row, with no limit on its numbers.
pub spec data Line { play: Play, was: Int? = none, written_by: Int? = none }

pub spec fn as_lines(rows: [Row]) -> [Line] {
  rows.map(row => Line { play: row.play, was: row.was, written_by: row.written_by })
}

pub spec fn plays_of(lines: [Line]) -> [Play] { lines.map(line => line.play) }

pub spec fn numbered(plays: [Play]) -> [Line] {
  claim result.size == plays.size
  claim every index, line in result { line == Line { play: plays[index], was: index + 1 } }

  last = plays.last() else return []
  numbered(plays[..plays.size - 1]) + [Line { play: last, was: plays.size }]
}

// At each number, and at the one after the last, come the inserts and then what's left of its play.
pub spec fn laid_out(lines: [Line], edits: [Edit]) -> [Line] {
  between(lines, edits, 0, lines.size + 1)
}

spec fn between(lines: [Line], edits: [Edit], after: Int, through: Int) -> [Line] {
  decreases through - after

  if through <= after { return [] }
  between(lines, edits, after, through - 1)
    + added_at(edits, lines.size, through)
    + left_at(lines, edits, through)
}

spec fn added_at(edits: [Edit], size: Int, number: Int) -> [Line] {
  last = edits.last() else return []
  earlier = added_at(edits[..edits.size - 1], size, number)
  match last {
    :play(added) if number == size + 1 =>
      earlier + [Line { play: added.play, written_by: edits.size }]
    :insert(at) if at.number == number => earlier + [Line { play: at.play, written_by: edits.size }]
    else => earlier
  }
}

spec fn left_at(lines: [Line], edits: [Edit], number: Int) -> [Line] {
  last = edits.last() else return if 1 <= number <= lines.size { [lines[number - 1]] } else { [] }
  match last {
    :correct(at) if at.number == number => [
      Line { play: at.play, was: number, written_by: edits.size },
    ]
    :remove(at) if at.number == number => []
    else => left_at(lines, edits[..edits.size - 1], number)
  }
}

// The number of the play that an edit corrects or removes.
spec fn target(of: Edit) -> Int? {
  match of {
    :correct(at) => at.number
    :remove(at) => at.number
    :play(_) | :insert(_) => none
  }
}

spec fn fault(next: Edit, earlier: [Edit], size: Int) -> Reason? {
  if next is :insert(at) and at.number > size + 1 { return :no_such_play }
  number = target(next) else return none
  if number > size { return :no_such_play }
  if earlier.any(other => target(other) == number) { :edits_clash } else { none }
}

// Whatever else a revision does, a play that it doesn't correct or remove is still there,
// unaltered.
pub proof fn other_plays_are_kept(plays: [Play], edits: [Edit], number: Int) {
  require 1 <= number <= plays.size, not edits.any(other => target(other) == number)

  claim laid_out(numbered(plays), edits).has(Line { play: plays[number - 1], was: number })

  untouched_play_is_left(numbered(plays), edits, number)
  splits(numbered(plays), edits, 0, number, plays.size + 1)
}

pub spec fn are_sound(edits: [Edit], size: Int) -> Bool {
  every index, next in edits { fault(next, edits[..index], size) is none }
}

pub spec fn blames_first_fault(why: Rejection, edits: [Edit], size: Int) -> Bool {
  why.edit_number is some(number)
    and 1 <= number <= edits.size
    and are_sound(edits[..number - 1], size)
    and fault(edits[number - 1], edits[..number - 1], size) == why.reason
    and why.problem is none
}
