// Why making the edits one at a time gives the list that `laid_out` describes.
part of revision

spec fn number_of(next: Edit, size: Int) -> Int {
  match next {
    :play(_) => size + 1
    :correct(at) | :insert(at) => at.number
    :remove(at) => at.number
  }
}

// The index just past the inserts at a number, where the play that had that number is if it's left.
spec fn place(lines: [Line], edits: [Edit], number: Int) -> Int {
  between(lines, edits, 0, number - 1).size + added_at(edits, lines.size, number).size
}

proof fn no_edits_change_nothing(lines: [Line], through: Int) {
  require 0 <= through <= lines.size + 1
  claim between(lines, [], 0, through) == lines[..min(through, lines.size)]
  decreases through

  if through > 0 { no_edits_change_nothing(lines, through - 1) }
}

proof fn splits(lines: [Line], edits: [Edit], after: Int, middle: Int, through: Int) {
  require after <= middle <= through
  claim between(lines, edits, after, through)
    == between(lines, edits, after, middle) + between(lines, edits, middle, through)
  decreases through - middle

  if middle < through { splits(lines, edits, after, middle, through - 1) }
}

proof fn other_numbers_stay(lines: [Line], earlier: [Edit], next: Edit, after: Int, through: Int) {
  require not (after < number_of(next, lines.size) <= through)
  claim between(lines, earlier + [next], after, through) == between(lines, earlier, after, through)
  decreases through - after

  if after < through { other_numbers_stay(lines, earlier, next, after, through - 1) }
}

proof fn untouched_play_is_left(lines: [Line], edits: [Edit], number: Int) {
  require 1 <= number <= lines.size, not edits.any(other => target(other) == number)
  claim left_at(lines, edits, number) == [lines[number - 1]]

  if edits.size > 0 {
    untouched_play_is_left(lines, edits[..edits.size - 1], number)
  }
}

// What an edit does to a list, given the index of its place there.
spec fn made_at(lines: [Line], index: Int, next: Edit, written_by: Int) -> [Line] {
  if not (0 <= index <= lines.size) or (target(next) is not none and index == lines.size) {
    return lines
  }

  match next {
    :play(added) => lines[..index] + [Line { play: added.play, written_by }] + lines[index..]
    :insert(at) => lines[..index] + [Line { play: at.play, written_by }] + lines[index..]
    :correct(at) => lines.with_item_at(index, Line { play: at.play, was: at.number, written_by })
    :remove(_) => lines.without(index)
  }
}

proof fn one_more_edit_through(lines: [Line], earlier: [Edit], next: Edit, through: Int) {
  spec number = number_of(next, lines.size)
  spec index = place(lines, earlier, number)
  spec before = between(lines, earlier, 0, through)

  require fault(next, earlier, lines.size) is none, number <= through

  claim index + Int(target(next) is not none) <= before.size
  claim between(lines, earlier + [next], 0, through)
    == made_at(before, index, next, earlier.size + 1)

  spec all = earlier + [next]
  splits(lines, earlier, 0, number, through)
  splits(lines, all, 0, number, through)

  // What comes before that number and after it is the same, so only its own part differs.
  other_numbers_stay(lines, earlier, next, 0, number - 1)
  other_numbers_stay(lines, earlier, next, number, through)
  if target(next) is not none { untouched_play_is_left(lines, earlier, number) }
}

proof fn one_more_edit(lines: [Line], earlier: [Edit], next: Edit) {
  spec index = place(lines, earlier, number_of(next, lines.size))

  require fault(next, earlier, lines.size) is none

  claim index + Int(target(next) is not none) <= laid_out(lines, earlier).size
  claim laid_out(lines, earlier + [next])
    == made_at(laid_out(lines, earlier), index, next, earlier.size + 1)

  one_more_edit_through(lines, earlier, next, lines.size + 1)
}

proof fn place_is_counted(lines: [Line], edits: [Edit], number: Int) {
  require are_sound(edits, lines.size), 1 <= number <= lines.size + 1
  claim place(lines, edits, number)
    == number
      - 1
      + edits.count(other => target(other) is none and number_of(other, lines.size) <= number)
      - edits.count(other => other is :remove(_) and number_of(other, lines.size) < number)

  if edits.last() is some(next) {
    spec earlier = edits[..edits.size - 1]
    place_is_counted(lines, earlier, number)
    if number_of(next, lines.size) < number {
      one_more_edit_through(lines, earlier, next, number - 1)
    }
  } else {
    no_edits_change_nothing(lines, number - 1)
  }
}

// ## For the proofs of a game

pub proof fn one_edit(plays: [Play], alone: Edit) {
  spec lines = numbered(plays)
  spec after = laid_out(lines, [alone])

  claim are_sound([alone], plays.size) == match alone {
    :play(_) => true
    :insert(at) => at.number <= plays.size + 1
    :correct(at) => at.number <= plays.size
    :remove(at) => at.number <= plays.size
  }

  claim if are_sound([alone], plays.size) {
    after == match alone {
      :play(added) => lines + [Line { play: added.play, written_by: 1 }]
      :insert(at) =>
        lines[..at.number - 1] + [Line { play: at.play, written_by: 1 }] + lines[at.number - 1..]
      :correct(at) => lines[..at.number - 1]
        + [Line { play: at.play, was: at.number, written_by: 1 }]
        + lines[at.number..]
      :remove(at) => lines[..at.number - 1] + lines[at.number..]
    }
  }

  if fault(alone, [], plays.size) is none {
    no_edits_change_nothing(lines, lines.size + 1)
    one_more_edit(lines, [], alone)
  }
}

// The plays that a revision leaves don't depend on where an earlier one got them from.
pub proof fn only_plays_matter(lines: [Line], edits: [Edit]) {
  claim plays_of(laid_out(lines, edits)) == plays_of(laid_out(numbered(plays_of(lines)), edits))

  same_plays_through(lines, numbered(plays_of(lines)), edits, lines.size + 1)
}

proof fn same_plays_through(a: [Line], b: [Line], edits: [Edit], through: Int) {
  require plays_of(a) == plays_of(b)

  claim plays_of(between(a, edits, 0, through)) == plays_of(between(b, edits, 0, through))
  decreases through

  if through > 0 {
    same_plays_through(a, b, edits, through - 1)
    same_play_left(a, b, edits, through)
  }
}

proof fn same_play_left(a: [Line], b: [Line], edits: [Edit], number: Int) {
  require plays_of(a) == plays_of(b)

  claim plays_of(left_at(a, edits, number)) == plays_of(left_at(b, edits, number))

  if edits.size > 0 { same_play_left(a, b, edits[..edits.size - 1], number) }
}
