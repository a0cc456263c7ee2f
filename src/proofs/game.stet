// Why an older request does the same as a revision of that one edit, and why an undo can be made.
part of game

proof fn as_a_revision(plays: [Play], change: Change) {
  claim if change is not :undo and are_sound(change.as_edits(), plays.size) {
    plays_of(laid_out(numbered(plays), change.as_edits())) == corrected(plays, change)
  }

  if change is not :undo | :revise(_) { revision.one_edit(plays, change.as_edits()[0]) }
}

proof fn fits_as_a_revision(game: Game, change: Change) {
  claim if change is not :undo {
    game.has_place_for_edits(change.as_edits()) == game.has_place_for(change)
  }

  if change is not :undo | :revise(_) {
    revision.one_edit(game.plays, change.as_edits()[0])
    as_a_revision(game.plays, change)
    spec lines = laid_out(numbered(game.plays), change.as_edits())
    spec index = match change {
      :correct(number, _) | :insert(number, _) | :remove(number) => number - 1
      else => game.plays.size
    }

    if are_sound(change.as_edits(), game.plays.size) {
      prove game.is_misfit(lines, index) == not game.has_place_for(change)
    }
  }
}

proof fn earlier_were_possible(changes: [Change], count: Int) {
  require 0 <= count <= changes.size

  claim if were_possible(changes) { were_possible(changes[..count]) }

  if count < changes.size { earlier_were_possible(changes[..changes.size - 1], count) }
}
