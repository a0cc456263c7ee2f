// Why an undo can be made.
part of game

proof fn earlier_were_possible(changes: [Change], count: Int) {
  require 0 <= count <= changes.size

  claim if were_possible(changes) { were_possible(changes[..count]) }

  if count < changes.size { earlier_were_possible(changes[..changes.size - 1], count) }
}
