import ./samples { append, correct, insert, remove, top }

// Each play is known by its batter. The list starts with 1, 2 and 3.
fn by(batter: Int) -> Play { top(1, batter, :ball) }

fn rows_after(edits: [Edit]) -> List<Row> { revised([by(1), by(2), by(3)], edits) }

fn batters_after(edits: [Edit]) -> List<Int> { rows_after(edits).map(row => Int(row.play.batter)) }

test "a number is a position in the list as it stood, whatever the other edits do" {
  expect batters_after([remove(1), insert(2, by(10)), correct(3, by(11))]) == [10, 2, 11]
  expect batters_after([insert(1, by(10)), remove(3), remove(1)]) == [10, 2]
}

test "inserts go in the order given, before a play that's corrected or removed" {
  expect batters_after([insert(2, by(10)), correct(2, by(11)), insert(2, by(12))])
    == [1, 10, 12, 11, 3]
  expect batters_after([insert(2, by(10)), remove(2), insert(2, by(11))]) == [1, 10, 11, 3]
  expect batters_after([append(by(10)), insert(4, by(11)), append(by(12))]) == [1, 2, 3, 10, 11, 12]
}

test "a row says which play it was, and which edit wrote it" {
  expect rows_after([remove(1), correct(3, by(10)), insert(3, by(11))]) == [
    Row { play: by(2), was: 2 },
    Row { play: by(11), written_by: 3 },
    Row { play: by(10), was: 3, written_by: 2 },
  ]
}

test "an edit can't name a play that another edit adds" {
  beyond = each(remove(4), correct(4, by(11)), insert(5, by(11)), remove(Int.max_value()))
  expect rows_after([append(by(10)), beyond]) fails Rejection {
    reason: :no_such_play,
    edit_number: 2,
    ..,
  }
}

test "the first edit that clashes or names no play decides the refusal" {
  twice = [each(remove(2), correct(2, by(10))), each(remove(2), correct(2, by(10)))]
  expect rows_after(twice + [remove(4)]) fails Rejection {
    reason: :edits_clash,
    edit_number: 2,
    ..,
  }

  expect rows_after([twice[0], remove(4), twice[1]]) fails Rejection {
    reason: :no_such_play,
    edit_number: 2,
    ..,
  }
}

// ## A slow model

// A line of a scorebook has a play, unless it's crossed out, and what was written in above it. The
// last line is blank.
data BookLine { above: List<Row> = [], row: Row? = none, is_edited: Bool = false }

fn pencil_in(plays: [Play], edits: [Edit]) -> List<Row> {
  var lines = List<BookLine>()
  for play in plays {
    lines.push(BookLine { row: Row { play, was: lines.size + 1 } })
  }

  lines.push(BookLine {})

  for index, next in edits {
    edit_number = index + 1
    (number, play): (Int, Play?) = match next {
      :play(added) => (lines.size, added.play)
      :insert(at) | :correct(at) => (at.number, at.play)
      :remove(at) => (at.number, none)
    }

    no_such_play = Rejection { reason: :no_such_play, edit_number }
    if number > lines.size { fail no_such_play }
    edit line = lines[number - 1]
    if next is :play(_) | :insert(_) and play is some(added) {
      line.above.push(Row { play: added, written_by: edit_number })
      continue
    }

    if line.is_edited { fail Rejection { reason: :edits_clash, edit_number } }
    if line.row is none { fail no_such_play }
    line.row = play.map(better => Row { play: better, was: number, written_by: edit_number })
    line.is_edited = true
  }

  var rows = List<Row>()
  for line in lines {
    rows.extend(line.above)
    if line.row is some(row) { rows.push(row) }
  }

  rows
}

fn all_edits(play: Play) -> List<Edit> {
  [append(play)] + [1, 2, 3, 4, 5].flat_map(n => [correct(n, play), insert(n, play), remove(n)])
}

test "any four edits to three plays do what they would in a scorebook" {
  plays = [by(1), by(2), by(3)]
  for first in all_edits(by(11)) {
    for second in all_edits(by(12)) {
      for third in all_edits(by(13)) {
        for fourth in all_edits(by(14)) {
          edits = [first, second, third, fourth]
          expected = pencil_in(plays, edits) catch refusal {
            expect rows_after(edits) fails Rejection(why) and why == refusal
            continue
          }

          expect rows_after(edits) == expected
        }
      }
    }
  }
}
