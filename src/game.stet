// One game: its list of plays, and the changes that scorers have made to that list.
must only panic explicitly

import bytes { Bytes }
import ./plays { Play, PlayNumber }
import ./rejection { Rejection }
import ./revision { Appended, Edit, Edits, Numbered, Removed, Row }
import ./rulebook { standing_after }
import ./scoresheet { Scoresheet, replay }
import ./teams { Teams }

const max_changes = 5_000  // A nine-inning game takes about 400.

pub type Change =
  | append(Play)
  | correct(PlayNumber, Play)
  | insert(PlayNumber, Play)  // The new play takes this number, and later ones move up.
  | remove(PlayNumber)
  | revise(Edits)
  | undo

pub Change is Bytes

// Two changes with the same edits are the same change. Only an undo has none.
fn Change.edits(self) -> List<Edit> {
  match self {
    :append(play) => [:play(Appended { play })]
    :correct(number, play) => [:correct(Numbered { number, play })]
    :insert(number, play) => [:insert(Numbered { number, play })]
    :remove(number) => [:remove(Removed { number })]
    :revise(edits) => edits
    :undo => []
  }
}

// How many this counts as, toward the limit on a game's changes.
fn Change.cost(self) -> Size {
  if self is :revise(edits) { edits.size } else { 1 }
}

pub type Game {
  pub readonly starters: Teams,
  pub readonly plays: List<Play>,
  pub readonly changes: List<Change>,
  pub readonly sheet: Scoresheet,
}
  // After any correction, the state is what replaying the corrected plays from the start gives.
  claim @sheet == replay(@starters, @plays)

  // This follows from that, but a board's proof can use it without showing that `replay` returns.
  claim @sheet.standing() == standing_after(@starters, @plays)

// What a snapshot keeps of a game. The scoresheet is worked out again.
pub data SavedGame is Bytes { starters: Teams, plays: List<Play>, changes: List<Change> }

pub fn Game.new(starters: Teams) -> Game {
  claim result.starters == starters and result.plays.is_empty() and result.changes.is_empty()

  restore(SavedGame { starters, plays: [], changes: [] })
}

pub fn Game.save(self) -> SavedGame {
  claim restore(result) == self

  SavedGame { starters: @starters, plays: @plays, changes: @changes }
}

pub fn restore(saved: SavedGame) -> Game {
  claim result.save() == saved

  SavedGame { starters, plays, changes } = saved
  Game { starters, plays, changes, sheet: replay(starters, plays) }
}

// The number of changes so far.
pub fn Game.version(self) -> Size { @changes.size }

// A `repeat` is a change that was already made at that version, by the other scorer or by an
// earlier try whose reply was lost.
pub type Receipt = recorded | repeat

// Makes a change for a scorer who last saw the game at `version`.
pub fn Game.submit(edit self, version: Size, change: Change) -> Receipt {
  spec is_recorded = succeeds and result is :recorded

  // A change lands only on the version that its scorer named, and does just what it says.
  claim if is_recorded {
    version == old @version()
      and @changes == old @changes + [change]
      and @plays == corrected(old @plays, change)
      and @starters == old @starters
  }

  // Anything else leaves the game as it was, and only a change that was made is called a repeat.
  claim if not is_recorded { self == old self }
  claim (succeeds and result is :repeat) == ((old @changes).get(version) == change)

  // A change is accepted just when it's for the current version, and fits where it's put.
  claim is_recorded
    == (version == old @version() and version < 5_000 and (old self).has_place_for(change))
  claim if fails why { (why.reason is :stale) == (version != old @version()) }

  edits = change.edits()
  if version < @version() and @changes[version].edits() == edits { return :repeat }
  if version != @version() { fail Rejection { reason: :stale } }
  if @changes.sum(made => made.cost()) + change.cost() > max_changes {
    fail Rejection { reason: :too_many_changes }
  }

  match change {
    :undo => @undo()
    :revise(_) => @revise(edits)
    :append(_) | :correct(_, _) | :insert(_, _) | :remove(_) => @revise(edits) catch why {
      fail Rejection { ..why, edit_number: none }
    }
  }

  @changes.push(change)
  :recorded
}

fn Game.revise(edit self, edits: [Edit]) {
  rows = revision.revised(@plays, edits)
  writers = rows.map(row => row.written_by)
  plays = revision.plays_in(rows)

  // Every change replays the whole game, which takes under a millisecond, so there's only one path.
  sheet = replay(@starters, plays)

  // The plays that the scorer wrote have to fit. Others that no longer do are only flagged.
  for index, writer in writers {
    if writer is some(edit_number) and sheet.entries[index].flag is some(problem) {
      fail Rejection { reason: :impossible, problem, edit_number }
    }
  }

  @plays = plays
  @sheet = sheet
}

// Makes the changes before the latest again, so it needs nothing that older servers didn't save.
// They aren't judged again, since today's rules may flag a play that was accepted at the time.
fn Game.undo(edit self) {
  var kept = not_taken_back(@changes)
  _ = kept.pop() else fail Rejection { reason: :nothing_to_undo }

  var rows = List<Row>()
  for change in kept { revision.apply(edit rows, change.edits()) }
  @plays = revision.plays_in(rows)
  @sheet = replay(@starters, @plays)
}

fn not_taken_back(changes: [Change]) -> List<Change> {
  var kept = List<Change>()
  for change in changes {
    if change is :undo { _ = kept.pop() } else { kept.push(change) }
  }

  kept
}

// The game as a revision would leave it.
pub fn Game.preview(self, version: Size, edits: Edits) -> Game {
  if version != @version() { fail Rejection { reason: :stale } }  // even if it would be a repeat
  var draft = copy self
  _ = draft.submit(version, :revise(edits))
  draft
}

pub spec fn Game.has_place_for(self, change: Change) -> Bool {
  match change {
    :append(play) => @can_follow(@plays.size, play)
    :correct(number, play) => number <= @plays.size and @can_follow(number - 1, play)
    :insert(number, play) => @can_follow(number - 1, play)
    :remove(number) => number <= @plays.size
    :revise(_) | :undo => true
  }
}

// Whether a play would get no flag if it came after the first `count` plays.
spec fn Game.can_follow(self, count: Int, play: Play) -> Bool {
  if not (0 <= count <= @plays.size) { return false }
  before = standing_after(@starters, @plays[..count])
  before.allows(play) and before.state.gap_before(play) is none
}

pub spec fn corrected(plays: [Play], change: Change) -> [Play] {
  match change {
    :append(play) => plays + [play]
    :correct(number, play) if number <= plays.size => plays[..number - 1] + [play] + plays[number..]
    :insert(number, play) if number <= plays.size + 1 =>
      plays[..number - 1] + [play] + plays[number - 1..]
    :remove(number) if number <= plays.size => plays[..number - 1] + plays[number..]
    else => plays
  }
}
