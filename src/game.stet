// One game: its list of plays, and the changes that scorers have made to that list.
must only panic explicitly

part proofs/game

import bytes { Bytes }
import ./plays { Play, PlayNumber }
import ./rejection { Rejection }
import ./revision {
  Appended, Edit, Edits, Line, Numbered, Removed, Row, are_sound, as_lines, blames_first_fault,
  laid_out, numbered, plays_of,
}
import ./rulebook { standing_after }
import ./scoresheet { Scoresheet, replay }
import ./situation { RunLimit }
import ./teams { Teams }

const max_changes = 5_000  // A nine-inning game takes about 400.

// The first four cases are each one `Edit` in another shape. They stay because changes have been
// saved that way since before there were revisions. Only `edits`, and `as_edits` for the claims,
// look inside them, and everything else sees a revision of one edit.
pub type Change =
  | append(Play)
  | correct(PlayNumber, Play)
  | insert(PlayNumber, Play)  // The new play takes this number, and later ones move up.
  | remove(PlayNumber)
  | revise(Edits)
  | undo

pub Change is Bytes

// Two changes with the same edits are the same change. Only an undo has none.
fn Change.edits(self) -> List<Edit> {
  claim result == @as_edits()

  match self {
    :append(play) => [:play(Appended { play })]
    :correct(number, play) => [:correct(Numbered { number, play })]
    :insert(number, play) => [:insert(Numbered { number, play })]
    :remove(number) => [:remove(Removed { number })]
    :revise(edits) => edits
    :undo => []
  }
}

// How many this counts as, toward the limit on a game's changes.
fn Change.cost(self) -> Size {
  claim result == @counts_as() and result <= 100

  if self is :revise(edits) { edits.size } else { 1 }
}

pub type Game {
  pub readonly starters: Teams,
  pub readonly run_limit: RunLimit?,
  pub readonly plays: List<Play>,
  pub readonly changes: List<Change>,
  pub readonly sheet: Scoresheet,
}
  // After any correction, the state is what replaying the corrected plays from the start gives.
  claim @sheet == replay(@starters, @run_limit, @plays)

  // These follow from that, but a proof can use them without showing that `replay` returns.
  claim @sheet.standing() == standing_after(@starters, @run_limit, @plays)
  claim @sheet.entries.size == @plays.size
  claim @sheet.run_limit == @run_limit

// What a snapshot keeps of a game. The scoresheet is worked out again.
pub data SavedGame is Bytes {
  starters: Teams,
  plays: List<Play>,
  changes: List<Change>,
  run_limit: RunLimit? = none,
}

pub fn Game.new(starters: Teams, run_limit: RunLimit? = none) -> Game {
  claim result.starters == starters and result.plays.is_empty() and result.changes.is_empty()
  claim result.run_limit == run_limit
  claim result.follows_its_changes()

  restore(SavedGame { starters, run_limit, plays: [], changes: [] })
}

pub fn Game.save(self) -> SavedGame {
  claim restore(result) == self

  SavedGame { starters: @starters, run_limit: @run_limit, plays: @plays, changes: @changes }
}

pub fn restore(saved: SavedGame) -> Game {
  claim result.save() == saved

  SavedGame { starters, run_limit, plays, changes } = saved
  Game { starters, run_limit, plays, changes, sheet: replay(starters, run_limit, plays) }
}

// The number of changes so far.
pub fn Game.version(self) -> Size { @changes.size }

// A `repeat` is a change that was already made at that version, by the other scorer or by an
// earlier try whose reply was lost.
pub type Receipt = recorded | repeat

// Makes a change for a scorer who last saw the game at `version`.
pub fn Game.submit(edit self, version: Size, change: Change) -> Receipt {
  spec is_recorded = succeeds and result is :recorded

  // A change lands only on the version that its scorer named, and does just what it says.
  claim if is_recorded { version == old @version() and @is_after(old self, change) }

  // Anything else leaves the game as it was, and only a change that was made is called a repeat.
  claim if not is_recorded { self == old self }
  claim (succeeds and result is :repeat) == (old self).has_made(version, change)

  // A change is accepted just when it's for the current version, and fits where it's put.
  claim is_recorded == (old self).accepts(version, change)
  claim if fails why { (old self).refuses_with(why, version, change) }

  // An undo relies on this, which is true of a new game.
  claim if (old self).follows_its_changes() { @follows_its_changes() }

  edits = change.edits()
  if version < @version() and @changes[version].edits() == edits { return :repeat }
  if version != @version() { fail Rejection { reason: :stale } }
  if @changes.sum(made => made.cost()) + change.cost() > max_changes {
    fail Rejection { reason: :too_many_changes }
  }

  match change {
    :undo => @undo()
    :revise(_) => @revise(edits)
    // This scorer sent no list of edits, so there's no position in one to blame.
    else => @revise(edits) catch why { fail Rejection { ..why, edit_number: none } }
  }

  @changes.push(change)
  :recorded
}

fn Game.revise(edit self, edits: [Edit]) {
  claim succeeds == (old self).has_place_for_edits(edits)
  claim if fails why { self == old self and (old self).blames(why, edits) }
  claim if succeeds { @plays == plays_of(laid_out(numbered(old @plays), edits)) }
  claim @starters == old @starters and @run_limit == old @run_limit and @changes == old @changes

  spec lines = laid_out(numbered(@plays), edits)
  rows = revision.revised(@plays, edits)
  writers = rows.map(row => row.written_by)
  plays = revision.plays_in(rows)

  // Every change replays the whole game, which takes under a millisecond, so there's only one path.
  sheet = replay(@starters, @run_limit, plays)

  prove every index, line in lines { line.written_by == writers[index] }
  prove every index, line in lines {
    @is_misfit(lines, index)
      == (line.written_by is not none and sheet.entries[index].flag is not none)
  }

  // The plays that the scorer wrote have to fit. Others that no longer do are only flagged.
  for index, writer in writers {
    invariant every earlier in 0..index { not @is_misfit(lines, earlier) }

    if writer is some(edit_number) and sheet.entries[index].flag is some(problem) {
      fail Rejection { reason: :impossible, problem, edit_number }
    }
  }

  @plays = plays
  @sheet = sheet
}

// Makes the changes before the latest again, so it needs nothing that older servers didn't save.
// They aren't judged again, since today's rules may flag a play that was accepted at the time.
fn Game.undo(edit self) {
  claim succeeds == (old self).has_place_for(:undo)
  claim if succeeds { @plays == (old self).plays_after(:undo) }
  claim if fails why {
    self == old self and why.reason is :nothing_to_undo | :no_such_play | :edits_clash
  }

  claim if in_force(old @changes).is_empty() { fails Rejection { reason: :nothing_to_undo, .. } }
  claim @starters == old @starters and @run_limit == old @run_limit and @changes == old @changes

  var kept = not_taken_back(@changes)
  _ = kept.pop() else fail Rejection { reason: :nothing_to_undo }

  var rows = List<Row>()
  for done, change in kept {
    invariant were_possible(kept[..done])
    invariant plays_of(as_lines(rows)) == plays_made_by(kept[..done])

    proof earlier_were_possible(kept, done + 1)
    proof revision.only_plays_matter(as_lines(rows), change.as_edits())
    revision.apply(edit rows, change.edits())
  }

  @plays = revision.plays_in(rows)
  @sheet = replay(@starters, @run_limit, @plays)
}

fn not_taken_back(changes: [Change]) -> List<Change> {
  claim result == in_force(changes)

  var kept = List<Change>()
  for change in changes {
    if change is :undo { _ = kept.pop() } else { kept.push(change) }
  }

  kept
}

// The game as a revision would leave it.
pub fn Game.preview(self, version: Size, edits: Edits) -> Game {
  // These are what `submit` claims of that revision.
  claim succeeds == @accepts(version, :revise(edits))
  claim if succeeds { result.is_after(self, :revise(edits)) }
  claim if fails why { @refuses_with(why, version, :revise(edits)) }

  if version != @version() { fail Rejection { reason: :stale } }  // even if it would be a repeat
  var draft = copy self
  _ = draft.submit(version, :revise(edits))
  draft
}

// ## Terms for claims

pub spec fn Game.accepts(self, version: Int, change: Change) -> Bool {
  version == @changes.size and @has_room_for(change) and @has_place_for(change)
}

spec fn Game.has_room_for(self, change: Change) -> Bool {
  @changes.sum(made => made.counts_as()) + change.counts_as() <= 5_000
}

spec fn Change.counts_as(self) -> Int {
  if self is :revise(edits) { edits.size } else { 1 }
}

spec fn Game.has_place_for(self, change: Change) -> Bool {
  if change is not :undo { return @has_place_for_edits(change.as_edits()) }
  not in_force(@changes).is_empty() and were_possible(in_force(@changes + [:undo]))
}

spec fn Game.has_place_for_edits(self, edits: [Edit]) -> Bool {
  lines = laid_out(numbered(@plays), edits)
  are_sound(edits, @plays.size) and every index in 0..lines.size { not @is_misfit(lines, index) }
}

// Whether a revised list has a play there that an edit wrote, and that would get a flag.
spec fn Game.is_misfit(self, lines: [Line], index: Int) -> Bool {
  lines.get(index) is some(line)
    and line.written_by is not none
    and not @can_follow(plays_of(lines), index, line.play)
}

// Whether a play would get no flag if it came after the first `count` of those plays.
spec fn Game.can_follow(self, plays: [Play], count: Int, play: Play) -> Bool {
  if not (0 <= count <= plays.size) { return false }
  before = standing_after(@starters, @run_limit, plays[..count])
  before.allows(play) and before.state.gap_before(play) is none
}

// Whether that's the first reason that applies, with the edit that's to blame if it's a revision.
pub spec fn Game.refuses_with(self, why: Rejection, version: Int, change: Change) -> Bool {
  if version != @changes.size { return why == Rejection { reason: :stale } }
  if not @has_room_for(change) { return why == Rejection { reason: :too_many_changes } }
  match change {
    :revise(edits) => @blames(why, edits)
    :undo => why.reason is not :stale | :impossible
      and if in_force(@changes).is_empty() { why.reason is :nothing_to_undo }
    else => why.reason is not :stale and why.edit_number is none
  }
}

spec fn Game.blames(self, why: Rejection, edits: [Edit]) -> Bool {
  if not are_sound(edits, @plays.size) { return blames_first_fault(why, edits, @plays.size) }
  lines = laid_out(numbered(@plays), edits)
  why.reason is :impossible and why.problem is not none and any index, line in lines {
    @is_misfit(lines, index)
      and why.edit_number == line.written_by
      and every earlier in 0..index { not @is_misfit(lines, earlier) }
  }
}

// Whether that change was made at that version. A revision of one edit is the same as that edit.
pub spec fn Game.has_made(self, version: Int, change: Change) -> Bool {
  @changes.get(version) is some(made) and made.as_edits() == change.as_edits()
}

// The scoresheet follows from the plays, so this leaves nothing open.
pub spec fn Game.is_after(self, before: Game, change: Change) -> Bool {
  @starters == before.starters
    and @run_limit == before.run_limit
    and @changes == before.changes + [change]
    and @plays == before.plays_after(change)
}

spec fn Game.plays_after(self, change: Change) -> [Play] {
  if change is :undo {
    plays_made_by(in_force(@changes + [change]))
  } else {
    corrected(@plays, change)
  }
}

spec fn corrected(plays: [Play], change: Change) -> [Play] {
  plays_of(laid_out(numbered(plays), change.as_edits()))
}

// The changes that aren't undos and haven't been taken back.
spec fn in_force(changes: [Change]) -> [Change] {
  claim every change in result { change is not :undo }

  last = changes.last() else return []
  earlier = in_force(changes[..changes.size - 1])
  if last is :undo { earlier[..max(earlier.size - 1, 0)] } else { earlier + [last] }
}

spec fn plays_made_by(changes: [Change]) -> [Play] {
  last = changes.last() else return []
  corrected(plays_made_by(changes[..changes.size - 1]), last)
}

// Whether each change's numbers make sense for the plays that the ones before it made.
spec fn were_possible(changes: [Change]) -> Bool {
  last = changes.last() else return true
  earlier = changes[..changes.size - 1]
  were_possible(earlier) and are_sound(last.as_edits(), plays_made_by(earlier).size)
}

spec fn Change.as_edits(self) -> [Edit] {
  match self {
    :append(play) => [:play(Appended { play })]
    :correct(number, play) => [:correct(Numbered { number, play })]
    :insert(number, play) => [:insert(Numbered { number, play })]
    :remove(number) => [:remove(Removed { number })]
    :revise(edits) => edits
    :undo => []
  }
}

pub spec fn Game.follows_its_changes(self) -> Bool {
  were_possible(in_force(@changes)) and @plays == plays_made_by(in_force(@changes))
}

// What the terms above come to for a single edit, said without laying out a revision.
pub proof fn one_edit_alone(game: Game, change: Change, alone: Edit) {
  spec plays = game.plays

  require change.as_edits() == [alone]

  claim game.has_place_for(change) == match alone {
    :play(added) => game.can_follow(plays, plays.size, added.play)
    :correct(at) => at.number <= plays.size and game.can_follow(plays, at.number - 1, at.play)
    :insert(at) => game.can_follow(plays, at.number - 1, at.play)
    :remove(at) => at.number <= plays.size
  }

  claim if are_sound([alone], plays.size) {
    game.plays_after(change) == match alone {
      :play(added) => plays + [added.play]
      :correct(at) => plays[..at.number - 1] + [at.play] + plays[at.number..]
      :insert(at) => plays[..at.number - 1] + [at.play] + plays[at.number - 1..]
      :remove(at) => plays[..at.number - 1] + plays[at.number..]
    }
  }

  revision.one_edit(plays, alone)
  spec index = match alone {
    :play(_) => plays.size
    :correct(at) | :insert(at) => at.number - 1
    :remove(at) => at.number - 1
  }

  if are_sound([alone], plays.size) {
    prove game.is_misfit(laid_out(numbered(plays), [alone]), index)
      == not game.has_place_for(change)
  }
}

// After a change and its undo, the game is as it was. So the next undo goes further back.
pub proof fn undo_restores(before: Game, change: Change, changed: Game, undone: Game) {
  require before.follows_its_changes(), change is not :undo, changed.is_after(before, change)

  claim changed.has_place_for(:undo)
  claim if undone.is_after(changed, :undo) {
    undone.plays == before.plays
      and undone.sheet == before.sheet
      and in_force(undone.changes) == in_force(before.changes)
  }
}
