// What a list of plays adds up to. The only way to make a Scoresheet is to replay from the start.
must only panic explicitly

import json { Json }
import ./plays { Event, Half, Inning, Play, half_number, last_inning }
import ./problem { Problem }
import ./rulebook { Standing, State, standing_after }
import ./situation { Outs, RunLimit, Situation }
import ./teams { Name, PerSide, Side, Slot, Teams, player_in }

// A play, and what it's credited with. A flagged play has nothing, unless its flag is a gap.
pub data Entry is Json { play: Play, runs: Size, outs: Outs, flag: Problem? }

// Each team's runs in each inning that it has batted in.
pub type LineScore = PerSide<Innings>
pub type Innings = List<Size> where it.size <= last_inning

pub type Scoresheet {
  pub readonly teams: Teams,  // These have the substitutes in their lineups.
  pub readonly run_limit: RunLimit?,
  pub readonly situation: Situation = Situation(),
  pub readonly line_score: LineScore = LineScore { away: [], home: [] },
  pub readonly entries: List<Entry> = [],
}
  // Each team's score is the sum of the runs that are credited to its plays.
  claim @line_score.away.sum() == runs_in(@entries, :top)
  claim @line_score.home.sum() == runs_in(@entries, :bottom)

  // Each run is in the column of its inning, and the columns go as far as the team has batted.
  claim every inning: Inning {
    (@line_score.away.get(inning - 1) else 0) == runs_in_inning(@entries, inning, :top)
  }
  claim every inning: Inning {
    (@line_score.home.get(inning - 1) else 0) == runs_in_inning(@entries, inning, :bottom)
  }
  claim @line_score.away.size == last_inning_batted(@entries, :top)
  claim @line_score.home.size == last_inning_batted(@entries, :bottom)

  // No column is for a half that's still to come.
  claim @line_score.away.size <= @situation.inning
  claim @line_score.home.size <= @situation.inning - if @situation.half is :top { 1 } else { 0 }

  // No half-inning records more than three outs.
  claim every number: Int { outs_in(@entries, number) <= 3 }

  // The outs on the scoreboard are those of the current half's plays, and later halves have none.
  claim outs_in(@entries, half_number(@situation.inning, @situation.half)) == @situation.outs
  claim every number: Int {
    if number > half_number(@situation.inning, @situation.half) { outs_in(@entries, number) == 0 }
  }

  // No half-inning has more runs than the limit.
  claim if @run_limit is some(limit) {
    every runs in @line_score.away { runs <= limit }
      and every runs in @line_score.home { runs <= limit }
  }

  // No team bats on in a half once it has reached the limit.
  claim if @run_limit is some(limit) and not @situation.is_final {
    column(@line_score, @situation.inning, @situation.half) < limit
  }

  // Every `end_game` ends the game, flagged or not. Without one, it lasts until the 99th inning.
  claim if has_ending(@entries) { @situation.is_final }
  claim if @situation.is_final and not has_ending(@entries) {
    @situation.inning == 99 and @situation.half is :bottom
  }

  // The last to finish a turn did so in the current half, and so did each runner.
  claim every slot: Slot {
    if @situation.last_batter == slot or @situation.bases.has(slot) {
      has_batted(@entries, slot, half_number(@situation.inning, @situation.half))
    }
  }

  // These show that the score can't overflow, and that every slot on the field has a name.
  claim max(@line_score.away.sum(), @line_score.home.sum()) <= 4 * @entries.size
  claim @situation.fits(@teams)

pub fn replay(starters: Teams, run_limit: RunLimit?, plays: [Play]) -> Scoresheet {
  claim result.run_limit == run_limit

  // No play is dropped or rewritten, even if it's flagged.
  claim result.entries.map(entry => entry.play) == plays

  // The game stands where the rulebook says, and each play has the runs and outs that it says.
  claim result.standing() == standing_after(starters, run_limit, plays)
  claim every index, entry in result.entries {
    entry.is_right(standing_after(starters, run_limit, plays[..index]))
  }

  // Whatever the rulebook says, every substitution takes effect unless the game ended before it.
  claim result.has_substitutes_for(starters)

  var sheet = Scoresheet { teams: starters, run_limit }
  for done, play in plays {
    invariant sheet.entries.map(entry => entry.play) == plays[..done]
    invariant sheet.has_substitutes_for(starters)

    // The sheet keeps step with the rulebook, so each play is judged in the right state.
    invariant sheet.standing() == standing_after(starters, run_limit, plays[..done])

    // A later play never alters an earlier entry.
    invariant every index, entry in sheet.entries {
      entry.is_right(standing_after(starters, run_limit, plays[..index]))
    }

    sheet.add(play)
  }

  sheet
}

fn Scoresheet.add(edit self, play: Play) {
  spec before = old self
  claim @entries.last() is some(entry) and entry.play == play and @entries == old @entries + [entry]

  // By the rulebook, this is what the play is credited with, and where it leaves the game.
  claim @entries.last() is some(entry) and entry.is_right(before.standing())
  claim @standing() == before.standing().after(play)
  claim @entries.last() is some(entry) and @credits_every_run(before, entry)

  // Whatever the rulebook says, these hold too.
  claim @entries.last() is some(entry) and entry.has_fitting_flag(before)
  claim @entries.last() is some(entry) and (entry.counts() or @has_skipped(before, entry))
  claim @entries.last() is some(entry) and @ends_no_half_early(entry)
  claim @changes_only_substituted_slot(before, play.event)

  entry = {
    outcome = @situation.after(@teams, play, @runs_left(play))
    @situation = outcome.next

    // A half that nobody batted in, such as a winning home team's last, gets no 0.
    if play.event is not :substitution(_) | :end_game {
      edit innings = @line_score.of(play.half.batting)
      innings.grow_to(play.inning, 0)
      innings[play.inning - 1] += outcome.runs
    }

    Entry { play, runs: outcome.runs, outs: outcome.outs, flag: outcome.gap }
  } catch problem {
    Entry { play, runs: 0, outs: 0, flag: problem }
  }

  // These facts make the proofs of the score much quicker.
  prove entry.runs <= 4
  prove @line_score.away.sum()
    == (old @line_score).away.sum() + if play.half is :top { entry.runs } else { 0 }
  prove @line_score.home.sum()
    == (old @line_score).home.sum() + if play.half is :bottom { entry.runs } else { 0 }

  if entry.flag != :game_over { substitute_or_end(edit @teams, edit @situation, play.event) }
  @entries.push(entry)
}

// A substitution or an ending happened, even if a correction means that it no longer fits where it
// is. So this doesn't depend on whether its play is possible.
fn substitute_or_end(edit teams: Teams, edit situation: Situation, event: Event) {
  match event {
    :substitution(change) => {
      edit player = player_in(edit teams, change.team, change.slot) else return
      player = change.player
    }
    :end_game => situation.end_game()
    else => {}
  }
}

// How many more runs the limit allows in that play's half-inning, which may have no column yet.
fn Scoresheet.runs_left(self, play: Play) -> Size? {
  limit = try @run_limit
  limit - (@line_score.of(play.half.batting).get(play.inning - 1) else 0)
}

pub fn Scoresheet.score(self) -> PerSide<Int> {
  PerSide<Int> { away: @line_score.away.sum(), home: @line_score.home.sum() }
}

// The situation for a scoreboard. A finished game shows the last half in its line score.
pub fn Scoresheet.shown_situation(self) -> Situation {
  if not @situation.is_final { return @situation }
  half = if @line_score.away.size > @line_score.home.size { Half.top } else { Half.bottom }
  inning = Inning.of(@line_score.of(half.batting).size) else return @situation
  last = half_number(inning, half)
  if last == half_number(@situation.inning, @situation.half) { return @situation }

  prove outs_in(@entries, last) <= 3
  outs = @entries.sum(entry => if half_number(entry.play.inning, entry.play.half) == last {
    entry.outs
  } else {
    0
  })

  @situation.ended_in(inning, half, outs)
}

// ## Terms for claims

pub spec fn Scoresheet.standing(self) -> Standing {
  Standing {
    teams: @teams,
    run_limit: @run_limit,
    state: @situation.state(),
    runs: column(@line_score, @situation.inning, @situation.half),
  }
}

// Whether this says just what the rulebook does about its play, when that comes after `before`.
pub spec fn Entry.is_right(self, before: Standing) -> Bool {
  moves = before.state.moves_on(@play)
  if before.allows(@play) {
    @runs == before.state.runs_on(@play, before.runs_left(@play))
      and @outs == moves.outs()
      and @flag == before.state.gap_before(@play)
  } else {
    @runs == 0
      and @outs == 0
      and @flag is some(problem)
      and before.state.has_problem(before.teams, @play, problem)
  }
}

// Short of the limit, or with none, a play that counts has a run for everyone who reached home.
spec fn Scoresheet.credits_every_run(self, before: Scoresheet, entry: Entry) -> Bool {
  if not entry.counts() or @is_at_limit(entry.play) { return true }
  entry.runs == before.situation.state().moves_on(entry.play).count_to(:home)
}

// ## Terms that don't rest on the rulebook

// Whether the play counts, which it does unless it's flagged as impossible.
spec fn Entry.counts(self) -> Bool { @flag?.is_gap() else true }

// Whether that play's half-inning has as many runs as the limit allows.
spec fn Scoresheet.is_at_limit(self, play: Play) -> Bool {
  @run_limit == column(@line_score, play.inning, play.half)
}

spec fn Entry.has_fitting_flag(self, before: Scoresheet) -> Bool {
  played_in = half_number(@play.inning, @play.half)

  // A play is `game_over` just when the game ended before it.
  (@flag == :game_over) == before.situation.is_final
    // One that moves a runner from an empty base never counts.
    and (@play.runners.are_from(before.situation.bases) or not @counts())
    // A turn is over only for a batter who has batted in that same half.
    and (@flag != :turn_over or has_batted(before.entries, @play.batter, played_in))
    // No play counts in a half that had already reached the limit.
    and (not before.is_at_limit(@play) or @flag is some(:half_over | :game_over))
}

// Whether the play was credited with nothing, and left the game as it was, apart from a
// substitution's lineup and an ending's `is_final`.
spec fn Scoresheet.has_skipped(self, before: Scoresheet, entry: Entry) -> Bool {
  entry.runs == 0
    and entry.outs == 0
    and self == match entry.play.event {
      :substitution(_) => Scoresheet { ..before, entries: @entries, teams: @teams }
      :end_game => Scoresheet { ..before, entries: @entries, situation: @situation }
      else => Scoresheet { ..before, entries: @entries }
    }
    and @situation.state() == State { ..before.situation.state(), is_final: @situation.is_final }
}

// Short of the limit, or with none, only the third out or the scorer ends a half.
spec fn Scoresheet.ends_no_half_early(self, entry: Entry) -> Bool {
  if not entry.counts() or @is_at_limit(entry.play) { return true }
  played_in = half_number(entry.play.inning, entry.play.half)
  entry.play.event is :end_half | :end_game
    or outs_in(@entries, played_in) == 3
    or (half_number(@situation.inning, @situation.half) == played_in and not @situation.is_final)
}

// Until the game ends, a substitution changes its slot, flagged or not. Nothing else changes a
// lineup.
spec fn Scoresheet.changes_only_substituted_slot(self, before: Scoresheet, event: Event) -> Bool {
  every side: Side, slot: Slot {
    @teams.of(side).lineup.get(slot - 1) == match event {
      :substitution(change)
        if change.team == side
          and change.slot == slot
          and slot <= before.teams.of(side).lineup.size
          and not before.situation.is_final => some(change.player)
      else => before.teams.of(side).lineup.get(slot - 1)
    }
  }
}

// ## Terms for a list of entries

pub spec fn column(line_score: LineScore, inning: Int, half: Half) -> Int {
  (if half is :top { line_score.away.get(inning - 1) } else { line_score.home.get(inning - 1) })
    else 0
}

pub spec fn runs_in(entries: [Entry], half: Half) -> Int {
  entries.sum(entry => if entry.play.half == half { entry.runs } else { 0 })
}

spec fn runs_in_inning(entries: [Entry], inning: Int, half: Half) -> Int {
  entries.sum(entry => if entry.play.inning == inning and entry.play.half == half {
    entry.runs
  } else {
    0
  })
}

spec fn last_inning_batted(entries: [Entry], half: Half) -> Int {
  last = entries.last() else return 0
  before = last_inning_batted(entries[..entries.size - 1], half)
  if last.counts()
      and last.play.half == half
      and last.play.event is not :substitution(_) | :end_game {
    max(before, last.play.inning)
  } else {
    before
  }
}

pub spec fn outs_in(entries: [Entry], number: Int) -> Int {
  entries.sum(entry => if half_number(entry.play.inning, entry.play.half) == number {
    entry.outs
  } else {
    0
  })
}

// Whether a play that counts has that slot at bat in that half-inning.
spec fn has_batted(entries: [Entry], slot: Int, number: Int) -> Bool {
  entries.any(
    entry => entry.play.batter == slot
      and half_number(entry.play.inning, entry.play.half) == number
      and entry.counts()
  )
}

spec fn has_ending(entries: [Entry]) -> Bool { entries.any(entry => entry.play.event is :end_game) }

// The last substitute for that slot, of those who came in before the game was over.
spec fn last_substitute(entries: [Entry], side: Side, slot: Int) -> Name? {
  last = entries.last() else return none
  if last.play.event is :substitution(change)
      and change.team == side
      and change.slot == slot
      and last.flag != :game_over {
    return change.player
  }

  last_substitute(entries[..entries.size - 1], side, slot)
}

// Whether each slot has its last substitute, or else its starter.
spec fn Scoresheet.has_substitutes_for(self, starters: Teams) -> Bool {
  every side: Side, slot: Slot {
    @teams.of(side).lineup.get(slot - 1)
      == if starters.of(side).lineup.get(slot - 1) is some(starter) {
        last_substitute(@entries, side, slot) else starter
      } else {
        none
      }
  }
}
