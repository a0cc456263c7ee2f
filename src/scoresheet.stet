// What a list of plays adds up to. The only way to make a Scoresheet is to replay from the start.
import json { Json }
import ./plays { Play }
import ./problem { Problem }
import ./situation { Situation }
import ./teams { PerSide, Teams }

// A play, and what it's credited with. A flagged play changes nothing, unless its flag is a gap.
pub data Entry is Json { play: Play, runs: Size, outs: Size, flag: Problem? }

// Each team's runs in each inning that it has batted in.
pub type LineScore = PerSide<List<Size>>

pub type Scoresheet {
  pub readonly teams: Teams,  // These have the substitutes in their lineups.
  pub readonly situation: Situation = Situation(),
  pub readonly line_score: LineScore = LineScore { away: [], home: [] },
  pub readonly entries: List<Entry> = [],
}

pub fn replay(starters: Teams, plays: [Play]) -> Scoresheet {
  var sheet = Scoresheet { teams: starters }
  for play in plays { sheet.add(play) }
  sheet
}

fn Scoresheet.add(edit self, play: Play) {
  outcome = @situation.after(@teams, play) catch problem {
    @entries.push(Entry { play, runs: 0, outs: 0, flag: problem })
    return
  }

  @situation = outcome.next
  @entries.push(Entry { play, runs: outcome.runs, outs: outcome.outs, flag: outcome.gap })
  if play.event is :substitution(change) {
    @teams.of(change.team).lineup[change.slot - 1] = change.player
  }

  // A half that was never played, such as a winning home team's last, gets no 0 in the line score.
  if play.event is not :substitution(_) | :end_game {
    edit innings = @line_score.of(play.half.batting)
    innings.grow_to(play.inning, 0)
    innings[play.inning - 1] += outcome.runs
  }
}

pub fn Scoresheet.score(self) -> PerSide<Int> {
  PerSide<Int> { away: @line_score.away.sum(), home: @line_score.home.sum() }
}
