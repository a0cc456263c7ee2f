// What a subscriber sees of a game, and the changes that take it from one state to another.
must only panic explicitly

import json { Json }
import ./game { Game }
import ./plays { Half, Inning, half_number }
import ./rulebook { State, standing_after }
import ./scoresheet { LineScore, Scoresheet, column, outs_in, runs_in }
import ./situation { Count }
import ./teams { Name, PerSide, Slot, Team, Teams }

pub data Player { slot: Slot, name: Name }
pub data Runners { first: Player? = none, second: Player? = none, third: Player? = none }

pub data Board is Json {
  version: Size,
  teams: Teams,
  inning: Inning,
  half: Half,
  outs: Size,
  count: Count,
  batter: Player,
  runners: Runners,
  line_score: LineScore,
  score: PerSide<Int>,
  flagged_plays: Size,
  is_final: Bool,
}

pub fn Board.of(game: Game) -> Board {
  claim result.score.away == runs_in(game.sheet.entries, :top)
  claim result.score.home == runs_in(game.sheet.entries, :bottom)
  claim result.outs <= 3
  claim result.shows(game)

  // Whatever the rulebook says, a finished game shows a half that was played, if any was.
  claim if result.is_final and result.line_score.away.size + result.line_score.home.size > 0 {
    result.inning <= result.line_score.of(result.half.batting).size
  }

  // Whatever the rulebook says, no half shows more than the limit, and no team bats on at it.
  claim every inning: Inning, half: Half {
    if game.run_limit is some(limit) { column(result.line_score, inning, half) <= limit }
  }

  claim if game.run_limit is some(limit) and not result.is_final {
    column(result.line_score, result.inning, result.half) < limit
  }

  sheet = game.sheet
  now = sheet.shown_situation()
  batting = sheet.teams.of(now.half.batting)
  Board {
    version: game.version(),
    teams: sheet.teams,
    inning: now.inning,
    half: now.half,
    outs: now.outs,
    count: now.count,
    batter: player(batting, now.batter()),
    runners: Runners {
      first: now.bases.first.map(slot => player(batting, slot)),
      second: now.bases.second.map(slot => player(batting, slot)),
      third: now.bases.third.map(slot => player(batting, slot)),
    },
    line_score: sheet.line_score,
    score: sheet.score(),
    flagged_plays: sheet.entries.count(entry => entry.flag is not none),
    is_final: now.is_final,
  }
}

// So a board is as it was after a change and its undo, apart from the version.
pub proof fn same_sheet_same_board(before: Game, after: Game) {
  require before.sheet == after.sheet

  claim Board.of(after) == Board { ..Board.of(before), version: after.version() }
}

// Whether every field is what the game's plays lead to, by the rulebook.
pub spec fn Board.shows(self, game: Game) -> Bool {
  standing = standing_after(game.starters, game.run_limit, game.plays)
  now = as_shown(standing.state, game.sheet)
  batting = if now.half is :top { standing.teams.away } else { standing.teams.home }
  @version == game.changes.size
    and @teams == standing.teams
    and @inning == now.inning
    and @half == now.half
    and @outs == now.outs
    and @count.balls == now.balls
    and @count.strikes == now.strikes
    and is_player(@batter, batting, now.batter())
    and is_player(@runners.first, batting, now.bases.first)
    and is_player(@runners.second, batting, now.bases.second)
    and is_player(@runners.third, batting, now.bases.third)
    and @line_score == game.sheet.line_score
    and @score.away == runs_in(game.sheet.entries, :top)
    and @score.home == runs_in(game.sheet.entries, :bottom)
    and @flagged_plays == game.sheet.entries.count(entry => entry.flag is not none)
    and @is_final == now.is_final
}

// A game that was ended in a half that nobody batted in shows the last half in its line score.
spec fn as_shown(now: State, sheet: Scoresheet) -> State {
  LineScore { away, home } = sheet.line_score
  inning = max(away.size, home.size)
  was_played = now.inning <= if now.half is :top { away.size } else { home.size }
  if not now.is_final or was_played or inning == 0 { return now }
  half = if home.size == inning { Half.bottom } else { Half.top }
  State {
    inning,
    half,
    outs: outs_in(sheet.entries, half_number(inning, half)),
    away_batter: now.away_batter,
    home_batter: now.home_batter,
    is_final: true,
  }
}

spec fn is_player(shown: Player?, team: Team, slot: Int?) -> Bool {
  number = slot else return shown is none
  shown is some(who) and who.slot == number and team.lineup.get(number - 1) == who.name
}

fn player(team: Team, slot: Slot) -> Player {
  require slot <= team.lineup.size

  Player { slot, name: team.lineup[slot - 1] }
}

// The fields of a Board that have changed. Each one replaces the old value whole.
pub data Delta is Json {
  version: Size? = none,
  teams: Teams? = none,
  inning: Inning? = none,
  half: Half? = none,
  outs: Size? = none,
  count: Count? = none,
  batter: Player? = none,
  runners: Runners? = none,
  line_score: LineScore? = none,
  score: PerSide<Int>? = none,
  flagged_plays: Size? = none,
  is_final: Bool? = none,
}

// What a subscriber does with a Delta.
pub spec fn Board.after(self, changes: Delta) -> Board {
  Board {
    version: changes.version else @version,
    teams: changes.teams else @teams,
    inning: changes.inning else @inning,
    half: changes.half else @half,
    outs: changes.outs else @outs,
    count: changes.count else @count,
    batter: changes.batter else @batter,
    runners: changes.runners else @runners,
    line_score: changes.line_score else @line_score,
    score: changes.score else @score,
    flagged_plays: changes.flagged_plays else @flagged_plays,
    is_final: changes.is_final else @is_final,
  }
}

pub spec fn Delta.repeats_part_of(self, board: Board) -> Bool {
  @version == board.version
    or @teams == board.teams
    or @inning == board.inning
    or @half == board.half
    or @outs == board.outs
    or @count == board.count
    or @batter == board.batter
    or @runners == board.runners
    or @line_score == board.line_score
    or @score == board.score
    or @flagged_plays == board.flagged_plays
    or @is_final == board.is_final
}

pub fn Board.changes_to(self, next: Board) -> Delta {
  claim @after(result) == next
  claim not result.repeats_part_of(self)

  Delta {
    version: if_changed(@version, next.version),
    teams: if_changed(@teams, next.teams),
    inning: if_changed(@inning, next.inning),
    half: if_changed(@half, next.half),
    outs: if_changed(@outs, next.outs),
    count: if_changed(@count, next.count),
    batter: if_changed(@batter, next.batter),
    runners: if_changed(@runners, next.runners),
    line_score: if_changed(@line_score, next.line_score),
    score: if_changed(@score, next.score),
    flagged_plays: if_changed(@flagged_plays, next.flagged_plays),
    is_final: if_changed(@is_final, next.is_final),
  }
}

fn if_changed<T: Equal + Copy>(before: T, after: T) -> T? {
  if before == after { none } else { after }
}
