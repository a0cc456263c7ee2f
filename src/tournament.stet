// All of the games. Each command is logged before it's answered, and a restart runs the log again.
// A panic in a command would end the server, and again at each restart.
must only panic explicitly

import bytes { Bytes }
import error
import tasks
import server/state_machine
import ./board { Board }
import ./game { Change, Game, Receipt, SavedGame }
import ./protocol { Confirmation, Flag, GameId, PlayList, Preview, PreviewEntry }
import ./rejection { Rejection }
import ./revision { Edits, laid_out, numbered }
import ./scoresheet { Entry }
import ./situation { RunLimit }
import ./teams { Teams }

const max_games = 10_000

pub type Tournament { games: Map<GameId, Game> = Map() }

pub data GameRow is Bytes { id: GameId, saved: SavedGame }

pub Tournament is state_machine.InRows {
  Row = GameRow

  fn each_row(self, save: fn(take GameRow)) {
    for id, each in @games { save(GameRow { id, saved: each.save() }) }
  }

  fn restore(edit self, row: GameRow) {
    claim @games.get(row.id)?.save() == row.saved
    claim @differs_only_in(row.id, old self)

    @games[row.id] = game.restore(row.saved)
  }
}

// There are two ways to create a game because logs had `create` before there were run limits, so it
// has to keep its form. `Command.new_game` chooses between them. Only `Tournament.execute`, and
// `intent` for the claims, tell them apart.
pub type Command =
  | create(GameId, Teams)
  | submit(GameId, version: Size, Change)
  | create_with_limit(GameId, Teams, RunLimit)

pub Command is Bytes

pub fn Command.new_game(take id: GameId, take teams: Teams, run_limit: RunLimit?) -> Command {
  claim result.intent() == :create(old id, old teams, run_limit)

  if run_limit is some(limit) { :create_with_limit(id, teams, limit) } else { :create(id, teams) }
}

pub data Query { game: GameId, wants: Wanted }
pub type Wanted = board | plays | preview(version: Size, Edits)
pub type Found = board(Board) | plays(PlayList) | preview(Preview) | refused(Rejection)

pub shared port Games =
  state_machine.Machine<Tournament, Command, Query, Confirmation, Rejection, Found?>

// ## Rules

fn Tournament.execute(edit self, command: Command) -> Confirmation {
  spec intent = command.intent()
  spec named = intent.game()
  spec earlier = (old @games).get(named)

  // A command touches only the game that it names, and a refusal or a repeat touches nothing.
  claim @differs_only_in(named, old self)
  claim if fails or result.is_repeat { @games.get(named) == earlier }

  // The scorer is told `ok` only if the game has that change at that version.
  claim if succeeds {
    @games.get(named) is some(now) and confirms(result, intent, now)
  }

  claim if succeeds and not result.is_repeat {
    @games.get(named) is some(now) and intent.leads_from(earlier, now)
  }

  claim if (old self).has_place_for(intent) { succeeds and not result.is_repeat }

  // A change that was already made is confirmed again, so it's safe to send it twice.
  claim if earlier is some(found) and intent.is_in(found) { succeeds and result.is_repeat }

  match command {
    :create(id, teams) => @create(id, teams, none)
    :create_with_limit(id, teams, limit) => @create(id, teams, limit)
    :submit(id, version, change) => @submit(id, version, change)
  }
}

// Creating the same game again does nothing, so that a backup scorer or a retry can send it too.
fn Tournament.create(edit self, id: GameId, teams: Teams, run_limit: RunLimit?) -> Confirmation {
  if @games.get(id) is some(existing) {
    if existing.starters != teams or existing.run_limit != run_limit {
      fail Rejection { reason: :game_exists }
    }

    return confirmation(id, existing, 0, :repeat)
  }

  if @games.size >= max_games { fail Rejection { reason: :too_many_games } }
  @games[id] = Game(teams, run_limit)
  confirmation(id, @games[id], 0, :recorded)
}

fn Tournament.submit(edit self, id: GameId, version: Size, change: Change) -> Confirmation {
  edit found = @games.get(id) else fail Rejection { reason: :no_such_game }
  receipt = found.submit(version, change)
  confirmation(id, found, version + 1, receipt)
}

fn confirmation(id: GameId, current: Game, version: Size, receipt: Receipt) -> Confirmation {
  var flags = List<Flag>()
  for index, entry in current.sheet.entries {
    invariant lists_flags(flags, current.sheet.entries[..index])

    if entry.flag is some(problem) { flags.push(Flag { number: index + 1, problem }) }
  }

  Confirmation { game: id, version, is_repeat: receipt is :repeat, flags }
}

fn Tournament.look_up(self, query: Query) -> Found? {
  claim match @games.get(query.game) {
    none => result is none
    some(asked) if query.wants is :board => result is some(:board(shown)) and shown.shows(asked)
    some(asked) if query.wants is :preview(version, edits) => match result {
      some(:preview(shown)) => asked.accepts(version, :revise(edits))
        and shown.game == query.game
        and asked.preview(version, edits) returns after
        and previews(shown, asked, edits, after)
      some(:refused(why)) => not asked.accepts(version, :revise(edits))
        and asked.refuses_with(why, version, :revise(edits))
      else => false
    }
    some(asked) => result is some(:plays(list))
      and list.game == query.game
      and list.version == asked.changes.size
      and list.plays == asked.sheet.entries
  }

  found = try @games.get(query.game)
  match query.wants {
    :board => :board(Board.of(found))
    :plays =>
      :plays(PlayList { game: query.game, version: found.version(), plays: found.sheet.entries })
    :preview(version, edits) =>
      :preview(preview_of(query.game, found, version, edits) catch why { return :refused(why) })
  }
}

fn preview_of(id: GameId, current: Game, version: Size, edits: Edits) -> Preview {
  claim succeeds == current.accepts(version, :revise(edits))
  claim if succeeds { result.game == id }
  claim if succeeds {
    current.preview(version, edits) returns after and previews(result, current, edits, after)
  }

  claim if fails why { current.refuses_with(why, version, :revise(edits)) }

  draft = current.preview(version, edits)
  rows = revision.revised(current.plays, edits)
  plays = List.filled_by(rows.size, index => {
    Entry { play, runs, outs, flag } = draft.sheet.entries[index]
    PreviewEntry { play, runs, outs, flag, was: rows[index].was }
  })

  Preview { game: id, state: Board.of(draft), plays }
}

fn game_changed_by(answer: Confirmation) -> List<Text> { [answer.game] }
fn game_read_by(query: Query) -> Text? { query.game }

// ## Access

// Loads the games that are saved in `folder`, and provides them for as long as `serve` runs.
pub fn run(folder: Path, serve: concurrent fn() fails error.Error) {
  state_machine.run(
    Games,
    folder,
    () => Tournament {},
    execute: Tournament.execute,
    look_up: Tournament.look_up,
    serve,
    keys: state_machine.Keys<Query, Confirmation> {
      changed_by: game_changed_by,
      read_by: game_read_by,
    },
  )
}

// Returns once the command is on disk.
pub fn execute(take command: Command) -> Confirmation { state_machine.execute(Games, command) }

pub fn current_board(id: GameId) -> Board {
  :board(found) = look_up(id, :board) else panic("the answer fits the query")
  found
}

pub fn play_list(id: GameId) -> PlayList {
  :plays(found) = look_up(id, :plays) else panic("the answer fits the query")
  found
}

pub fn preview(id: GameId, version: Size, edits: Edits) -> Preview {
  match look_up(id, :preview(version, edits)) {
    :preview(found) => found
    :refused(why) => fail why
    :board(_) | :plays(_) => panic("the answer fits the query")
  }
}

// Reports only what's on disk, so nobody sees a play that a power failure could take back.
fn look_up(id: GameId, wants: Wanted) -> Found {
  state_machine.look_up(Games, Query { game: id, wants })
    else fail Rejection { reason: :no_such_game }
}

// Is woken by each command that may have changed this game.
pub fn on_change(id: GameId) -> tasks.Notify { state_machine.on_change(id) }

// ## Terms for claims

// What a command asks for, whichever way it's saved.
pub spec type Intent = create(GameId, Teams, run_limit: Int?) | submit(GameId, version: Int, Change)

pub spec fn Command.intent(self) -> Intent {
  match self {
    :create(id, teams) => :create(id, teams, none)
    :create_with_limit(id, teams, limit) => :create(id, teams, limit)
    :submit(id, version, change) => :submit(id, version, change)
  }
}

spec fn Intent.game(self) -> GameId {
  match self {
    :create(id, _, _) | :submit(id, _, _) => id
  }
}

spec fn Tournament.differs_only_in(self, id: GameId, before: Tournament) -> Bool {
  every other: GameId { other == id or @games.get(other) == before.games.get(other) }
}

spec fn Tournament.has_place_for(self, intent: Intent) -> Bool {
  match intent {
    :create(id, _, _) => not @games.has(id) and @games.size < 10_000
    :submit(id, version, change) => @games.get(id) is some(found) and found.accepts(version, change)
  }
}

spec fn Intent.is_in(self, found: Game) -> Bool {
  match self {
    :create(_, teams, limit) => found.starters == teams and found.run_limit == limit
    :submit(_, version, change) => found.has_made(version, change)
  }
}

spec fn Intent.leads_from(self, earlier: Game?, now: Game) -> Bool {
  match self {
    :create(_, _, _) => earlier is none and now.plays.is_empty() and now.changes.is_empty()
    :submit(_, version, change) =>
      earlier is some(before) and version == before.changes.size and now.is_after(before, change)
  }
}

spec fn confirms(answer: Confirmation, intent: Intent, now: Game) -> Bool {
  produced = if intent is :submit(_, version, _) { version + 1 } else { 0 }
  intent.is_in(now)
    and answer.game == intent.game()
    and answer.version == produced
    and lists_flags(answer.flags, now.sheet.entries)
}

// Whether that's the game that the revision leads to, with the number that each play had before.
spec fn previews(shown: Preview, before: Game, edits: Edits, after: Game) -> Bool {
  lines = laid_out(numbered(before.plays), edits)
  after.is_after(before, :revise(edits))
    and shown.state.shows(after)
    and shown.plays.size == after.sheet.entries.size == lines.size
    and every index, listed in shown.plays {
      Entry { play, runs, outs, flag } = after.sheet.entries[index]
      listed == PreviewEntry { play, runs, outs, flag, was: listed.was }
        and listed.was == lines[index].was
    }
}

// Whether `flags` has each flagged play's number and problem, in order, and nothing else.
spec fn lists_flags(flags: [Flag], entries: [Entry]) -> Bool {
  entry = entries.last() else return flags.is_empty()
  problem = entry.flag else return lists_flags(flags, entries[..entries.size - 1])
  flag = flags.last() else return false
  flag.number == entries.size
    and flag.problem == problem
    and lists_flags(flags[..flags.size - 1], entries[..entries.size - 1])
}
