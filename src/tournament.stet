// All of the games. Each command is logged before it's answered, and a restart runs the log again.
import bytes { Bytes }
import error
import server/state_machine
import ./protocol { GameId, NewGame, Refusal }
import ./teams { Teams }

const max_games = 10_000

pub type Tournament { games: Map<GameId, Teams> = Map() }
Tournament is Bytes

pub type Command = create(NewGame)
pub Command is Bytes

pub shared port Games = state_machine.Machine<Tournament, Command, GameId, GameId, Refusal, Teams?>

// Creating the same game again does nothing, so that a backup scorer or a retry can send it too.
fn Tournament.create(edit self, id: GameId, teams: Teams) {
  if @games.get(id) is some(existing) {
    if existing != teams { fail Refusal.game_exists }
    return
  }

  if @games.size >= max_games { fail Refusal.too_many_games }
  @games[id] = teams
}

fn execute(edit tournament: Tournament, command: Command) -> GameId {
  :create(request) = command
  tournament.create(request.game, request.teams)
  request.game
}

// Loads the games that are saved in `folder`, and provides them for as long as `serve` runs.
pub fn run(folder: Path, serve: concurrent fn() fails error.Error) {
  state_machine.run(
    Games,
    folder,
    () => Tournament {},
    execute: execute,
    look_up: (tournament, id) => tournament.games.get(id),
    serve: serve,
  )
}
