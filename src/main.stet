// scores --listen HOST:PORT [--data DIR]
//
// A play-by-play score server for a baseball tournament. README.md describes its protocol.
// SCORER_TOKENS lists who may score, as name:token pairs with commas between them.
import cli
import net
import system
import tasks
import server/config
import server/listener
import server/state_machine
import ./guests { Guests, Stands, Turns }
import ./talk
import ./tournament { Games }

// Every command comes through a connection, whose claims say who may send one.
claim never uses state_machine.call_all except [tournament.execute]
claim never uses tournament.execute except [talk.handle_connection]

data Options is cli.Cli {
  listen: net.Address,  // where scorers and subscribers connect
  data: cli.File?,      // the folder that holds the games (data by default)
}

fn run_listener(address: net.Address, tokens: config.Tokens) {
  has_listened = listener.serve(
    address.host,
    address.port,
    talk.options,
    port => Console.line("listening on {address.line_with_port(port)}"),
    connection => talk.handle_connection(edit connection, tokens),
    talk.send_goodbye,
  )
  if not has_listened { tasks.quit(1) }
}

fn main() {
  system.private_file_modes()  // so that this machine's other users can't read what it saves
  options = cli.read<Options>("scores")
  tokens = config.tokens_from_env("SCORER_TOKENS")
  folder: Path = options.data?.path() else "data"
  with Games = state_machine.new(),
      Guests = Stands(talk.options.effective_max_connections()),
      Turns = guests.new_turns() {
    tournament.run(folder, () => run_listener(options.listen, tokens))
  }
}
