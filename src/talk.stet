// Handles one connection: it reads each request, and sends the reply.
import error
import json
import net
import tasks
import server/listener
import server/state_machine
import ./protocol { Confirmation, Message, Refusal, Request, rejection }
import ./tournament { Games }

const max_line_size = 64 << 10

pub const options: listener.Options = listener.Options {
  request_read_timeout: 30s,
  shutdown_timeout: 4s,
  files_per_connection: 0,
  limits: tasks.Limits { cpu: :per_slice(10s), memory: 16 << 20 },
}

pub fn handle_connection(edit connection: listener.Connection) {
  loop {
    connection.mark_idle()  // A shutdown doesn't wait for a connection that is between requests.
    line = connection.read_line(max_line_size)

    // A bad line closes the connection, since the client may be speaking some other protocol.
    request = json.decode_strict<Request>(line) catch e {
      return connection.send(rejection(:bad_request, e.public_message()).line())
    }

    connection.send(respond(request).line())
  }
}

fn respond(request: Request) -> Message {
  :new_game(new_game) = request
  game = state_machine.execute(Games, :create(new_game)) catch e {
    return match e {
      Refusal(reason) => rejection(reason)
      error.Error(failure) => {
        Log.line("can't reach the saved games: {failure}")
        rejection(if failure.had_no_effect() { :unavailable } else { :outcome_unknown })
      }
    }
  }

  :ok(Confirmation { game })
}

// The listener calls this whenever a connection ends, unless handle_connection returned normally.
pub fn send_goodbye(socket: net.Conn, reason: listener.EndReason) {
  match reason {
    :full => _ = Net.write(socket, rejection(:server_full).line())
    :too_long => _ = Net.write(socket, rejection(:bad_request, "the line is too long").line())
    :draining | :idle | :stopped(_) | :closed | :aborted => {}
  }
}
