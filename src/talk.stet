// Handles one connection: it answers each request, and between requests it pushes the changes to
// the game that the client has subscribed to.
import error
import json
import net
import tasks
import server/auth_throttle
import server/config
import server/listener
import ./guests { Guest }
import ./protocol { Message, NewGame, NewPlay, PlayAt, Request, Revision, WhichPlay, WhichVersion }
import ./rejection { Reason, Rejection }
import ./subscription { Subscription }
import ./tournament { Command }

const max_line_size = 64 << 10

pub const options: listener.Options = listener.Options {
  request_read_timeout: 30s,
  shutdown_timeout: 4s,
  queues_new_callers: false,  // A scorer who signs in would queue behind a stranger's connections.
  files_per_connection: 0,
  memory_per_connection: 2 * max_line_size,
  limits: tasks.Limits { cpu: :per_slice(10s), memory: 16 << 20 },
}

// What the server knows about one client.
type Session { role: Role, subscription: Subscription? = none }
type Role = guest(Guest) | scorer

pub fn handle_connection(edit connection: listener.Connection, tokens: config.Tokens) {
  // Nothing is changed or listed until this connection has shown a scorer's token.
  claim before tournament.execute(_) { has_signed_in(tokens) }
  claim before tournament.play_list(_) { has_signed_in(tokens) }
  claim before tournament.preview(_, _, _) { has_signed_in(tokens) }

  // What's carried out or listed is what the client has just asked for.
  claim before tournament.execute(command) {
    last json.decode_strict<Request> returned request and asks_for(request, command)
  }

  claim before tournament.play_list(id) {
    last json.decode_strict<Request> returned request
      and request is :get_plays(asked)
      and asked.game == id
  }

  claim before tournament.preview(game, version, edits) {
    last json.decode_strict<Request> returned request
      and request == :preview(Revision { game, version, edits })
  }

  // `tokens` holds only hashes, and a connection can't read the tokens themselves.
  claim never uses settings

  var session = Session { role: :guest(Guest()) }
  loop {
    // Only a valid token makes a session a scorer's.
    invariant if session.role is :scorer { has_signed_in(tokens) }

    line = session.send_deltas_until_request(edit connection) catch Rejection(_) | error.Error(_) {
      // The subscriber's game can't be read. Closing tells it that its state may be out of date.
      return connection.send(error_message(:unavailable).line())
    }

    session.pace_line(edit connection, line.size)
    reply = session.respond(edit connection, tokens, line)
    if ends_connection(reply) { return connection.send(reply.line()) }

    // This follows the work, so that a client who has just signed in needs no seat and never waits.
    if edit session.role is :guest(guest) {
      guest.seat_or_turn_away()
      guest.pace_reply(edit connection)
    }

    connection.send(reply.line())
  }
}

// ## Waiting for a request

// Returns the request's line. A client that hasn't subscribed is sent nothing meanwhile.
fn Session.send_deltas_until_request(edit self, edit connection: listener.Connection) -> List<u8> {
  // A delta is made from the board that was last read, which is that of the subscriber's game.
  claim before Subscription.catch_up(following, board) {
    last tournament.current_board(id) returned found and id == following.game and found == board
  }

  {
    if edit @subscription is some(subscription) {
      return follow_until_line(edit subscription, edit connection)
    }

    connection.mark_idle()  // A shutdown doesn't wait for a connection that is between requests.
    connection.read_line(max_line_size)
  } catch listener.EndReason(:too_long) {
    @pace_line(edit connection, max_line_size + 1)  // or a flood of such lines would go unchecked
    fail listener.EndReason.too_long
  }
}

fn follow_until_line(
  edit subscription: Subscription,
  edit connection: listener.Connection,
) -> List<u8> {
  changed = tournament.on_change(subscription.game)
  loop {
    // The watch begins before the look-up, so a change during that or the send isn't missed.
    return changed.watch(watch => {
      current = tournament.current_board(subscription.game)
      if subscription.catch_up(current) is some(delta) { connection.send(delta.line()) }
      connection.mark_idle()
      connection.read_line_or(max_line_size, changed, () => watch.was_woken())
    }) else continue
  }
}

fn Session.pace_line(edit self, edit connection: listener.Connection, size: Size) {
  if edit @role is :guest(guest) { guest.pace_line(edit connection, size) }
}

// ## Answering it

// Carries the request out, or says why it wasn't.
fn Session.respond(
  edit self,
  edit connection: listener.Connection,
  tokens: config.Tokens,
  line: [u8],
) -> Message {
  // A scorer is told `ok` only if the saved games said so.
  claim if result is :ok(confirmation) {
    last tournament.execute returned answer and answer == confirmation
  }

  @carry_out(edit connection, tokens, json.decode_strict<Request>(line)) catch e {
    match e {
      json.Error(mistake) => error_message(:bad_request, mistake.public_message())
      Rejection(why) => :error(why)
      error.Error(failure) => {
        Log.line("can't reach the saved games: {failure}")
        error_message(if failure.had_no_effect() { :unavailable } else { :outcome_unknown })
      }
    }
  }
}

fn Session.carry_out(
  edit self,
  edit connection: listener.Connection,
  tokens: config.Tokens,
  take asked: Request,
) -> Message {
  match take asked {
    :subscribe(request) => {
      subscription = Subscription(request.game, tournament.current_board(request.game))
      @subscription = subscription
      connection.idle_timeout = forever  // A subscriber only listens. Keepalive drops a dead one.
      subscription.whole_state()
    }
    :sign_in(request) => {
      match auth_throttle.verify_token_text(connection.socket, request.token, tokens) {
        :valid(_) => @role = :scorer
        :invalid => fail Rejection { reason: :bad_token }
        :try_later => fail Rejection { reason: :unavailable }
      }

      connection.idle_timeout = forever  // A rain delay shouldn't sign a scorer out.
      :signed_in
    }
    :new_game(NewGame { game, teams, run_limit }) =>
      @execute(Command.new_game(game, teams, run_limit))
    :play(NewPlay { game, version, play }) => @execute(:submit(game, version, :append(play)))
    :correct(PlayAt { game, version, number, play }) =>
      @execute(:submit(game, version, :correct(number, play)))
    :insert(PlayAt { game, version, number, play }) =>
      @execute(:submit(game, version, :insert(number, play)))
    :remove(WhichPlay { game, version, number }) =>
      @execute(:submit(game, version, :remove(number)))
    :revise(Revision { game, version, edits }) => @execute(:submit(game, version, :revise(edits)))
    :undo(WhichVersion { game, version }) => @execute(:submit(game, version, :undo))
    :get_plays(request) => {
      @check_is_scorer()
      :plays(tournament.play_list(request.game))
    }
    :preview(Revision { game, version, edits }) => {
      @check_is_scorer()
      :preview(tournament.preview(game, version, edits))
    }
  }
}

fn Session.execute(self, take command: Command) -> Message {
  @check_is_scorer()
  :ok(tournament.execute(command))
}

fn Session.check_is_scorer(self) {
  if @role is not :scorer { fail Rejection { reason: :not_signed_in } }
}

fn error_message(reason: Reason, take detail: Text? = none) -> Message {
  :error(Rejection { reason, detail })
}

// ## Ending the connection

// Such a client may be speaking some other protocol, or guessing at tokens.
fn ends_connection(reply: Message) -> Bool {
  reply is :error(Rejection { reason: :bad_request | :bad_token, .. })
}

// The listener calls this whenever a connection ends, unless handle_connection returned normally.
pub fn send_goodbye(socket: net.Conn, reason: listener.EndReason) {
  match reason {
    :full => _ = Net.write(socket, error_message(:server_full).line())
    :too_long => _ = Net.write(socket, error_message(:bad_request, "the line is too long").line())
    :idle => _ = Net.write(socket, error_message(:unavailable).line())
    :draining | :stopped(_) | :closed | :aborted => {}
  }
}

// ## Terms for claims

spec fn has_signed_in(tokens: config.Tokens) -> Bool {
  any auth_throttle.verify_token_text(_, _, accepted) returned :valid(_) {
    identical(accepted, tokens)
  }
}

spec fn asks_for(request: Request, command: Command) -> Bool {
  match request {
    :new_game(asked) => command.intent() == :create(asked.game, asked.teams, asked.run_limit)
    :play(asked) => command == :submit(asked.game, asked.version, :append(asked.play))
    :correct(asked) =>
      command == :submit(asked.game, asked.version, :correct(asked.number, asked.play))
    :insert(asked) =>
      command == :submit(asked.game, asked.version, :insert(asked.number, asked.play))
    :remove(asked) => command == :submit(asked.game, asked.version, :remove(asked.number))
    :revise(asked) => command == :submit(asked.game, asked.version, :revise(asked.edits))
    :undo(asked) => command == :submit(asked.game, asked.version, :undo)
    :subscribe(_) | :sign_in(_) | :get_plays(_) | :preview(_) => false
  }
}
