// Limits the guests, who are clients that stay connected without signing in. Anyone can be one, so
// they mustn't be able to take the connections or the time that scorers need.
must only panic explicitly

import rate_limit
import server/listener

const max_prompt_replies = 5
const max_prompt_line_size = 4 << 10

// ## One guest

// A guest needs a seat to stay connected. Dropping this gives the seat up.
pub type Guest { seat: Seat? = none, prompt_replies_left: Size = max_prompt_replies }

pub fn Guest.new() -> Guest { Guest {} }

// A long line is slow to parse, so it waits for a turn first. A guest who can't get a seat doesn't
// wait, or those in line could fill the connections that scorers need.
pub fn Guest.pace_line(edit self, edit connection: listener.Connection, size: Size) {
  if size <= max_prompt_line_size { return }
  @look_for_seat()
  if @seat is not none { wait_for_turn(edit connection) }
}

// Ends the connection if there's no seat. A guest's request changes nothing, so `server_full` can
// take the place of its reply.
pub fn Guest.seat_or_turn_away(edit self) {
  @look_for_seat()
  if @seat is none { fail listener.EndReason.full }
}

// After the first few, each reply waits for a turn.
pub fn Guest.pace_reply(edit self, edit connection: listener.Connection) {
  if @prompt_replies_left > 0 { @prompt_replies_left -= 1 } else { wait_for_turn(edit connection) }
}

fn Guest.look_for_seat(edit self) {
  if @seat is none { @seat = Guests.admit() }
}

// ## Seats

pub shared port Guests = Stands { admit, release }

// One guest's place, which is given back however its connection ends.
pub unique type Seat {} cleanup Guests.release()

pub type Stands { free_seats: Int }

// The listener lets one Internet address fill three quarters of its connections, and turns a busy
// address away from the last eighth. Between those, there's room for other guests and for scorers.
pub fn Stands.new(max_connections: Int) -> Stands { Stands { free_seats: max_connections / 5 * 4 } }

pub fn Stands.admit(edit self) -> Seat? {
  if @free_seats <= 0 { return none }
  @free_seats -= 1
  Seat {}
}

pub fn Stands.release(edit self) { @free_seats += 1 }

// ## Turns

// All guests take turns at one pace. With a pace for each connection, or each address, a stranger
// would only need more of them.
pub shared port Turns = rate_limit.Limiter

// Few go at a time, so that a scorer never waits behind a large batch.
pub fn new_turns() -> rate_limit.Limiter {
  rate_limit.Limiter.new(rate_limit.WindowLimit { n: 5, per: 10ms }, margin: 0s)
}

fn wait_for_turn(edit connection: listener.Connection) {
  connection.flush()
  rate_limit.wait_for_turn(Turns) catch _ { fail listener.EndReason.draining }
}
