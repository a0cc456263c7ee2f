// Limits the guests, who are clients that stay connected without signing in. Anyone can be one, so
// they mustn't be able to take the connections or the time that scorers need.
must only panic explicitly

import rate_limit

pub shared port Guests = Stands { admit, release }

// One guest's place, which is given back however its connection ends.
pub unique type Seat {} cleanup Guests.release()

pub type Stands { free_seats: Int }

// The listener lets one Internet address fill three quarters of its connections, and turns a busy
// address away from the last eighth. Between those, there's room for other guests and for scorers.
pub fn Stands.new(max_connections: Int) -> Stands { Stands { free_seats: max_connections / 5 * 4 } }

pub fn Stands.admit(edit self) -> Seat? {
  if @free_seats <= 0 { return none }
  @free_seats -= 1
  Seat {}
}

pub fn Stands.release(edit self) { @free_seats += 1 }

// Apart from a connection's first few short requests, all guests take turns at one pace. With a
// pace for each connection, or each address, a stranger would only need more of them.
pub shared port Turns = rate_limit.Limiter

pub const prompt_replies = 5
pub const max_prompt_line_size = 4 << 10

// Few go at a time, so that a scorer never waits behind a large batch.
pub fn new_turns() -> rate_limit.Limiter {
  rate_limit.Limiter.new(rate_limit.WindowLimit { n: 5, per: 10ms }, margin: 0s)
}
