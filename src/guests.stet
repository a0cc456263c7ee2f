// Limits the guests, who are clients that stay connected without signing in. Anyone can be one, so
// they mustn't be able to take the connections that scorers need.
must only panic explicitly

pub shared port Guests = Stands { admit, release }

// One guest's place, which is given back however its connection ends.
pub unique type Seat {} cleanup Guests.release()

pub type Stands { free_seats: Int }

// The listener lets one Internet address fill three quarters of its connections, and turns a busy
// address away from the last eighth. Between those, there's room for other guests and for scorers.
pub fn Stands.new(max_connections: Int) -> Stands { Stands { free_seats: max_connections / 5 * 4 } }

pub fn Stands.admit(edit self) -> Seat? {
  if @free_seats <= 0 { return none }
  @free_seats -= 1
  Seat {}
}

pub fn Stands.release(edit self) { @free_seats += 1 }
