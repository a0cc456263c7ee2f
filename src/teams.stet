// The two teams of a game, and their batting orders.
import bytes { Bytes }
import json { Json }

const max_lineup_size = 40

pub type Name = Text where 1 <= it.size <= 64
pub type Lineup = List<Name> where 1 <= it.size <= max_lineup_size

// A place in the batting order, counting from 1.
pub type Slot = Int where 1 <= it <= max_lineup_size

pub data Team { name: Name, lineup: Lineup }
pub data Teams is Json, Bytes { away: Team, home: Team }
