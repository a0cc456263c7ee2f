// The two teams of a game, and their batting orders.
import bytes { Bytes }
import json { Json }

const max_lineup_size = 40

pub type Name = Text where 1 <= it.size <= 64
pub type Lineup = List<Name> where 1 <= it.size <= max_lineup_size

// A place in the batting order, counting from 1.
pub type Slot = Int where 1 <= it <= max_lineup_size

pub data Team { name: Name, lineup: Lineup }

pub fn Team.slot_after(self, slot: Slot) -> Slot {
  if slot < @lineup.size { slot + 1 } else { 1 }
}

pub type Side = away | home

pub data PerSide<T> { away: T, home: T }

pub PerSide<T: Json> is Json
pub PerSide<T: Bytes<For>> is Bytes

pub fn PerSide.of(self, side: Side) -> edit T {
  if side is :away { @away } else { @home }
}

pub type Teams = PerSide<Team>

// The player in that slot, unless the lineup is shorter.
pub fn player_in(teams: Teams, side: Side, slot: Slot) -> edit Name? {
  teams.of(side).lineup.get(slot - 1)
}
