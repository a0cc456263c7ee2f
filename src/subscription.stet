// One client's view of one game. It remembers the state that the client has, and sends what differs
// from that. So a slow client skips ahead, and nothing piles up for it.
import ./board { Board }
import ./protocol { GameId, Message, Update, WholeState }

pub type Subscription { pub readonly game: GameId, sent: Board }

pub fn Subscription.new(game: GameId, current: Board) -> Subscription {
  claim result.game == game and result.sent == current

  Subscription { game, sent: current }
}

pub fn Subscription.whole_state(self) -> Message {
  claim result is :state(whole) and whole.game == @game and whole.state == @sent

  :state(WholeState { game: @game, state: @sent })
}

// Returns the message that brings the client up to date, if it isn't already.
pub fn Subscription.catch_up(edit self, take current: Board) -> Message? {
  // Applying the changes to the client's previous state gives the current one.
  claim @sent == old current and @game == old @game
  claim match result {
    some(:delta(update)) => update.game == @game
      and (old @sent).after(update.changes) == old current
      and not update.changes.repeats_part_of(old @sent)
    some(_) => false
    none => old @sent == old current
  }

  if current == @sent { return none }
  changes = @sent.changes_to(current)
  @sent = current
  :delta(Update { game: @game, changes })
}
