// The order in which a run tries its emails. A connection whose latest email the relay didn't take
// goes behind all the others, so that no address can stop every run before the rest are reached.
import ./history { Attempt, Entry, SingleAttempt }

// Attempts are numbered from 1. `unaccepted` has the number of each connection's latest one, unless
// the relay said that it accepted that email.
pub type SendingOrder { attempt_count: Size = 0, unaccepted: Map<Text, Size> = Map() }

pub fn SendingOrder.new() -> SendingOrder { SendingOrder {} }

// The lowest turn is tried first.
pub fn SendingOrder.turn_of(self, connection: Str) -> Size { @unaccepted.get(connection) else 0 }

// The order isn't saved. It follows from the history's entries, which are each noted here in turn.
pub fn SendingOrder.note(edit self, entry: Entry) {
  match entry {
    // The relay may never answer, so an attempt is unaccepted until an entry says otherwise.
    :sending_draft(Attempt { connection, .. }) | :sending(SingleAttempt { connection, .. }) => {
      @attempt_count += 1
      @unaccepted[connection] = @attempt_count
    }
    :sent(outcome) if not outcome.was_settled_by_hand() => {
      _ = @unaccepted.swap_remove(outcome.connection)
    }
    :sent(_) | :not_sent(_) | :breach(_) | :draft(_) | :withdrawn(_) => {}
  }
}
