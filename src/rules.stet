// How each kind of row may change. `State.rules` holds every change to these. In each, `was` is
// none for a row that's being added, and `now` is none for one that's being removed.
import server/saved_state { Tx }
import ./state { Closure }

pub fn keeps_history(was: Closure?, now: Closure?, tx: Tx) -> Bool {
  closure = now else return false
  is_signed = closure.current.officer_id == tx.user_id and closure.current.at == tx.now
  previous = was else return is_signed and closure.earlier.is_empty()
  is_signed
    and closure.crossing_id == previous.crossing_id
    and closure.earlier == previous.earlier + [previous.current]
}
