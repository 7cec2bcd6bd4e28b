// Opening a need to stations that are farther away. A need never narrows again.
import server/saved_state { Tx }
import ./needs
import ./state { State }

// The step that runs when a need's `widens_at` has come.
pub fn on_time(edit state: State, edit _tx: Tx, id: Str) {
  var need = needs.stored(state, id)

  // The next ring's time counts from when this one was due, so that a need catches up after the
  // server has been down.
  need.ring_since = need.widens_at() else panic("the need is due")
  need.ring = need.ring.wider else panic("a need that's due has a wider ring")
  state.needs.put(id, need)
}
