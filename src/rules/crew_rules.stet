// The rules on crew rest and travel time.
import ../state { State }

pub fn fit_to_go(before: State, after: State, now: Moment) -> Bool {
  after.engines.all_changes(before.engines, (_, old_engine, new_engine) => {
    dispatch = new_engine?.dispatch() else return true
    engine = old_engine else return false
    if engine.dispatch() == some(dispatch) { return true }
    need = after.needs.get(dispatch.need) else return false
    (engine.rests_until else now) <= now
      and dispatch.travel_minutes <= (need.max_travel_minutes else dispatch.travel_minutes)
  })
}
