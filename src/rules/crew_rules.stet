// The rules on crew rest and travel time.
import server/saved_state { Tx }
import ../engines { Engine }
import ../road_map
import ../state { State }
import ./claim_rules { is_newly_accepted }

// This goes by the recorded rest and travel time. The rules below see that those are right.
pub fn fit_to_go(before: State, after: State, now: Moment) -> Bool {
  after.engines.all_changes(before.engines, (_, old_engine, new_engine) => {
    dispatch = new_engine?.dispatch() else return true
    engine = old_engine else return false
    if engine.dispatch() == some(dispatch) { return true }
    need = after.needs.get(dispatch.need) else return false
    (engine.rests_until else now) <= now
      and dispatch.travel_minutes <= (need.max_travel_minutes else dispatch.travel_minutes)
  })
}

// This looks at claims, and not at engines, so as to find each route once.
pub fn travel_time_is_true(before: State, after: State) -> Bool {
  after.claims.all_changes(before.claims, (_, old_claim, new_claim) => {
    offer = new_claim else return true
    if not is_newly_accepted(old_claim, offer) { return true }
    need = before.needs.get(offer.need) else return false
    minutes = road_map.minutes_from(before, offer.station).get(need.station) else return false
    offer.engines.all(name => after.engines.get(name)?.dispatch()?.travel_minutes == some(minutes))
  })
}

// An engine carries the time that it first left for a fire until it's next at a station, however it
// gets there, and whatever fires it's sent to on the way. Its crew's rest starts then.
pub fn rest_is_given(before: State, after: State, now: Moment) -> Bool {
  after.engines.all_changes(before.engines, (_, old_engine, new_engine) => {
    (some(was), some(engine)) = (old_engine, new_engine) else return true
    if engine.dispatch() is some(dispatch)
        and dispatch.destination is :fire
        and was.dispatch() != some(dispatch) {
      return dispatch.left_at == now and engine.left_for_fire == some(was.left_for_fire else now)
    }

    left_at = was.left_for_fire else return true
    if engine.status is :at_station(_) and engine.status != was.status {
      engine.rests_until is some(end) and end - now >= min((now - left_at) / 2, 8h)
    } else {
      engine.left_for_fire == some(left_at)
    }
  })
}

pub fn rest_is_kept(before: State, after: State, tx: Tx) -> Bool {
  after.engines.all_changes(before.engines, (_, old_engine, new_engine) => {
    (some(was), some(engine)) = (old_engine, new_engine) else return true
    rest_left(engine, tx.now) >= rest_left(was, tx.now)
      or before.people.get(tx.user_id)?.role == some(:chief(was.home))
  })
}

fn rest_left(engine: Engine, now: Moment) -> Duration {
  max((engine.rests_until else now) - now, 0s)
}
