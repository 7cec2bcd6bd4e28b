// The rules on where engines count as cover, and on the jobs that make up a lack of it.
import server/saved_state { Tx }
import ../access
import ../engines { Dispatch, Engine }
import ../state { State }

pub fn cover_is_reported(before: State, after: State, tx: Tx) -> Bool {
  after.engines.all_changes(before.engines, (name, old_engine, new_engine) => {
    some(:at_station(arrival)) = new_engine?.status else return true
    engine = old_engine else return false
    engine.status == :at_station(arrival)
      or (access.speaks_for(before, tx.user_id, name)
        and arrival.reported_by == tx.user_id
        and arrival.at == tx.now
        and was_bound_for(engine, arrival.station)
        and after.stations.get(arrival.station)?.area == some(arrival.area))
  })
}

// The routes have a test of their own for this, so that one slip can't change both.
fn was_bound_for(engine: Engine, station: Str) -> Bool {
  if engine.status is :dispatched(Dispatch { destination: :cover(post), .. }) {
    return post.station == station
  }

  engine.status is (:returning | :out_of_service) and engine.home == station
}

// An engine's home decides where it may arrive, and who speaks for it.
pub fn homes_are_fixed(before: State, after: State) -> Bool {
  after.engines.all_changes(before.engines, (_, old_engine, new_engine) => {
    old_engine is none or new_engine?.home == old_engine?.home
  })
}

// Otherwise an engine could be bound for a station that never asked for it.
pub fn bound_for_its_request(before: State, after: State) -> Bool {
  after.engines.all_changes(before.engines, (_, old_engine, new_engine) => {
    dispatch = new_engine?.dispatch() else return true
    if old_engine?.dispatch() == some(dispatch) { return true }
    need = after.needs.get(dispatch.need) else return false
    match dispatch.destination {
      :fire => need.purpose is :fire(_)
      :cover(post) =>
        need.purpose is :cover and post.station == need.station and post.area == need.area
    }
  })
}

pub fn gaps_have_jobs(before: State, after: State) -> Bool {
  after.areas.all_changes(before.areas, (area, _, _) => has_enough_jobs(after, area))
    and after.stations.all_new_values(
      before.stations,
      station => station.area,
      area => has_enough_jobs(after, area),
    )
    and after.needs.all_old_rows(before.needs, need => has_enough_jobs(after, need.area))
    and after.engines.all_old_rows(before.engines, engine => {
      has_enough_jobs(after, engine.relied_on_by() else return true)
    })
}

fn has_enough_jobs(state: State, area: Str) -> Bool {
  if state.stations.count_by(it => it.area, area) == 0 { return true }
  planned = state.engines.count_by(it => it.covers, area)
    + state.engines.count_by(it => it.heads_for_area, area)
    + state.needs.count_by(it => it.cover_area, area)
  state.areas.get(area) is some(found) and planned >= found.minimum_cover
}
