// Jobs to move an engine into an area that's below its minimum. Each is a need for one engine at
// one station, which widens and is claimed like any other.
import server/saved_state { Tx }
import ./claims
import ./cover
import ./engines { Engine }
import ./needs { Need }
import ./places { Name }
import ./road_map { RoadMap }
import ./state { State }
import ./widening

// Posts or closes jobs, until the area has an open one for each engine that it lacks. An engine
// that has taken a job stands in for that job. One that's merely on its way home doesn't, since it
// may be hours away.
pub fn review(edit state: State, edit tx: Tx, area: Str) {
  claim every id: Text { claims.has_only_lapsed(old state, state, id) }

  lacking = max(cover.shortfall(state, area) - cover.heading_for(state, area), 0)
  stations = if lacking > 0 { stations_to_fill(state, area) } else { List<Text>() }
  while unwanted_job(state, area, stations, lacking) is some(id) { needs.close(edit state, id) }
  for _ in state.needs.count_by(it => it.cover_area, area)..lacking {
    // An area that has no station yet gets its jobs along with the first.
    station = emptiest(state, stations) else return
    post(edit state, edit tx, station)
  }
}

// Reviews the area that was relying on an engine. Pass the engine as it was before it changed.
pub fn review_without(edit state: State, edit tx: Tx, engine: Engine) {
  if engine.relied_on_by() is some(area) { review(edit state, edit tx, area) }
}

fn post(edit state: State, edit tx: Tx, station: Name) {
  id = tx.new_id()
  state.needs.insert(id, Need {
    purpose: :cover,
    station,
    area: places.area_of(state, station),
    wanted: 1,
    max_travel_minutes: none,
    posted_at: tx.now,
    ring_since: tx.now,
  })

  widening.if_nobody_can_help(edit state, tx.now, id)
}

// Nobody could take a job at a station that's cut off, so it gets one only if they all are.
fn stations_to_fill(state: State, area: Str) -> List<Text> {
  stations = state.stations.all_with_key(it => it.area, area).keys()
  reachable = RoadMap(state).joined_to_others(stations)
  if reachable.is_empty() { stations } else { reachable }
}

// Of stations that are equally empty, this is the one that usually has the most engines.
fn emptiest(state: State, stations: [Text]) -> Name? {
  Name.of(try stations.min_by(station => {
    (planned_at(state, station), -state.engines.count_by(it => it.home, station))
  }))
}

// A job that isn't for one of `stations`, or else, if there are too many, the one for the fullest
// station. Of several it's the newest, since older ones have widened more.
fn unwanted_job(state: State, area: Str, stations: [Text], lacking: Int) -> Text? {
  jobs = state.needs.all_with_key(it => it.cover_area, area).reversed().to_list()
  if jobs.first_where(((_, job)) => not stations.has(job.station)) is some((id, _)) { return id }
  if jobs.size <= lacking { return none }
  (try jobs.min_by(((_, job)) => -planned_at(state, job.station))).0
}

// How many engines the station will have once its jobs are done.
fn planned_at(state: State, station: Str) -> Int {
  state.engines.count_by(it => it.stands_at, station)
    + state.engines.count_by(it => it.heads_for_station, station)
    + state.needs.count_by(it => it.cover_station, station)
}
