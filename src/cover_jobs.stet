// Jobs to move an engine into an area that's below its minimum. Each is a need for one engine at
// one station, which widens and is claimed like any other.
import server/saved_state { Tx }
import ./cover
import ./effects
import ./engines { Engine }
import ./help { Survey }
import ./needs { Need }
import ./places { Name }
import ./state { State }
import ./supply

// Call this after any change to an area's engines, stations or minimum, or with none for a road.
// Such a change can also cut off another area's jobs from the engines that could take them.
pub fn review(edit state: State, edit tx: Tx, changed: Str?) {
  claim every id: Text { effects.has_only_lapsed(old state, state, id) }
  claim every id: Text { has_only_settled(old state, state, id, tx.now) }
  claim effects.places_add_up(old state, state)

  has_jobs = not state.needs.all_by(it => it.cover_area).limit(1).keys().is_empty()
  if not has_jobs and not (changed is some(area) and cover.lacking(state, area) > 0) { return }

  // An area that has no station yet gets its jobs along with the first.
  best_placed = supply.best_placed(state)
  areas = areas_to_settle(state, changed, best_placed).filter(area => best_placed.has(area))
  for area in areas { close_unwanted(edit state, area, best_placed[area]) }

  // Most reviews post nothing, and needn't pay for a survey.
  if areas.all(area => jobs_missing(state, area) == 0) { return }
  survey = Survey(state, tx.now)
  for area in areas {
    post_missing(edit state, edit tx, area, best_placed[area], survey)
  }
}

// The need is as it was, unless it has closed, or it's a cover job that has just been posted.
spec fn has_only_settled(before: State, after: State, id: Text, now: Moment) -> Bool {
  if before.needs.row(id) is some(was) {
    after.needs.row(id) is some(need)
      and identical(need, Need { ..was, is_closed: was.is_closed or need.is_closed })
  } else if after.needs.row(id) is some(job) {
    job.purpose is :cover and job.wanted == 1 and job.filled == 0 and job.ring_since == now
  }
}

// Other writers wait while a change posts its jobs. This is enough for any two areas, and jobs that
// don't fit are moved by later reviews.
const max_jobs_per_change = 100

// The area that has changed, and those that have a job at a station that isn't among their best.
fn areas_to_settle(state: State, changed: Str?, best_placed: Map<Text, List<Text>>) -> List<Text> {
  var areas = List<Text>()
  if changed is some(area) { areas.push(area) }
  for area, stations in best_placed {
    well_placed = stations.sum(station => state.needs.count_by(it => it.cover_station, station))
    if well_placed == state.needs.count_by(it => it.cover_area, area) { continue }
    if areas.sum(other => cover.lacking(state, other)) + cover.lacking(state, area)
        <= max_jobs_per_change {
      areas.push_unique(area)
    }
  }

  areas.sorted()
}

// Closes the area's jobs that aren't at `stations`, and those that it no longer needs.
fn close_unwanted(edit state: State, area: Str, stations: [Text]) {
  claim every id: Text { effects.has_only_lapsed(old state, state, id) }
  claim every id: Text, now: Moment { has_only_settled(old state, state, id, now) }
  claim effects.places_add_up(old state, state)

  wanted = cover.lacking(state, area)
  while unwanted_job(state, area, stations, wanted) is some(id) { needs.close(edit state, id) }
}

fn jobs_missing(state: State, area: Str) -> Int {
  cover.lacking(state, area) - state.needs.count_by(it => it.cover_area, area)
}

// Posts jobs at `stations`, until the area has an open one for each engine that it lacks.
fn post_missing(edit state: State, edit tx: Tx, area: Str, stations: [Text], survey: Survey) {
  claim every id: Text { has_only_settled(old state, state, id, tx.now) }
  claim effects.places_add_up(old state, state)

  for _ in 0..jobs_missing(state, area) {
    post(edit state, edit tx, emptiest(state, stations), survey)
  }
}

// Reviews the area that was relying on an engine. Pass the engine as it was before it changed.
pub fn review_without(edit state: State, edit tx: Tx, engine: Engine) {
  if engine.relied_on_by() is some(area) { review(edit state, edit tx, area) }
}

fn post(edit state: State, edit tx: Tx, station: Name, survey: Survey) {
  job = Need {
    purpose: :cover,
    station,
    area: places.area_of(state, station),
    wanted: 1,
    max_travel_minutes: none,
    posted_at: tx.now,
    ring_since: tx.now,
  }

  state.needs.insert(tx.new_id(), Need { ..job, ring: survey.nearest_ring(job) })
}

// Of stations that are equally empty, this is the one that usually has the most engines.
fn emptiest(state: State, stations: [Text]) -> Name {
  Name(
    stations.min_by(station => {
      (planned_at(state, station), -state.engines.count_by(it => it.home, station))
    }) else panic("one of an area's stations is its best placed")
  )
}

// A job that isn't for one of `stations`, or else, if there are too many, the one for the fullest
// station. Of several it's the newest, since older ones have widened more.
fn unwanted_job(state: State, area: Str, stations: [Text], wanted: Int) -> Text? {
  jobs = state.needs.all_with_key(it => it.cover_area, area).reversed().to_list()
  if jobs.first_where(((_, job)) => not stations.has(job.station)) is some((id, _)) { return id }
  if jobs.size <= wanted { return none }
  (try jobs.min_by(((_, job)) => -planned_at(state, job.station))).0
}

// How many engines the station will have once its jobs are done.
fn planned_at(state: State, station: Str) -> Int {
  state.engines.count_by(it => it.stands_at, station)
    + state.engines.count_by(it => it.heads_for_station, station)
    + state.needs.count_by(it => it.cover_station, station)
}
