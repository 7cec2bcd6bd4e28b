// Opening a need to stations that are farther away. A need never narrows again.
import error
import server/saved_state { Tx }
import ./cover
import ./eligibility
import ./engines { Engine }
import ./needs { Need }
import ./places { Name }
import ./reach { Atlas, Distance, Distances, Ring }
import ./state { State }

// The step that runs when a need's `widens_at` has come.
pub fn on_time(edit state: State, edit tx: Tx, id: Str) {
  claim if succeeds {
    (old state).needs.row(id) is some(was)
      and state.needs.row(id) is some(need)
      and need.ring.rank > was.ring.rank
      and need.ring_since == was.ring_since + 10m
      and need.ring_since <= tx.now
  }

  var need = needs.stored(state, id)

  // The next ring's time counts from when this one was due, so that a need catches up after the
  // server has been down.
  need.ring_since = need.widens_at() else panic("the need is due")
  if need.ring_since > tx.now { panic("a step doesn't run before its time") }
  need.ring = need.ring.wider else panic("a need that's due has a wider ring")
  need.ring = ring_with_help(state, need, tx.now)
  state.needs.put(id, need)
}

// A station that has declined may still change its mind and claim.
pub fn decline(edit state: State, now: Moment, id: Str, station: Name) {
  var need = error.found(state.needs.get(id))
  needs.require_open(need)
  needs.require_reached(need, Distances(state, station).to(need.station))
  need.declined_by.push_unique(station)
  state.needs.put(id, need)
  if_nobody_can_help(edit state, now, id)
}

// Widens a need at once, if no station that it has reached is worth waiting for.
pub fn if_nobody_can_help(edit state: State, now: Moment, id: Str) {
  need = needs.stored(state, id)
  if need.widens_at() is none { return }
  ring = ring_with_help(state, need, now)
  if ring != need.ring { state.needs.put(id, Need { ..need, ring, ring_since: now }) }
}

// Other writers wait while a change looks at its fires. Any others wait out their ten minutes.
const max_fires_per_change = 200

// The end of every change. It widens each fire that no station in reach can help any more.
pub fn after_change(before: State, edit state: State, now: Moment) {
  if not may_have_lost_help(before, state) { return }
  for (id, ring) in fires_without_help(state, now) {
    state.needs.put(id, Need { ..needs.stored(state, id), ring, ring_since: now })
  }
}

// Only an edit to an engine that was at a station, an area or a road can take help away. A decline
// is about one need, and widens that itself.
fn may_have_lost_help(before: State, after: State) -> Bool {
  not after.engines.all_old_rows(before.engines, engine => engine.covered_area() is none)
    or not after.areas.all_old_rows(before.areas, _ => false)
    or not after.roads.all_old_rows(before.roads, _ => false)
}

// Each comes with the ring that it should go to. That's its `ring_with_help`, but this reads the
// map and the engines once for all of them.
fn fires_without_help(state: State, now: Moment) -> List<(Text, Ring)> {
  fires = state.needs.all_by(it => it.fire_widens).limit(max_fires_per_change).to_list()
  if fires.is_empty() { return [] }

  atlas = Atlas(state)
  ready = ready_engines(state, now)
  var found = List<(Text, Ring)>()
  for (id, need) in fires {
    declined = Set.of(need.declined_by)
    ring = nearest_ring(atlas.distances_from(need.station), (station, distance) => {
      ready.get(station) is some(engine)
        and not declined.has(station)
        and eligibility.obstacle(engine, station, need, distance, now) is none
    })

    if ring.rank > need.ring.rank { found.push((id, ring)) }
  }

  found
}

// One rested engine from each station whose area has one to spare. If that one couldn't go to a
// fire, nor could the others.
fn ready_engines(state: State, now: Moment) -> Map<Text, Engine> {
  var ready = Map<Text, Engine>()
  for station in state.stations.all().keys() {
    if not cover.can_spare(state, places.area_of(state, station), 1) { continue }
    standing = cover.engines_at(state, station)
    (_, engine) = standing.first_where(((_, it)) => not it.is_resting(now)) else continue
    ready[station] = engine
  }

  ready
}

// Rings follow the map, so a change to it could take a need away from stations that it has reached.
// The next two functions open such a need to everywhere instead.

// Two districts stop being neighbors when the last road between them closes.
pub fn after_closing_road(edit state: State, ends: (Text, Text)) {
  if Distances(state, ends.0).to(ends.1).ring is not :everywhere { return }
  parted = [district_of(state, ends.0), district_of(state, ends.1)]
  open_to_everywhere(edit state, needs_where(state, need => {
    need.ring is :neighbors and parted.has(district_of(state, need.station))
  }))
}

// A need could lose the area's stations, or a district that only the area's roads lead to.
pub fn before_moving_area(edit state: State, area: Str) {
  [station, ..] = state.stations.all_with_key(it => it.area, area).keys() else return
  distances = Distances(state, station)
  open_to_everywhere(edit state, needs_where(state, need => {
    need.ring is not :area and need.has_reached(distances.to(need.station))
  }))
}

fn district_of(state: State, station: Str) -> Name {
  places.area_named(state, places.area_of(state, station)).district
}

// This looks only at the needs that are still widening.
fn needs_where(state: State, is_chosen: fn(Need) -> Bool) -> List<Text> {
  state.needs
    .all_by(it => it.widens.index)
    .to_list()
    .filter_map(((id, need)) => if is_chosen(need) { some(id) } else { none })
}

fn open_to_everywhere(edit state: State, ids: [Text]) {
  claim every id: Text {
    identical(state.needs.row(id), (old state).needs.row(id))
      or ((old state).needs.row(id) is some(was)
        and identical(state.needs.row(id), some(Need { ..was, ring: :everywhere })))
  }

  for id in ids {
    state.needs.put(id, Need { ..needs.stored(state, id), ring: :everywhere })
  }
}

// The nearest ring, from the need's own outward, that takes in a station which could help.
fn ring_with_help(state: State, need: Need, now: Moment) -> Ring {
  claim result.rank >= need.ring.rank

  // It doesn't go past a station that could help.
  claim every station, distance in Distances(state, need.station).to_station {
    if could_help(state, station, need, distance, now) {
      result.rank <= max(distance.ring.rank, need.ring.rank)
    }
  }

  nearest = nearest_ring(Distances(state, need.station), (station, distance) => {
    could_help(state, station, need, distance, now)
  })

  if nearest.rank > need.ring.rank { nearest } else { need.ring }
}

// The first ring that takes in a station which `suits`, or else everywhere.
fn nearest_ring(distances: Distances, suits: fn(Str, Distance) -> Bool) -> Ring {
  var nearest = Ring.everywhere
  for station, distance in distances.to_station {
    if distance.ring.rank < nearest.rank and suits(station, distance) { nearest = distance.ring }
  }

  nearest
}

// A station that would need an override isn't waited for, since engines from farther away are what
// spares its area.
fn could_help(state: State, station: Str, need: Need, distance: Distance, now: Moment) -> Bool {
  not need.was_declined_by(station)
    and cover.can_spare(state, places.area_of(state, station), 1)
    and cover.engines_at(state, station).any(((_, engine)) => {
      eligibility.obstacle(engine, station, need, distance, now) is none
    })
}
