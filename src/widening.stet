// Opening a need to stations that are farther away. A need never narrows again.
import server/saved_state { Tx }
import ./cover
import ./eligibility
import ./needs { Need }
import ./people
import ./places
import ./reach { Atlas, Distance, Distances, Ring }
import ./state { State }

// The step that runs when a need's `widens_at` has come.
pub fn on_time(edit state: State, edit tx: Tx, id: Str) {
  claim if succeeds {
    (old state).needs.row(id) is some(was)
      and state.needs.row(id) is some(need)
      and need.ring.rank > was.ring.rank
      and need.ring_since == was.ring_since + 10m
      and need.ring_since <= tx.now
  }

  var need = needs.stored(state, id)

  // The next ring's time counts from when this one was due, so that a need catches up after the
  // server has been down.
  need.ring_since = need.widens_at() else panic("the need is due")
  if need.ring_since > tx.now { panic("a step doesn't run before its time") }
  need.ring = need.ring.wider else panic("a need that's due has a wider ring")
  need.ring = ring_with_help(state, need, tx.now)
  state.needs.put(id, need)
}

// Widens a need at once, if no station that it has reached is worth waiting for.
pub fn if_nobody_can_help(edit state: State, now: Moment, id: Str) {
  need = needs.stored(state, id)
  if need.widens_at() is none { return }
  ring = ring_with_help(state, need, now)
  if ring != need.ring { state.needs.put(id, Need { ..need, ring, ring_since: now }) }
}

// Other writers wait while a change looks at its fires. Any others wait out their ten minutes.
const max_fires_per_change = 200

// The end of every change.
pub fn after_change(before: State, edit state: State, now: Moment) {
  claim every id: Text { has_only_widened(old state, state, id, now) }
  claim state.needs.has_same_origin((old state).needs)

  if may_have_lost_help(before, state) { review_fires(edit state, now) }
}

// The need is as it was, unless it's a fire that has widened, and has its ten minutes from now.
spec fn has_only_widened(before: State, after: State, id: Text, now: Moment) -> Bool {
  identical(after.needs.row(id), before.needs.row(id))
    or (before.needs.row(id) is some(was)
      and was.purpose is :fire(_)
      and after.needs.row(id) is some(need)
      and need.ring.rank > was.ring.rank
      and identical(need, Need { ..was, ring: need.ring, ring_since: now }))
}

// Widens each fire that no station in reach can help any more.
fn review_fires(edit state: State, now: Moment) {
  claim every id: Text { has_only_widened(old state, state, id, now) }
  claim every (id, was) in fires_to_check(old state) {
    state.needs.row(id) is some(need)
      and need.ring == ring_for_fire(
        was,
        Atlas(old state).distances_from(was.station),
        ready_stations(old state, now),
      )
  }

  claim every id: Text {
    identical(state.needs.row(id), (old state).needs.row(id))
      or any fire in fires_to_check(old state) { fire.0 == id }
  }

  fires = fires_to_check(state)
  if fires.is_empty() { return }

  // The map and the engines are read once for all of the fires.
  atlas = Atlas(state)
  ready = ready_stations(state, now)
  for done, (id, need) in fires {
    invariant every i in 0..done {
      state.needs.row(fires[i].0) is some(checked)
        and checked.ring
          == ring_for_fire(fires[i].1, atlas.distances_from(fires[i].1.station), ready)
    }

    invariant every (other, was) in fires {
      state.needs.row(other) is some(row)
        and (row.ring == was.ring
          or row.ring == ring_for_fire(was, atlas.distances_from(was.station), ready))
    }

    ring = ring_for_fire(need, atlas.distances_from(need.station), ready)
    if ring != need.ring { state.needs.put(id, Need { ..need, ring, ring_since: now }) }
  }
}

// Only an edit to an engine that was at a station, an area, a road or a station's last chief can
// take help away. A decline is about one need, and widens that itself.
fn may_have_lost_help(before: State, after: State) -> Bool {
  not after.engines.all_old_rows(before.engines, engine => engine.covered_area() is none)
    or not after.areas.all_old_rows(before.areas, _ => false)
    or not after.roads.all_old_rows(before.roads, _ => false)
    or not after.people.all_old_rows(before.people, person => {
      if person.role is :chief(station) { people.has_chief(after, station) } else { true }
    })
}

fn fires_to_check(state: State) -> List<(Text, Need)> {
  claim every (id, need) in result {
    identical(state.needs.row(id), some(need))
      and need.purpose is :fire(_)
      and need.widens_at() is not none
  }

  claim result.size == 200 or every id: Text {
    if state.needs.row(id) is some(need)
        and need.purpose is :fire(_)
        and need.widens_at() is not none {
      any fire in result { fire.0 == id }
    }
  }

  state.needs.all_by(it => it.fire_widens).limit(max_fires_per_change).to_list()
}

// The stations that have a chief and a rested engine, in areas that have one to spare.
fn ready_stations(state: State, now: Moment) -> Set<Text> {
  claim every station: Text { result.has(station) == is_ready(state, station, now) }

  var ready = Set<Text>()
  stations = state.stations.all().keys()
  for done, station in stations {
    invariant every name: Text {
      ready.has(name) == (is_ready(state, name, now) and any i in 0..done { stations[i] == name })
    }

    if has_ready_engine(state, station, now) { ready.add(station) }
  }

  ready
}

fn has_ready_engine(state: State, station: Str, now: Moment) -> Bool {
  claim result == is_ready(state, station, now)

  people.has_chief(state, station)
    and cover.can_spare(state, places.area_of(state, station), 1)
    and cover.engines_at(state, station).any(((_, engine)) => not engine.is_resting(now))
}

// The map and the engines, read once for all of the cover jobs that a change posts.
pub type Survey { atlas: Atlas, ready: Set<Text> }

pub fn Survey.new(state: State, now: Moment) -> Survey {
  Survey { atlas: Atlas(state), ready: ready_stations(state, now) }
}

// A new job's area has nothing to spare, so the stations that could help it are the same as for a
// fire.
pub fn Survey.first_ring(self, job: Need) -> Ring {
  ring_for_fire(job, @atlas.distances_from(job.station), @ready)
}

// A fire's `ring_with_help`, without going back to the store.
fn ring_for_fire(need: Need, distances: Distances, ready: Set<Text>) -> Ring {
  claim result.rank >= need.ring.rank

  // It doesn't stop in a ring without help, or go past one that has some.
  claim result is :everywhere or any station, distance in distances.to_station {
    distance.ring.rank <= result.rank and ready.has(station) and would_do(station, need, distance)
  }

  claim every station, distance in distances.to_station {
    if ready.has(station) and would_do(station, need, distance) {
      result.rank <= max(distance.ring.rank, need.ring.rank)
    }
  }

  declined = Set.of(need.declined_by)
  next_ring(need, distances, (station, distance) => {
    ready.has(station)
      and not declined.has(station)
      and eligibility.on_the_road(need, distance) is none
  })
}

// A station can help a fire if it `is_ready`, and it hasn't declined and is near enough.
spec fn would_do(station: Text, fire: Need, distance: Distance) -> Bool {
  (every name in fire.declined_by { name != station })
    and distance.minutes is some(minutes)
    and if fire.max_travel_minutes is some(limit) { minutes <= limit }
}

spec fn is_ready(state: State, station: Text, now: Moment) -> Bool {
  state.stations.row(station) is some(place)
    and state.areas.row(place.area) is some(area)
    and state.engines.count_by(it => it.covers, place.area) > area.minimum_cover
    and people.somebody_is_chief(state, station)
    and any name: Text {
      state.engines.row(name) is some(engine)
        and engine.status is :at_station(arrival)
        and arrival.station == station
        and (engine.rests_until else now) <= now
    }
}

// The nearest ring, from the need's own outward, that takes in a station which could help.
fn ring_with_help(state: State, need: Need, now: Moment) -> Ring {
  claim result.rank >= need.ring.rank

  // It stops short of everywhere only for a station that could help.
  claim result is :everywhere
    or any station, distance in Distances(state, need.station).to_station {
      distance.ring.rank <= result.rank and could_help(state, station, need, distance, now)
    }

  // It doesn't go past a station that could help.
  claim every station, distance in Distances(state, need.station).to_station {
    if could_help(state, station, need, distance, now) {
      result.rank <= max(distance.ring.rank, need.ring.rank)
    }
  }

  next_ring(need, Distances(state, need.station), (station, distance) => {
    could_help(state, station, need, distance, now)
  })
}

// The nearest ring, from the need's own outward, that takes in a station which `suits`.
fn next_ring(need: Need, distances: Distances, suits: fn(Str, Distance) -> Bool) -> Ring {
  claim result.rank >= need.ring.rank
  claim every station, distance in distances.to_station {
    if suits(station, distance) { result.rank <= max(distance.ring.rank, need.ring.rank) }
  }

  claim result is :everywhere or any station, distance in distances.to_station {
    distance.ring.rank <= result.rank and suits(station, distance)
  }

  var nearest = Ring.everywhere
  for station, distance in distances.to_station {
    if distance.ring.rank < nearest.rank and suits(station, distance) { nearest = distance.ring }
  }

  if nearest.rank > need.ring.rank { nearest } else { need.ring }
}

// A station that would need an override isn't waited for, since engines from farther away are what
// spares its area.
fn could_help(state: State, station: Str, need: Need, distance: Distance, now: Moment) -> Bool {
  claim if need.purpose is :fire(_) {
    result == (is_ready(state, station, now) and would_do(station, need, distance))
  }

  not need.was_declined_by(station)
    and people.has_chief(state, station)
    and cover.can_spare(state, places.area_of(state, station), 1)
    and cover.engines_at(state, station).any(((_, engine)) => {
      eligibility.obstacle(engine, station, need, distance, now) is none
    })
}
