// Which stations could help a need, and so which ring it should be open to. A station can help if
// it `is_ready` to send an engine somewhere, and `would_do` for that need.
import ./cover
import ./eligibility
import ./needs { Need }
import ./people
import ./places
import ./reach { Atlas, Distance, Distances, Ring }
import ./state { State }

// The station has a chief and a rested engine, and its area has one to spare. A station that would
// need an override isn't waited for, since engines from farther away are what spares its area.
spec fn is_ready(state: State, station: Text, now: Moment) -> Bool {
  state.stations.row(station) is some(place)
    and state.areas.row(place.area) is some(area)
    and state.engines.count_by(it => it.covers, place.area) > area.minimum_cover
    and people.somebody_is_chief(state, station)
    and any name: Text {
      state.engines.row(name) is some(engine)
        and engine.status is :at_station(arrival)
        and arrival.station == station
        and (engine.rests_until else now) <= now
    }
}

// The station hasn't declined, and is near enough. For a cover job, it's in another area.
spec fn would_do(station: Text, need: Need, distance: Distance) -> Bool {
  (every name in need.declined_by { name != station })
    and (need.purpose is :fire(_) or distance.ring is not :area)
    and distance.minutes is some(minutes)
    and if need.max_travel_minutes is some(limit) { minutes <= limit }
}

// The nearest ring, from the need's own outward, that takes in a station which can help.
pub fn nearest_ring(state: State, need: Need, now: Moment) -> Ring {
  claim result.rank >= need.ring.rank

  // It stops short of everywhere only for a station that can help.
  claim result is :everywhere
    or any station, distance in Distances(state, need.station).to_station {
      distance.ring.rank <= result.rank
        and is_ready(state, station, now)
        and would_do(station, need, distance)
    }

  // It doesn't go past a station that can help.
  claim every station, distance in Distances(state, need.station).to_station {
    if is_ready(state, station, now) and would_do(station, need, distance) {
      result.rank <= max(distance.ring.rank, need.ring.rank)
    }
  }

  choose_ring(need, Distances(state, need.station), station => can_send(state, station, now))
}

// Both ways to find a ring end here. They differ only in how they learn whether a station is ready.
fn choose_ring(need: Need, distances: Distances, ready: fn(Str) -> Bool) -> Ring {
  claim result.rank >= need.ring.rank
  claim result is :everywhere or any station, distance in distances.to_station {
    distance.ring.rank <= result.rank and ready(station) and would_do(station, need, distance)
  }

  claim every station, distance in distances.to_station {
    if ready(station) and would_do(station, need, distance) {
      result.rank <= max(distance.ring.rank, need.ring.rank)
    }
  }

  declined = Set.of(need.declined_by)
  var nearest = Ring.everywhere
  for station, distance in distances.to_station {
    if distance.ring.rank < nearest.rank
        and is_well_placed(need, distance)
        and not declined.has(station)
        and ready(station) {
      nearest = distance.ring
    }
  }

  if nearest.rank > need.ring.rank { nearest } else { need.ring }
}

fn is_well_placed(need: Need, distance: Distance) -> Bool {
  if need.purpose is :cover and distance.ring is :area { return false }
  eligibility.on_the_road(need, distance) is none
}

fn can_send(state: State, station: Str, now: Moment) -> Bool {
  claim result == is_ready(state, station, now)

  people.has_chief(state, station)
    and cover.can_spare(state, places.area_of(state, station), 1)
    and cover.engines_at(state, station).any(((_, engine)) => not engine.is_resting(now))
}

// A second way to `nearest_ring`, which is only here for speed. One change may look at hundreds of
// needs, and would run out of CPU time if it read the map and the engines again for each. A survey
// reads them once, so it's good until the map, an engine or a chief changes. For a single need it's
// the slower way, since it looks at every station's engines.
pub type Survey { atlas: Atlas, ready: Set<Text> }

pub fn Survey.new(state: State, now: Moment) -> Survey {
  Survey { atlas: Atlas(state), ready: ready_stations(state, now) }
}

pub fn Survey.nearest_ring(self, need: Need) -> Ring {
  claim result.rank >= need.ring.rank

  choose_ring(need, @atlas.distances_from(need.station), station => @ready.has(station))
}

pub proof fn both_ways_agree(state: State, need: Need, now: Moment) {
  claim if Survey(state, now) returns survey
      and survey.nearest_ring(need) returns surveyed
      and nearest_ring(state, need, now) returns ring {
    surveyed == ring
  }
}

fn ready_stations(state: State, now: Moment) -> Set<Text> {
  claim every station: Text { result.has(station) == is_ready(state, station, now) }

  var ready = Set<Text>()
  stations = state.stations.all().keys()
  for done, station in stations {
    invariant every name: Text {
      ready.has(name) == (is_ready(state, name, now) and any i in 0..done { stations[i] == name })
    }

    if can_send(state, station, now) { ready.add(station) }
  }

  ready
}
