// How far apart two stations are, in rings and in minutes. Both are the same in either direction.
import json { Json }
import ./places
import ./road_map { RoadMap }
import ./state { State }

// A request opens to one ring after another. Two districts are neighbors if a road joins them.
pub table Ring | rank: Int | wider: Ring? {
  area         | 0         | :district
  district     | 1         | :neighbors
  neighbors    | 2         | :everywhere
  everywhere   | 3         | none
}

pub Ring is Json

// The rank of the first ring that takes in both stations.
pub spec fn rings_apart(state: State, one: Str, other: Str) -> Int {
  (here, there) = (district_at(state, one), district_at(state, other))
  if state.stations.row(one)?.area == state.stations.row(other)?.area { return 0 }
  if here == there { return 1 }
  if are_neighbors(state, here, there) { 2 } else { 3 }
}

spec fn district_at(state: State, station: Str) -> Text? {
  state.areas.row((try state.stations.row(station)).area)?.district
}

spec fn are_neighbors(state: State, one: Text?, other: Text?) -> Bool {
  any ends: (Text, Text) {
    state.roads.row(ends) is not none and joins(state, ends, one, other)
  }
}

spec fn joins(state: State, ends: (Text, Text), one: Text?, other: Text?) -> Bool {
  (first, second) = (district_at(state, ends.0), district_at(state, ends.1))
  (first == one and second == other) or (first == other and second == one)
}

// `minutes` is none if no open road leads there.
pub data Distance { ring: Ring, minutes: Int? }

// The distances from one station to all of the others.
pub type Distances { pub readonly to_station: Map<Text, Distance> }

pub fn Distances.new(state: State, origin: Str) -> Distances {
  claim every station: Text {
    result.to_station.has(station) == (state.stations.row(station) is not none)
  }

  claim every station, distance in result.to_station {
    distance.ring.rank == rings_apart(state, origin, station)
      and distance.minutes == road_map.minutes_from(state, origin).get(station)
  }

  Atlas(state).distances_from(origin)
}

// The map, read once so that it can be measured from many stations. `joined` has the districts at
// the ends of each road.
pub type Atlas { locations: Map<Text, Location>, joined: List<(Text, Text)>, roads: RoadMap }

pub fn Atlas.new(state: State) -> Atlas {
  claim are_located(state, result.locations) and identical(result.roads, RoadMap(state))
  claim every one: Text, other: Text {
    are_joined(result.joined, one, other) == are_neighbors(state, one, other)
  }

  locations = locate_stations(state)
  Atlas { locations, joined: districts_joined(state, locations), roads: RoadMap(state) }
}

pub fn Atlas.distances_from(self, origin: Str) -> Distances {
  claim every station: Text { result.to_station.has(station) == @locations.has(station) }
  claim every station, distance in result.to_station {
    @locations.get(origin) is some(from)
      and @locations.get(station) is some(to)
      and distance.ring.rank == rank_between(from, to, @joined)
      and distance.minutes == @roads.minutes_from(origin).get(station)
  }

  here = location_of(@locations, origin)
  neighbors = neighbors_of(@joined, here.district)
  minutes = @roads.minutes_from(origin)

  var to_station = Map<Text, Distance>()
  for station, there in @locations {
    to_station[station] = Distance {
      ring: ring_between(here, there, neighbors),
      minutes: minutes.get(station),
    }
  }

  Distances { to_station }
}

pub fn Distances.to(self, station: Str) -> Distance {
  @to_station.get(station) else panic("stations are never removed")
}

data Location { area: Text, district: Text }

spec fn are_located(state: State, locations: Map<Text, Location>) -> Bool {
  (every station: Text {
    locations.has(station) == (state.stations.row(station) is not none)
  })
    and every station, location in locations {
      state.stations.row(station) is some(row)
        and row.area == location.area
        and district_at(state, station) == some(location.district)
    }
}

fn locate_stations(state: State) -> Map<Text, Location> {
  claim are_located(state, result)

  var locations = Map<Text, Location>()
  for row in state.stations.all() {
    area = row.value().area
    locations[row.key()] = Location { area, district: places.area_named(state, area).district }
  }

  locations
}

fn location_of(locations: Map<Text, Location>, station: Str) -> read Location {
  locations.get(station) else panic("stations are never removed")
}

fn districts_joined(state: State, locations: Map<Text, Location>) -> List<(Text, Text)> {
  proved require are_located(state, locations)
  claim every one: Text, other: Text {
    are_joined(result, one, other) == are_neighbors(state, one, other)
  }

  var joined = List<(Text, Text)>()
  all_ends = state.roads.all().keys()
  for done, (one_end, other_end) in all_ends {
    invariant every one: Text, other: Text {
      are_joined(joined, one, other) == any i in 0..done { joins(state, all_ends[i], one, other) }
    }

    joined.push(
      (location_of(locations, one_end).district, location_of(locations, other_end).district)
    )
  }

  joined
}

spec fn rank_between(here: Location, there: Location, joined: [(Text, Text)]) -> Int {
  if there.area == here.area { return 0 }
  if there.district == here.district { return 1 }
  if are_joined(joined, here.district, there.district) { 2 } else { 3 }
}

spec fn are_joined(joined: [(Text, Text)], one: Text, other: Text) -> Bool {
  any ends in joined {
    (ends.0 == one and ends.1 == other) or (ends.0 == other and ends.1 == one)
  }
}

fn neighbors_of(joined: [(Text, Text)], district: Str) -> Set<Text> {
  claim every other: Text { result.has(other) == are_joined(joined, district, other) }

  var neighbors = Set<Text>()
  for (one, other) in joined {
    if one == district { neighbors.add(other) }
    if other == district { neighbors.add(one) }
  }

  neighbors
}

fn ring_between(here: Location, there: Location, neighbors: Set<Text>) -> Ring {
  if there.area == here.area { return :area }
  if there.district == here.district { return :district }
  if neighbors.has(there.district) { :neighbors } else { :everywhere }
}
