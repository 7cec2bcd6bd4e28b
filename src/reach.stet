// How far apart two stations are, in rings and in minutes. Both are the same in either direction.
import json { Json }
import ./places
import ./roads { RoadMap }
import ./state { State }

// A request opens to one ring after another. Two districts are neighbors if a road joins them.
pub table Ring | rank: Int | wider: Ring? {
  area         | 0         | :district
  district     | 1         | :neighbors
  neighbors    | 2         | :everywhere
  everywhere   | 3         | none
}

pub Ring is Json

// `minutes` is none if no open road leads there.
pub data Distance { ring: Ring, minutes: Int? }

// The distances from one station to all of the others.
pub type Distances { pub readonly to_station: Map<Text, Distance> }

pub fn Distances.new(state: State, origin: Str) -> Distances {
  locations = locate_stations(state)
  here = location_of(locations, origin)
  neighbors = neighbors_of(state, locations, here.district)
  minutes = RoadMap(state).minutes_from(origin)

  var to_station = Map<Text, Distance>()
  for station, there in locations {
    to_station[station] = Distance {
      ring: ring_between(here, there, neighbors),
      minutes: minutes.get(station),
    }
  }

  Distances { to_station }
}

pub fn Distances.to(self, station: Str) -> Distance {
  @to_station.get(station) else panic("stations are never removed")
}

data Location { area: Text, district: Text }

fn locate_stations(state: State) -> Map<Text, Location> {
  var locations = Map<Text, Location>()
  for row in state.stations.all() {
    area = row.value().area
    locations[row.key()] = Location { area, district: places.area_named(state, area).district }
  }

  locations
}

fn location_of(locations: Map<Text, Location>, station: Str) -> read Location {
  locations.get(station) else panic("stations are never removed")
}

fn neighbors_of(state: State, locations: Map<Text, Location>, district: Str) -> Set<Text> {
  var neighbors = Set<Text>()
  for (one_end, other_end) in state.roads.all().keys() {
    one = location_of(locations, one_end).district
    other = location_of(locations, other_end).district
    if one == district { neighbors.add(other) }
    if other == district { neighbors.add(one) }
  }

  neighbors
}

fn ring_between(here: Location, there: Location, neighbors: Set<Text>) -> Ring {
  if there.area == here.area { return :area }
  if there.district == here.district { return :district }
  if neighbors.has(there.district) { :neighbors } else { :everywhere }
}
