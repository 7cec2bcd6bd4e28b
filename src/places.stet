// The map. Each station is in one area, and each area is in one district.
import error
import server/saved_state { Tx }
import server/store
import ./cover_jobs
import ./map_changes
import ./state { State }

const name_bytes = ascii_set_where(c => c is 'a'..='z' | '0'..='9' | '-')

// What a district, an area, a station or an engine is called, in paths and in JSON.
pub type Name = Text
  where 1 <= it.size <= 40 and it.skip(0, name_bytes) == it.size,
    "must be 1 to 40 lower-case letters, digits or hyphens"

pub type MinimumCover = Int where 0 <= it <= 50

pub data Area { district: Name, minimum_cover: MinimumCover }
pub data Station { area: Name }

pub data StationIndexes { area: store.Index<Text> }

pub StationIndexes is store.Indexes<Text, Station> {
  fn add_keys(edit self, _name: Text, station: Station) { @area.add(station.area) }
}

pub const max_areas = 1_000
pub const max_stations = 1_000

pub fn put_area(edit state: State, edit tx: Tx, name: Name, take area: Area) {
  if not state.areas.has(name) and state.areas.size() >= max_areas {
    fail error.conflict("The map has too many areas.", code: "too_many")
  }

  if state.areas.get(name) is some(was) and was.district != area.district {
    map_changes.before_moving_area(edit state, name)
  }

  state.areas.put(name, area)
  cover_jobs.review(edit state, edit tx, name)
}

// A station never changes its area, since that would move cover without any engine arriving.
pub fn add_station(edit state: State, edit tx: Tx, name: Name, station: Station) {
  if not state.areas.has(station.area) {
    fail error.bad_request("There's no such area.", code: "unknown_area")
  }

  if state.stations.has(name) { fail error.conflict("That name is in use.", code: "taken") }
  if state.stations.size() >= max_stations {
    fail error.conflict("The map has too many stations.", code: "too_many")
  }

  state.stations.insert(name, station)
  cover_jobs.review(edit state, edit tx, station.area)
}

// Checks a station that a request's body names.
pub fn known_station(state: State, name: Str) -> Station {
  state.stations.get(name)
    else fail error.bad_request("There's no such station.", code: "unknown_station")
}

// Looks up an area that a stored row names.
pub fn area_named(state: State, name: Str) -> Area {
  state.areas.get(name) else panic("areas are never removed")
}

// The area of a station that a stored row names.
pub fn area_of(state: State, station: Str) -> Name {
  (state.stations.get(station) else panic("stations are never removed")).area
}
