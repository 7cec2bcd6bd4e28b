// Roads between stations. road_map.stet has the travel times that follow from them.
import error
import server/saved_state { Tx }
import ./cover_jobs
import ./effects
import ./map_changes
import ./places { Name }
import ./state { State }

pub type RoadMinutes = Int where 1 <= it <= 1_440

pub const max_roads = 5_000

// A road goes both ways, so it's stored once, with its ends in order.
fn road_key(one_end: Str, other_end: Str) -> (Text, Text) {
  if one_end < other_end { (one_end, other_end) } else { (other_end, one_end) }
}

pub fn put_road(
  edit state: State,
  edit tx: Tx,
  one_end: Name,
  other_end: Name,
  minutes: RoadMinutes,
) {
  if not state.stations.has(one_end) or not state.stations.has(other_end) {
    fail error.not_found("There's no such station.")
  }

  error.check(one_end != other_end, "A road joins two different stations.", code: "same_station")
  key = road_key(one_end, other_end)
  if not state.roads.has(key) and state.roads.size() >= max_roads {
    fail error.conflict("The map has too many roads.", code: "too_many")
  }

  state.roads.put(key, minutes)
  cover_jobs.review(edit state, edit tx, none)
}

pub fn close_road(edit state: State, edit tx: Tx, one_end: Str, other_end: Str) {
  claim if succeeds { effects.places_add_up(old state, state) }

  key = road_key(one_end, other_end)
  _ = error.found(state.roads.get(key))
  state.roads.remove(key)
  map_changes.after_closing_road(edit state, key)
  cover_jobs.review(edit state, edit tx, none)
}
