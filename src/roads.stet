// Roads between stations. road_map.stet has the travel times that follow from them.
import error
import server/saved_state { Tx }
import ./cover_jobs
import ./places { Name }
import ./state { State }
import ./widening

pub type RoadMinutes = Int where 1 <= it <= 1_440

pub const max_roads = 5_000

// A road goes both ways, so it's stored once, with its ends in order.
fn road_key(one_end: Str, other_end: Str) -> (Text, Text) {
  if one_end < other_end { (one_end, other_end) } else { (other_end, one_end) }
}

pub fn put_road(
  edit state: State,
  edit tx: Tx,
  one_end: Name,
  other_end: Name,
  minutes: RoadMinutes,
) {
  if not state.stations.has(one_end) or not state.stations.has(other_end) {
    fail error.not_found("There's no such station.")
  }

  error.check(one_end != other_end, "A road joins two different stations.", code: "same_station")
  key = road_key(one_end, other_end)
  if not state.roads.has(key) and state.roads.size() >= max_roads {
    fail error.conflict("The map has too many roads.", code: "too_many")
  }

  state.roads.put(key, minutes)
  review_ends(edit state, edit tx, key)
}

pub fn close_road(edit state: State, edit tx: Tx, one_end: Str, other_end: Str) {
  key = road_key(one_end, other_end)
  _ = error.found(state.roads.get(key))
  state.roads.remove(key)
  widening.after_closing_road(edit state, key)
  review_ends(edit state, edit tx, key)
}

// A road can cut a station off or join it up again, which changes where its area's cover jobs go.
fn review_ends(edit state: State, edit tx: Tx, ends: (Text, Text)) {
  cover_jobs.review(edit state, edit tx, places.area_of(state, ends.0))
  cover_jobs.review(edit state, edit tx, places.area_of(state, ends.1))
}
