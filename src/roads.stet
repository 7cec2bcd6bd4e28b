// Roads between stations, and the travel times that follow from them.
import error
import graph
import server/saved_state { Tx }
import ./cover_jobs
import ./places { Name }
import ./state { State }

pub type RoadMinutes = Int where 1 <= it <= 1_440

pub const max_roads = 5_000

// A road goes both ways, so it's stored once, with its ends in order.
fn road_key(one_end: Str, other_end: Str) -> (Text, Text) {
  if one_end < other_end { (one_end, other_end) } else { (other_end, one_end) }
}

pub fn put_road(
  edit state: State,
  edit tx: Tx,
  one_end: Name,
  other_end: Name,
  minutes: RoadMinutes,
) {
  if not state.stations.has(one_end) or not state.stations.has(other_end) {
    fail error.not_found("There's no such station.")
  }

  error.check(one_end != other_end, "A road joins two different stations.", code: "same_station")
  key = road_key(one_end, other_end)
  if not state.roads.has(key) and state.roads.size() >= max_roads {
    fail error.conflict("The map has too many roads.", code: "too_many")
  }

  state.roads.put(key, minutes)
  review_ends(edit state, edit tx, key)
}

pub fn close_road(edit state: State, edit tx: Tx, one_end: Str, other_end: Str) {
  key = road_key(one_end, other_end)
  _ = error.found(state.roads.get(key))
  state.roads.remove(key)
  review_ends(edit state, edit tx, key)
}

// A road can cut a station off or join it up again, which changes where its area's cover jobs go.
fn review_ends(edit state: State, edit tx: Tx, ends: (Text, Text)) {
  cover_jobs.review(edit state, edit tx, places.area_of(state, ends.0))
  cover_jobs.review(edit state, edit tx, places.area_of(state, ends.1))
}

// The map as a graph.
pub type RoadMap { numbers: Map<Text, Size>, network: graph.Network, minutes: List<u32> }

pub fn RoadMap.new(state: State) -> RoadMap {
  var numbers = Map<Text, Size>()
  for number, name in state.stations.all().keys() { numbers[name] = number }

  var ends = List<(Int, Int)>(), minutes = List<u32>()
  for road in state.roads.all() {
    (one_end, other_end) = road.key()
    ends.push((number_of(numbers, one_end), number_of(numbers, other_end)))
    minutes.push(u32(road.value()))
  }

  network = graph.Network.undirected(numbers.size, ends) else panic("every end has a number")
  RoadMap { numbers, network, minutes }
}

fn number_of(numbers: Map<Text, Size>, station: Str) -> Size {
  numbers.get(station) else panic("stations are never removed")
}

// The minutes by the quickest route between `origin` and each station. A station that no open road
// leads to is left out.
pub fn minutes_from(state: State, origin: Str) -> Map<Text, Int> {
  map = RoadMap(state)
  paths = map.network.shortest_paths([number_of(map.numbers, origin)], map.minutes)
  var minutes = Map<Text, Int>()
  for station, number in map.numbers {
    if paths.cost(number) is some(cost) { minutes[station] = cost }
  }

  minutes
}

// Those of these stations that open roads join to some station that isn't among them.
pub fn RoadMap.joined_to_others(self, stations: [Text]) -> List<Text> {
  inside = Set.of(stations)
  others =
    @numbers.filter_map((name, number) => if inside.has(name) { none } else { some(Int(number)) })
  is_reached = @network.graph.reached(others)
  stations.filter(station => is_reached[number_of(@numbers, station)])
}
