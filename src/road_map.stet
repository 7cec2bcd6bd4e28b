// Finding routes along the open roads.
import graph
import ./places
import ./state { State }

// The map as a graph. Its edges are the roads, in order, and the claims speak of them by `ends`.
pub type RoadMap {
  numbers: Map<Text, Size>,
  ends: List<(Int, Int)>,
  minutes: List<u32>,
  network: graph.Network,
}
  claim @ends.size == @minutes.size and @network.edge_count == @ends.size
  claim @network.has_only_edges(@ends, true)
  claim every i in 0..@ends.size {
    @network.has_numbered_edge(@ends[i].0, @ends[i].1, i)
      and @network.has_numbered_edge(@ends[i].1, @ends[i].0, i)
  }

spec fn are_distinct(numbers: Map<Text, Size>) -> Bool {
  every one, m in numbers {
    m < numbers.size and every other, n in numbers { m != n or one == other }
  }
}

spec fn is_edge(numbers: Map<Text, Size>, road: (Text, Text), edge: (Int, Int)) -> Bool {
  numbers.get(road.0) is some(m) and m == edge.0 and numbers.get(road.1) is some(n) and n == edge.1
}

pub fn RoadMap.new(state: State) -> RoadMap {
  spec roads = state.roads.entries()
  claim are_distinct(result.numbers) and result.network.graph.node_count == result.numbers.size
  claim result.ends.size == roads.size and result.network.edge_count == roads.size
  claim result.minutes.size == roads.size
  claim every i in 0..roads.size {
    is_edge(result.numbers, roads[i].0, result.ends[i]) and result.minutes[i] == roads[i].1
  }

  numbers = number_stations(state)
  var ends = List<(Int, Int)>(), minutes = List<u32>()
  for done, ((one_end, other_end), time) in state.roads.all().to_list() {
    invariant ends.size == done and minutes.size == done
    invariant every i in 0..done {
      is_edge(numbers, roads[i].0, ends[i]) and minutes[i] == roads[i].1
    }

    ends.push((number_of(numbers, one_end), number_of(numbers, other_end)))
    minutes.push(u32(time))
  }

  network = graph.Network.undirected(numbers.size, ends) else panic("every end has a number")
  RoadMap { numbers, ends, minutes, network }
}

fn number_stations(state: State) -> Map<Text, Size> {
  claim are_distinct(result)

  var numbers = Map<Text, Size>()
  for name in state.stations.all().keys() {
    if not numbers.has(name) { numbers[name] = numbers.size }
  }

  numbers
}

fn number_of(numbers: Map<Text, Size>, station: Str) -> Size {
  numbers.get(station) else panic("stations are never removed")
}

// The minutes by the quickest route between `origin` and each station. A station that no open road
// leads to is left out.
pub fn minutes_from(state: State, origin: Str) -> Map<Text, Int> {
  claim result.get(origin) == some(0)
  claim identical(result, RoadMap(state).minutes_from(origin))

  // No road is a short cut.
  claim every (ends, minutes) in state.roads.entries() {
    is_no_quicker(result, ends.0, ends.1, minutes)
      and is_no_quicker(result, ends.1, ends.0, minutes)
  }

  // Each time can be driven: it's that of the station before, plus the road from there.
  claim every station, _ in result {
    station == origin or any (ends, minutes) in state.roads.entries() {
      (ends.1 == station and is_last_leg(result, ends.0, station, minutes))
        or (ends.0 == station and is_last_leg(result, ends.1, station, minutes))
    }
  }

  times = RoadMap(state).minutes_from(origin)
  spec roads = state.roads.entries()
  prove every i in 0..roads.size {
    is_no_quicker(times, roads[i].0.0, roads[i].0.1, roads[i].1)
      and is_no_quicker(times, roads[i].0.1, roads[i].0.0, roads[i].1)
  }

  times
}

pub fn RoadMap.minutes_from(self, origin: Str) -> Map<Text, Int> {
  by_station(@numbers, @paths_from(number_of(@numbers, origin)))
}

fn RoadMap.paths_from(self, start: Size) -> graph.ShortestPaths {
  claim result.cost_spec(start) == 0
  claim every i in 0..@ends.size {
    is_relaxed(result, @ends[i].0, @ends[i].1, @minutes[i])
      and is_relaxed(result, @ends[i].1, @ends[i].0, @minutes[i])
  }

  claim every n in 0..@network.graph.node_count {
    n == start or not result.has_path(n) or any i in 0..@ends.size {
      (@ends[i].1 == n and is_tight(result, @ends[i].0, n, @minutes[i]))
        or (@ends[i].0 == n and is_tight(result, @ends[i].1, n, @minutes[i]))
    }
  }

  // allow(slow-guard): the guard's loop is over the list of starts, which has one item.
  @network.shortest_paths([start], @minutes)
}

spec fn is_relaxed(paths: graph.ShortestPaths, from: Int, to: Int, cost: Int) -> Bool {
  if paths.cost_spec(from) <= longest_drive {
    paths.has_path(to) and paths.cost_spec(to) <= paths.cost_spec(from) + cost
  }
}

spec fn is_tight(paths: graph.ShortestPaths, from: Int, to: Int, cost: Int) -> Bool {
  paths.has_path(from) and paths.cost_spec(to) == paths.cost_spec(from) + cost
}

fn by_station(numbers: Map<Text, Size>, paths: graph.ShortestPaths) -> Map<Text, Int> {
  claim every station: Text {
    if numbers.get(station) is some(number) and paths.has_path(number) {
      result.get(station) is some(cost) and cost == paths.cost_spec(number)
    } else {
      not result.has(station)
    }
  }

  var minutes = Map<Text, Int>()
  for station, number in numbers {
    if paths.cost(number) is some(cost) { minutes[station] = cost }
  }

  minutes
}

// No quickest route on the largest map takes longer. The graph library's claims need some limit,
// since they count a station that's cut off as a very long way away.
const longest_drive = places.max_stations * 1_440

spec fn is_no_quicker(times: Map<Text, Int>, from: Text, to: Text, minutes: Int) -> Bool {
  if times.get(from) is some(start) and start <= longest_drive {
    times.get(to) is some(end) and end <= start + minutes
  }
}

spec fn is_last_leg(times: Map<Text, Int>, from: Text, to: Text, minutes: Int) -> Bool {
  times.get(from) is some(start) and times.get(to) is some(end) and end == start + minutes
}

// A number for each station, in order of name. Two have the same one if open roads join them.
pub fn RoadMap.pieces(self) -> Map<Text, Int> {
  labels = @network.graph.connected_components().labels
  Map.of_pairs(@numbers.map((name, number) => (name, Int(labels[number]))))
}
