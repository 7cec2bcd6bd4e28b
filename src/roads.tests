import ./places { Area, Station }
import ./road_map { minutes_from }

type End = Int where 0 <= it < 5
data Road { one_end: End, other_end: End, minutes: RoadMinutes }

test "travel times agree with trying every stop on the way" (roads: List<Road>) {
  var state = State {}, tx = saved_state.fake_tx("", Moment.epoch())
  state.areas.insert("a", Area { district: "d", minimum_cover: 0 })
  for end in 0..5 { state.stations.insert("s{end}", Station { area: "a" }) }

  no_route = 1_000_000
  var best =
    List.filled_by(5, from => List.filled_by(5, to => if from == to { 0 } else { no_route }))
  for road in roads {
    if road.one_end == road.other_end { continue }
    put_road(edit state, edit tx, "s{road.one_end}", "s{road.other_end}", road.minutes)
    best[road.one_end][road.other_end] = road.minutes
    best[road.other_end][road.one_end] = road.minutes
  }

  for stop in 0..5 {
    for from in 0..5 {
      for to in 0..5 {
        best[from][to] = min(best[from][to], best[from][stop] + best[stop][to])
      }
    }
  }

  for from in 0..5 {
    minutes = minutes_from(state, "s{from}")
    for to in 0..5 {
      expect (minutes.get("s{to}") else no_route) == best[from][to]
    }
  }
}
