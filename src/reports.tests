import server/saved_state
import ./places { Area, Station }

test "an arrival doesn't cut a rest short when the clock has been set back" {
  rested_at = Moment.epoch() + 1h
  var state = State {}, tx = saved_state.fake_tx("crew", Moment.epoch())
  state.areas.insert("valley", Area { district: "north", minimum_cover: 0 })
  state.stations.insert("pine", Station { area: "valley" })
  state.engines.insert("pine-1", Engine {
    home: "pine",
    status: :returning,
    left_for_fire: rested_at,
    rests_until: rested_at,
  })

  arrive_at_station(edit state, edit tx, "pine-1", "pine")
  expect state.engines.get("pine-1")?.rests_until == some(rested_at)
}
