import server/scenarios { wait }
import ./api/scenes {
  Region, Watch, approve, arrive, arrive_at_fire, ask, close_request, items_of, moment_at,
  release_engine, with_region, with_three_stations,
}
import ./arrivals { Arrival }
import ./places { Area, Station }

with scenarios

fn order(region: Region, query: Str = "") -> Text {
  items_of(region.officer.get("/board/release-order{query}"))
    .map(item => "{item.text_at("engine.name")} {item.text_at("reason")}")
    .join(", ")
}

test "tired crews go first, then as many as a thin home lacks, then the longest away" {
  with_region(region => {
    (fire, other_fire) = (ask(region.commander, "crag", 5), ask(region.commander, "bay", 1))
    wait(1h)
    for (station, id, engine) in [
      ("surf", fire, "surf-1"),
      ("bay", other_fire, "bay-1"),
      ("pine", fire, "pine-2"),
      ("pine", fire, "pine-1"),
    ] {
      _ = region.send(station, id, [engine])
      wait(2h, jumps: 2)
    }

    expect order(region)
      == "surf-1 longest_away, bay-1 longest_away, pine-2 longest_away, pine-1 longest_away"
    region.set_minimum("valley", 3)
    wait(9h, jumps: 2)
    expect order(region)
      == "surf-1 shift_over, pine-2 home_is_thin, bay-1 longest_away, pine-1 longest_away"
    expect order(region, "?request={other_fire}") == "bay-1 longest_away"

    // One engine on its way home is all that the valley lacks.
    _ = release_engine(region.commander, "pine-2")
    expect order(region) == "surf-1 shift_over, bay-1 longest_away, pine-1 longest_away"
  })
}

test "engines that stand in are listed only as far as their area can spare them" {
  with_region(region => {
    for (minimum, engine) in [(5, "crag-2"), (6, "crag-1")] {
      region.set_minimum("valley", minimum)
      job = region.only_cover_job()
      _ = region.send("crag", job, [engine])
      _ = arrive(region.chief("crag"), engine, region.need(job).text_at("station"))
      wait(1m)
    }

    expect order(region) == ""
    region.set_minimum("valley", 5)
    expect order(region) == "crag-2 cover_not_needed"
  })
}

test "engines at closed fires go before those that are working, and then the less urgent" {
  with_three_stations(region => {
    a = ask(region.commander, "crag", 3, priority: "life")
    watch = Watch { noon: moment_at(region.send("crag", a, ["crag-1"]), "made_at") }
    watch.wait_until(12, 1)
    _ = region.send("bay", ask(region.commander, "bay", 1), ["bay-1"])
    watch.wait_until(12, 2)
    c = ask(region.commander, "pine", 1, priority: "property")
    _ = region.send("pine", c, ["pine-1"])
    if each(false, true) {
      expect arrive_at_fire(region.chief("pine"), "pine-1", c).status() == 200
    }

    expect order(region) == "bay-1 longest_away, pine-1 longest_away, crag-1 longest_away"

    expect close_request(region.commander, c).status() == 200
    expect order(region) == "pine-1 fire_closed, bay-1 longest_away, crag-1 longest_away"
    watch.wait_until(28, 0)
    expect order(region) == "crag-1 shift_over, pine-1 fire_closed, bay-1 longest_away"

    // Among tired crews, only the time away counts.
    watch.wait_until(28, 3)
    expect order(region) == "crag-1 shift_over, bay-1 shift_over, pine-1 shift_over"
  })
}

test "a thin home gets back the engine that can best be spared, unless one is already coming" {
  with_three_stations(region => {
    a = ask(region.commander, "pine", 1, priority: "life")
    _ = region.send("pine", a, ["pine-1"])
    wait(1m)
    waiting = region.send("pine", ask(region.commander, "pine", 1), ["pine-2"])
    expect approve(region.officer, waiting.text_at("id"), 0).status() == 200
    expect order(region) == "pine-2 home_is_thin, pine-1 longest_away"

    expect close_request(region.commander, a).status() == 200
    expect order(region) == "pine-1 fire_closed, pine-2 longest_away"
    expect release_engine(region.commander, "pine-1").status() == 200
    expect order(region) == "pine-2 longest_away"

    // A new engine counts as driving home too.
    region.set_minimum("valley", 2)
    expect order(region) == "pine-2 home_is_thin"
    expect region.officer.post("/engines", `{"name":"pine-3","home":"pine"}`).status() == 201
    expect order(region) == "pine-2 longest_away"
  })
}

test "engines that set out together go by name, and an unknown request has no order" {
  with_three_stations(region => {
    id = ask(region.commander, "crag", 2)
    expect region.send("crag", id, ["crag-2", "crag-1"]).status() == 201
    expect order(region) == "crag-1 longest_away, crag-2 longest_away"
    expect region.officer.get("/board/release-order?request=nothing").status() == 404
  })
}

test "urgency doesn't count among closed fires, and closing one again changes nothing" {
  with_three_stations(region => {
    a = ask(region.commander, "crag", 1, priority: "life")
    expect region.send("crag", a, ["crag-1"]).status() == 201
    wait(1m)
    b = ask(region.commander, "bay", 1)
    expect region.send("bay", b, ["bay-1"]).status() == 201

    closed = close_request(region.commander, a)
    expect closed.status() == 200 and close_request(region.commander, b).status() == 200
    expect order(region) == "crag-1 fire_closed, bay-1 fire_closed"
    again = close_request(region.commander, a)
    expect again.status() == 200 and again.body == closed.body
  })
}

test "engines that began to stand in at the same moment go area by area, and then by name" {
  var state = State {}
  for place in ["home", "east", "west"] {
    state.areas.insert(place, Area { district: "north", minimum_cover: 0 })
    state.stations.insert(place, Station { area: place })
  }

  for (name, host) in [("a", "west"), ("b", "east"), ("c", "west")] {
    arrival = Arrival(host, host, "crew", Moment.epoch())
    state.engines.insert(name, Engine { home: "home", status: :at_station(arrival) })
  }

  expect suggest(state, Moment.epoch()).map(it => it.name) == ["a", "c", "b"]
}
