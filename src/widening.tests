import sim
import server/scenarios { wait }
import ./api/scenes {
  Region, Watch, approve, arrive, ask, break_down, change_rest, decline_request, reach_of,
  release_engine, turn_back, with_lean_region, with_three_stations,
}

with scenarios

// Starts at 12:02. At noon, a fire at pine asked for one engine, which only crag can spare.
fn with_fire(scene: fn(Region, Watch, Str), travel_limit: Int? = none) {
  sim.set_max_delay(0ms)
  with_lean_region(region => {
    id = ask(region.commander, "pine", 1, travel_limit: travel_limit)
    watch = region.watch_from(id)
    expect reach_of(region.need(id), watch) == "district until 12:10"
    wait(2m)
    scene(region, watch, id)
  })
}

test "a fire widens when its last helper's spare engine goes to another" {
  with_fire((region, watch, id) => {
    expect region.send("crag", ask(region.commander, "crag", 1), ["crag-1"]).status() == 201
    expect reach_of(region.need(id), watch) == "neighbors until 12:12"
    expect region.send("bay", id, ["bay-1"]).status() == 201
  })
}

test "a fire widens when an override takes its last helper's engines, and not while that waits" {
  with_fire((region, watch, id) => {
    waiting = region.send("crag", ask(region.commander, "crag", 2), ["crag-1", "crag-2"])
    expect reach_of(region.need(id), watch) == "district until 12:10"
    expect approve(region.officer, waiting.text_at("id"), 0).status() == 200
    expect reach_of(region.need(id), watch) == "neighbors until 12:12"
  })
}

test "a breakdown or a raised minimum widens a fire" {
  with_fire((region, watch, id) => {
    if each(true, false) {
      expect break_down(region.chief("crag"), "crag-1").status() == 200
    } else {
      region.set_minimum("ridge", 2)
    }

    expect reach_of(region.need(id), watch) == "neighbors until 12:12"
  })
}

test "a fire keeps its ring and its time until the last crew in reach is stood down" {
  with_fire((region, watch, id) => {
    expect change_rest(region.chief("crag"), "crag-1", 60).status() == 200
    expect reach_of(region.need(id), watch) == "district until 12:10"
    expect change_rest(region.chief("crag"), "crag-2", 60).status() == 200
    expect reach_of(region.need(id), watch) == "neighbors until 12:12"
  })
}

test "a fire widens when the engine that gave its helper one to spare is released" {
  with_fire((region, watch, _) => {
    region.set_minimum("ridge", 3)
    job = region.only_cover_job()
    expect region.send("bay", job, ["bay-1"]).status() == 201
    _ = arrive(region.chief("bay"), "bay-1", "crag")
    region.set_minimum("ridge", 2)
    region.set_minimum("lake", 0)

    id = ask(region.commander, "pine", 1)
    expect reach_of(region.need(id), watch) == "district until 12:12"
    wait(2m)
    expect release_engine(region.officer, "bay-1").status() == 200
    expect reach_of(region.need(id), watch) == "neighbors until 12:14"
  })
}

test "a fire passes a ring that has no help, and doesn't come back" {
  with_fire((region, watch, id) => {
    expect break_down(region.chief("bay"), "bay-1").status() == 200
    expect reach_of(region.need(id), watch) == "district until 12:10"
    expect break_down(region.chief("crag"), "crag-1").status() == 200
    expect reach_of(region.need(id), watch) == "everywhere"
    for at in ["bay", "crag"] {
      expect arrive(region.chief(at), "{at}-1", at).status() == 200
    }

    expect reach_of(region.need(id), watch) == "everywhere"
  })
}

test "a fire doesn't wait for a station that has declined" {
  with_fire((region, watch, id) => {
    wait(9m)
    _ = decline_request(region.chief("crag"), id)
    expect reach_of(region.need(id), watch) == "neighbors until 12:20"
    expect break_down(region.chief("bay"), "bay-1").status() == 200
    expect reach_of(region.need(id), watch) == "everywhere"
  })
}

test "a fire goes everywhere when its only road closes" {
  with_fire((region, watch, id) => {
    expect region.officer.delete("/roads/pine/crag").status() == 204
    expect reach_of(region.need(id), watch) == "everywhere"
  })
}

test "a fire widens when a slower road puts its helper past the travel limit" {
  with_fire(travel_limit: 30, scene: (region, watch, id) => {
    _ = region.officer.put("/roads/pine/bay", `{"minutes":30}`)
    _ = region.officer.put("/roads/pine/crag", `{"minutes":30}`)
    expect reach_of(region.need(id), watch) == "district until 12:10"
    _ = region.officer.put("/roads/pine/crag", `{"minutes":31}`)
    expect reach_of(region.need(id), watch) == "neighbors until 12:12"
  })
}

test "a fire widens when its help goes to a cover job, but a cover job waits out its time" {
  with_fire((region, watch, id) => {
    region.set_minimum("valley", 2)
    job = region.only_cover_job()
    expect region.need(job).text_at("station") == "pine"
    expect reach_of(region.need(job), watch) == "district until 12:12"
    if each(true, false) {
      expect region.send("crag", job, ["crag-1"]).status() == 201
      expect reach_of(region.need(id), watch) == "neighbors until 12:12"
    } else {
      expect region.send("crag", id, ["crag-1"]).status() == 201
      expect region.need(id).text_at("status") == "filled"
      wait(9m)
      expect reach_of(region.need(job), watch) == "district until 12:12"
      wait(65s)
      expect reach_of(region.need(job), watch) == "neighbors until 12:22"
    }
  })
}

test "a cover job doesn't count its own area as help, even once that has an engine to spare" {
  with_three_stations(region => {
    region.set_minimum("valley", 3)
    job = region.only_cover_job()
    expect region.send("crag", job, ["crag-1"]).status() == 201
    expect region.need(job).text_at("open_to") == "district"
    region.set_minimum("valley", 1)
    region.set_minimum("ridge", 2)

    // The job reopens, and looks for help, before the review that closes it.
    expect turn_back(region.chief("crag"), "crag-1").status() == 200
    expect ["status", "open_to"].map(it => region.need(job).text_at(it)) == ["closed", "neighbors"]
  })
}
