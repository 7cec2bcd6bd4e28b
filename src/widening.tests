import sim
import server/scenarios { wait }
import ./api/scenes {
  Region, approve, arrive, ask, break_down, change_rest, decline_request, moment_at, release_engine,
  with_lean_region,
}

with scenarios

// Starts two minutes after a fire at pine has asked for one engine, which only crag can spare.
fn with_fire(scene: fn(Region, Str), travel_limit: Int? = none) {
  sim.set_max_delay(0ms)
  with_lean_region(region => {
    id = ask(region.commander, "pine", 1, travel_limit: travel_limit)
    expect reach_of(region, id) == "district until 10"
    wait(2m)
    scene(region, id)
  })
}

// The request's ring, and when it next widens, in whole minutes from when it was posted.
fn reach_of(region: Region, id: Str) -> Text {
  need = region.need(id)
  ring = need.text_at("open_to")
  if ring == "everywhere" { return ring }
  "{ring} until {(moment_at(need, "widens_at") - moment_at(need, "posted_at")) / 1m}"
}

test "a fire widens when its last helper's spare engine goes to another" {
  with_fire((region, id) => {
    expect region.send("crag", ask(region.commander, "crag", 1), ["crag-1"]).status() == 201
    expect reach_of(region, id) == "neighbors until 12"
    expect region.send("bay", id, ["bay-1"]).status() == 201
  })
}

test "a fire widens when an override takes its last helper's engines, and not while that waits" {
  with_fire((region, id) => {
    waiting = region.send("crag", ask(region.commander, "crag", 2), ["crag-1", "crag-2"])
    expect reach_of(region, id) == "district until 10"
    expect approve(region.officer, waiting.text_at("id"), 0).status() == 200
    expect reach_of(region, id) == "neighbors until 12"
  })
}

test "a breakdown or a raised minimum widens a fire" {
  with_fire((region, id) => {
    if each(true, false) {
      expect break_down(region.chief("crag"), "crag-1").status() == 200
    } else {
      region.set_minimum("ridge", 2)
    }

    expect reach_of(region, id) == "neighbors until 12"
  })
}

test "a fire keeps its ring and its time until the last crew in reach is stood down" {
  with_fire((region, id) => {
    expect change_rest(region.chief("crag"), "crag-1", 60).status() == 200
    expect reach_of(region, id) == "district until 10"
    expect change_rest(region.chief("crag"), "crag-2", 60).status() == 200
    expect reach_of(region, id) == "neighbors until 12"
  })
}

test "a fire widens when the engine that gave its helper one to spare is released" {
  with_fire((region, _) => {
    region.set_minimum("ridge", 3)
    job = region.only_cover_job()
    expect region.send("bay", job, ["bay-1"]).status() == 201
    _ = arrive(region.chief("bay"), "bay-1", "crag")
    region.set_minimum("ridge", 2)
    region.set_minimum("lake", 0)

    id = ask(region.commander, "pine", 1)
    expect reach_of(region, id) == "district until 10"
    wait(2m)
    expect release_engine(region.officer, "bay-1").status() == 200
    expect reach_of(region, id) == "neighbors until 12"
  })
}

test "a fire passes a ring that has no help, and doesn't come back" {
  with_fire((region, id) => {
    expect break_down(region.chief("bay"), "bay-1").status() == 200
    expect reach_of(region, id) == "district until 10"
    expect break_down(region.chief("crag"), "crag-1").status() == 200
    expect reach_of(region, id) == "everywhere"
    for at in ["bay", "crag"] {
      expect arrive(region.chief(at), "{at}-1", at).status() == 200
    }

    expect reach_of(region, id) == "everywhere"
  })
}

test "a fire doesn't wait for a station that has declined" {
  with_fire((region, id) => {
    wait(9m)
    _ = decline_request(region.chief("crag"), id)
    expect reach_of(region, id) == "neighbors until 20"
    expect break_down(region.chief("bay"), "bay-1").status() == 200
    expect reach_of(region, id) == "everywhere"
  })
}

test "a fire goes everywhere when its only road closes" {
  with_fire((region, id) => {
    expect region.officer.delete("/roads/pine/crag").status() == 204
    expect reach_of(region, id) == "everywhere"
  })
}

test "a fire widens when a slower road puts its helper past the travel limit" {
  with_fire(travel_limit: 30, scene: (region, id) => {
    _ = region.officer.put("/roads/pine/bay", `{"minutes":30}`)
    _ = region.officer.put("/roads/pine/crag", `{"minutes":30}`)
    expect reach_of(region, id) == "district until 10"
    _ = region.officer.put("/roads/pine/crag", `{"minutes":31}`)
    expect reach_of(region, id) == "neighbors until 12"
  })
}

test "a fire widens when its help goes to a cover job, but a cover job waits out its time" {
  with_fire((region, id) => {
    region.set_minimum("valley", 2)
    job = region.only_cover_job()
    expect region.need(job).text_at("station") == "pine"
    expect reach_of(region, job) == "district until 10"
    if each(true, false) {
      expect region.send("crag", job, ["crag-1"]).status() == 201
      expect reach_of(region, id) == "neighbors until 12"
    } else {
      expect region.send("crag", id, ["crag-1"]).status() == 201
      expect region.need(id).text_at("status") == "filled"
      wait(9m)
      expect reach_of(region, job) == "district until 10"
      wait(65s)
      expect reach_of(region, job) == "neighbors until 20"
    }
  })
}
