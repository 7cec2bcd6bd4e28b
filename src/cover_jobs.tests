import server/scenarios
import ./api/scenes {
  Region, approve, arrive, arrive_at_fire, ask, break_down, close_request, cover_in, is_refused,
  items_of, object, release_engine, with_region,
}

with scenarios

// The station of each open cover job, oldest first. This goes by the record of all requests, where
// `Region.cover_jobs` goes by the unfilled list.
fn job_stations(region: Region) -> Text {
  items_of(region.officer.get("/requests"))
    .reversed()
    .filter(need => need.text_at("kind") == "cover" and need.text_at("status") == "open")
    .map(job => job.text_at("station"))
    .join(" ")
}

// Empties pine by an override, which leaves the valley one short. Returns the cover job's id.
fn empty_pine(region: Region) -> Text {
  region.set_minimum("valley", 3)
  waiting = region.send("pine", ask(region.commander, "oak", 2), ["pine-1", "pine-2"])
  expect job_stations(region) == ""
  _ = approve(region.officer, waiting.text_at("id"), 2)
  expect job_stations(region) == "pine"
  region.only_cover_job()
}

test "an emptied station gets a job, and the engine that takes it is cover once it arrives" {
  with_region(region => {
    (job, crag) = (empty_pine(region), region.chief("crag"))
    expect region.need(job).text_at("open_to") == "district"
    expect is_refused(region.send("oak", job, ["oak-1"]), 409, "same_area")
    expect is_refused(close_request(region.officer, job), 409, "cover_job")

    expect region.send("crag", job, ["crag-1"]).status() == 201
    expect job_stations(region) == ""
      and cover_in(crag, "valley") == 2
      and cover_in(crag, "ridge") == 1
    expect is_refused(arrive(crag, "crag-1", "oak"), 409, "not_expected")
    expect is_refused(arrive_at_fire(crag, "crag-1", job), 409, "not_expected")
    expect arrive(crag, "crag-1", "pine").status() == 200
    expect job_stations(region) == ""
      and cover_in(crag, "valley") == 3
      and cover_in(crag, "ridge") == 1

    // It's now its host's to send, and the move has cost its crew no rest.
    fire = ask(region.commander, "crag", 1)
    expect is_refused(region.send("crag", fire, ["crag-1"]), 409, "not_at_station")
    expect region.send("pine", ask(region.commander, "pine", 1), ["crag-1"]).status() == 202
  })
}

test "a move that leaves its own area thin needs an override, and posts a job there" {
  with_region(region => {
    job = empty_pine(region)
    region.set_minimum("ridge", 2)
    waiting = region.send("crag", job, ["crag-1"])
    expect approve(region.officer, waiting.text_at("id"), 1).status() == 200
    expect job_stations(region) == "crag"
  })
}

test "a job is posted again if its engine will never arrive" {
  with_region(region => {
    _ = region.send("crag", empty_pine(region), ["crag-1"])
    (action, by_officer) =
      each(("turn-back", false), ("turn-back", true), ("out-of-service", false), ("release", true))
    client = if by_officer { region.officer } else { region.chief("crag") }
    expect client.post("/engines/crag-1/{action}", "").status() == 200
    expect job_stations(region) == "pine"
  })
}

test "jobs go to the emptiest stations, and close as engines come home" {
  with_region(region => {
    region.set_minimum("valley", 4)
    for engine in ["oak-1", "pine-1", "pine-2"] {
      _ = break_down(region.chief(engine.cut('-').0), engine)
    }

    expect job_stations(region) == "oak pine pine"
    _ = arrive(region.chief("oak"), "oak-1", "oak")
    expect job_stations(region) == "pine pine"
    region.set_minimum("valley", 2)
    expect job_stations(region) == ""
  })
}

test "a new area gets its jobs along with its first station" {
  with_region(region => {
    _ = region.officer.put("/areas/mesa", `{"district":"east","minimum_cover":2}`)
    _ = region.officer.post("/stations", `{"name":"butte","area":"mesa"}`)
    expect job_stations(region) == "butte butte"
  })
}

test "an engine that stands in goes home once it can be spared, or by an override" {
  with_region(region => {
    (officer, crag) = (region.officer, region.chief("crag"))
    _ = region.send("crag", empty_pine(region), ["crag-1"])
    _ = arrive(crag, "crag-1", "pine")
    expect release_engine(crag, "crag-1").status() == 403
    expect is_refused(release_engine(officer, "crag-1"), 409, "cover_needed")

    if each(true, false) {
      _ = release_engine(officer, "pine-1")
      _ = arrive(region.chief("pine"), "pine-1", "pine")
      expect release_engine(officer, "crag-1").status() == 200
      expect job_stations(region) == "" and officer.get("/overrides").int_at("items.size") == 1
    } else {
      consent = `{"reason":"needed at home","cover_left":2}`
      expect region.commander.post("/engines/crag-1/release/override", consent).status() == 403
      expect officer.post("/engines/crag-1/release/override", consent).status() == 200
      expect job_stations(region) == "pine" and officer.get("/overrides").int_at("items.size") == 2
    }

    expect arrive(crag, "crag-1", "crag").status() == 200 and cover_in(crag, "ridge") == 2
  })
}

test "an officer who sends cover home gets no less than they agreed to, even above the minimum" {
  with_region(region => {
    (officer, path) = (region.officer, "/engines/crag-1/release/override")
    _ = region.send("crag", empty_pine(region), ["crag-1"])
    _ = arrive(region.chief("crag"), "crag-1", "pine")

    // The officer sees three engines. Then the minimum is lowered, and one of them leaves.
    region.set_minimum("valley", 1)
    expect region.send("oak", ask(region.commander, "oak", 1), ["oak-1"]).status() == 201
    refusal = officer.post(path, `{"reason":"needed at home","cover_left":2}`)
    expect is_refused(refusal, 409, "cover_changed") and cover_in(officer, "valley") == 2

    expect officer.post(path, `{"reason":"needed at home","cover_left":1}`).status() == 200
    expect officer.get("/overrides").text_at("items.0.reason") == "needed at home"
  })
}

test "a job moves off a station that's cut off, while its area has another" {
  with_region(region => {
    _ = empty_pine(region)
    _ = region.officer.delete("/roads/pine/oak")
    expect job_stations(region) == "oak"
    _ = region.officer.delete("/roads/oak/crag")
    expect job_stations(region) == "oak"
    _ = region.officer.put("/roads/pine/crag", `{"minutes":50}`)
    expect job_stations(region) == "pine"
    expect region.send("crag", region.only_cover_job(), ["crag-1"]).status() == 201
  })
}

test "a job moves off a station whose only roads lead to areas with no engine to send" {
  with_region(region => {
    officer = region.officer
    _ = empty_pine(region)
    _ = officer.put("/areas/cape", `{"district":"north","minimum_cover":0}`)
    _ = officer.post("/stations", `{"name":"tip","area":"cape"}`)
    _ = officer.put("/roads/pine/tip", `{"minutes":5}`)
    _ = officer.delete("/roads/pine/oak")
    expect job_stations(region) == "oak"

    // From here on, no change touches the valley or its roads. Only pine can be reached from surf.
    _ = officer.delete("/roads/bay/surf")
    _ = officer.put("/roads/surf/tip", `{"minutes":5}`)
    region.set_minimum("ridge", 2)
    expect job_stations(region) == "oak"
    expect region.send("bay", ask(region.commander, "bay", 2), ["bay-1", "bay-2"]).status() == 201
    expect job_stations(region) == "pine"
    expect region.send("surf", region.only_cover_job(), ["surf-1"]).status() == 201
  })
}

test "more jobs than one change can post are moved by the next" {
  with_region(region => {
    officer = region.officer
    for area in ["a", "b", "c"] {
      _ = officer.put("/areas/{area}", `{"district":"west","minimum_cover":50}`)
      for end in ["far", "near"] {
        _ = officer.post("/stations", object("'name':'{area}-{end}','area':'{area}'"))
      }
    }

    for ends in ["a-near/b-near", "b-near/c-near", "c-near/pine"] {
      _ = officer.put("/roads/{ends}", `{"minutes":5}`)
    }

    expect far_jobs(region) == 50
    region.set_minimum("ridge", 1)
    expect far_jobs(region) == 0
    expect officer.get("/board/unfilled?limit=200").int_at("items.size") == 150
  })
}

fn far_jobs(region: Region) -> Int {
  region.cover_jobs().count(job => job.text_at("station").ends_with("-far"))
}
