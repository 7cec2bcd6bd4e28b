import server/scenarios { wait }
import ./scenes { ask, cover_in, is_refused, with_region }

with scenarios

test "chiefs claim parts of a request, and never more than is left" {
  with_region(region => {
    id = ask(region.commander, "pine", 3)
    expect region.send("pine", id, ["pine-1", "pine-2"]).text_at("status") == "accepted"
    expect cover_in(region.officer, "valley") == 2
    expect is_refused(region.send("oak", id, ["oak-1", "oak-2"]), 409, "too_many_engines")
    expect region.send("oak", id, ["oak-1"]).status() == 201
    expect is_refused(region.send("oak", id, ["oak-2"]), 409, "not_open")
    expect region.need(id).text_at("status") == "filled"
    expect region.commander.get("/requests/{id}/claims").int_at("items.size") == 2
  })
}

test "a claim takes only engines that stand at the chief's station, and takes all or none" {
  with_region(region => {
    (first, second) = (ask(region.commander, "pine", 3), ask(region.commander, "oak", 3))
    expect region.commander.post("/requests/{first}/claims", `{"engines":["pine-1"]}`).status()
      == 403
    expect is_refused(region.send("pine", first, ["pine-1", "oak-1"]), 409, "not_at_station")
    expect is_refused(region.send("pine", first, ["elm-1"]), 400, "unknown_engine")
    expect region.send("pine", first, ["pine-1", "pine-1"]).status() == 400
    expect region.send("pine", first, []).status() == 400
    expect cover_in(region.officer, "valley") == 4

    expect region.send("pine", first, ["pine-1"]).status() == 201
    expect is_refused(region.send("pine", second, ["pine-1"]), 409, "not_at_station")
  })
}

test "a station has to be in reach, and near enough by an open road" {
  with_region(region => {
    id = ask(region.commander, "pine", 5, ",'max_travel_minutes':30")
    expect is_refused(region.send("crag", id, ["crag-1"]), 409, "not_in_reach")
    wait(21m)
    expect region.send("crag", id, ["crag-1"]).status() == 201
    expect is_refused(region.send("bay", id, ["bay-1"]), 409, "too_far")
    _ = region.officer.delete("/roads/oak/crag")
    expect is_refused(region.send("crag", id, ["crag-2"]), 409, "no_route")
  })
}

test "an engine that breaks down reopens its place in the request" {
  with_region(region => {
    id = ask(region.commander, "pine", 1)
    _ = region.send("pine", id, ["pine-1"])
    wait(1h)
    _ = region.chief("pine").post("/engines/pine-1/out-of-service", "")
    wait(1m)
    expect region.need(id).int_at("unfilled") == 1 and region.need(id).text_at("open_to") == "area"
    expect region.send("pine", id, ["pine-2"]).status() == 201
  })
}

test "an area keeps its minimum cover" {
  with_region(region => {
    region.set_minimum("valley", 3)
    id = ask(region.commander, "pine", 2)
    expect region.send("pine", id, ["pine-1"]).status() == 201
    expect is_refused(region.send("oak", id, ["oak-1"]), 409, "cover_needed")
  })
}
