import server/scenarios { wait }
import ./scenes { approve, ask, break_down, close_request, cover_in, is_refused, with_region }

with scenarios

test "chiefs claim parts of a request, and never more than is left" {
  with_region(region => {
    id = ask(region.commander, "pine", 3)
    expect region.send("pine", id, ["pine-1", "pine-2"]).text_at("status") == "accepted"
    expect cover_in(region.officer, "valley") == 2
    expect is_refused(region.send("oak", id, ["oak-1", "oak-2"]), 409, "too_many_engines")
    expect region.send("oak", id, ["oak-1"]).status() == 201
    expect is_refused(region.send("oak", id, ["oak-2"]), 409, "not_open")
    expect region.need(id).text_at("status") == "filled"
    expect region.commander.get("/requests/{id}/claims").int_at("items.size") == 2
  })
}

test "a claim takes only engines that stand at the chief's station, and takes all or none" {
  with_region(region => {
    (first, second) = (ask(region.commander, "pine", 3), ask(region.commander, "oak", 3))
    expect region.commander.post("/requests/{first}/claims", `{"engines":["pine-1"]}`).status()
      == 403
    expect is_refused(region.send("pine", first, ["pine-1", "oak-1"]), 409, "not_at_station")
    expect is_refused(region.send("pine", first, ["elm-1"]), 400, "unknown_engine")
    expect region.send("pine", first, ["pine-1", "pine-1"]).status() == 400
    expect region.send("pine", first, []).status() == 400
    expect cover_in(region.officer, "valley") == 4

    expect region.send("pine", first, ["pine-1"]).status() == 201
    expect is_refused(region.send("pine", second, ["pine-1"]), 409, "not_at_station")
  })
}

test "a station has to be in reach, and near enough by an open road" {
  with_region(region => {
    id = ask(region.commander, "pine", 5, travel_limit: 30)
    expect is_refused(region.send("crag", id, ["crag-1"]), 409, "not_in_reach")
    wait(21m)
    expect region.send("crag", id, ["crag-1"]).status() == 201
    expect is_refused(region.send("bay", id, ["bay-1"]), 409, "too_far")
    _ = region.officer.delete("/roads/oak/crag")
    expect is_refused(region.send("crag", id, ["crag-2"]), 409, "no_route")
  })
}

test "an engine that breaks down reopens its place in the request" {
  with_region(region => {
    id = ask(region.commander, "pine", 1)
    _ = region.send("pine", id, ["pine-1"])
    wait(1h)
    _ = break_down(region.chief("pine"), "pine-1")
    wait(1m)
    expect region.need(id).int_at("unfilled") == 1 and region.need(id).text_at("open_to") == "area"
    expect region.send("pine", id, ["pine-2"]).status() == 201
  })
}

test "a claim that breaks the minimum waits until a duty officer's override is recorded" {
  with_region(region => {
    region.set_minimum("valley", 3)
    id = ask(region.commander, "pine", 2)
    expect region.send("pine", id, ["pine-1"]).status() == 201
    waiting = region.send("oak", id, ["oak-1"])
    claim_id = waiting.text_at("id")
    expect waiting.status() == 202 and waiting.text_at("status") == "waiting"
    expect cover_in(region.officer, "valley") == 3 and region.need(id).int_at("filled") == 1
    expect is_refused(region.send("oak", id, ["oak-2"]), 409, "already_waiting")

    for stranger in [region.chief("oak"), region.commander] {
      expect approve(stranger, claim_id, 2).status() == 403
    }

    expect region.officer.post("/claims/{claim_id}/override", `{"reason":" ","cover_left":2}`)
        .status()
      == 400
    expect approve(region.officer, claim_id, 2).text_at("status") == "accepted"
    expect is_refused(approve(region.officer, claim_id, 0), 409, "not_waiting")
    expect cover_in(region.officer, "valley") == 2 and region.need(id).int_at("filled") == 2

    records = region.chief("oak").get("/overrides")
    expect records.int_at("items.size") == 1 and records.text_at("items.0.claim_id") == claim_id
    expect records.text_at("items.0.officer") == "admin"
      and records.text_at("items.0.reason") == "homes at risk"
    expect records.int_at("items.0.cover_left") == 2
      and records.int_at("items.0.minimum_cover") == 3
  })
}

test "an override is checked against the board as it is now" {
  with_region(region => {
    region.set_minimum("valley", 4)
    id = ask(region.commander, "pine", 5)
    from_pine = region.send("pine", id, ["pine-1"]).text_at("id")
    from_oak = region.send("oak", id, ["oak-1"]).text_at("id")
    _ = break_down(region.chief("oak"), "oak-1")
    expect is_refused(approve(region.officer, from_oak, 0), 409, "not_at_station")
    expect is_refused(approve(region.officer, from_pine, 3), 409, "cover_changed")
    expect region.officer.get("/overrides").int_at("items.size") == 0
    expect approve(region.officer, from_pine, 2).status() == 200
  })
}

test "a waiting claim can be refused or withdrawn, and lapses when there's no room for it" {
  with_region(region => {
    region.set_minimum("valley", 3)
    id = ask(region.commander, "pine", 2)
    for (action, allowed, outcome) in [
      ("refuse", region.officer, "refused"),
      ("withdraw", region.chief("pine"), "withdrawn"),
    ] {
      claim_id = region.send("pine", id, ["pine-1", "pine-2"]).text_at("id")
      expect region.chief("oak").post("/claims/{claim_id}/{action}", "").status() == 403
      expect allowed.post("/claims/{claim_id}/{action}", "").text_at("status") == outcome
      expect is_refused(approve(region.officer, claim_id, 0), 409, "not_waiting")
    }

    too_large = region.send("pine", id, ["pine-1", "pine-2"]).text_at("id")
    _ = region.send("oak", id, ["oak-1"])
    expect region.officer.get("/claims/{too_large}").text_at("status") == "lapsed"

    too_late = region.send("pine", id, ["pine-1"]).text_at("id")
    _ = close_request(region.commander, id)
    expect region.officer.get("/claims/{too_late}").text_at("status") == "lapsed"
  })
}
