import server/scenarios
import ./scenes {
  arrive, arrive_at_fire, ask, with_region, cover_in, draw_map, enroll, is_refused, signed_in,
  with_server,
}

with scenarios

test "an engine is cover from its arrival until it's out of service" {
  with_server(() => {
    admin = signed_in("admin")
    draw_map(admin)
    expect admin.post("/engines", `{"name":"pine-1","home":"pine"}`).status() == 201
    expect is_refused(admin.post("/engines", `{"name":"pine-1","home":"oak"}`), 409, "taken")
    crew = enroll(admin, "crew", "\{'crew':'pine-1'}")
    expect cover_in(admin, "valley") == 0

    expect is_refused(arrive(crew, "pine-1", "crag"), 409, "not_expected")
    expect arrive(crew, "pine-1", "pine").text_at("status") == "at_station"
    expect cover_in(admin, "valley") == 1 and cover_in(admin, "ridge") == 0

    expect crew.post("/engines/pine-1/out-of-service", "").status() == 200
    expect cover_in(admin, "valley") == 0
  })
}

test "only an engine's crew or its own chief reports for it" {
  with_server(() => {
    admin = signed_in("admin")
    draw_map(admin)
    _ = admin.post("/engines", `{"name":"pine-1","home":"pine"}`)
    _ = admin.post("/engines", `{"name":"pine-2","home":"pine"}`)
    other_crew = enroll(admin, "crew", "\{'crew':'pine-2'}")
    for stranger in [admin, other_crew, enroll(admin, "oak", "\{'chief':'oak'}")] {
      expect arrive(stranger, "pine-1", "pine").status() == 403
      expect stranger.post("/engines/pine-1/out-of-service", "").status() == 403
    }

    expect arrive(enroll(admin, "pine", "\{'chief':'pine'}"), "pine-1", "pine").status() == 200
  })
}

test "a released engine is cover again only once it reports from home" {
  with_region(region => {
    (id, chief) = (ask(region.commander, "oak", 1), region.chief("pine"))
    _ = region.send("pine", id, ["pine-1"])
    expect is_refused(arrive(chief, "pine-1", "pine"), 409, "not_expected")
    expect is_refused(arrive(chief, "pine-1", "oak"), 409, "not_expected")
    expect is_refused(arrive_at_fire(chief, "pine-1", "another"), 409, "not_expected")
    expect arrive_at_fire(chief, "pine-1", id).text_at("status") == "at_fire"
    expect is_refused(chief.post("/engines/pine-1/turn-back", ""), 409, "not_dispatched")

    for stranger in [chief, enroll(region.officer, "carl", "'commander'")] {
      expect stranger.post("/engines/pine-1/release", "").status() == 403
    }

    expect region.commander.post("/engines/pine-1/release", "").text_at("status") == "returning"
    expect is_refused(region.officer.post("/engines/pine-1/release", ""), 409, "not_assigned")
    expect is_refused(arrive_at_fire(chief, "pine-1", id), 409, "not_expected")
    expect region.need(id).text_at("status") == "filled" and cover_in(chief, "valley") == 3
    expect arrive(chief, "pine-1", "pine").status() == 200 and cover_in(chief, "valley") == 4
  })
}

test "an engine that turns back reopens its place in the request" {
  with_region(region => {
    id = ask(region.commander, "oak", 2)
    claim_id = region.send("pine", id, ["pine-1", "pine-2"]).text_at("id")
    expect region.chief("pine").post("/engines/pine-1/turn-back", "").text_at("status")
      == "returning"
    expect region.need(id).int_at("unfilled") == 1
    expect region.officer.get("/claims/{claim_id}").json_at("engines") == `["pine-2"]`
  })
}
