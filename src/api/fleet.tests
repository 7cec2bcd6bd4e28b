import server/scenarios { wait }
import ./scenes {
  approve, arrive, arrive_at_fire, ask, break_down, change_rest, cover_in, draw_map, enroll,
  is_refused, release_engine, signed_in, turn_back, with_region, with_server, with_three_stations,
}

with scenarios

test "an engine is cover from its arrival until it's out of service" {
  with_server(() => {
    admin = signed_in("admin")
    draw_map(admin)
    expect admin.post("/engines", `{"name":"pine-1","home":"pine"}`).status() == 201
    expect is_refused(admin.post("/engines", `{"name":"pine-1","home":"oak"}`), 409, "taken")
    crew = enroll(admin, "crew", "\{'crew':'pine-1'}")
    expect cover_in(admin, "valley") == 0

    expect is_refused(arrive(crew, "pine-1", "crag"), 409, "not_expected")
    expect arrive(crew, "pine-1", "pine").text_at("status") == "at_station"
    expect cover_in(admin, "valley") == 1 and cover_in(admin, "ridge") == 0

    expect break_down(crew, "pine-1").status() == 200
    expect cover_in(admin, "valley") == 0
  })
}

test "only an engine's crew or its own chief reports for it" {
  with_server(() => {
    admin = signed_in("admin")
    draw_map(admin)
    _ = admin.post("/engines", `{"name":"pine-1","home":"pine"}`)
    _ = admin.post("/engines", `{"name":"pine-2","home":"pine"}`)
    other_crew = enroll(admin, "crew", "\{'crew':'pine-2'}")
    for stranger in [admin, other_crew, enroll(admin, "oak", "\{'chief':'oak'}")] {
      expect arrive(stranger, "pine-1", "pine").status() == 403
      expect break_down(stranger, "pine-1").status() == 403
    }

    expect arrive(enroll(admin, "pine", "\{'chief':'pine'}"), "pine-1", "pine").status() == 200
  })
}

test "a released engine is cover again only once it reports from home" {
  with_region(region => {
    (id, chief) = (ask(region.commander, "oak", 1), region.chief("pine"))
    _ = region.send("pine", id, ["pine-1"])
    expect is_refused(arrive(chief, "pine-1", "pine"), 409, "not_expected")
    expect is_refused(arrive(chief, "pine-1", "oak"), 409, "not_expected")
    expect is_refused(arrive_at_fire(chief, "pine-1", "another"), 409, "not_expected")
    expect arrive_at_fire(chief, "pine-1", id).text_at("status") == "at_fire"
    expect is_refused(turn_back(chief, "pine-1"), 409, "not_dispatched")

    for stranger in [chief, enroll(region.officer, "carl", "'commander'")] {
      expect release_engine(stranger, "pine-1").status() == 403
    }

    expect release_engine(region.commander, "pine-1").text_at("status") == "returning"
    expect is_refused(release_engine(region.officer, "pine-1"), 409, "not_assigned")
    expect is_refused(arrive_at_fire(chief, "pine-1", id), 409, "not_expected")
    expect region.need(id).text_at("status") == "filled" and cover_in(chief, "valley") == 3
    expect arrive(chief, "pine-1", "pine").status() == 200 and cover_in(chief, "valley") == 4
  })
}

test "an engine that turns back reopens its place in the request" {
  with_region(region => {
    id = ask(region.commander, "oak", 2)
    claim_id = region.send("pine", id, ["pine-1", "pine-2"]).text_at("id")
    client = if each(true, false) { region.chief("pine") } else { region.officer }
    expect turn_back(client, "pine-1").text_at("status") == "returning"
    expect region.need(id).int_at("unfilled") == 1
    expect region.officer.get("/claims/{claim_id}").json_at("engines") == `["pine-2"]`
  })
}

test "a duty officer may turn an engine back, and gains no other report" {
  with_region(region => {
    (id, officer) = (ask(region.commander, "oak", 1), region.officer)
    _ = region.send("pine", id, ["pine-1"])
    other_crew = enroll(officer, "crew", "\{'crew':'pine-2'}")
    for stranger in [region.commander, region.chief("oak"), other_crew] {
      expect turn_back(stranger, "pine-1").status() == 403
    }

    expect arrive_at_fire(officer, "pine-1", id).status() == 403
    expect break_down(officer, "pine-1").status() == 403
    expect turn_back(officer, "pine-9").status() == 404
    expect is_refused(turn_back(officer, "pine-2"), 409, "not_dispatched")

    expect turn_back(enroll(officer, "olga", "'duty_officer'"), "pine-1").status() == 200
    expect arrive(officer, "pine-1", "pine").status() == 403
  })
}

test "a crew rests for half of its time away, and is cover meanwhile" {
  with_region(region => {
    (id, chief) = (ask(region.commander, "oak", 5), region.chief("pine"))
    _ = region.send("pine", id, ["pine-1"])
    wait(3h)
    _ = release_engine(region.commander, "pine-1")
    expect is_refused(change_rest(chief, "pine-1", 0), 409, "not_at_station")
    wait(1h)
    _ = arrive(chief, "pine-1", "pine")
    expect cover_in(chief, "valley") == 4

    // A spell out of service doesn't cut the rest short.
    _ = break_down(chief, "pine-1")
    _ = arrive(chief, "pine-1", "pine")
    wait(119m)
    expect is_refused(region.send("pine", id, ["pine-1"]), 409, "resting")
    wait(2m)
    expect region.send("pine", id, ["pine-1"]).status() == 201
  })
}

test "a chief stands a crew down, which no override lifts, or puts a fresh one on" {
  with_region(region => {
    region.set_minimum("valley", 4)
    (id, chief) = (ask(region.commander, "oak", 5), region.chief("pine"))
    claim_id = region.send("pine", id, ["pine-1"]).text_at("id")
    expect change_rest(region.chief("oak"), "pine-1", 60).status() == 403
    expect change_rest(chief, "pine-1", 60).status() == 200
    expect is_refused(approve(region.officer, claim_id, 0), 409, "resting")
    _ = change_rest(chief, "pine-1", 0)
    expect approve(region.officer, claim_id, 0).status() == 200
  })
}

test "a late copy of an arrival, with the same key, doesn't put a broken engine back as cover" {
  with_three_stations(region => {
    chief = region.chief("crag")
    expect break_down(chief, "crag-1").status() == 200
    first = arrive(chief.with_header("idempotency-key", "k1"), "crag-1", "crag")
    expect first.status() == 200 and break_down(chief, "crag-1").status() == 200

    late = arrive(chief.with_header("idempotency-key", "k1"), "crag-1", "crag")
    expect late.status() == 200 and late.body == first.body
    expect chief.get("/engines/crag-1").text_at("status") == "out_of_service"
    expect cover_in(chief, "ridge") == 2

    fresh = arrive(chief.with_header("idempotency-key", "k2"), "crag-1", "crag")
    expect fresh.text_at("status") == "at_station" and cover_in(chief, "ridge") == 3
  })
}
