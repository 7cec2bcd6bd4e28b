import server/scenarios
import ./scenes { arrive, cover_in, draw_map, enroll, is_refused, signed_in, with_server }

with scenarios

test "an engine is cover from its arrival until it's out of service" {
  with_server(() => {
    admin = signed_in("admin")
    draw_map(admin)
    expect admin.post("/engines", `{"name":"pine-1","home":"pine"}`).status() == 201
    expect is_refused(admin.post("/engines", `{"name":"pine-1","home":"oak"}`), 409, "taken")
    crew = enroll(admin, "crew", "\{'crew':'pine-1'}")
    expect cover_in(admin, "valley") == 0

    expect is_refused(arrive(crew, "pine-1", "crag"), 409, "not_expected")
    expect arrive(crew, "pine-1", "pine").text_at("status") == "at_station"
    expect cover_in(admin, "valley") == 1 and cover_in(admin, "ridge") == 0

    expect crew.post("/engines/pine-1/out-of-service", "").status() == 200
    expect cover_in(admin, "valley") == 0
  })
}

test "only an engine's crew or its own chief reports for it" {
  with_server(() => {
    admin = signed_in("admin")
    draw_map(admin)
    _ = admin.post("/engines", `{"name":"pine-1","home":"pine"}`)
    _ = admin.post("/engines", `{"name":"pine-2","home":"pine"}`)
    other_crew = enroll(admin, "crew", "\{'crew':'pine-2'}")
    for stranger in [admin, other_crew, enroll(admin, "oak", "\{'chief':'oak'}")] {
      expect arrive(stranger, "pine-1", "pine").status() == 403
      expect stranger.post("/engines/pine-1/out-of-service", "").status() == 403
    }

    expect arrive(enroll(admin, "pine", "\{'chief':'pine'}"), "pine-1", "pine").status() == 200
  })
}
