import server/scenarios
import ./scenes { draw_map, enroll, is_refused, signed_in, with_server }

with scenarios

test "a duty officer draws the map, and a chief can only read it" {
  with_server(() => {
    admin = signed_in("admin")
    expect admin.put("/areas/valley", `{"district":"north","minimum_cover":2}`).status() == 200
    expect admin.post("/stations", `{"name":"pine","area":"valley"}`).status() == 201

    chief = enroll(admin, "pat", "\{'chief':'pine'}")
    expect chief.get("/areas").int_at("items.0.minimum_cover") == 2
    expect chief.get("/stations").text_at("items.0.area") == "valley"
    expect chief.put("/areas/valley", `{"district":"north","minimum_cover":0}`).status() == 403
    expect chief.post("/stations", `{"name":"oak","area":"valley"}`).status() == 403
  })
}

test "names are well formed, unused, and refer to places that exist" {
  with_server(() => {
    admin = signed_in("admin")
    expect admin.put("/areas/valley", `{"district":"North!","minimum_cover":2}`).status() == 400
    expect admin.put("/areas/valley", `{"district":"north","minimum_cover":-1}`).status() == 400
    expect is_refused(
      admin.post("/stations", `{"name":"pine","area":"valley"}`),
      400,
      "unknown_area",
    )
    expect is_refused(
      admin.put("/people/admin/role", `{"role":{"chief":"pine"}}`),
      400,
      "unknown_station",
    )

    _ = admin.put("/areas/valley", `{"district":"north","minimum_cover":2}`)
    _ = admin.post("/stations", `{"name":"pine","area":"valley"}`)
    expect is_refused(admin.post("/stations", `{"name":"pine","area":"valley"}`), 409, "taken")
  })
}

test "travel times follow the quickest roads that are open" {
  with_server(() => {
    admin = signed_in("admin")
    draw_map(admin)
    expect admin.get("/stations/pine/travel-times").int_at("minutes.surf") == 160

    _ = admin.put("/roads/bay/pine", `{"minutes":25}`)
    expect admin.get("/stations/pine/travel-times").int_at("minutes.surf") == 115

    expect admin.delete("/roads/surf/bay").status() == 204
    expect not admin.get("/stations/pine/travel-times").body.contains("surf")
    expect admin.get("/roads").int_at("items.size") == 4
    expect admin.delete("/roads/surf/bay").status() == 404
    expect admin.put("/roads/bay/nowhere", `{"minutes":25}`).status() == 404
    expect is_refused(admin.put("/roads/bay/bay", `{"minutes":25}`), 400, "same_station")
  })
}
