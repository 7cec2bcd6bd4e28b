import server/scenarios
import ./scenes { ask, is_refused, object, with_region }

with scenarios

test "a commander posts a request, and only they or a duty officer can close it" {
  with_region(region => {
    id = ask(region.commander, "pine", 5)
    posted = region.chief("surf").get("/requests/{id}")
    expect posted.text_at("area") == "valley" and posted.int_at("unfilled") == 5

    other_commander = scenes.enroll(region.officer, "carl", "'commander'")
    for stranger in [other_commander, region.chief("pine")] {
      expect stranger.post("/requests/{id}/close", "").status() == 403
    }

    expect region.commander.post("/requests/{id}/close", "").text_at("status") == "closed"
    later = ask(other_commander, "bay", 1)
    expect region.officer.post("/requests/{later}/close", "").int_at("unfilled") == 0
    expect region.officer.get("/requests").text_at("items.0.id") == later
  })
}

test "a request needs a commander, a known station and at least one engine" {
  with_region(region => {
    order = object("'incident':'Elk','near':'pine','engines':1")
    expect region.chief("pine").post("/requests", order).status() == 403
    expect is_refused(
      region.commander.post("/requests", order.replace("pine", "elm")),
      400,
      "unknown_station",
    )
    expect region.commander.post("/requests", order.replace("1", "0")).status() == 400
  })
}
