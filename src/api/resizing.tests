// Changing how many engines a fire asks for.
import server/scenarios { Reply, kill, start }
import ./scenes {
  Incident, Region, Watch, approve, arrive_at_fire, close_request, decline_request, divert,
  is_refused, object, reach_of, release_engine, resize, texts_of, turn_back, with_three_stations,
}

with scenarios

// At 12:00, a wildland fire has just asked for two engines near crag. Each area's minimum is 1.
fn with_fire_at_crag(scene: fn(Region, Watch, Incident)) {
  with_three_stations(region => {
    fire = region.post_fire("a", "crag", 2)
    watch = region.watch_from(fire.id)
    expect reach_of(region.need(fire.id), watch) == "area until 12:10"
    scene(region, watch, fire)
  })
}

// The request's status, and how many engines it asks for, has and lacks.
fn counts(need: Reply) -> (Text, Int, Int, Int) {
  (need.text_at("status"), need.int_at("engines"), need.int_at("filled"), need.int_at("unfilled"))
}

fn unfilled_ids(region: Region) -> List<Text> {
  texts_of(region.officer.get("/board/unfilled"), "id")
}

// At 12:01, crag-1 and crag-2 fill the fire.
fn fill(region: Region, watch: Watch, fire: Incident) {
  watch.wait_until(12, 1)
  expect region.send("crag", fire.id, ["crag-1", "crag-2"]).status() == 201
  expect region.need(fire.id).text_at("status") == "filled"
}

fn both_arrive(region: Region, fire: Incident) {
  for name in ["crag-1", "crag-2"] {
    expect arrive_at_fire(region.chief("crag"), name, fire.id).status() == 200
  }
}

test "an open fire that's raised keeps its ring, its time and its place on the list" {
  with_fire_at_crag((region, watch, a) => {
    watch.wait_until(12, 2)
    b = region.post_fire("b", "bay", 1)
    watch.wait_until(12, 4)
    raised = resize(a.commander, a.id, 4)
    expect raised.status() == 200 and counts(raised) == ("open", 4, 0, 4)
    expect watch.time_at(raised, "posted_at") == "12:00"
    expect reach_of(raised, watch) == "area until 12:10"
    expect unfilled_ids(region) == [a.id, b.id]

    watch.wait_until(12, 6)
    again = resize(a.commander, a.id, 4)
    expect again.status() == 200 and again.body == raised.body
    kill()
    start([])
    expect region.need(a.id).body == raised.body
  })
}

test "a filled fire that's raised opens again, and widens at once if nobody in reach can help" {
  with_fire_at_crag((region, watch, a) => {
    fill(region, watch, a)
    watch.wait_until(12, 30)
    raised = resize(region.officer, a.id, 3)
    expect counts(raised) == ("open", 3, 2, 1)
    expect reach_of(raised, watch) == "district until 12:40"
    expect region.send("pine", a.id, ["pine-1"]).status() == 201
    expect counts(region.need(a.id)) == ("filled", 3, 3, 0)
  })
}

test "a fire that's lowered to what it has is filled, and stops widening" {
  with_fire_at_crag((region, watch, a) => {
    watch.wait_until(12, 1)
    expect region.send("crag", a.id, ["crag-1"]).status() == 201
    watch.wait_until(12, 2)
    lowered = resize(a.commander, a.id, 1)
    expect counts(lowered) == ("filled", 1, 1, 0) and not lowered.contains("widens_at")
    expect unfilled_ids(region) == []
    expect region.chief("crag").get("/stations/crag/requests").int_at("items.size") == 0
    expect region.officer.get("/engines/crag-1").text_at("status") == "dispatched"
    expect is_refused(region.send("crag", a.id, ["crag-2"]), 409, "not_open")
    watch.wait_until(12, 20)
    expect region.need(a.id).text_at("open_to") == "area"
  })
}

test "a waiting claim lapses when its fire is lowered too far for it, and doesn't come back" {
  with_fire_at_crag((region, _, a) => {
    _ = resize(a.commander, a.id, 4)
    waiting = region.send("crag", a.id, ["crag-1", "crag-2", "crag-3"])
    expect waiting.status() == 202
    claim_id = waiting.text_at("id")
    for (engines, status) in [(3, "waiting"), (2, "lapsed"), (3, "lapsed")] {
      expect resize(a.commander, a.id, engines).status() == 200
      expect region.officer.get("/claims/{claim_id}").text_at("status") == status
    }

    expect is_refused(approve(region.officer, claim_id, 0), 409, "not_waiting")
  })
}

test "a commander gets a relief for a released engine by asking for one more" {
  with_fire_at_crag((region, watch, a) => {
    fill(region, watch, a)
    both_arrive(region, a)
    watch.wait_until(13, 0)
    expect release_engine(a.commander, "crag-1").status() == 200
    expect region.need(a.id).text_at("status") == "filled"
    expect counts(resize(a.commander, a.id, 3)) == ("open", 3, 2, 1)
  })
}

test "a fire that a diversion has filled takes another once it's raised" {
  with_fire_at_crag((region, watch, a) => {
    fill(region, watch, a)
    both_arrive(region, a)
    watch.wait_until(13, 0)
    c = region.post_fire("c", "bay", 1, priority: "life")
    expect divert(region.officer, "crag-1", c.id).status() == 201
    expect is_refused(divert(region.officer, "crag-2", c.id), 409, "not_open")

    watch.wait_until(13, 5)
    raised = resize(c.commander, c.id, 2)
    expect reach_of(raised, watch) == "area until 13:15" and raised.text_at("priority") == "life"
    listed = region.officer.get("/requests/{c.id}/divertible")
    expect listed.int_at("items.size") == 1
    expect listed.text_at("items.0.engine.name") == "crag-2"
    expect listed.int_at("items.0.travel_minutes") == 40

    expect divert(region.officer, "crag-2", c.id).status() == 201
    expect counts(region.need(c.id)) == ("filled", 2, 2, 0)
    expect counts(region.need(a.id)) == ("open", 2, 0, 2)
  })
}

test "a change is refused for a stranger, a bad number, a closed fire or a cover job" {
  with_fire_at_crag((region, _, a) => {
    before = region.need(a.id).body
    for stranger in [region.post_fire("b", "bay", 1).commander, region.chief("crag")] {
      expect resize(stranger, a.id, 3).status() == 403
    }

    for number in ["0", "101", "1.5"] {
      expect a.commander.put("/requests/{a.id}/engines", object("'engines':{number}")).status()
        == 400
    }

    expect resize(a.commander, "nothing", 3).status() == 404
    expect region.need(a.id).body == before

    closed = close_request(a.commander, a.id).body
    for engines in [3, 2] {
      expect is_refused(resize(a.commander, a.id, engines), 409, "not_open")
    }

    expect region.need(a.id).body == closed

    region.set_minimum("valley", 3)
    job = region.only_cover_job()
    for engines in [2, 1] {
      expect is_refused(resize(region.officer, job, engines), 409, "cover_job")
    }

    expect counts(region.need(job)) == ("open", 1, 0, 1)
  })
}

test "a fire can't be lowered below its accepted claims, even if their engines were released" {
  with_fire_at_crag((region, watch, a) => {
    fill(region, watch, a)
    before = region.need(a.id).body
    expect is_refused(resize(a.commander, a.id, 1), 409, "below_filled")
    expect release_engine(a.commander, "crag-1").status() == 200
    expect is_refused(resize(region.officer, a.id, 1), 409, "below_filled")
    expect resize(a.commander, a.id, 2).body == before

    // An engine that turns back gives up its place.
    expect turn_back(region.chief("crag"), "crag-2").status() == 200
    expect counts(resize(a.commander, a.id, 1)) == ("filled", 1, 1, 0)
  })
}

test "a fire that opens again keeps its declines, and doesn't wait for those stations" {
  with_fire_at_crag((region, watch, a) => {
    fill(region, watch, a)
    _ = resize(a.commander, a.id, 3)
    declined = decline_request(region.chief("pine"), a.id)
    expect reach_of(declined, watch) == "neighbors until 12:11"
    _ = resize(a.commander, a.id, 2)
    region.set_minimum("lake", 2)

    raised = resize(a.commander, a.id, 3)
    expect raised.json_at("declined_by") == `["pine"]` and raised.text_at("open_to") == "everywhere"
  })
}
