import tasks
import server/scenarios
import ./scenes {
  Incident, Region, Watch, arrive, arrive_at_fire, change_priority, change_rest, close_request,
  divert, enroll, is_refused, items_of, moment_at, object, release_engine, turn_back,
  with_crag_1_at_a_fire, with_three_stations,
}

with scenarios

fn post_life_fire(region: Region, travel_limit: Int = 60) -> Incident {
  region.post_fire("b", "bay", 1, priority: "life", travel_limit: travel_limit)
}

fn engine(region: Region, name: Str) -> scenarios.Reply { region.officer.get("/engines/{name}") }

// When the release order says that the engine at this fire set out.
fn since(region: Region, watch: Watch, fire: Incident) -> Text {
  watch.time_at(region.officer.get("/board/release-order?request={fire.id}"), "items.0.since")
}

// Each engine's name, followed by its priority and its minutes if it has them.
fn divertible(region: Region, fire: Incident) -> Text {
  lines = items_of(region.officer.get("/requests/{fire.id}/divertible")).map(item => {
    var line = item.text_at("engine.name")
    if item.contains("priority") { line += " {item.text_at("priority")}" }
    if item.contains("travel_minutes") { line += " {item.int_at("travel_minutes")}" }
    line
  })

  lines.join(", ")
}

test "an engine at a fire goes straight to a worse one, and its old place reopens" {
  with_crag_1_at_a_fire((region, watch, a) => {
    expect region.need(a.id).text_at("priority") == "wildland"
    watch.wait_until(14, 0)
    b = post_life_fire(region)
    expect region.need(b.id).text_at("open_to") == "area"
    made = divert(enroll(region.officer, "olga", "'duty_officer'"), "crag-1", b.id)
    expect made.status() == 201 and not made.body.contains("chief")
    expect ["status", "station", "diverted_by", "reason", "diverted_from"].map(
      it => made.text_at(it)
    ) == ["accepted", "pine", "olga", "a school", a.id]
    expect made.json_at("engines") == `["crag-1"]`
    expect region.officer.get("/requests/{b.id}/claims").json_at("items") == "[{made.body}]"
    expect region.need(b.id).text_at("status") == "filled"

    sent = engine(region, "crag-1")
    expect sent.text_at("status") == "dispatched" and watch.time_at(sent, "expected_at") == "15:00"

    old_claims = region.officer.get("/requests/{a.id}/claims")
    expect old_claims.json_at("items.0.engines") == "[]"
      and not old_claims.body.contains("diverted")
    left = region.need(a.id)
    expect left.int_at("unfilled") == 1 and left.text_at("open_to") == "neighbors"
    expect watch.time_at(left, "widens_at") == "14:10"
    expect is_refused(arrive_at_fire(region.chief("crag"), "crag-1", a.id), 409, "not_expected")
    expect release_engine(a.commander, "crag-1").status() == 403

    // The crew's time away runs on from noon.
    watch.wait_until(15, 0)
    expect arrive_at_fire(region.chief("crag"), "crag-1", b.id).status() == 200
    expect since(region, watch, b) == "12:00"
    watch.wait_until(17, 0)
    expect release_engine(b.commander, "crag-1").status() == 200
    watch.wait_until(18, 0)
    expect watch.time_at(arrive(region.chief("crag"), "crag-1", "crag"), "rests_until") == "21:00"
  })
}

test "an engine is diverted from a cover job, and the area gets another" {
  with_crag_1_at_a_fire((region, watch, _) => {
    officer = region.officer
    watch.wait_until(13, 0)
    region.set_minimum("valley", 2)
    job = region.only_cover_job()
    expect region.send("bay", job, ["bay-1"]).status() == 201
    watch.wait_until(13, 30)
    c = region.post_fire("c", "crag", 2, priority: "wildland")
    expect is_refused(divert(officer, "bay-1", c.id), 400, "from_required")

    made = divert(officer, "bay-1", c.id, "crag")
    expect made.text_at("station") == "crag" and made.text_at("diverted_from") == job
    expect watch.time_at(engine(region, "bay-1"), "expected_at") == "13:30"
    expect region.need(c.id).int_at("unfilled") == 1
    expect officer.get("/board/thin-areas").json_at("items")
      == `[{"name":"valley","cover":1,"minimum_cover":2,"on_the_way":0,"open_jobs":1}]`
    expect officer.get("/overrides").int_at("items.size") == 0
    expect since(region, watch, c) == "13:30"
    expect is_refused(divert(officer, "crag-1", job), 409, "cover_job")
    expect is_refused(officer.get("/requests/{job}/divertible"), 409, "cover_job")
  })
}

test "a released engine may go to any fire, and the place that it had stays filled" {
  with_crag_1_at_a_fire((region, watch, a) => {
    watch.wait_until(14, 0)
    _ = release_engine(a.commander, "crag-1")
    d = region.post_fire("d", "pine", 1, priority: "wildland")
    made = divert(region.officer, "crag-1", d.id, "pine")
    expect made.status() == 201 and not made.body.contains("diverted_from")
    expect [a, d].all(fire => region.need(fire.id).text_at("status") == "filled")
    expect since(region, watch, d) == "12:00"

    expect turn_back(region.chief("crag"), "crag-1").status() == 200
    expect region.need(d.id).int_at("unfilled") == 1
    expect region.need(a.id).text_at("status") == "filled"
    expect region.officer.get("/claims/{made.text_at("id")}").body
      == made.body.replace(`["crag-1"]`, "[]")
  })
}

test "an engine at a closed fire may go to one that's as urgent, but not to one that's less" {
  has_arrived = each(true, false)
  with_three_stations(region => {
    a = region.post_fire("a", "crag", 1, priority: "life")
    watch = Watch { noon: moment_at(region.send("crag", a.id, ["crag-1"]), "made_at") }
    if has_arrived {
      expect arrive_at_fire(region.chief("crag"), "crag-1", a.id).status() == 200
    }

    from: Str? = if has_arrived { none } else { "crag" }
    b = region.post_fire("b", "bay", 1, priority: "life")
    c = region.post_fire("c", "pine", 1, priority: "property")
    expect divertible(region, b) == "" and divertible(region, c) == ""
    expect is_refused(divert(region.officer, "crag-1", b.id, from), 409, "not_more_urgent")

    watch.wait_until(12, 30)
    expect close_request(a.commander, a.id).status() == 200
    expect divertible(region, c) == ""
    expect is_refused(divert(region.officer, "crag-1", c.id, from), 409, "not_more_urgent")
    expect divertible(region, b) == if has_arrived { "crag-1 life 40" } else { "crag-1 life" }

    made = divert(region.officer, "crag-1", b.id, from)
    expect made.status() == 201 and made.text_at("diverted_from") == a.id
    expect region.need(a.id).text_at("status") == "closed"
    expect since(region, watch, b) == "12:00"
  })
}

fn whole_board(region: Region, fire: Incident) -> List<Text> {
  ["/engines", "/requests", "/requests/{fire.id}/claims"].map(path => region.officer.get(path).body)
}

test "a diversion that's refused changes nothing" {
  (difference, status, code) = each(
    ("limit of 59", 409, "too_far"),
    ("b is wildland", 409, "not_more_urgent"),
    ("a is life", 409, "not_more_urgent"),
    ("road closed", 409, "no_route"),
    ("b is filled", 409, "not_open"),
    ("has from", 400, "from_not_allowed"),
    ("by commander", 403, "forbidden"),
    ("by chief", 403, "forbidden"),
    ("crag-2", 409, "not_away"),
  )

  with_crag_1_at_a_fire((region, watch, a) => {
    watch.wait_until(14, 0)
    b = post_life_fire(region, if difference == "limit of 59" { 59 } else { 60 })
    var sender = copy region.officer, name = "crag-1", from: Str? = none
    match difference {
      "b is wildland" => _ = change_priority(b.commander, b.id, "wildland")
      "a is life" => _ = change_priority(a.commander, a.id, "life")
      "road closed" => _ = region.officer.delete("/roads/crag/bay")
      "b is filled" => _ = region.send("bay", b.id, ["bay-1"])
      "has from" => from = "pine"
      "by commander" => sender = b.commander
      "by chief" => sender = region.chief("crag")
      "crag-2" => name = "crag-2"
      else => {}
    }

    before = whole_board(region, b)
    expect is_refused(divert(sender, name, b.id, from), status, code)
    expect whole_board(region, b) == before
    expect engine(region, "crag-1").text_at("request") == a.id
  })
}

test "an order needs a known engine, request and station, and a reason" {
  with_crag_1_at_a_fire((region, _, a) => {
    (officer, b) = (region.officer, post_life_fire(region))
    _ = release_engine(a.commander, "crag-1")
    expect divert(officer, "elm-1", b.id, "pine").status() == 404
    for name in ["crag-1", "crag-2"] {
      for id in ["nothing", "", "x".repeat(60_000)] {
        expect is_refused(divert(officer, name, id, "pine"), 400, "unknown_request")
      }

      expect is_refused(divert(officer, name, b.id, "elm"), 400, "unknown_station")
    }

    blank = object("'request':'{b.id}','from':'pine','reason':' '")
    expect officer.post("/engines/crag-1/divert", blank).status() == 400
    expect is_refused(divert(officer, "crag-1", a.id), 400, "from_required")
  })
}

test "a crew isn't sent to a fire that it would reach after 16 hours away" {
  is_in_time = each(true, false)
  with_crag_1_at_a_fire((region, watch, _) => {
    watch.wait_until(26, 0)
    b = post_life_fire(region)
    if is_in_time {
      watch.wait_until(26, 59)
      expect divertible(region, b) == "crag-1 wildland 60"
      expect divert(region.officer, "crag-1", b.id).status() == 201
      watch.wait_until(28, 0)
      expect region.officer.get("/board/release-order").text_at("items.0.reason") == "shift_over"
    } else {
      watch.wait_until(27, 0)
      expect is_refused(divert(region.officer, "crag-1", b.id), 409, "shift_over")
      expect divertible(region, b) == ""

      // On the road, it's listed until the 16 hours are up.
      _ = release_engine(region.officer, "crag-1")
      expect divertible(region, b) == "crag-1"
      watch.wait_until(28, 0)
      expect divertible(region, b) == ""
    }
  })
}

test "a crew that was sent home while it was resting isn't diverted until it has rested" {
  with_crag_1_at_a_fire((region, watch, _) => {
    region.set_minimum("valley", 2)
    job = region.only_cover_job()
    _ = region.send("bay", job, ["bay-1"])
    _ = arrive(region.chief("bay"), "bay-1", "pine")
    _ = change_rest(region.chief("bay"), "bay-1", 60)
    region.set_minimum("valley", 1)
    expect release_engine(region.officer, "bay-1").status() == 200

    b = post_life_fire(region)
    expect is_refused(divert(region.officer, "bay-1", b.id, "surf"), 409, "resting")
    expect divertible(region, b) == "crag-1 wildland 60"
    watch.wait_until(13, 21)
    expect is_refused(divert(region.officer, "bay-1", b.id, "surf"), 409, "too_far")
    expect divert(region.officer, "bay-1", b.id, "pine").status() == 201
  })
}

// At 13:00, bay-1 is at a property fire, and surf-1 is on its way to a wildland one.
fn with_three_fires(scene: fn(Region)) {
  with_crag_1_at_a_fire((region, watch, _) => {
    watch.wait_until(13, 0)
    e = region.post_fire("e", "bay", 1, priority: "property")
    _ = region.send("bay", e.id, ["bay-1"])
    _ = arrive_at_fire(region.chief("bay"), "bay-1", e.id)
    _ = region.send("surf", region.post_fire("f", "surf", 1, priority: "wildland").id, ["surf-1"])
    scene(region)
  })
}

test "the divertible engines are those at fires, quickest first, and then those on the road" {
  (priority, travel_limit, listed) = each(
    ("life", none, "crag-1 wildland 20, bay-1 property 40, surf-1 wildland"),
    ("property", none, "crag-1 wildland 20, surf-1 wildland"),
    ("life", some(30), "crag-1 wildland 20, surf-1 wildland"),
  )

  with_three_fires(region => {
    g = region.post_fire("g", "crag", 1, priority, travel_limit)
    expect divertible(region, g) == listed
    expect g.commander.get("/requests/{g.id}/divertible").status() == 403
    expect region.officer.get("/requests/nothing/divertible").status() == 404
  })
}

test "of two engines that are diverted to one place at the same time, one stays at its fire" {
  with_three_fires(region => {
    g = region.post_fire("g", "crag", 1, priority: "life")
    officers = [region.officer, enroll(region.officer, "olga", "'duty_officer'")]
    names = ["crag-1", "bay-1"]
    replies = simulate(only: [], () => tasks.map_index(2, i => divert(officers[i], names[i], g.id)))
    (sent, kept) = if replies[0].status() == 201 { (0, 1) } else { (1, 0) }
    expect replies[sent].status() == 201 and is_refused(replies[kept], 409, "not_open")
    expect engine(region, names[sent]).text_at("request") == g.id
    stayed = engine(region, names[kept])
    expect stayed.text_at("status") == "at_fire"
    expect region.need(stayed.text_at("request")).text_at("status") == "filled"
    expect is_refused(region.officer.get("/requests/{g.id}/divertible"), 409, "not_open")
  })
}
