import server/scenarios
import ./scenes {
  Region, ask, change_priority, close_request, enroll, is_refused, object, release_engine, texts_of,
  with_crag_1_at_a_fire, with_region, with_three_stations,
}

with scenarios

test "a commander posts a request, and only they or a duty officer can close it" {
  with_region(region => {
    id = ask(region.commander, "pine", 5)
    posted = region.chief("surf").get("/requests/{id}")
    expect posted.text_at("area") == "valley" and posted.int_at("unfilled") == 5

    other_commander = enroll(region.officer, "carl", "'commander'")
    for stranger in [other_commander, region.chief("pine")] {
      expect close_request(stranger, id).status() == 403
    }

    expect close_request(region.commander, id).text_at("status") == "closed"
    later = ask(other_commander, "bay", 1)
    expect close_request(region.officer, later).int_at("unfilled") == 0
    expect region.officer.get("/requests").text_at("items.0.id") == later
  })
}

test "a request needs a commander, a known station and at least one engine" {
  with_region(region => {
    order = object("'incident':'Elk','near':'pine','engines':1")
    expect region.chief("pine").post("/requests", order).status() == 403
    expect is_refused(
      region.commander.post("/requests", order.replace("pine", "elm")),
      400,
      "unknown_station",
    )
    expect region.commander.post("/requests", order.replace("1", "0")).status() == 400
  })
}

test "a fire has one of three priorities, and is wildland unless it says otherwise" {
  with_region(region => {
    expect region.need(ask(region.commander, "pine", 1)).text_at("priority") == "wildland"
    for priority in ["life", "property", "wildland"] {
      id = ask(region.commander, "pine", 1, priority)
      expect region.need(id).text_at("priority") == priority
    }

    order = object("'incident':'Elk','near':'pine','engines':1,'priority':'urgent'")
    expect region.commander.post("/requests", order).status() == 400
  })
}

// The ids on the unfilled list, which have to be those on bay's list too.
fn most_urgent_first(region: Region) -> List<Text> {
  ids = texts_of(region.officer.get("/board/unfilled"), "id")
  expect ids == texts_of(region.chief("bay").get("/stations/bay/requests"), "request.id")
  ids
}

test "lists go by priority and then oldest first, with cover jobs last" {
  with_crag_1_at_a_fire((region, watch, _) => {
    watch.wait_until(13, 0)
    region.set_minimum("valley", 2)
    job = region.only_cover_job()
    expect not region.need(job).contains("priority")

    watch.wait_until(13, 1)
    p = region.post_fire("p", "bay", 1, priority: "wildland")
    watch.wait_until(13, 2)
    q = region.post_fire("q", "bay", 1, priority: "life")
    watch.wait_until(13, 3)
    r = region.post_fire("r", "bay", 1, priority: "property")
    expect most_urgent_first(region) == [q.id, r.id, p.id, job]

    watch.wait_until(13, 4)
    changed = change_priority(p.commander, p.id, "life")
    expect changed.status() == 200 and changed.text_at("priority") == "life"
    expect most_urgent_first(region) == [p.id, q.id, r.id, job]
    expect changed.text_at("open_to") == "area" and watch.time_at(changed, "widens_at") == "13:11"

    expect change_priority(q.commander, p.id, "life").status() == 403
    expect change_priority(p.commander, p.id, "urgent").status() == 400
    expect is_refused(change_priority(region.officer, job, "life"), 409, "cover_job")
    expect change_priority(region.officer, "nothing", "life").status() == 404
  })
}

test "a fire's priority can be changed once it's filled or closed" {
  with_crag_1_at_a_fire((region, _, fire) => {
    filled = change_priority(fire.commander, fire.id, "life")
    expect filled.text_at("status") == "filled" and filled.text_at("priority") == "life"
    _ = close_request(fire.commander, fire.id)
    closed = change_priority(region.officer, fire.id, "property")
    expect closed.text_at("status") == "closed" and closed.text_at("priority") == "property"
  })
}

test "a commander has no say over their own fire while they have another role" {
  with_three_stations(region => {
    cora = region.commander
    id = ask(cora, "crag", 2)
    expect region.send("crag", id, ["crag-1"]).status() == 201
    region.set_role("cora", "\{'chief':'bay'}")
    expect close_request(cora, id).status() == 403
    expect change_priority(cora, id, "life").status() == 403
    expect release_engine(cora, "crag-1").status() == 403

    region.set_role("cora", "'commander'")
    expect close_request(cora, id).text_at("status") == "closed"
  })
}

test "a page has 50 requests, unless it asks for 1 to 200" {
  with_three_stations(region => {
    cora = region.commander
    newest_first = List.filled_by(51, _ => ask(cora, "crag", 1)).reversed()
    first = cora.get("/requests")
    expect texts_of(first, "id") == newest_first[..50]
    last = cora.get("/requests?from={first.text_at("next")}")
    expect texts_of(last, "id") == newest_first[50..] and last.json_at("next") == "null"
    expect [200, 0, 201].map(limit => cora.get("/requests?limit={limit}").status())
      == [200, 400, 400]
  })
}
