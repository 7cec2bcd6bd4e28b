import sim
import server/scenarios { Reply, wait }
import ./scenes {
  Region, approve, arrive, arrive_at_fire, ask, break_down, cover_in, is_refused, items_of,
  moment_at, release_engine, texts_of, turn_back, with_lean_region, with_region,
  with_three_stations,
}

with scenarios

test "the board follows a claim from its override to the arrival of cover" {
  with_region(region => {
    officer = region.officer
    region.set_minimum("valley", 3)
    _ = region.send("pine", ask(region.commander, "pine", 2), ["pine-1", "pine-2"])
    waiting = officer.get("/board/waiting-claims")
    expect waiting.int_at("items.0.cover_left") == 2
      and waiting.int_at("items.0.minimum_cover") == 3
    _ = approve(officer, waiting.text_at("items.0.claim.id"), 2)
    expect officer.get("/board/waiting-claims").int_at("items.size") == 0

    // The filled request is gone, and a later fire comes before the cover job.
    later = ask(region.commander, "surf", 4)
    job = region.only_cover_job()
    expect texts_of(officer.get("/board/unfilled"), "id") == [later, job]

    _ = region.send("crag", job, ["crag-1"])
    expect officer.get("/board/thin-areas").json_at("items")
      == `[{"name":"valley","cover":2,"minimum_cover":3,"on_the_way":1,"open_jobs":0}]`
    _ = arrive(region.chief("crag"), "crag-1", "pine")
    expect officer.get("/board/thin-areas").int_at("items.size") == 0
  })
}

test "the board is for duty officers" {
  with_region(region => {
    for page in ["unfilled", "waiting-claims", "thin-areas", "overdue", "release-order"] {
      expect region.commander.get("/board/{page}").status() == 403
      expect region.chief("crag").get("/board/{page}").status() == 403
    }
  })
}

fn names_in(page: Reply) -> Text { texts_of(page, "name").join(" ") }

fn overdue(region: Region) -> Text { names_in(region.officer.get("/board/overdue")) }

// Sends crag-1 on its 20 minutes to a fire, and waits until it's overdue. Returns the fire's id.
fn lose_touch_with_crag_1(region: Region) -> Text {
  id = ask(region.commander, "pine", 1)
  expect region.send("crag", id, ["crag-1"]).status() == 201
  wait(moment_at(region.officer.get("/engines/crag-1"), "expected_at") + 10m - Clock.now())
  expect overdue(region) == ""
  wait(1ms)
  expect overdue(region) == "crag-1"
  wait(1m - 1ms)
  expect region.officer.get("/board/overdue").json_at("items")
    == "[{region.officer.get("/engines/crag-1").body}]"
  expect region.need(id).text_at("status") == "filled"
  id
}

test "an engine is overdue ten minutes after it was expected, and may still arrive" {
  sim.set_max_delay(0ms)  // Requests aren't delayed, so the list can be read right at its boundary.
  with_lean_region(region => {
    id = lose_touch_with_crag_1(region)
    expect cover_in(region.officer, "valley") == 1 and cover_in(region.officer, "ridge") == 1
    expect arrive_at_fire(region.chief("crag"), "crag-1", id).status() == 200
    expect overdue(region) == ""
    expect is_refused(turn_back(region.officer, "crag-1"), 409, "not_dispatched")
  })
}

test "a duty officer replaces an overdue engine, which is cover nowhere until it reports" {
  sim.set_max_delay(0ms)
  with_lean_region(region => {
    (id, officer) = (lose_touch_with_crag_1(region), region.officer)
    expect turn_back(region.commander, "crag-1").status() == 403
    turned_at = Moment.from_ms(Clock.now().ms())  // The board saves whole milliseconds.
    expect turn_back(officer, "crag-1").text_at("status") == "returning"
    expect overdue(region) == ""

    need = region.need(id)
    expect need.int_at("unfilled") == 1 and need.text_at("open_to") == "neighbors"
    expect moment_at(need, "widens_at") == turned_at + 10m

    wait(3h)
    expect cover_in(officer, "ridge") == 1
    _ = arrive(region.chief("crag"), "crag-1", "crag")
    expect cover_in(officer, "ridge") == 2
  })
}

test "overdue engines come in pages, the earliest expected first and then by name" {
  with_region(region => {
    officer = region.officer
    id = ask(region.commander, "pine", 9)
    wait(31m)
    sent: List<(Text, List<Text>)> = [
      ("surf", ["surf-1"]),
      ("bay", ["bay-1"]),
      ("oak", ["oak-2", "oak-1"]),
      ("pine", ["pine-1"]),
    ]
    for (station, engines) in sent { expect region.send(station, id, engines).status() == 201 }

    region.set_minimum("valley", 2)
    job = region.only_cover_job()
    expect region.send("crag", job, ["crag-1"]).status() == 201
    wait(2h)

    first = officer.get("/board/overdue?limit=2")
    expect names_in(first) == "pine-1 oak-1"
    rest = officer.get("/board/overdue?from={first.text_at("next")}")
    expect names_in(rest) == "oak-2 crag-1 bay-1" and rest.json_at("next") == "null"
    expect cover_in(officer, "valley") == 1

    // A release says that the engine is no longer needed, so its place stays filled.
    _ = release_engine(region.commander, "oak-1")
    expect overdue(region) == "pine-1 oak-2 crag-1 bay-1" and region.need(id).int_at("filled") == 5
  })
}

test "a waiting claim's cover_left doesn't count an engine that has gone since" {
  with_three_stations(region => {
    id = ask(region.commander, "crag", 3)
    waiting = region.send("crag", id, ["crag-1", "crag-2", "crag-3"])
    expect waiting.status() == 202
    expect waiting_claims(region) == [(waiting.text_at("id"), 0)]
    expect break_down(region.chief("crag"), "crag-3").status() == 200
    expect waiting_claims(region) == [(waiting.text_at("id"), 0)]
  })
}

// Each one's id and `cover_left`.
fn waiting_claims(region: Region) -> List<(Text, Int)> {
  items_of(region.officer.get("/board/waiting-claims"))
    .map(item => (item.text_at("claim.id"), item.int_at("cover_left")))
}
