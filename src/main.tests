// Races, crashes and searches over the whole server.
import tasks
import server/access_test { Customer }
import server/request_search
import server/scenarios { Reply, power_loss, start }
import ./api/scenes {
  Region, approve, arrive, arrive_at_fire, ask, change_rest, cover_in, decline_request, divert,
  enroll, items_of, object, resize, signed_in, turn_back, with_region, with_server,
}

with scenarios

// The valley's two chiefs each claim their two engines, one to a claim, all at the same time.
fn claim_together(region: Region, id: Str) -> List<Reply> {
  tasks.map_index(4, i => {
    station = if i < 2 { "pine" } else { "oak" }
    engine = "{station}-{i % 2 + 1}"
    region.chief(station)
      .with_header("idempotency-key", engine)
      .post("/requests/{id}/claims", object("'engines':['{engine}']"))
  })
}

fn count_accepted(replies: [Reply]) -> Int { replies.count(reply => reply.end is :status(201)) }

test "chiefs who claim at the same time never overfill a request" {
  with_region(region => {
    id = ask(region.commander, "pine", 3)
    expect count_accepted(simulate(only: [], () => claim_together(region, id))) == 3
    expect region.need(id).int_at("filled") == 3 and cover_in(region.officer, "valley") == 1
  })
}

test "chiefs who claim at the same time can't both take an area's last spare engine" {
  with_region(region => {
    region.set_minimum("valley", 3)
    id = ask(region.commander, "pine", 4)
    expect count_accepted(simulate(only: [], () => claim_together(region, id))) == 1
    expect cover_in(region.officer, "valley") == 3
  })
}

test "an engine that's claimed for two fires at the same time goes to one" {
  with_region(region => {
    ids = [ask(region.commander, "pine", 1), ask(region.commander, "oak", 1)]
    replies =
      simulate(only: [], () => tasks.map_index(2, i => region.send("pine", ids[i], ["pine-1"])))
    expect count_accepted(replies) == 1
    expect ids.sum(id => region.need(id).int_at("filled")) == 1
  })
}

test "two overrides at the same time can't take an area below what each agreed to" {
  with_region(region => {
    region.set_minimum("valley", 4)
    id = ask(region.commander, "pine", 2)
    waiting = ["pine", "oak"].map(at => region.send(at, id, ["{at}-1"]).text_at("id"))
    replies =
      simulate(only: [], () => tasks.map_index(2, i => approve(region.officer, waiting[i], 3)))
    expect replies.map(reply => reply.status()).sorted() == [200, 409]
    expect cover_in(region.officer, "valley") == 3
    expect region.officer.get("/overrides").int_at("items.size") == 1
  })
}

test "a claim that's overridden as its station declines is either sent or withdrawn" {
  with_region(region => {
    region.set_minimum("valley", 4)
    id = ask(region.commander, "pine", 1)
    claim_id = region.send("pine", id, ["pine-1"]).text_at("id")
    replies = simulate(only: [], () => tasks.map_index(2, i => match i {
      0 => decline_request(region.chief("pine"), id)
      else => approve(region.officer, claim_id, 0)
    }))

    // An override that comes first fills the fire, and then it's too late to decline.
    expect replies.map(reply => reply.status()).sorted() == [200, 409]
    expect (
      region.officer.get("/claims/{claim_id}").text_at("status"),
      cover_in(region.officer, "valley"),
    ) == if replies[0].status() == 200 { ("withdrawn", 4) } else { ("accepted", 3) }
  })
}

test "a fire widens when two claims at the same time take the last help in its ring" {
  with_region(region => {
    region.set_minimum("valley", 2)
    (id, other) = (ask(region.commander, "pine", 1), ask(region.commander, "oak", 4))
    expect count_accepted(simulate(only: [], () => claim_together(region, other))) == 2
    expect region.need(id).text_at("open_to") == "district"
  })
}

test "a fire that's posted as its area's last two chiefs are removed doesn't wait for them" {
  with_region(region => {
    order = object("'incident':'Elk Fire','near':'pine','engines':1")
    replies = simulate(only: [], () => tasks.map_index(3, i => match i {
      0 => region.commander.post("/requests", order)
      1 => region.officer.delete("/people/pine")
      else => region.officer.delete("/people/oak")
    }))

    expect replies.map(reply => reply.status()) == [201, 204, 204]
    expect region.need(replies[0].text_at("id")).text_at("open_to") == "district"
  })
}

test "an engine that's turned back as it arrives either keeps its place or gives it up" {
  with_region(region => {
    id = ask(region.commander, "oak", 1)
    _ = region.send("pine", id, ["pine-1"])
    replies = simulate(only: [], () => tasks.map_index(3, i => match i {
      0 => arrive_at_fire(region.chief("pine"), "pine-1", id)
      1 => turn_back(region.chief("pine"), "pine-1")
      else => turn_back(region.officer, "pine-1")
    }))

    expect replies.map(reply => reply.status()).sorted() == [200, 409, 409]
    expect (
      region.officer.get("/engines/pine-1").text_at("status"),
      region.need(id).int_at("filled"),
    ) == if replies[0].status() == 200 { ("at_fire", 1) } else { ("returning", 0) }
  })
}

test "an engine that's diverted to two fires as it turns back holds one place at most" {
  with_region(region => {
    first = ask(region.commander, "oak", 1)
    _ = region.send("pine", first, ["pine-1"])
    worse = ["crag", "bay"].map(near => ask(region.commander, near, 1, priority: "life"))
    replies = simulate(only: [], () => tasks.map_index(3, i => match i {
      0 | 1 => divert(region.officer, "pine-1", worse[i], "pine")
      else => turn_back(region.chief("pine"), "pine-1")
    }))

    expect replies[2].status() == 200 and count_accepted(replies) >= 1
    engine = region.officer.get("/engines/pine-1")
    job = if engine.text_at("status") == "dispatched" { engine.text_at("request") } else { "" }
    for id in worse + [first] {
      expect region.need(id).int_at("filled") == if id == job { 1 } else { 0 }
    }
  })
}

test "a fire that's lowered as chiefs claim it never has more than it asks for" {
  with_region(region => {
    id = ask(region.commander, "pine", 3)
    replies = simulate(only: [], () => tasks.map_index(3, i => match i {
      0 => resize(region.commander, id, 1)
      1 => region.send("pine", id, ["pine-1", "pine-2"])
      else => region.send("oak", id, ["oak-1"])
    }))

    need = region.need(id)
    expect (replies.map(reply => reply.status()), need.int_at("engines"), need.int_at("filled"))
      == if replies[0].status() == 200 { ([200, 409, 201], 1, 1) } else { ([409, 201, 201], 3, 3) }
  })
}

test "whatever fails, a lowered number and the claim that it lapses are saved together" {
  set_time_limit(5m)
  with_region(region => {
    region.set_minimum("valley", 4)
    id = ask(region.commander, "pine", 2)
    claim_id = region.send("pine", id, ["pine-1", "pine-2"]).text_at("id")
    reply = simulate(() => resize(region.commander, id, 1))
    power_loss()
    start([])

    engines = region.need(id).int_at("engines")
    if reply.end is :status(200) { expect engines == 1 }
    expect (engines, region.officer.get("/claims/{claim_id}").text_at("status"))
      == if engines == 1 { (1, "lapsed") } else { (2, "waiting") }
  })
}

test "whatever fails, a diverted engine holds its old place or its new one" {
  set_time_limit(5m)
  with_region(region => {
    first = ask(region.commander, "oak", 1)
    _ = region.send("pine", first, ["pine-1"])
    worse = ask(region.commander, "bay", 1, priority: "life")
    reply = simulate(() => divert(region.officer, "pine-1", worse, "pine"))
    power_loss()
    start([])

    orders = region.officer.get("/requests/{worse}/claims").int_at("items.size")
    if reply.end is :status(201) { expect orders == 1 }
    expect [first, worse].map(id => region.need(id).int_at("filled")) == [1 - orders, orders]
    expect region.officer.get("/engines/pine-1").text_at("request") == [first, worse][orders]
  })
}

test "whatever fails, an acknowledged claim is kept and a retry doesn't count twice" {
  set_time_limit(5m)
  with_region(region => {
    id = ask(region.commander, "pine", 5)
    replies = simulate(() => claim_together(region, id))
    saved = region.officer.get("/requests/{id}/claims")
    for reply in replies {
      if reply.end is :status(201) { expect saved.contains(reply.text_at("id")) }
    }

    expect count_accepted(claim_together(region, id)) == 4
    expect region.need(id).int_at("filled") == 4
  })
}

test "whatever fails, an override, its engines and its cover jobs are saved together" {
  set_time_limit(5m)
  with_region(region => {
    region.set_minimum("valley", 4)
    claim_id =
      region.send("pine", ask(region.commander, "pine", 2), ["pine-1", "pine-2"]).text_at("id")
    reply = simulate(() => approve(region.officer, claim_id, 2))
    power_loss()
    start([])

    overrides = region.officer.get("/overrides").int_at("items.size")
    if reply.end is :status(200) { expect overrides == 1 }
    expect cover_in(region.officer, "valley") == 4 - 2 * overrides
    expect region.officer.get("/board/unfilled").int_at("items.size") == 1 + overrides
  })
}

// Adds a district of two areas, and takes it through each state that's hard to reach by chance.
fn set_up_district(name: Str) -> Customer {
  admin = signed_in("admin")
  officer = enroll(admin, "{name}-officer", "'duty_officer'")
  commander = enroll(admin, "{name}-commander", "'commander'")
  (home, next) = ("{name}-a", "{name}-b")
  for (place, minimum) in [(home, 2), (next, 0)] {
    _ = officer.put("/areas/{place}", object("'district':'{name}','minimum_cover':{minimum}"))
    _ = officer.post("/stations", object("'name':'{place}','area':'{place}'"))
    for n in 1..=2 {
      _ = officer.post("/engines", object("'name':'{place}{n}','home':'{place}'"))
    }
  }

  _ = officer.delete("/roads/{home}/{next}")
  _ = officer.put("/roads/{home}/{next}", `{"minutes":5}`)
  (chief, neighbor) =
    (enroll(admin, home, "\{'chief':'{home}'}"), enroll(admin, next, "\{'chief':'{next}'}"))
  _ = enroll(admin, "{name}-leaver", "'commander'")
  expect admin.delete("/people/{name}-leaver").status() == 204
  login = object("'name':'{home}','password':'{home} password'")
  expect chief.post("/login", login).status() == 200
  crew = enroll(admin, "{name}-crew", "\{'crew':'{home}1'}")
  for n in 1..=2 {
    _ = arrive(chief, "{home}{n}", home)
    _ = arrive(neighbor, "{next}{n}", next)
  }

  fire = ask(commander, home, 3)
  first = chief.post("/requests/{fire}/claims", object("'engines':['{home}1']")).text_at("id")
  expect approve(officer, first, 1).status() == 200
  _ = arrive_at_fire(crew, "{home}1", fire)

  // An earlier district's cover job may be listed too, and this one's is the newest.
  inbox = items_of(chief.get("/stations/{home}/requests"))
  jobs = inbox.filter(item => item.text_at("request.kind") == "cover")
  job = jobs[jobs.size - 1].text_at("request.id")
  _ = neighbor.post("/requests/{job}/claims", object("'engines':['{next}1']"))
  _ = arrive(neighbor, "{next}1", home)
  _ = neighbor.post("/requests/{fire}/claims", object("'engines':['{next}2']"))
  _ = chief.post("/requests/{fire}/claims", object("'engines':['{home}2']"))
  worse = ask(commander, next, 2, priority: "life")
  expect resize(commander, worse, 3).status() == 200
  expect divert(officer, "{next}2", worse, next).status() == 201
  expect change_rest(neighbor, "{next}1", 0).status() == 200

  Customer {
    people: [officer, commander, chief, neighbor, crew],
    staff: [admin],
    staff_only: ["/people/*"],
    refused: [
      (commander, "/board/*"),
      (commander, "/requests/:id/divertible"),
      (chief, "/board/*"),
      (chief, "/requests/:id/divertible"),
      (
        commander,
        "POST PUT DELETE /* except /requests /requests/:id/close /requests/:id/priority /requests/:id/engines /engines/:name/release /login /logout /me/*",
      ),
      (
        chief,
        "POST PUT DELETE /areas/* /stations/* /roads/* /engines /requests /requests/:id/close /requests/:id/priority /requests/:id/engines /claims/:id/override /claims/:id/refuse /engines/:name/release/* /engines/:name/divert",
      ),
      (
        crew,
        "POST PUT DELETE /* except /engines/:name/arrival /engines/:name/turn-back /engines/:name/out-of-service /login /logout /me/*",
      ),
    ],
  }
}

// Everyone works on the same board, so this tests the roles and the sign-in.
test "each route refuses the roles that may not use it" {
  set_time_limit(5m)
  access_test.run(with_server, set_up_district, [:shared("/*")])
}

test "no sequence of requests breaks a rule" (seed: request_search.Seed) {
  set_time_limit(5m)
  request_search.run(with_server, seed, set_up_district)
}
