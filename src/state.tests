// These tests break each rule in `State.rules` on purpose. The routes never do, so nothing else
// would notice if a rule were weakened or removed.
import ./arrivals { Arrival }
import ./claims { Diversion }
import ./cover_jobs
import ./engines { Destination, Dispatch, Post, Status }
import ./needs { Fire, Priority }
import ./reach { Ring }

// The valley needs one engine, and has pine-1 and pine-2. pine-3 is on its way home, pine-4 is on
// its way to the Elk fire, pine-5 is resting in the ridge, and pine-6 is on its way to cover crag.
fn valley() -> State {
  var state = State {}
  state.people.put("olga", Person { name: "olga", role: :duty_officer })
  state.people.put("pat", Person { name: "pat", role: :chief("pine") })
  state.areas.put("valley", Area { district: "north", minimum_cover: 1 })
  state.areas.put("ridge", Area { district: "north", minimum_cover: 0 })
  for name in ["pine", "oak"] { state.stations.put(name, Station { area: "valley" }) }
  state.stations.put("crag", Station { area: "ridge" })
  state.roads.put(("oak", "pine"), 30)
  for name in ["pine-1", "pine-2"] { state.engines.put(name, standing("valley", "pat")) }
  state.engines.put("pine-4", Engine { ..standing("valley", "pat"), status: sent("earlier", 5) })
  state.engines.put("pine-5", Engine {
    ..standing("ridge", "pat"),
    rests_until: Moment.epoch() + 1ms,
  })

  state.needs.put("elk", elk_fire())
  state.needs.put("ash", Need { ..elk_fire(), is_closed: true })
  state.overrides.put(("valley", "earlier"), signed_by("olga"))
  state.engines.put("pine-3", Engine { home: "pine", status: :returning })
  state.engines.put("pine-6", Engine { home: "pine", status: sent("earlier", 5, to_crag()) })
  state
}

fn elk_fire() -> Need {
  Need {
    purpose: :fire(Fire { incident: "Elk", commander: "cora" }),
    station: "oak",
    area: "valley",
    wanted: 2,
    max_travel_minutes: 30,
    posted_at: Moment.epoch() - 15m,
    ring: :district,
    ring_since: Moment.epoch() - 5m,
  }
}

fn standing(area: Str, reported_by: Str) -> Engine {
  Engine { home: "pine", status: :at_station(Arrival("pine", area, reported_by, Moment.epoch())) }
}

fn to_crag() -> Destination { :cover(Post { station: "crag", area: "ridge" }) }

fn sent(claim_id: Str, travel_minutes: Int, destination: Destination = :fire) -> Status {
  :dispatched(Dispatch {
    claim_id,
    need: "elk",
    destination,
    left_at: Moment.epoch(),
    travel_minutes,
  })
}

fn signed_by(officer: Str) -> Override {
  Override {
    officer,
    reason: "lives at risk",
    at: Moment.epoch(),
    claim_id: none,
    engines: ["pine-1", "pine-2"],
    cover_left: 0,
    minimum_cover: 1,
    agreed_cover: 0,
  }
}

// The name of the rule that stops `user_id` from making this edit, or "" if none does.
fn broken_rule(user_id: Str, make_edit: fn(edit State)) -> Text {
  broken_from(valley(), user_id, make_edit)
}

fn broken_from(before: State, user_id: Str, make_edit: fn(edit State)) -> Text {
  var after = copy before, tx = saved_state.fake_tx(user_id, Moment.epoch())
  make_edit(edit after)
  saved_state.run_rules(before, after, edit tx)
  if tx.broken_rule is some(rule) { "{rule.text()}" } else { "" }
}

test "a chief can't promote themselves, lower a minimum or move a station" {
  expect broken_rule("pat", state => state.people.put("pat", Person {
    name: "pat",
    role: :duty_officer,
  })).contains("gives out roles")

  expect broken_rule("pat", state => state.areas.put("valley", Area {
    district: "north",
    minimum_cover: 0,
  })).contains("sets an area's minimum")

  expect broken_rule("pat", state => state.stations.put("pine", Station { area: "ridge" }))
    .contains("stays in its area")
}

test "a chief can't add a station, or shorten or close a road" {
  for broken in [
    broken_rule("pat", state => state.stations.put("elm", Station { area: "valley" })),
    broken_rule("pat", state => state.roads.put(("oak", "pine"), 1)),
    broken_rule("pat", state => state.roads.remove(("oak", "pine"))),
  ] {
    expect broken.contains("changes the map")
  }
}

test "a duty officer can't get round an override by calling it a breakdown" {
  expect broken_rule("olga", state => send_away(edit state, ["pine-1", "pine-2"], :out_of_service))
    .contains("out of service")
}

test "cover comes only from a report, for the station's own area" {
  expect broken_rule("pat", state => state.engines.put("pine-3", standing("valley", "pat"))) == ""
  for (user_id, area, reported_by) in [
    ("olga", "valley", "olga"),
    ("", "valley", "pat"),
    ("pat", "ridge", "pat"),
  ] {
    expect broken_rule(user_id, state => state.engines.put("pine-3", standing(area, reported_by)))
      .contains("reported arriving")
  }
}

// The rule that stops its own chief from recording that an engine has arrived.
fn broken_by_arrival(name: Str, station: Str, at: Moment = Moment.epoch()) -> Text {
  broken_rule("pat", state => state.engines.put(name, Engine {
    home: "pine",
    status: :at_station(Arrival(station, places.area_of(state, station), "pat", at)),
  }))
}

test "an engine arrives only at the station that it was bound for" {
  (name, station) = (each("pine-3", "pine-4", "pine-6", "new"), each("pine", "oak", "crag"))
  if (name, station) is (("pine-3", "pine") | ("pine-6", "crag")) {
    expect broken_by_arrival(name, station) == ""
  } else {
    expect broken_by_arrival(name, station).contains("reported arriving")
  }
}

test "an engine can't hop between stations, or date its report otherwise" {
  expect broken_by_arrival("pine-1", each("oak", "crag")).contains("reported arriving")
  expect broken_by_arrival("pine-3", "pine", Moment.epoch() + each(-1ms, 1ms))
    .contains("reported arriving")
}

test "an engine can't be given another home, or be removed" {
  expect broken_rule("olga", state => {
    state.engines.put("pine-3", Engine { home: "crag", status: :returning })
  }).contains("keeps its home")

  expect broken_rule("olga", state => state.engines.remove("pine-3")).contains("never removed")
}

fn accepted_claim(engine: Name) -> Claim {
  Claim {
    need: "elk",
    station: "pine",
    area: "valley",
    made_by: "pat",
    made_at: Moment.epoch(),
    engines: [engine],
    outcome: :accepted,
  }
}

test "a claim is counted toward its request" {
  expect broken_rule("pat", state => state.claims.put("c", accepted_claim("pine-1")))
    .contains("never add up")
}

fn send_away(edit state: State, names: [Text], status: Status = :returning) {
  left_for_fire: Moment? = if status is :dispatched(_) { Moment.epoch() } else { none }
  for name in names {
    _ = state.engines.update(name, engine => {
      engine.status = status
      engine.left_for_fire = engine.left_for_fire else left_for_fire
    })
  }

  var tx = saved_state.fake_tx("", Moment.epoch())
  cover_jobs.review(edit state, edit tx, "valley")
}

test "the last engine leaves only by a breakdown, or with a new override for its area" {
  expect broken_rule("pat", state => send_away(edit state, ["pine-1"])) == ""
  expect broken_rule("pat", state => send_away(edit state, ["pine-1", "pine-2"], :out_of_service))
    == ""
  expect broken_rule("olga", state => send_away(edit state, ["pine-1", "pine-2"]))
    .contains("below its minimum")
  for area in ["valley", "ridge"] {
    broken = broken_rule("olga", state => {
      send_away(edit state, ["pine-1", "pine-2"])
      state.overrides.put((area, "new"), signed_by("olga"))
    })

    expect (broken == "") == (area == "valley")
  }
}

test "an override can't be forged, altered or removed" {
  for (user_id, officer) in [("pat", "pat"), ("pat", "olga"), ("olga", "pat")] {
    expect broken_rule(user_id, state => state.overrides.put(("valley", "new"), signed_by(officer)))
      .contains("signed by")
  }

  backdated = Override { ..signed_by("olga"), at: Moment.epoch() - 1ms }
  expect broken_rule("olga", state => state.overrides.put(("valley", "new"), backdated))
    .contains("signed by")

  altered = Override { ..signed_by("olga"), reason: "another reason" }
  expect broken_rule("olga", state => state.overrides.put(("valley", "earlier"), altered))
    .contains("never altered")
  expect broken_rule("olga", state => state.overrides.remove(("valley", "earlier")))
    .contains("never altered")
}

test "an override has to say which engines left, and what cover that leaves" {
  right = signed_by("olga")
  for wrong in [
    Override { ..right, engines: ["pine-1"] },
    Override { ..right, engines: ["pine-1", "pine-2", "pine-3"] },
    Override { ..right, cover_left: 1 },
    Override { ..right, minimum_cover: 0 },
    Override { ..right, agreed_cover: 1 },
    Override { ..right, agreed_cover: none },
    Override { ..right, claim_id: "c" },
  ] {
    expect broken_rule("olga", state => {
      send_away(edit state, ["pine-1", "pine-2"])
      state.overrides.put(("valley", "new"), wrong)
    }).contains("an override names")
  }
}

test "an override for a claim has to name that claim" {
  var before = valley()
  before.areas.put("valley", Area { district: "north", minimum_cover: 2 })
  for id in ["c", "other"] {
    before.claims.put(id, Claim { ..accepted_claim("pine-1"), outcome: :waiting })
  }

  record = Override { ..signed_by("olga"), engines: ["pine-1"], cover_left: 1, minimum_cover: 2 }
  claim_id: Text? = each(some("c"), some("other"), none)
  broken = broken_from(before, "olga", state => {
    dispatch_by_claim(edit state, "pine-1", 30)
    state.overrides.put(("valley", "new"), Override { ..record, claim_id })
  })

  expect if claim_id == some("c") { broken == "" } else { broken.contains("names its claim") }
}

fn dispatch_by_claim(edit state: State, name: Name, travel_minutes: Int) {
  state.claims.put("c", accepted_claim(name))
  _ = state.needs.update("elk", need => { need.filled += 1 })
  send_away(edit state, [name], sent("c", travel_minutes))
}

test "only a rested engine at a station sets out, and only if it's near enough" {
  expect broken_rule("pat", state => dispatch_by_claim(edit state, "pine-1", 30)) == ""
  expect broken_rule("pat", state => dispatch_by_claim(edit state, "pine-1", 31))
    .contains("travel time")
  expect broken_rule("pat", state => dispatch_by_claim(edit state, "pine-5", 5)).contains("rested")
  expect broken_rule("pat", state => dispatch_by_claim(edit state, each("pine-3", "pine-4"), 5))
    .contains("two places")
}

test "a travel time can't be made up, or taken from a road that's closed" {
  expect broken_rule("pat", state => dispatch_by_claim(edit state, "pine-1", 29))
    .contains("quickest open route")

  var before = valley()
  before.roads.remove(("oak", "pine"))
  expect broken_from(before, "pat", state => dispatch_by_claim(edit state, "pine-1", 30))
    .contains("quickest open route")
}

test "an engine can't set out with no claim, or on another engine's" {
  expect broken_rule("pat", state => send_away(edit state, ["pine-1"], sent("c", 5)))
    .contains("as its claim")
  expect broken_rule("pat", state => {
    dispatch_by_claim(edit state, "pine-1", 5)
    send_away(edit state, ["pine-2"], sent("c", 5))
  }).contains("as its claim")
}

test "an engine that's claimed for a fire can't be sent to a station" {
  expect broken_rule("pat", state => {
    dispatch_by_claim(edit state, "pine-1", 5)
    send_away(edit state, ["pine-1"], sent("c", 5, to_crag()))
  }).contains("the place that asked")
}

fn broken_by_editing_elk(edit_need: fn(edit Need)) -> Text {
  broken_rule("olga", state => { _ = state.needs.update("elk", edit_need) })
}

test "a request can't be loosened, moved or removed" {
  for broken in [
    broken_by_editing_elk(need => { need.max_travel_minutes = 31 }),
    broken_by_editing_elk(need => { need.max_travel_minutes = none }),
    broken_by_editing_elk(need => { need.station = "pine" }),
    broken_by_editing_elk(need => { need.purpose = :cover }),
    broken_by_editing_elk(need => {
      need.purpose = :fire(Fire { incident: "Elk", commander: "olga" })
    }),
    broken_rule("olga", state => state.needs.remove("elk")),
  ] {
    expect broken.contains("terms never change")
  }
}

test "a fire's priority is changed by its commander or a duty officer, and by nobody else" {
  var before = valley()
  for name in ["cora", "carl"] { before.people.put(name, Person { name, role: :commander }) }
  user_id = each("cora", "olga", "carl", "pat", "")
  urgent = Need {
    ..elk_fire(),
    purpose: :fire(Fire { incident: "Elk", commander: "cora", priority: :life }),
  }

  broken = broken_from(before, user_id, state => state.needs.put("elk", urgent))
  expect if user_id is ("cora" | "olga") { broken == "" } else { broken.contains("priority") }
}

test "a fire's number of engines is changed by its commander or a duty officer, and nobody else" {
  var before = valley()
  for name in ["cora", "carl"] { before.people.put(name, Person { name, role: :commander }) }
  user_id = each("cora", "olga", "carl", "pat", "")
  resized = Need { ..elk_fire(), wanted: each(1, 3) }
  broken = broken_from(before, user_id, state => state.needs.put("elk", resized))
  expect if user_id is ("cora" | "olga") { broken == "" } else { broken.contains("how many") }

  before.people.put("cora", Person { name: "cora", role: :chief("oak") })
  expect broken_from(before, "cora", state => state.needs.put("elk", resized)).contains("how many")
}

test "a cover job can't be posted for two engines, or enlarged" {
  job = Need { ..elk_fire(), purpose: :cover, wanted: 1, ring_since: Moment.epoch() }
  for_two = Need { ..job, wanted: 2 }
  expect broken_rule("olga", state => state.needs.put("job", job)) == ""
  expect broken_rule("olga", state => state.needs.put("job", for_two)).contains("for one engine")

  var before = valley()
  before.needs.put("job", job)
  expect broken_from(before, "olga", state => state.needs.put("job", for_two))
    .contains("terms never change")
}

test "changing a fire's number can't narrow it, or put its clock back unless it was filled" {
  filled = each(1, 2)
  var before = valley()
  before.needs.put("elk", Need { ..elk_fire(), filled })
  raised = Need { ..elk_fire(), filled, wanted: 3 }
  expect broken_from(before, "olga", state => state.needs.put("elk", Need {
    ..raised,
    ring: :area,
  })).contains("never narrows")

  restarted = Need { ..raised, ring_since: Moment.epoch() }
  broken = broken_from(before, "olga", state => state.needs.put("elk", restarted))
  expect if filled == 2 { broken == "" } else { broken.contains("put off") }
}

test "a request can be closed, but not opened again" {
  expect broken_by_editing_elk(need => { need.is_closed = true }) == ""
  expect broken_rule("olga", state => {
    _ = state.needs.update("ash", need => { need.is_closed = false })
  }).contains("stays closed")
}

test "a request can't narrow, or have its clock put back" {
  for (ring, ring_since, is_allowed) in [
    (Ring.neighbors, Moment.epoch(), true),
    (Ring.everywhere, Moment.epoch() - 1m, true),
    (Ring.area, Moment.epoch() - 5m, false),
    (Ring.district, Moment.epoch(), false),
    (Ring.district, Moment.epoch() - 10m, false),
    (Ring.neighbors, Moment.epoch() + 1ms, false),
  ] {
    broken = broken_by_editing_elk(need => {
      need.ring = ring
      need.ring_since = ring_since
    })

    expect if is_allowed { broken == "" } else { broken.contains("never narrows") }
  }

  late = Need { ..elk_fire(), ring_since: Moment.epoch() + 1ms }
  expect broken_rule("olga", state => state.needs.put("new", late)).contains("put off")
}

// The valley, with a district that a road joins to its own, and one beyond that.
fn wide_map() -> State {
  var state = valley()
  for (station, area, district) in [("bay", "lake", "east"), ("surf", "dunes", "coast")] {
    state.areas.put(area, Area { district, minimum_cover: 0 })
    state.stations.put(station, Station { area })
  }

  for ends in [("bay", "crag"), ("bay", "surf")] { state.roads.put(ends, 10) }
  state
}

test "a claim is neither made nor accepted until its request has reached its station" {
  (station, rank) = each(("pine", 0), ("crag", 1), ("bay", 2), ("surf", 3))
  ring = each(Ring.all)
  var before = wide_map()
  before.needs.put("elk", Need { ..elk_fire(), ring })
  before.people.put("chief", Person { name: "chief", role: :chief(station) })
  area = places.area_of(before, station)
  offer = Claim { ..accepted_claim("pine-1"), station, area, made_by: "chief", engines: [] }
  waiting = Claim { ..offer, outcome: :waiting }

  when_made = broken_from(before, "chief", state => state.claims.put("c", waiting))
  expect if rank <= ring.rank { when_made == "" } else { when_made.contains("has reached") }

  before.claims.put("c", waiting)
  when_accepted = broken_from(before, "olga", state => state.claims.put("c", offer))
  expect when_accepted.contains("has reached") == (rank > ring.rank)
}

test "a closed request takes no claim" {
  offer = Claim { ..accepted_claim("pine-1"), need: "ash", outcome: :waiting }
  expect broken_rule("pat", state => state.claims.put("c", offer)).contains("an open request")
}

test "a claim is made by its station's chief, in their own name" {
  offer = Claim { ..accepted_claim("pine-1"), outcome: :waiting }
  expect broken_rule("pat", state => state.claims.put("c", offer)) == ""
  for (user_id, forged) in [
    ("olga", Claim { ..offer, made_by: "olga" }),
    ("pat", Claim { ..offer, made_by: "olga" }),
    ("pat", Claim { ..offer, station: "oak" }),
  ] {
    expect broken_rule(user_id, state => state.claims.put("c", forged)).contains("by the chief")
  }
}

test "a claim can't take an engine from another station" {
  var before = valley()
  before.engines.put("pine-1", Engine {
    home: "pine",
    status: :at_station(Arrival("oak", "valley", "pat", Moment.epoch())),
  })

  expect broken_from(before, "pat", state => dispatch_by_claim(edit state, "pine-1", 30))
    .contains("where they stand")
}

// The rule that stops pine-1's claim from being edited so, as its place in the request reopens.
fn broken_by_giving_up(status: Status, edit_claim: fn(edit Claim)) -> Text {
  var before = valley()
  dispatch_by_claim(edit before, "pine-1", 5)
  broken_from(before, "pat", state => {
    _ = state.claims.update("c", edit_claim)
    state.needs.put("elk", elk_fire())
    send_away(edit state, ["pine-1"], status)
  })
}

test "a claim can't make room in its request while its engine is still on the job" {
  expect broken_by_giving_up(:returning, offer => offer.engines.clear()) == ""
  expect broken_by_giving_up(sent("c", 5), offer => offer.engines.clear()).contains("gives up only")
  expect broken_by_giving_up(sent("c", 5), offer => { offer.outcome = :withdrawn })
    .contains("decided once")
}

test "a claim can't be rewritten while it waits, brought back or removed" {
  var before = valley()
  offer = Claim { ..accepted_claim("pine-1"), outcome: :waiting }
  before.claims.put("c", offer)
  before.claims.put("refused", Claim { ..offer, outcome: :refused })
  for broken in [
    broken_from(before, "pat", state => state.claims.put("c", Claim { ..offer, engines: [] })),
    broken_from(before, "pat", state => state.claims.put("refused", offer)),
    broken_from(before, "pat", state => state.claims.remove("c")),
  ] {
    expect broken.contains("decided once")
  }
}

test "an engine can't leave for a fire without starting its crew's time away" {
  left_for_fire: Moment? = each(none, some(Moment.epoch() + 1h))
  expect broken_rule("pat", state => {
    dispatch_by_claim(edit state, "pine-1", 30)
    _ = state.engines.update("pine-1", engine => { engine.left_for_fire = left_for_fire })
  }).contains("given its rest")
}

test "setting out for a fire doesn't reset a time away that has begun" {
  var before = valley()
  began = Moment.epoch() - 2h
  _ = before.engines.update("pine-1", engine => { engine.left_for_fire = began })
  left_at = each(began, Moment.epoch())
  broken = broken_from(before, "pat", state => {
    dispatch_by_claim(edit state, "pine-1", 30)
    _ = state.engines.update("pine-1", engine => { engine.left_for_fire = left_at })
  })

  expect if left_at == began { broken == "" } else { broken.contains("given its rest") }
}

// The rule that stops pine-3 from becoming `engine`, when it has been at a fire for `time_away`.
fn broken_after_fire(time_away: Duration, engine: Engine) -> Text {
  var before = valley()
  _ = before.engines.update("pine-3", away => { away.left_for_fire = Moment.epoch() - time_away })
  broken_from(before, "pat", state => state.engines.put("pine-3", engine))
}

test "a crew that's back from a fire gets all of its rest, even if its chief reports for it" {
  (time_away, rest) = each((3h, 90m), (40h, 8h))
  home = standing("valley", "pat")
  expect broken_after_fire(time_away, Engine { ..home, rests_until: Moment.epoch() + rest }) == ""
  for engine in [
    home,
    Engine { ..home, rests_until: Moment.epoch() + rest - 1ms },
    Engine { home: "pine", status: :out_of_service },
  ] {
    expect broken_after_fire(time_away, engine).contains("given its rest")
  }
}

test "a rest can be cut short by the crew's own chief, and by nobody else" {
  var before = valley()
  before.people.put("otto", Person { name: "otto", role: :chief("oak") })
  before.people.put("crew", Person { name: "crew", role: :crew("pine-5") })
  user_id = each("pat", "olga", "otto", "crew", "")
  rests_until: Moment? = each(none, some(Moment.epoch()))
  broken = broken_from(before, user_id, state => {
    _ = state.engines.update("pine-5", engine => { engine.rests_until = rests_until })
  })

  expect if user_id == "pat" { broken == "" } else { broken.contains("shortens") }
}

test "an area can't be left short without a cover job" {
  expect broken_rule("olga", state => state.areas.put("valley", Area {
    district: "north",
    minimum_cover: 3,
  })).contains("cover job")

  expect broken_rule("pat", state => {
    for name in ["pine-1", "pine-2"] {
      state.engines.put(name, Engine { home: "pine", status: :out_of_service })
    }
  }).contains("cover job")
}

fn fire_near_pine(priority: Priority) -> Need {
  purpose = Fire { incident: "Fir", commander: "cora", priority }
  Need { ..elk_fire(), purpose: :fire(purpose), station: "pine" }
}

// pine-1 has been at the Elk fire for two hours, and the Fir fire threatens lives.
fn two_fires(time_away: Duration = 2h) -> State {
  var state = valley()
  dispatch_by_claim(edit state, "pine-1", 30)
  _ = state.engines.update("pine-1", engine => {
    engine.status = :at_fire(engine.dispatch() else panic("it was just sent"))
    engine.left_for_fire = Moment.epoch() - time_away
  })

  state.needs.put("fir", fire_near_pine(:life))
  state
}

fn olgas_order() -> Claim {
  Claim {
    ..accepted_claim("pine-1"),
    need: "fir",
    station: "oak",
    made_by: "olga",
    diversion: Diversion { reason: "a school", old_need: "elk" },
  }
}

// Takes pine-1 from the Elk fire to the Fir fire, with this as the record.
fn divert_by(edit state: State, order: Claim, travel_minutes: Int = 30) {
  _ = state.claims.update("c", offer => offer.engines.clear())
  _ = state.needs.update("elk", need => { need.filled -= 1 })
  state.claims.put("d", order)
  _ = state.needs.update("fir", need => { need.filled += order.engines.size })
  send_away(edit state, ["pine-1"], :dispatched(Dispatch {
    claim_id: "d",
    need: "fir",
    destination: :fire,
    left_at: Moment.epoch(),
    travel_minutes,
  }))
}

test "a diversion can't be forged, or misstate where its engine came from" {
  right = olgas_order()
  expect broken_from(two_fires(), "olga", state => divert_by(edit state, right)) == ""
  for (user_id, wrong, minutes) in [
    ("pat", right, 30),
    ("pat", Claim { ..right, made_by: "pat" }, 30),
    ("olga", Claim { ..right, made_by: "pat" }, 30),
    ("olga", Claim { ..right, made_at: Moment.epoch() - 1ms }, 30),
    ("olga", Claim { ..right, station: "pine" }, 0),
    ("olga", Claim { ..right, diversion: Diversion { reason: "a school", old_need: none } }, 30),
  ] {
    expect broken_from(two_fires(), user_id, state => divert_by(edit state, wrong, minutes))
      .contains("a diversion is signed")
  }
}

test "a diversion can't be altered, or left waiting" {
  var before = two_fires()
  waiting = Claim { ..olgas_order(), outcome: :waiting }
  expect broken_from(before, "olga", state => state.claims.put("d", waiting))
    .contains("a diversion is signed")

  divert_by(edit before, olgas_order())
  altered = Claim { ..olgas_order(), diversion: Diversion { reason: "a barn", old_need: "elk" } }
  expect broken_from(before, "olga", state => state.claims.put("d", altered))
    .contains("decided once")
}

test "an engine at a station or out of service can't be diverted" {
  var before = two_fires()
  before.engines.put("pine-1", each(standing("valley", "pat"), Engine {
    home: "pine",
    status: :out_of_service,
  }))

  _ = before.claims.update("c", offer => offer.engines.clear())
  order = Claim { ..olgas_order(), diversion: Diversion { reason: "a school", old_need: none } }
  expect broken_from(before, "olga", state => {
    divert_by(edit state, order)
    _ = state.needs.update("elk", need => { need.filled = 1 })
  }).contains("a diversion is signed")
}

test "an engine can't change jobs without a diversion, or keep its old place" {
  expect broken_from(two_fires(), "olga", state => {
    divert_by(edit state, Claim { ..olgas_order(), diversion: none })
  }).contains("two places")

  expect broken_from(two_fires(), "olga", state => {
    divert_by(edit state, olgas_order())
    state.claims.put("c", accepted_claim("pine-1"))
    _ = state.needs.update("elk", need => { need.filled += 1 })
  }).contains("two places")
}

test "an engine can't be diverted to a less urgent fire, or to one as urgent unless its own is closed" {
  (was, next, is_closed) = (each(Priority.all), each(Priority.all), each(false, true))
  var before = two_fires()
  _ = before.needs.update("elk", need => {
    need.purpose = fire_near_pine(was).purpose
    need.is_closed = is_closed
  })

  before.needs.put("fir", fire_near_pine(next))
  broken = broken_from(before, "olga", state => divert_by(edit state, olgas_order()))
  is_allowed = next.rank < was.rank or (is_closed and next == was)
  expect if is_allowed { broken == "" } else { broken.contains("more urgent") }
}

test "a diversion can't reset a crew's time away, or take it to 16 hours" {
  expect broken_from(two_fires(), "olga", state => {
    divert_by(edit state, olgas_order())
    _ = state.engines.update("pine-1", engine => { engine.left_for_fire = Moment.epoch() })
  }).contains("given its rest")

  expect broken_from(two_fires(930m - 1ms), "olga", state => divert_by(edit state, olgas_order()))
    == ""
  expect broken_from(two_fires(930m), "olga", state => divert_by(edit state, olgas_order()))
    .contains("shift is over")
}
