// Plays long random days on the board and on the model in model.tests, and compares the two after
// each step. The steps are chosen by looking at the model alone.
import error
import random
import server/saved_state { Tx }
import ./access
import ./claims { EngineNames }
import ./cover
import ./declines
import ./diversions
import ./engines
import ./model { Board, Step, area_count, area_of, home_of, numbers, priorities }
import ./needs { NewFire, Priority, TravelLimit }
import ./overrides { Consent }
import ./people { Person, Role, administrator_rank }
import ./places { Area, Name, Station }
import ./reach { Distances }
import ./release_order { Suggestion }
import ./releases
import ./reports
import ./rest
import ./road_map
import ./roads
import ./state { State }
import ./widening

// `called_off` has each claim that hadn't been accepted when its station declined its request.
type Day { state: State = State {}, model: Board = Board {}, called_off: Set<Text> = Set() }

// Names sort as their numbers do. An engine's crew has its name.
fn engine_name(e: Int) -> Name { "e{e.zero_pad(2)}" }

fn number_in(name: Str) -> Int {
  name[1..].to_int() else panic("a name is a letter and a number")
}

fn request_id(state: State, r: Int) -> Text { state.needs.all().keys()[r] }
fn claim_id(state: State, c: Int) -> Text { state.claims.all().keys()[c] }

fn priority_at(p: Int) -> Priority {
  Priority.from_name(priorities[p]) else panic("the model has the board's priorities")
}

fn chief_at(model: Board, s: Int) -> Text? { "p{try model.chief_of.find(some(s))}" }

fn author(model: Board, step: Step) -> Text {
  match step {
    :set_role(_, _) | :remove(_) => "admin"
    :decline(_, s) | :make_claim(_, s, _) => chief_at(model, s) else "officer"
    :arrive(e, _) | :arrive_at_fire(e, _) | :turn_back(e) | :break_down(e) | :set_rest(e, _) =>
      chief_at(model, home_of[e]) else engine_name(e)
    else => "officer"
  }
}

// Does what the step's route would.
fn perform(edit state: State, edit tx: Tx, step: Step) {
  match step {
    :set_area(area, district, minimum_cover) => places.put_area(
      edit state,
      edit tx,
      "a{area}",
      Area { district: "d{district}", minimum_cover },
    )
    :set_road(one, other, some(minutes)) =>
      roads.put_road(edit state, edit tx, "s{one}", "s{other}", minutes)
    :set_road(one, other, none) => roads.close_road(edit state, edit tx, "s{one}", "s{other}")
    :set_role(p, chief_of) => {
      role: Role = if chief_of is some(s) { :chief("s{s}") } else { :commander }
      state.people.put("p{p}", Person { name: "p{p}", role })
    }
    :remove(p) => state.people.remove("p{p}")
    :ask(s, engines, limit, p) => {
      max_travel_minutes = limit.map(minutes => TravelLimit(minutes))
      new = NewFire {
        incident: "Elk",
        near: "s{s}",
        engines,
        max_travel_minutes,
        priority: priority_at(p),
      }

      _ = needs.post_fire(edit state, edit tx, new)
    }
    :set_priority(r, p) => needs.set_priority(edit state, request_id(state, r), priority_at(p))
    :resize(r, wanted) => needs.resize(edit state, tx.now, request_id(state, r), wanted)
    :divert(e, r, start) => {
      from = start.map(s => Name("s{s}"))
      order = diversions.Order { request: request_id(state, r), reason: "test", from }
      _ = diversions.divert(edit state, edit tx, engine_name(e), order)
    }
    :close(r) => needs.close_fire(edit state, request_id(state, r))
    :decline(r, s) => {
      access.require_chief_of(state, tx.user_id, "s{s}")
      declines.decline(edit state, tx.now, request_id(state, r), "s{s}")
    }
    :make_claim(r, s, chosen) => {
      access.require_chief_of(state, tx.user_id, "s{s}")
      names = EngineNames(chosen.map(engine_name))
      _ = claims.make(edit state, edit tx, request_id(state, r), "s{s}", names)
    }
    :override(c, cover_left) => claims.override(edit state, edit tx, claim_id(state, c), Consent {
      reason: "test",
      cover_left,
    })
    :arrive(e, s) => reports.arrive_at_station(edit state, edit tx, engine_name(e), "s{s}")
    :break_down(e) => reports.take_out_of_service(edit state, edit tx, engine_name(e))
    :refuse(c) => claims.refuse(edit state, claim_id(state, c))
    :withdraw(c) => claims.withdraw(edit state, claim_id(state, c))
    :arrive_at_fire(e, r) =>
      reports.arrive_at_fire(edit state, engine_name(e), request_id(state, r))
    :turn_back(e) => reports.turn_back(edit state, edit tx, engine_name(e))
    :set_rest(e, minutes) => {
      access.require_chief_of(state, tx.user_id, "s{home_of[e]}")
      rest.set(edit state, tx.now, engine_name(e), minutes)
    }
    :release(e, least_cover) => {
      consent = least_cover.map(cover_left => Consent { reason: "test", cover_left })
      releases.release(edit state, edit tx, engine_name(e), consent)
    }
  }
}

// Makes a change as the store would. Returns false if it was refused.
fn Day.change(
  edit self,
  user_id: Str,
  make_edit: fn(edit State, edit Tx) fails error.Error,
) -> Bool {
  rank = if user_id == "admin" { administrator_rank } else { 0 }
  var after = copy @state, tx = saved_state.fake_tx(user_id, @model.now, rank)
  make_edit(edit after, edit tx) catch _ { return false }
  widening.after_change(@state, edit after, tx.now)
  saved_state.run_rules(@state, after, edit tx)
  expect tx.broken_rule is none
  expect no_longer_asked(@state, after) == []
  expect stranded_jobs(after) == []
  @state = after
  true
}

// Each request that's still open, with a station that it had reached and has lost.
fn no_longer_asked(before: State, after: State) -> List<(Text, Text)> {
  var lost = List<(Text, Text)>()
  for (id, was) in before.needs.all_by(it => it.urgency).to_list() {
    need = needs.stored(after, id)
    if not need.is_open() or need.ring is :everywhere { continue }
    distances = Distances(after, need.station)
    for station, distance in Distances(before, was.station).to_station {
      if was.has_reached(distance) and not need.has_reached(distances.to(station)) {
        lost.push((id, station))
      }
    }
  }

  lost
}

// The station of each open cover job that no spare engine could drive to, though one could drive to
// its area. The same goes for engines that would need an override.
fn stranded_jobs(state: State) -> List<Text> {
  var stranded = List<Text>()
  for job in state.needs.all_by(it => it.cover_area).values() {
    stations = state.stations.all_with_key(it => it.area, job.area).keys()
    for least_spare in [0, 1] {
      if not could_be_covered(state, job.station, least_spare)
          and stations.any(station => could_be_covered(state, station, least_spare)) {
        stranded.push(job.station)
      }
    }
  }

  stranded
}

fn could_be_covered(state: State, station: Str, least_spare: Int) -> Bool {
  road_map.minutes_from(state, station).any((origin, _) => {
    area = places.area_of(state, origin)
    area != places.area_of(state, station)
      and cover.spare(state, area) >= least_spare
      and not cover.engines_at(state, origin).is_empty()
  })
}

// Each fire that's waiting in a ring from which no chief could send it an engine. This knows
// nothing of what widening counts as help, and finds out by having the chiefs try.
fn unanswerable_fires(state: State, now: Moment) -> List<Text> {
  state.needs.all_by(it => it.fire_widens).keys().filter(id => {
    not state.people.all().to_list().any(((user_id, person)) => {
      :chief(station) = person.role else return false
      not needs.stored(state, id).declined_by.has(station)
        and cover.engines_at(state, station).any(((name, _)) => {
          var trial = copy state, tx = saved_state.fake_tx(user_id, now)
          made = claims.make(edit trial, edit tx, id, station, [name]) catch _ { return false }
          trial.claims.get(made)?.outcome is some(:accepted)
        })
    })
  })
}

// Returns false if both refused the step.
fn Day.play(edit self, step: Step) -> Bool {
  @pass_time(1ms)  // Two fake transactions at the same moment would make the same ids.
  expect unanswerable_fires(@state, @model.now) == []
  var refusal: Text? = none
  is_done = @change(author(@model, step), (state, tx) => {
    perform(edit state, edit tx, step) catch e {
      refusal = Text(e.code)
      fail e
    }
  })

  if step is :divert(e, r, from) { expect refusal == @model.why_not_divert(e, r, from) }
  if step is :resize(r, wanted) { expect refusal == @model.why_not_resize(r, wanted) }
  if is_done and step is :decline(r, s) { @call_off(r, s) }
  expect @called_off.all(id => @state.claims.get(id)?.outcome is not some(:accepted))
  expect (step, is_done) == (step, @model.apply(step))
  is_done
}

fn Day.call_off(edit self, r: Int, s: Int) {
  for (id, offer) in @state.claims.all_with_key(it => it.need, request_id(@state, r)).to_list() {
    if offer.station == "s{s}" and offer.outcome is not :accepted { @called_off.add(id) }
  }
}

// Does what the background job would.
fn Day.pass_time(edit self, time: Duration) {
  @model.pass_time(time)
  while @state.needs.all_by(it => it.widens.index).through(@model.now).keys() is [id, ..] {
    expect @change("", (state, tx) => widening.on_time(edit state, edit tx, id))
  }
}

// The day starts with the stations along one road, and every engine at home.
fn Day.new() -> Day {
  var day = Day {}
  day.state.people.put("officer", Person { name: "officer", role: :duty_officer })
  for area in 0..area_count {
    expect day.play(:set_area(area, day.model.districts[area], 0))
  }

  for s, area in area_of {
    day.state.people.put("p{s}", Person { name: "p{s}", role: :chief("s{s}") })
    expect day.change("officer", (state, tx) => {
      places.add_station(edit state, edit tx, "s{s}", Station { area: "a{area}" })
    })

    if s > 0 { expect day.play(:set_road(s - 1, s, 10)) }
  }

  for e, s in home_of {
    name = engine_name(e)
    day.state.people.put(name, Person { name, role: :crew(name) })
    expect day.change("officer", (state, _) => engines.register(edit state, name, "s{s}"))
    expect day.play(:arrive(e, s))
  }

  day
}

// Usually one of the numbers below `count` that `suits`, and sometimes any of them.
fn pick(edit rng: random.Rng, count: Int, suits: fn(Int) -> Bool) -> Int? {
  rng.choice(if rng.below(8) > 0 { numbers(count).filter(suits) } else { numbers(count) })
}

fn random_step(model: Board, edit rng: random.Rng) -> Step? {
  e = rng.below(home_of.size)
  s = if model.engines[e].place is :standing(here) and rng.below(8) > 0 {
    here
  } else {
    rng.below(area_of.size)
  }

  request = pick(edit rng, model.requests.size, r => model.room(r) > 0)
  offer = pick(edit rng, model.claims.size, c => model.claims[c].outcome is :waiting)
  driver = pick(edit rng, home_of.size, n => model.engines[n].place is :driving(_))
  match rng.below(55) {
    0 | 1 => :set_area(area_of[s], model.districts[area_of[s]], rng.below(7))
    2 => :set_area(area_of[s], rng.below(4), model.minimums[area_of[s]])
    3 | 4 => :set_road(s, rng.below(area_of.size), 10 * (1 + rng.below(4)))
    5 => {
      road = try rng.choice(model.roads)
      :set_road(road.other, road.one, none)
    }
    6 | 7 => :ask(s, 1 + rng.below(4), 10 * (1 + rng.below(7)), rng.below(3))
    8 => :ask(s, 1 + rng.below(4), none, rng.below(3))
    9 => :close(try request)
    10 | 11 => :decline(try request, s)
    12 => if rng.below(2) == 0 { :refuse(try offer) } else { :withdraw(try offer) }
    13..=15 => :override(try offer, rng.below(3))
    16 => :arrive(e, s)
    17..=22 => {
      traveler = try pick(edit rng, home_of.size, n => model.goal(n) is not none)
      :arrive(traveler, model.goal(traveler) else s)
    }
    23 | 24 => if model.engines[try driver].place is :driving(c) and rng.below(4) > 0 {
      :arrive_at_fire(try driver, model.claims[c].request)
    } else {
      :arrive_at_fire(try driver, try request)
    }
    25 => :turn_back(try driver)
    26 => :break_down(e)
    27 => :set_rest(e, 30 * rng.below(3))
    28 | 29 => :release(e, none)
    30 => :release(e, rng.below(4))
    31 => :set_priority(try rng.choice(numbers(model.requests.size)), rng.below(3))
    32..=36 => random_diversion(model, edit rng)
    37..=40 => random_resize(model, edit rng)
    41..=43 => random_staffing(model, edit rng)
    44 => :decline(model.claims[try offer].request, model.claims[try offer].station)
    45 => :close(
      try model.job_of(try pick(edit rng, home_of.size, n => model.job_of(n) is not none))
    )
    else => :make_claim(try request, s, if rng.below(3) == 0 { [e, e ^ 1] } else { [e] })
  }
}

fn random_diversion(model: Board, edit rng: random.Rng) -> Step? {
  e = try pick(edit rng, home_of.size, n => model.engines[n].place is not (:standing(_) | :broken))
  r = try pick(
    edit rng,
    model.requests.size,
    n => model.room(n) > 0 and not model.requests[n].is_cover,
  )
  is_at_fire = model.engines[e].place is :at_fire(_)
  is_mistaken = rng.below(12) == 0
  :divert(e, r, if is_at_fire == is_mistaken { some(rng.below(area_of.size)) } else { none })
}

// The new number is near the filled count, so it often fills the fire, opens it or is too low.
fn random_resize(model: Board, edit rng: random.Rng) -> Step? {
  r = try pick(edit rng, model.requests.size, n => {
    not model.requests[n].is_cover and not model.requests[n].is_closed
  })

  :resize(r, max(model.filled(r) - 1 + rng.below(5), 1))
}

// A station that has no chief usually gets one soon, so that the day's claims go on.
fn random_staffing(model: Board, edit rng: random.Rng) -> Step {
  person = rng.below(model.chief_of.size)
  match rng.below(6) {
    0 => :remove(person)
    1 => :set_role(person, none)
    else => :set_role(
      pick(edit rng, model.chief_of.size, p => model.chief_of[p] is none) else person,
      pick(edit rng, area_of.size, s => not model.has_chief(s)) else rng.below(area_of.size),
    )
  }
}

// Often this stops just short of a deadline, so that the next step is taken right at it.
fn random_wait(model: Board, edit rng: random.Rng) -> Duration {
  deadlines = numbers(model.requests.size).filter_map(r => model.widens_at(r))
    + model.engines.map(engine => engine.rested_at)
    + model.engines
      .filter_map(engine => engine.left_for_fire.map(left => left + 16h))
      .sorted()
      .first_items(1)
  waits = deadlines.map(time => time - model.now - 1ms).filter(wait => wait > 0s)
  rng.choice(waits + [7m, 3h]) else panic("there are two at least")
}

fn Day.compare(self) {
  @compare_engines()
  @compare_requests()
  @compare_records()
  @compare_lists()
  suggested = release_order.suggest(@state, @model.now)
  expect taken_too_soon(@state, suggested) == []
  expect suggested.map(it => (number_in(it.name), Text(it.reason.name))) == @model.release_order()
  expect suggested.all(it => it.since == @model.engines[number_in(it.name)].away_since)
  for area in 0..area_count {
    expect cover.in_area(@state, "a{area}") == @model.cover(area)
  }
}

// Each fresh crew that would be taken from a fire ahead of an engine at a closed one, or ahead
// of one from its own area that's at a less urgent fire.
fn taken_too_soon(state: State, order: [Suggestion]) -> List<Text> {
  var found = List<Text>()
  for at, first in order {
    fire = needs.stored(state, (first.engine.dispatch() else continue).need)
    if fire.is_closed or first.reason is :shift_over { continue }
    for later in order[at + 1..] {
      other = needs.stored(state, (later.engine.dispatch() else continue).need)
      is_neighbor =
        places.area_of(state, later.engine.home) == places.area_of(state, first.engine.home)
      if other.is_closed or (is_neighbor and other.rank() > fire.rank()) { found.push(first.name) }
    }
  }

  found
}

fn Day.compare_engines(self) {
  for e, expected in @model.engines {
    engine = engines.stored(@state, engine_name(e))
    expect match (engine.status, expected.place) {
      (:at_station(arrival), :standing(s)) => arrival.station == "s{s}"
      (:dispatched(dispatch), :driving(c)) | (:at_fire(dispatch), :at_fire(c)) => dispatch.claim_id
          == claim_id(@state, c)
        and some(dispatch.travel_minutes) == expected.travel_minutes
      (:returning, :homeward) | (:out_of_service, :broken) => true
      else => false
    }

    expect max(engine.rests_until else @model.now, @model.now)
      == max(expected.rested_at, @model.now)
  }
}

fn Day.compare_requests(self) {
  expect @state.needs.size() == @model.requests.size
  for r, need in @state.needs.all().values() {
    expected = @model.requests[r]
    expect (need.purpose is :cover) == expected.is_cover
    expect need.priority().map(it => Text(it.name)) == priorities.get(expected.priority)
    expect number_in(need.station) == expected.station
    expect need.filled == @model.filled(r) and need.filled <= expected.wanted
    expect need.wanted == expected.wanted
    expect need.unfilled() == @model.room(r)
    expect need.ring.rank == expected.ring and need.widens_at() == @model.widens_at(r)
  }
}

fn Day.compare_lists(self) {
  ids = @state.needs.all().keys()
  unfilled = @model.unfilled_list()
  expect @state.needs.all_by(it => it.urgency).keys() == unfilled.map(r => ids[r])
  [r, ..] = unfilled else return
  if @model.requests[r].is_cover { return }
  listed = diversions.candidates(@state, needs.stored(@state, ids[r]), @model.now)
  expect listed.map(it => (number_in(it.name), it.travel_minutes)) == @model.divertible(r)
}

fn Day.compare_records(self) {
  ids = @state.needs.all().keys()
  expect @state.claims.all()
      .values()
      .map(offer => (number_in(offer.station), offer.diversion?.old_need))
    == @model.claims.map(offer => (offer.station, offer.diverted_from.map(r => ids[r])))
  expect @state.claims.all().values().map(offer => (offer.outcome.name, offer.engines))
    == @model.claims.map(offer => (offer.outcome.name, offer.engines.map(engine_name)))
  records = @state.overrides.all_by(it => it.at).to_list().map((((area, _), record)) => {
    model.Override {
      area: number_in(area),
      engines: record.engines.map(name => number_in(name)),
      cover_left: record.cover_left,
      minimum: record.minimum_cover,
    }
  })

  expect records == @model.overrides
}

fn play_day(seed: u32, max_roads: Int) {
  var day = Day(), rng = random.new(seed)
  for _ in 0..400 {
    if day.model.roads.size > max_roads and rng.choice(day.model.roads) is some(road) {
      expect day.play(:set_road(road.one, road.other, none))
    } else if rng.below(16) == 0 {
      day.pass_time(random_wait(day.model, edit rng))
    } else if random_step(day.model, edit rng) is some(step) {
      _ = day.play(step)
    }

    day.compare()
  }

  for suggestion in release_order.suggest(day.state, day.model.now) {
    expect day.play(:release(number_in(suggestion.name), none))
  }

  day.compare()
}

test "the board agrees with a plain model, and its release order can be followed" (seed: u32) {
  set_time_limit(120s)
  play_day(seed, max_roads: Int.max_value())
}

test "the board agrees with a plain model when closed roads keep the map in pieces" (seed: u32) {
  set_time_limit(120s)
  play_day(seed, max_roads: 5)
}
