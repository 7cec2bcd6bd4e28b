// Plays long random days on the board, beside a plain model that's written from the rules in
// NOTES.md. The model keeps only where each engine is and what was claimed, and counts the rest.
import error
import random
import server/saved_state { Tx }
import ./claims { EngineNames }
import ./cover
import ./engines
import ./needs { Order }
import ./overrides { Consent }
import ./people { Person }
import ./places { Area, Name, Station }
import ./release_order
import ./releases
import ./reports
import ./roads
import ./state { State }
import ./widening

// Station s is in area s / 2, and has engines 2s and 2s + 1. The stations are along one road, ten
// minutes apart. Areas 0 and 1 make a district, and each of the others is one by itself.
const station_count = 8
const area_count = 4

fn district_of(area: Int) -> Int { max(area - 1, 0) }

fn ring_between(one: Int, other: Int) -> Int {
  if one / 2 == other / 2 {
    0
  } else {
    min(1 + (district_of(one / 2) - district_of(other / 2)).abs(), 3)
  }
}

type Place = standing(Int) | sent(Text) | homeward | broken

data ModelEngine {
  place: Place = :homeward,
  left_for_fire: Moment? = none,
  rested_at: Moment = Moment.epoch(),
}

type Day {
  state: State = State {},
  now: Moment = Moment.epoch(),
  engines: List<ModelEngine> = List.filled(2 * station_count, ModelEngine {}),
  minimums: List<Int> = List.filled(area_count, 0),
  filled: Map<Text, Int> = Map(),
  override_count: Int = 0,
}

fn number_in(name: Str) -> Int {
  name[1..].to_int() else panic("a name is a letter and a number")
}

// Makes a change as the store would. Returns false if it was refused.
fn Day.change(
  edit self,
  user_id: Str,
  make_edit: fn(edit State, edit Tx) fails error.Error,
) -> Bool {
  var after = copy @state, tx = saved_state.fake_tx(user_id, @now)
  make_edit(edit after, edit tx) catch _ { return false }
  saved_state.run_rules(@state, after, edit tx)
  expect tx.broken_rule is none
  @state = after
  true
}

fn Day.new() -> Day {
  var day = Day {}
  day.state.people.put("officer", Person { name: "officer", role: :duty_officer })
  for s in 0..station_count {
    day.state.people.put("s{s}", Person { name: "s{s}", role: :chief("s{s}") })
    day.set_minimum(s / 2, 0)
    expect day.change("officer", (state, tx) => {
      places.add_station(edit state, edit tx, "s{s}", Station { area: "a{s / 2}" })
      if s > 0 { roads.put_road(edit state, edit tx, "s{s - 1}", "s{s}", 10) }
      for e in [2 * s, 2 * s + 1] { engines.register(edit state, "e{e}", "s{s}") }
    })

    for e in [2 * s, 2 * s + 1] { day.arrive(e, s) }
  }

  day
}

fn Day.cover(self, area: Int) -> Int {
  @engines.count(engine => engine.place is :standing(s) and s / 2 == area)
}

fn Day.set_minimum(edit self, area: Int, minimum: Int) {
  @minimums[area] = minimum
  expect @change("officer", (state, tx) => {
    places.put_area(edit state, edit tx, "a{area}", Area {
      district: "d{district_of(area)}",
      minimum_cover: minimum,
    })
  })
}

// The station that an engine is driving to, if it is.
fn Day.goal(self, e: Int) -> Int? {
  match @engines[e].place {
    :homeward | :broken => e / 2
    :sent(id) if needs.stored(@state, id).purpose is :cover =>
      number_in(needs.stored(@state, id).station)
    :sent(_) | :standing(_) => none
  }
}

fn Day.arrive(edit self, e: Int, s: Int) {
  is_done = @change(
    "s{e / 2}",
    (state, tx) => reports.arrive_at_station(edit state, edit tx, "e{e}", "s{s}"),
  )
  expect is_done == (@goal(e) == some(s))
  if not is_done { return }
  if @engines[e].left_for_fire is some(left) {
    @engines[e].rested_at = @now + min((@now - left) / 2, 8h)
  }

  @engines[e].left_for_fire = none
  @engines[e].place = :standing(s)
}

fn Day.may_send(self, id: Str, s: Int, chosen: [Int]) -> Bool {
  need = needs.stored(@state, id)
  there = number_in(need.station)
  not need.is_closed
    and (@filled.get(id) else 0) + chosen.size <= need.wanted
    and ring_between(s, there) <= need.ring.rank
    and 10 * (s - there).abs() <= (need.max_travel_minutes else 1_000)
    and not (need.purpose is :cover and s / 2 == there / 2)
    and chosen.all(e => @engines[e].place == :standing(s) and @engines[e].rested_at <= @now)
}

fn Day.send(edit self, id: Str, chosen: [Int]) {
  @filled.get_or_insert(id, 0) += chosen.size
  for e in chosen {
    @engines[e].place = :sent(id)
    if needs.stored(@state, id).purpose is :fire(_) { @engines[e].left_for_fire = @now }
  }
}

fn Day.make_claim(edit self, id: Str, s: Int, chosen: [Int]) {
  names = EngineNames.of(chosen.map(e => Name("e{e}"))) else return
  is_allowed = @may_send(id, s, chosen)
  is_spare = @cover(s / 2) - chosen.size >= @minimums[s / 2]
  is_second = @state.claims.all()
    .values()
    .any(other => other.need == id and other.station == "s{s}" and other.outcome is :waiting)
  is_done =
    @change("s{s}", (state, tx) => { _ = claims.make(edit state, edit tx, id, "s{s}", names) })
  expect is_done == (is_allowed and (is_spare or not is_second))
  if is_done and is_spare { @send(id, chosen) }
}

fn Day.override(edit self, claim_id: Str) {
  offer = @state.claims.get(claim_id) else panic("it was listed")
  chosen = offer.engines.map(name => number_in(name))
  is_allowed = @may_send(offer.need, number_in(offer.station), chosen)
  consent = Consent { reason: "test", cover_left: 0 }
  expect is_allowed
    == @change("officer", (state, tx) => claims.override(edit state, edit tx, claim_id, consent))
  if is_allowed {
    @send(offer.need, chosen)
    @override_count += 1
  }
}

fn Day.release(edit self, e: Int) {
  is_allowed = match @engines[e].place {
    :sent(_) => true
    :standing(s) => s != e / 2 and @cover(s / 2) > @minimums[s / 2]
    :homeward | :broken => false
  }

  expect is_allowed
    == @change("officer", (state, tx) => releases.release(edit state, edit tx, "e{e}", none))
  if is_allowed { @engines[e].place = :homeward }
}

fn Day.break_down(edit self, e: Int) {
  expect @change(
    "s{e / 2}",
    (state, tx) => reports.take_out_of_service(edit state, edit tx, "e{e}"),
  )
  if @engines[e].place is :sent(id) { @filled.get_or_insert(id, 0) -= 1 }
  @engines[e].place = :broken
}

fn Day.pass_time(edit self, time: Duration) {
  @now += time
  for id in @state.needs.all().keys() {
    while needs.stored(@state, id).widens_at() is some(due) and due <= @now {
      expect @change("", (state, tx) => widening.on_time(edit state, edit tx, id))
    }

    need = needs.stored(@state, id)
    if need.is_open() and time >= 30m { expect need.ring is :everywhere }
  }
}

fn Day.take_step(edit self, edit rng: random.Rng) {
  @now += 1ms  // Two fake transactions at the same moment would make the same ids.
  e = rng.below(@engines.size)
  s = if @engines[e].place is :standing(here) and rng.below(8) > 0 {
    here
  } else {
    rng.below(station_count)
  }

  open = @state.needs.all_by(it => it.urgency).keys()
  waiting = @state.claims.all_by(it => it.waiting_for).keys()
  match rng.below(20) {
    0 => @set_minimum(s / 2, rng.below(6))
    1 => {
      order = Order {
        incident: "Elk",
        near: "s{s}",
        engines: 1 + rng.below(4),
        max_travel_minutes: 10 * (1 + rng.below(7)),
      }

      expect @change("officer", (state, tx) => { _ = needs.post_fire(edit state, edit tx, order) })
    }
    2 => if rng.choice(open) is some(id) {
      _ = @change("officer", (state, _) => needs.close_fire(edit state, id))
    }
    3 => if rng.choice(open) is some(id) {
      _ = @change("s{s}", (state, tx) => widening.decline(edit state, tx.now, id, "s{s}"))
    }
    4 => @break_down(e)
    5 => @pass_time(if rng.below(3) == 0 { 3h } else { 7m })
    6 | 7 => @release(e)
    8 | 9 => if rng.choice(waiting) is some(claim_id) { @override(claim_id) }
    10 => @arrive(e, s)
    11..=14 => @arrive(e, @goal(e) else s)
    else => if rng.choice(open) is some(id) {
      @make_claim(id, s, if rng.below(3) == 0 { [e, e ^ 1] } else { [e] })
    }
  }
}

fn Day.compare(self) {
  all_needs = @state.needs.all().to_list()
  for (id, need) in all_needs {
    accepted =
      @state.claims.all().values().filter(offer => offer.need == id and offer.outcome is :accepted)
    total = accepted.sum(offer => offer.engines.size)
    expect total == (@filled.get(id) else 0) and total == need.filled and total <= need.wanted
  }

  for area in 0..area_count {
    expect cover.in_area(@state, "a{area}") == @cover(area)
    coming = List
      .filled_by(@engines.size, e => e)
      .count(e => @engines[e].place is :sent(_) and @goal(e) is some(s) and s / 2 == area)
    jobs = all_needs.count(
      ((_, need)) => need.purpose is :cover and need.area == "a{area}" and need.is_open()
    )
    expect jobs == max(@minimums[area] - @cover(area) - coming, 0)
  }

  expect @state.overrides.size() == @override_count
}

test "the board agrees with a plain model, and its release order can be followed" (seed: u32) {
  set_time_limit(120s)
  var day = Day(), rng = random.new(seed)
  for _ in 0..200 {
    day.take_step(edit rng)
    day.compare()
  }

  for suggestion in release_order.suggest(day.state, day.now) {
    e = number_in(suggestion.name)
    day.release(e)
    expect day.engines[e].place is :homeward
  }

  day.compare()
}
