// A slow and plain model of the board, written from the rules in NOTES.md. It calls none of the
// program and reads nothing from it. Things are known by their numbers, in the order they were
// made.

pub const area_of = [0, 0, 0, 1, 1, 2, 2, 3]                          // by station
pub const home_of = [0, 0, 1, 1, 1, 2, 3, 3, 4, 4, 5, 6, 6, 6, 7, 7]  // by engine
pub const area_count = 4

pub const priorities: List<Text> = ["life", "property", "wildland"]

pub fn numbers(count: Int) -> List<Int> { List.filled_by(count, n => n) }

// `standing` has a station, and `driving` and `at_fire` have a claim.
pub type Place = standing(Int) | driving(Int) | at_fire(Int) | homeward | broken

pub data Engine {
  place: Place = :homeward,
  // when it set out for its first fire, or arrived at a station
  away_since: Moment = Moment.epoch(),
  travel_minutes: Int? = none,
  left_for_fire: Moment? = none,
  rested_at: Moment = Moment.epoch(),
}

pub data Request {
  is_cover: Bool,
  priority: Int = 3,  // a place in `priorities`, or after them all for a cover job
  station: Int,
  wanted: Int,
  travel_limit: Int?,
  ring: Int = 0,
  ring_since: Moment,
  declined_by: List<Int> = [],
  is_closed: Bool = false,
}

pub data Road { one: Int, other: Int, minutes: Int }

pub type Outcome = waiting | accepted | refused | withdrawn | lapsed

pub data Claim {
  request: Int,
  station: Int,
  engines: List<Int>,
  outcome: Outcome,
  diverted_from: Int? = none,
}

pub data Override { area: Int, engines: List<Int>, cover_left: Int, minimum: Int }

pub type Step =
  | set_area(area: Int, district: Int, minimum: Int)
  | set_road(one: Int, other: Int, minutes: Int?)
  | set_role(person: Int, chief_of: Int?)
  | remove(person: Int)
  | ask(station: Int, wanted: Int, travel_limit: Int?, priority: Int)
  | set_priority(request: Int, priority: Int)
  | resize(request: Int, wanted: Int)
  | close(request: Int)
  | decline(request: Int, station: Int)
  | make_claim(request: Int, station: Int, engines: List<Int>)
  | override(offer: Int, least_cover: Int)
  | refuse(offer: Int)
  | withdraw(offer: Int)
  | arrive(engine: Int, station: Int)
  | arrive_at_fire(engine: Int, request: Int)
  | turn_back(engine: Int)
  | break_down(engine: Int)
  | set_rest(engine: Int, minutes: Int)
  | release(engine: Int, least_cover: Int?)
  | divert(engine: Int, request: Int, from: Int?)

pub data Board {
  now: Moment = Moment.epoch(),
  districts: List<Int> = [0, 0, 1, 2],
  minimums: List<Int> = List.filled(area_count, 0),
  chief_of: List<Int?> = numbers(area_of.size).map(s => some(s)) + [none, none],  // by person
  roads: List<Road> = [],
  quickest: List<List<Int?>> = quickest_routes([]),
  engines: List<Engine> = List.filled(home_of.size, Engine {}),
  requests: List<Request> = [],
  claims: List<Claim> = [],
  overrides: List<Override> = [],
}

// Returns false if the step is refused.
pub fn Board.apply(edit self, step: Step) -> Bool {
  if not @allows(step) { return false }
  @carry_out(step)
  for area in 0..area_count { @settle_jobs(area) }
  for r in 0..@requests.size {
    if not @requests[r].is_cover { @look_for_help(r) }
  }

  for c in 0..@claims.size {
    if @claims[c].outcome is :waiting and @claims[c].engines.size > @room(@claims[c].request) {
      @claims[c].outcome = :lapsed
    }
  }

  true
}

fn Board.allows(self, step: Step) -> Bool {
  match step {
    :set_area(_, _, _) | :set_role(_, _) | :remove(_) | :ask(_, _, _, _) | :break_down(_) => true
    :set_road(one, other, minutes) =>
      one != other and (minutes is not none or @roads.any(road => road.joins(one, other)))
    :close(r) | :set_priority(r, _) => not @requests[r].is_cover
    :resize(r, wanted) => @why_not_resize(r, wanted) is none
    :divert(e, r, from) => @why_not_divert(e, r, from) is none
    :decline(r, s) => @has_chief(s) and @room(r) > 0 and @has_reached(r, s)
    :make_claim(r, s, engines) => @has_chief(s)
      and @may_send(r, s, engines)
      and (@spare(area_of[s]) >= engines.size
        or not @claims.any(c => c.request == r and c.station == s and c.outcome is :waiting))
    :override(c, least_cover) => {
      Claim { request, station, engines, outcome, .. } = @claims[c]
      outcome is :waiting
        and @may_send(request, station, engines)
        and @cover(area_of[station]) - engines.size >= least_cover
    }
    :arrive(e, s) => @goal(e) == some(s)
    :refuse(c) | :withdraw(c) => @claims[c].outcome is :waiting
    :arrive_at_fire(e, r) =>
      @engines[e].place is :driving(c) and @claims[c].request == r and not @requests[r].is_cover
    :turn_back(e) => @engines[e].place is :driving(_)
    :set_rest(e, _) => @has_chief(home_of[e]) and @engines[e].place is :standing(_)
    :release(e, least_cover) => match @engines[e].place {
      :driving(_) | :at_fire(_) => true
      :standing(s) =>
        s != home_of[e] and @cover(area_of[s]) > (least_cover else @minimums[area_of[s]])
      :homeward | :broken => false
    }
  }
}

fn Board.carry_out(edit self, step: Step) {
  match step {
    :set_area(area, district, minimum) => {
      if district != @districts[area] { @widen_before_moving(area) }
      @districts[area] = district
      @minimums[area] = minimum
    }
    :set_road(one, other, given) => {
      @roads.retain(road => not road.joins(one, other))
      if given is some(minutes) { @roads.push(Road { one, other, minutes }) }
      @quickest = quickest_routes(@roads)
      if @ring_between(one, other) == 3 { @widen_after_parting(one, other) }
    }
    :set_role(person, station) => @chief_of[person] = station
    :remove(person) => @chief_of[person] = none
    :set_priority(r, priority) => @requests[r].priority = priority
    :resize(r, wanted) => {
      was_filled = @room(r) == 0
      @requests[r].wanted = wanted
      if was_filled and @room(r) > 0 { @requests[r].ring_since = @now }
    }
    :divert(e, request, from) => {
      station = @fire_station(e) else from else panic("it was allowed")
      diverted_from = @job_of(e)
      @drop_out(e, :homeward)
      @claims.push(Claim { request, station, engines: [e], outcome: :waiting, diverted_from })
      @accept(@claims.size - 1)
    }
    :ask(station, wanted, travel_limit, priority) =>
      @post(Request { is_cover: false, priority, station, wanted, travel_limit, ring_since: @now })
    :close(r) => @requests[r].is_closed = true
    :decline(r, s) => {
      @requests[r].declined_by.push_unique(s)
      for edit offer in @claims {
        if offer.request == r and offer.station == s and offer.outcome is :waiting {
          offer.outcome = :withdrawn
        }
      }

      @look_for_help(r)
    }
    :make_claim(request, station, engines) => {
      @claims.push(Claim { request, station, engines, outcome: :waiting })
      if @spare(area_of[station]) >= engines.size { @accept(@claims.size - 1) }
    }
    :override(c, _) => {
      @accept(c)
      @record(area_of[@claims[c].station], @claims[c].engines)
    }
    :arrive(e, s) => {
      left = @engines[e].left_for_fire
      if left is some(then) { @engines[e].rested_at = @now + min((@now - then) / 2, 8h) }
      @engines[e].left_for_fire = none
      @engines[e].place = :standing(s)
      @engines[e].away_since = @now
    }
    :break_down(e) => @drop_out(e, :broken)
    :refuse(c) => @claims[c].outcome = :refused
    :withdraw(c) => @claims[c].outcome = :withdrawn
    :arrive_at_fire(e, _) => if @engines[e].place is :driving(c) { @engines[e].place = :at_fire(c) }
    :turn_back(e) => @drop_out(e, :homeward)
    :set_rest(e, minutes) => @engines[e].rested_at = @now + 1m * minutes
    :release(e, least_cover) => {
      place = replace(edit @engines[e].place, :homeward)
      if place is :standing(s) and least_cover is not none { @record(area_of[s], [e]) }
    }
  }
}

// The map

fn Road.joins(self, one: Int, other: Int) -> Bool {
  (@one, @other) == (one, other) or (@one, @other) == (other, one)
}

// The minutes between each two stations. No route has more roads than there are stations.
fn quickest_routes(roads: [Road]) -> List<List<Int?>> {
  numbers(area_of.size).map(origin => {
    var best = List<Int?>.filled(area_of.size, none)
    best[origin] = 0
    for _ in 0..area_of.size {
      for road in roads {
        for (from, to) in [(road.one, road.other), (road.other, road.one)] {
          minutes = (best[from] else continue) + road.minutes
          best[to] = min(minutes, best[to] else minutes)
        }
      }
    }

    best
  })
}

fn Board.ring_between(self, one: Int, other: Int) -> Int {
  (here, there) = (@districts[area_of[one]], @districts[area_of[other]])
  if area_of[one] == area_of[other] { return 0 }
  if here == there { return 1 }
  is_joined = @roads.any(road => {
    ends = (@districts[area_of[road.one]], @districts[area_of[road.other]])
    ends == (here, there) or ends == (there, here)
  })

  if is_joined { 2 } else { 3 }
}

// Engines and claims

pub fn Board.has_chief(self, s: Int) -> Bool { @chief_of.has(some(s)) }

pub fn Board.cover(self, area: Int) -> Int {
  @engines.count(engine => engine.place is :standing(s) and area_of[s] == area)
}

fn Board.spare(self, area: Int) -> Int { @cover(area) - @minimums[area] }

// The station that an engine may report arriving at, if any.
pub fn Board.goal(self, e: Int) -> Int? {
  if @engines[e].place is (:homeward | :broken) { home_of[e] } else { @post_of(@engines[e]) }
}

// The station that an engine is driving to on a cover job.
fn Board.post_of(self, engine: Engine) -> Int? {
  :driving(c) = engine.place else return none
  request = @requests[@claims[c].request]
  if request.is_cover { request.station } else { none }
}

pub fn Board.filled(self, r: Int) -> Int {
  @claims.sum(c => if c.request == r and c.outcome is :accepted { c.engines.size } else { 0 })
}

pub fn Board.room(self, r: Int) -> Int {
  if @requests[r].is_closed { 0 } else { @requests[r].wanted - @filled(r) }
}

// The refusal, as the board words it.
pub fn Board.why_not_resize(self, r: Int, wanted: Int) -> Text? {
  if @requests[r].is_cover { return "cover_job" }
  if @requests[r].is_closed { return "not_open" }
  if @filled(r) > wanted { "below_filled" } else { none }
}

fn Board.could_go(self, r: Int, s: Int, e: Int) -> Bool {
  request = @requests[r]
  @engines[e].place == :standing(s)
    and @engines[e].rested_at <= @now
    and not (request.is_cover and area_of[s] == area_of[request.station])
    and @quickest[s][request.station] is some(minutes)
    and minutes <= (request.travel_limit else minutes)
}

fn Board.may_send(self, r: Int, s: Int, engines: [Int]) -> Bool {
  engines.size <= @room(r) and @has_reached(r, s) and engines.all(e => @could_go(r, s, e))
}

fn Board.accept(edit self, c: Int) {
  Claim { request, station, engines, .. } = @claims[c]
  @claims[c].outcome = :accepted
  for e in engines {
    @engines[e].place = :driving(c)
    @engines[e].travel_minutes = @quickest[station][@requests[request].station]
    if not @requests[request].is_cover and @engines[e].left_for_fire is none {
      @engines[e].left_for_fire = @now
      @engines[e].away_since = @now
    }
  }

  @look_for_help(request)
}

fn Board.record(edit self, area: Int, engines: List<Int>) {
  @overrides.push(Override { area, engines, cover_left: @cover(area), minimum: @minimums[area] })
}

fn Board.drop_out(edit self, e: Int, place: Place) {
  (:driving(c) | :at_fire(c)) = replace(edit @engines[e].place, place) else return
  r = @claims[c].request
  if @room(r) == 0 { @requests[r].ring_since = @now }
  @claims[c].engines.retain(other => other != e)
  @look_for_help(r)
}

// Priority and diverting

pub fn Board.unfilled_list(self) -> List<Int> {
  numbers(@requests.size).filter(r => @room(r) > 0).sorted_by(r => (@requests[r].priority, r))
}

pub fn Board.job_of(self, e: Int) -> Int? {
  (:driving(c) | :at_fire(c)) = @engines[e].place else return none
  @claims[c].request
}

fn Board.fire_station(self, e: Int) -> Int? {
  :at_fire(c) = @engines[e].place else return none
  @requests[@claims[c].request].station
}

// The refusal, as the board words it.
pub fn Board.why_not_divert(self, e: Int, r: Int, from: Int?) -> Text? {
  (engine, request) = (@engines[e], @requests[r])
  if engine.place is (:standing(_) | :broken) { return "not_away" }
  if engine.place is :at_fire(_) and from is not none { return "from_not_allowed" }
  start = (@fire_station(e) else from) else return "from_required"
  if request.is_cover { return "cover_job" }
  if @room(r) == 0 { return "not_open" }
  if @job_of(e) is some(job) {
    own = @requests[job]
    if own.priority < request.priority { return "not_more_urgent" }
    if own.priority == request.priority and not own.is_closed { return "not_more_urgent" }
  }

  if engine.rested_at > @now { return "resting" }
  minutes = @quickest[start][request.station] else return "no_route"
  if minutes > (request.travel_limit else minutes) { return "too_far" }
  away_so_far = if engine.left_for_fire is some(then) { @now - then } else { 0s }
  if away_so_far + 1m * minutes >= 16h { "shift_over" } else { none }
}

// Each engine comes with its minutes, if it's at a fire.
pub fn Board.divertible(self, r: Int) -> List<(Int, Int?)> {
  goal = @requests[r].station
  var at_fires = List<(Int, Int?)>(), on_the_road = List<(Int, Int?)>()
  for e in 0..@engines.size {
    if @fire_station(e) is some(s) {
      if @why_not_divert(e, r, none) is none { at_fires.push((e, @quickest[s][goal])) }
    } else if @why_not_divert(e, r, goal) is none {
      on_the_road.push((e, none))
    }
  }

  at_fires.sorted_by(((e, minutes)) => (minutes else panic("it has a route"), e)) + on_the_road
}

// Widening

fn Board.post(edit self, take request: Request) {
  @requests.push(request)
  @look_for_help(@requests.size - 1)
}

fn Board.has_reached(self, r: Int, s: Int) -> Bool {
  @ring_between(s, @requests[r].station) <= @requests[r].ring
}

fn Board.is_worth_waiting(self, r: Int) -> Bool {
  numbers(@engines.size).any(e => {
    @engines[e].place is :standing(s)
      and @has_chief(s)
      and @has_reached(r, s)
      and not @requests[r].declined_by.has(s)
      and @spare(area_of[s]) > 0
      and @could_go(r, s, e)
  })
}

pub fn Board.widens_at(self, r: Int) -> Moment? {
  if @requests[r].ring < 3 and @room(r) > 0 { @requests[r].ring_since + 10m } else { none }
}

fn Board.widen_past_the_unable(edit self, r: Int, since: Moment) {
  while @widens_at(r) is not none and not @is_worth_waiting(r) {
    @requests[r].ring += 1
    @requests[r].ring_since = since
  }
}

fn Board.look_for_help(edit self, r: Int) { @widen_past_the_unable(r, @now) }

fn Board.widen_before_moving(edit self, area: Int) {
  for r in 0..@requests.size {
    has_asked = numbers(area_of.size).any(s => area_of[s] == area and @has_reached(r, s))
    if @room(r) > 0 and @requests[r].ring > 0 and has_asked { @requests[r].ring = 3 }
  }
}

fn Board.widen_after_parting(edit self, one: Int, other: Int) {
  for r in 0..@requests.size {
    is_parted = [one, other].any(s => @ring_between(s, @requests[r].station) <= 1)
    if @room(r) > 0 and @requests[r].ring == 2 and is_parted { @requests[r].ring = 3 }
  }
}

// The time passes all at once, as it does in an outage.
pub fn Board.pass_time(edit self, time: Duration) {
  @now += time
  for r in 0..@requests.size {
    while @widens_at(r) is some(due) and due <= @now {
      @requests[r].ring += 1
      @requests[r].ring_since = due
      @widen_past_the_unable(r, due)
    }
  }
}

// Cover jobs

fn Board.open_jobs(self, area: Int) -> List<Int> {
  numbers(@requests.size).filter(r => {
    @requests[r].is_cover and area_of[@requests[r].station] == area and @room(r) > 0
  })
}

// What the area will lack once the engines that have taken its jobs have arrived.
fn Board.lacking(self, area: Int) -> Int {
  coming = @engines.count(engine => @post_of(engine) is some(s) and area_of[s] == area)
  max(-@spare(area) - coming, 0)
}

fn Board.planned_at(self, s: Int) -> Int {
  @engines.count(engine => engine.place == :standing(s) or @post_of(engine) == some(s))
    + @open_jobs(area_of[s]).count(r => @requests[r].station == s)
}

// The area's stations that an engine could drive to, from an area that `may_send`.
fn Board.served_by(self, area: Int, may_send: fn(Int) -> Bool) -> List<Int> {
  numbers(area_of.size).filter(s => {
    area_of[s] == area and @engines.any(engine => {
      engine.place is :standing(from) and may_send(area_of[from]) and @quickest[from][s] is not none
    })
  })
}

fn Board.settle_jobs(edit self, area: Int) {
  var stations = @served_by(area, other => @spare(other) > 0)
  if stations.is_empty() { stations = @served_by(area, other => other != area) }
  if stations.is_empty() {
    stations = numbers(area_of.size).filter(s => area_of[s] == area)
  }

  for r in @open_jobs(area) {
    if not stations.has(@requests[r].station) { @requests[r].is_closed = true }
  }

  while @open_jobs(area).size > @lacking(area) {
    fullest_first = @open_jobs(area).sorted_by(r => (-@planned_at(@requests[r].station), -r))
    @requests[fullest_first[0]].is_closed = true
  }

  while @open_jobs(area).size < @lacking(area) {
    station = stations.sorted_by(s => (@planned_at(s), -home_of.count(home => home == s), s))[0]
    @post(Request { is_cover: true, station, wanted: 1, travel_limit: none, ring_since: @now })
  }
}

// The release order

fn Board.fire_of(self, e: Int) -> Request { @requests[@job_of(e) else panic("it has a job")] }

// Each engine comes with its reason, as the board words it.
pub fn Board.release_order(self) -> List<(Int, Text)> {
  longest_away = numbers(@engines.size).sorted_by(e => @engines[e].away_since)
  at_fires = longest_away.filter(e => {
    @engines[e].place is (:driving(_) | :at_fire(_)) and @post_of(@engines[e]) is none
  })

  var order = List<(Int, Text)>()
  for e in at_fires {
    if @now - @engines[e].away_since >= 16h { order.push((e, "shift_over")) }
  }

  for e in at_fires {
    if @fire_of(e).is_closed and not order.any(listed => listed.0 == e) {
      order.push((e, "fire_closed"))
    }
  }

  var spare = numbers(area_count).map(area => @spare(area))
  for e in longest_away {
    if @engines[e].place is :standing(s) and s != home_of[e] and spare[area_of[s]] > 0 {
      spare[area_of[s]] -= 1
      order.push((e, "cover_not_needed"))
    }
  }

  var others = List<(Int, Text)>()
  for e in [2, 1, 0].flat_map(priority => at_fires.filter(n => @fire_of(n).priority == priority)) {
    if order.any(listed => listed.0 == e) { continue }
    area = area_of[home_of[e]]
    coming_home = numbers(@engines.size).count(other => {
      area_of[home_of[other]] == area
        and (@engines[other].place is :homeward or order.any(listed => listed.0 == other))
    })

    if coming_home < @lacking(area) {
      order.push((e, "home_is_thin"))
    } else {
      others.push((e, "longest_away"))
    }
  }

  order + others
}
