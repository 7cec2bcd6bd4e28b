// Sending an engine that's away straight to a fire, by a duty officer's order. The fire has to be
// more urgent than any job that the engine has, or as urgent if that job is a closed fire.
import error
import json { Json }
import server/saved_state { Tx }
import ./access
import ./claims { Claim, Diversion }
import ./cover_jobs
import ./dispatching
import ./effects
import ./eligibility { Obstacle }
import ./engines { Engine }
import ./needs { Need, Priority, Remark }
import ./places { Name }
import ./reach { Distance, Distances }
import ./rest { longest_shift }
import ./road_map
import ./state { State }

// `from` is the station that a crew on the road says is nearest.
pub data Order { request: Text, reason: Remark, from: Name? }
pub Order is Json

// Returns the id of the new claim, which is the record of the order.
pub fn divert(edit state: State, edit tx: Tx, name: Name, order: Order) -> Text {
  // The claim records the order, and the engine is on its way by it.
  claim if succeeds {
    (old state).claims.row(result) is none
      and state.claims.row(result) is some(made)
      and (old state).engines.row(name) is some(was)
      and (old state).needs.row(order.request) is some(fire)
      and (old state).people.row(tx.user_id) is some(officer)
      and made.need == order.request
      and made.engines == [name]
      and made.outcome is :accepted
      and made.made_by == officer.name
      and made.made_at == tx.now
      and made.diversion == some(Diversion { reason: order.reason, old_need: was.dispatch()?.need })
      and starts_at(old state, was, order.from, made.station)
      and road_map.minutes_from(old state, made.station).get(fire.station) is some(minutes)
      and fire.purpose is :fire(_)
      and not fire.is_closed
      and may_go(old state, was, fire, minutes, tx.now)
      and (every listed in made.engines {
        state.engines.row(listed)?.dispatch()?.travel_minutes == some(minutes)
      })
      and effects.have_set_out(old state, state, result, made, minutes, tx.now)
  }

  // The engine leaves its old claim, and no other changes, unless it lapses.
  claim if succeeds {
    every id: Text {
      if (old state).engines.row(name)?.dispatch()?.claim_id == some(id) {
        effects.has_given_up(old state, state, id, name)
      } else {
        id == result or effects.has_only_lapsed(old state, state, id)
      }
    }
  }

  claim if succeeds { effects.needs_have_followed(old state, state, tx.now) }
  claim if succeeds { effects.places_add_up(old state, state) }

  engine = error.found(state.engines.get(name))
  need = state.needs.get(order.request)
    else fail error.bad_request("There's no such request.", code: "unknown_request")
  station = starting_station(state, engine, order.from)
  require_open_fire(need)
  distance = Distances(state, station).to(need.station)
  if obstacle(state, engine, need, distance, tx.now) is some(found) { fail found.refusal() }

  offer = Claim {
    need: order.request,
    station,
    area: places.area_of(state, station),
    made_by: access.person(state, tx.user_id).name,
    made_at: tx.now,
    engines: [name],
    outcome: :waiting,
    diversion: Diversion { reason: order.reason, old_need: engine.dispatch()?.need },
  }

  if engine.dispatch() is some(dispatch) { dispatching.drop_engine(edit state, tx, name, dispatch) }

  // `accept` is the only way to send an engine, and it takes a claim that's saved and waiting. This
  // one is accepted in the same change, so nobody sees it wait.
  id = tx.new_id()
  state.claims.insert(id, offer)
  dispatching.accept(edit state, tx, id, offer, distance)
  cover_jobs.review_without(edit state, edit tx, engine)
  id
}

spec fn starts_at(state: State, engine: Engine, from: Name?, station: Name) -> Bool {
  match engine.status {
    :at_fire(dispatch) => state.needs.row(dispatch.need)?.station == some(station)
    :dispatched(_) | :returning => from == some(station)
    :at_station(_) | :out_of_service => false
  }
}

fn starting_station(state: State, engine: Engine, from: Name?) -> Name {
  claim if succeeds { starts_at(state, engine, from, result) }

  if from is some(station) { _ = places.known_station(state, station) }
  match engine.status {
    :at_fire(dispatch) => {
      error.check(from is none, "An engine at a fire takes no `from`.", code: "from_not_allowed")
      needs.stored(state, dispatch.need).station
    }
    :dispatched(_) | :returning =>
      from else fail error.bad_request("An engine on the road needs `from`.", code: "from_required")
    :at_station(_) | :out_of_service =>
      fail error.conflict("The engine is at a station, or out of service.", code: "not_away")
  }
}

// `priority` is that of the engine's present fire. Only one that's at a fire has `travel_minutes`.
pub data Candidate { name: Text, engine: Engine, priority: Priority?, travel_minutes: Int? }

// The engines that could be diverted to a fire now. Those at fires come first, the quickest first,
// and then those on the road. Ties go by name.
pub fn candidates(state: State, fire: Need, now: Moment) -> List<Candidate> {
  require_open_fire(fire)
  distances = Distances(state, fire.station)
  var found = List<Candidate>()
  for (name, engine) in state.engines.all().to_list() {
    distance = match engine.status {
      :at_fire(dispatch) => distances.to(needs.stored(state, dispatch.need).station)
      :dispatched(_) | :returning => distances.to(fire.station)  // as if it were there already
      :at_station(_) | :out_of_service => continue
    }

    if obstacle(state, engine, fire, distance, now) is not none { continue }
    found.push(Candidate {
      name,
      engine,
      priority: present_job(state, engine)?.priority(),
      travel_minutes: if engine.status is :at_fire(_) { distance.minutes } else { none },
    })
  }

  found.sorted_by(candidate => candidate.travel_minutes else Int.max_value())
}

fn require_open_fire(need: Need) {
  if need.purpose is :cover {
    fail error.conflict("An engine can only be diverted to a fire.", code: "cover_job")
  }

  needs.require_open(need)
}

// What keeps an engine that's away from going to a fire which is `distance` from it.
fn obstacle(
  state: State,
  engine: Engine,
  fire: Need,
  distance: Distance,
  now: Moment,
) -> Obstacle? {
  claim (result is none)
    == (distance.minutes is some(minutes) and may_go(state, engine, fire, minutes, now))

  if present_job(state, engine) is some(job) and not takes_precedence(fire, job) {
    return :not_more_urgent
  }

  if engine.is_resting(now) { return :resting }
  if eligibility.on_the_road(fire, distance) is some(found) { return found }
  drive = 1m * (distance.minutes else panic("`on_the_road` found a route"))
  if now + drive - engine.away_since(now) >= longest_shift { :shift_over } else { none }
}

fn takes_precedence(fire: Need, job: Need) -> Bool {
  if job.is_closed { fire.rank() <= job.rank() } else { fire.rank() < job.rank() }
}

spec fn may_go(state: State, engine: Engine, fire: Need, minutes: Int, now: Moment) -> Bool {
  (if engine.dispatch() is some(dispatch) {
    state.needs.row(dispatch.need) is some(job)
      and (fire.rank() < job.rank() or (fire.rank() == job.rank() and job.is_closed))
  })
    and (engine.rests_until else now) <= now
    and minutes <= (fire.max_travel_minutes else minutes)
    and now + 1m * minutes - (engine.left_for_fire else now) < 16h
}

fn present_job(state: State, engine: Engine) -> Need? {
  needs.stored(state, (try engine.dispatch()).need)
}
