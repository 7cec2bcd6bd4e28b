// A chief's claim of all or part of a need, for engines that stand at their station, from when it's
// made until it's decided. A diversion is recorded as a claim too. dispatching.stet sends the
// engines of one that's accepted.
import error
import json { Json }
import server/saved_state { Tx }
import server/store
import ./access
import ./cover
import ./cover_jobs
import ./dispatching
import ./effects {
  could_be_accepted, follows_decline, has_only_lapsed, have_set_out, needs_have_followed,
  places_add_up,
}
import ./eligibility
import ./engines
import ./needs { Need, Remark }
import ./overrides { Consent }
import ./places { Name }
import ./reach { Distance, Distances, rings_apart }
import ./road_map
import ./state { State }

pub type EngineNames = List<Name>
  where 1 <= it.size <= 100 and Set.of(it).size == it.size, "must name 1 to 100 different engines"

// A claim that would leave its area below the minimum waits for a duty officer. Until it's
// accepted, it holds neither its engines nor a part of the need.
pub type Outcome = waiting | accepted | refused | withdrawn | lapsed
pub Outcome is Json

// `old_need` is the job that the engine was taken from, if it had one.
pub data Diversion { reason: Remark, old_need: Text? }

// `made_by` is the name of the station's chief, or for a diversion, of the duty officer.
pub data Claim {
  need: Text,
  station: Name,
  area: Name,
  made_by: Text,
  made_at: Moment,
  engines: List<Name>,
  outcome: Outcome,
  diversion: Diversion? = none,
}

// This was `chief` until there were diversions, and saved data still has it by that name.
pub Claim is store.Row { made_by as "chief" }

pub data ClaimIndexes { need: store.Index<Text>, waiting_for: store.Index<Text> }

pub ClaimIndexes is store.Indexes<Text, Claim> {
  fn add_keys(edit self, _id: Text, offer: Claim) {
    @need.add(offer.need)
    if offer.outcome is :waiting { @waiting_for.add(offer.need) }
  }
}

// Returns the new claim's id. Either all of its engines are sent, or none.
pub fn make(
  edit state: State,
  edit tx: Tx,
  need_id: Str,
  station: Name,
  names: EngineNames,
) -> Text {
  claim if succeeds {
    (old state).claims.row(result) is none
      and state.claims.row(result) is some(made)
      and made.need == need_id
      and made.station == station
      and made.engines == names
      and made.diversion is none
      and (old state).people.row(tx.user_id) is some(chief)
      and made.made_by == chief.name
      and (old state).needs.row(need_id) is some(need)
      and could_be_accepted(old state, made, tx.now)
      and if made.outcome is :accepted {
        road_map.minutes_from(old state, station).get(need.station) is some(minutes)
          and have_set_out(old state, state, result, made, minutes, tx.now)
      } else {
        identical(state.engines, (old state).engines)
      }
  }

  claim if succeeds {
    every id: Text { id == result or has_only_lapsed(old state, state, id) }
  }

  claim if succeeds { needs_have_followed(old state, state, tx.now) }
  claim if succeeds { places_add_up(old state, state) }

  offer = Claim {
    need: need_id,
    station,
    area: places.area_of(state, station),
    made_by: access.person(state, tx.user_id).name,
    made_at: tx.now,
    engines: names,
    outcome: :waiting,
  }

  distance = check(state, offer, tx.now)
  needs_override = not cover.can_spare(state, offer.area, offer.engines.size)
  if needs_override and has_waiting_claim(state, need_id, station) {
    fail error.conflict(
      "Your station has a claim waiting for this request.",
      code: "already_waiting",
    )
  }

  id = tx.new_id()
  state.claims.insert(id, offer)
  if not needs_override {
    dispatching.accept(edit state, tx, id, offer, distance)
    cover_jobs.review(edit state, edit tx, offer.area)
  }

  id
}

fn has_waiting_claim(state: State, need_id: Str, station: Str) -> Bool {
  state.claims
    .all_with_key(it => it.waiting_for, need_id)
    .values()
    .any(offer => offer.station == station)
}

// A duty officer accepts a waiting claim. It has held nothing meanwhile, so it's checked again.
pub fn override(edit state: State, edit tx: Tx, id: Str, consent: Consent) {
  // The area that the engines leave keeps the cover that the officer agreed to.
  claim if succeeds {
    (old state).claims.row(id) is some(was) and cover.in_area(state, was.area) >= consent.cover_left
  }

  claim if succeeds {
    (old state).claims.row(id) is some(was)
      and was.outcome is :waiting
      and identical(state.claims.row(id), some(Claim { ..was, outcome: :accepted }))
      and could_be_accepted(old state, was, tx.now)
      and state.overrides.count_in(:under(was.area))
        > (old state).overrides.count_in(:under(was.area))
      and (old state).needs.row(was.need) is some(need)
      and road_map.minutes_from(old state, was.station).get(need.station) is some(minutes)
      and have_set_out(old state, state, id, was, minutes, tx.now)
  }

  claim if succeeds {
    every other: Text { other == id or has_only_lapsed(old state, state, other) }
  }

  claim if succeeds { needs_have_followed(old state, state, tx.now) }
  claim if succeeds { places_add_up(old state, state) }

  offer = find_waiting(state, id)
  distance = check(state, offer, tx.now)
  dispatching.accept(edit state, tx, id, offer, distance)
  cover_jobs.review(edit state, edit tx, offer.area)
  overrides.record(edit state, edit tx, offer.area, offer.engines, Text(id), consent)
}

pub fn refuse(edit state: State, id: Str) {
  state.claims.put(id, Claim { ..find_waiting(state, id), outcome: :refused })
}

pub fn withdraw(edit state: State, id: Str) {
  state.claims.put(id, Claim { ..find_waiting(state, id), outcome: :withdrawn })
}

// Withdraws the claim that the station has waiting for the need, if it has one.
pub fn withdraw_waiting(edit state: State, need_id: Str, station: Str) {
  claim every id: Text { follows_decline(old state, state, id, need_id, station) }
  claim places_add_up(old state, state)

  ids = state.claims.all_with_key(it => it.waiting_for, need_id).keys()
  for done, id in ids {
    invariant every other: Text {
      if any i in 0..done { ids[i] == other } {
        follows_decline(old state, state, other, need_id, station)
      } else {
        identical(state.claims.row(other), (old state).claims.row(other))
      }
    }

    offer = stored(state, id)
    if offer.outcome is :waiting and offer.station == station {
      state.claims.put(id, Claim { ..offer, outcome: :withdrawn })
    }
  }
}

// Ends the waiting claims that the need no longer has room for.
pub fn lapse_excess(edit state: State, need_id: Str) {
  claim every id: Text { has_only_lapsed(old state, state, id) }
  claim places_add_up(old state, state)

  room = needs.stored(state, need_id).unfilled()
  for id in state.claims.all_with_key(it => it.waiting_for, need_id).keys() {
    offer = stored(state, id)
    if offer.outcome is :waiting and offer.engines.size > room {
      state.claims.put(id, Claim { ..offer, outcome: :lapsed })
    }
  }
}

// Looks up a claim that a stored row or an index names.
pub fn stored(state: State, id: Str) -> Claim {
  state.claims.get(id) else panic("claims are never removed")
}

fn find_waiting(state: State, id: Str) -> Claim {
  offer = error.found(state.claims.get(id))
  if offer.outcome is not :waiting {
    fail error.conflict("The claim is already {offer.outcome}.", code: "not_waiting")
  }

  offer
}

// Fails unless the claim could be accepted now, apart from what it does to cover.
fn check(state: State, offer: Claim, now: Moment) -> Distance {
  claim if succeeds {
    state.needs.row(offer.need) is some(need)
      and not need.is_closed
      and rings_apart(state, offer.station, need.station) <= need.ring.rank
      and result.minutes == road_map.minutes_from(state, offer.station).get(need.station)
      and offer.engines.size <= need.unfilled()
      and (offer.engines.is_empty() or eligibility.on_the_road(need, result) is none)
      and every name in offer.engines {
        state.engines.row(name) is some(engine)
          and engine.covered_area() is some(area)
          and area == offer.area
          and eligibility.obstacle(engine, offer.station, need, result, now) is none
      }
  }

  need = error.found(state.needs.get(offer.need))
  needs.require_open(need)
  distance = Distances(state, offer.station).to(need.station)
  needs.require_reached(need, distance)
  if offer.engines.size > need.unfilled() {
    fail error.conflict("The request only needs {need.unfilled()} more.", code: "too_many_engines")
  }

  for name in offer.engines {
    engine = engines.known_engine(state, name)
    if eligibility.obstacle(engine, offer.station, need, distance, now) is some(obstacle) {
      fail obstacle.refusal()
    }

    if not (engine.covered_area() is some(area) and area == offer.area) {
      panic("a station stays in its area")
    }
  }

  distance
}
