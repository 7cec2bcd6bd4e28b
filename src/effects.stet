// What a change does to the tables, in terms for proofs. The functions that edit needs and claims
// claim these, since the proofs of `State.rules` are too long if they have to follow that code.
import ./claims { Claim }
import ./needs { Need }
import ./reach { rings_apart }
import ./state { State }

// How many more engines the need's accepted claims list than they did.
spec fn change_in_places(before: State, after: State, need_id: Text) -> Int? {
  after.claims.sum_change(before.claims, offer => {
    if offer.need == need_id and offer.outcome is :accepted { offer.engines.size } else { 0 }
  })
}

// Each need's count of filled places has moved by as much.
pub spec fn places_add_up(before: State, after: State) -> Bool {
  after.needs.has_same_origin(before.needs) and every id: Text {
    change_in_places(before, after, id)
      == some((after.needs.row(id)?.filled else 0) - (before.needs.row(id)?.filled else 0))
  }
}

// Each need has at most filled, reopened, widened or closed, and any new one is a cover job.
pub spec fn needs_have_followed(before: State, after: State, now: Moment) -> Bool {
  every id: Text { has_moved_on(before.needs.row(id), after.needs.row(id), now) }
}

spec fn has_moved_on(old_need: Need?, new_need: Need?, now: Moment) -> Bool {
  need = new_need else return old_need is none
  was = old_need else return need.purpose is :cover and need.wanted == 1 and need.ring_since == now
  may_restart = need.ring.rank > was.ring.rank or was.is_closed or was.filled == was.wanted
  identical(need, Need {
    ..was,
    ring: need.ring,
    ring_since: need.ring_since,
    filled: need.filled,
    is_closed: was.is_closed or need.is_closed,
  })
    and need.ring.rank >= was.ring.rank
    and (need.ring_since == was.ring_since or (may_restart and need.ring_since == now))
}

// The claim's engines are on their way by it, and no other engine has changed.
pub spec fn have_set_out(
  before: State,
  after: State,
  id: Str,
  offer: Claim,
  minutes: Int,
  now: Moment,
) -> Bool {
  every name: Text {
    if offer.engines.any(listed => listed == name) {
      before.engines.row(name) is some(was)
        and after.engines.row(name) is some(engine)
        and engine.status is :dispatched(sent)
        and identical(engine, was.setting_out(sent))
        and sent.claim_id == id
        and sent.need == offer.need
        and sent.left_at == now
        and sent.travel_minutes == minutes
        and before.needs.row(offer.need) is some(need)
        and sent.destination == need.destination()
        and minutes <= (need.max_travel_minutes else minutes)
    } else {
      identical(after.engines.row(name), before.engines.row(name))
    }
  }
}

// The accepted claim has lost this engine, and is otherwise as it was.
pub spec fn has_given_up(before: State, after: State, id: Str, name: Str) -> Bool {
  before.claims.row(id) is some(was)
    and was.outcome is :accepted
    and after.claims.row(id) is some(offer)
    and identical(offer, Claim { ..was, engines: offer.engines })
    and offer.engines.size == was.engines.size - 1
    and (every listed in offer.engines { listed != name })
    and every listed in was.engines { listed == name or offer.engines.has(listed) }
}

// The claim is as it was, unless it was waiting and has lapsed.
pub spec fn has_only_lapsed(before: State, after: State, id: Str) -> Bool {
  identical(after.claims.row(id), before.claims.row(id))
    or (before.claims.row(id) is some(was)
      and was.outcome is :waiting
      and identical(after.claims.row(id), some(Claim { ..was, outcome: :lapsed })))
}

// The claim is withdrawn if it was that station's and was waiting on that need, and otherwise is as
// it was.
pub spec fn follows_decline(
  before: State,
  after: State,
  id: Str,
  need_id: Str,
  station: Str,
) -> Bool {
  if before.claims.row(id) is some(was)
      and was.outcome is :waiting
      and was.need == need_id
      and was.station == station {
    identical(after.claims.row(id), some(Claim { ..was, outcome: :withdrawn }))
  } else {
    identical(after.claims.row(id), before.claims.row(id))
  }
}

// The need is open to a chief's claim, whose engines stand rested at its station.
pub spec fn could_be_accepted(state: State, offer: Claim, now: Moment) -> Bool {
  state.needs.row(offer.need) is some(need)
    and not need.is_closed
    and rings_apart(state, offer.station, need.station) <= need.ring.rank
    and every name in offer.engines {
      state.engines.row(name) is some(engine)
        and engine.status is :at_station(arrival)
        and arrival.station == offer.station
        and arrival.area == offer.area
        and (engine.rests_until else now) <= now
    }
}
