// The rules on diversions. `claim_rules.has_one_job` sees that an engine which is away gets a job
// in no other way.
import server/saved_state { Tx }
import ../access
import ../claims { Claim }
import ../engines { Engine }
import ../needs { Priority }
import ../state { State }
import ./claim_rules { is_new_diversion }

// Whether `holds` of each new diversion, with its one engine as it was and as it is.
fn all_diversions(before: State, after: State, holds: fn(Claim, Engine, Engine) -> Bool) -> Bool {
  after.claims.all_changes(before.claims, (id, old_claim, new_claim) => {
    offer = new_claim else return true
    if not is_new_diversion(old_claim, offer) { return true }
    [name] = offer.engines else return false
    (some(was), some(engine)) =
      (before.engines.get(name), after.engines.get(name)) else return false
    engine.status is :dispatched(dispatch) and dispatch.claim_id == id and holds(offer, was, engine)
  })
}

pub fn diversions_are_signed(before: State, after: State, tx: Tx) -> Bool {
  all_diversions(before, after, (offer, was, _) => {
    access.is_officer(before, tx.user_id)
      and before.people.get(tx.user_id)?.name == some(offer.made_by)
      and offer.made_at == tx.now
      and offer.diversion?.old_need == was.dispatch()?.need
      and starts_where_it_is(before, offer, was)
  })
}

// Only the crew knows where on the road it is.
fn starts_where_it_is(state: State, offer: Claim, engine: Engine) -> Bool {
  match engine.status {
    :at_fire(dispatch) => state.needs.get(dispatch.need)?.station == some(offer.station)
    :dispatched(_) | :returning => true
    :at_station(_) | :out_of_service => false
  }
}

pub fn diverted_by_urgency(before: State, after: State) -> Bool {
  all_diversions(before, after, (offer, was, _) => {
    some(:fire(fire)) = before.needs.get(offer.need)?.purpose else return false
    old_job = was.dispatch() else return true
    left = before.needs.get(old_job.need) else return false
    match left.purpose {
      :fire(old_fire) => is_more_urgent(fire.priority, old_fire.priority)
        or (left.is_closed and fire.priority == old_fire.priority)
      :cover => true
    }
  })
}

// The routes compare ranks, so that one slip can't change both.
table is_more_urgent(one: Priority, other: Priority) -> Bool {
  :life     | :property or :wildland => true
  :property | :wildland              => true
  _         | _                      => false
}

pub fn diverted_within_shift(before: State, after: State, now: Moment) -> Bool {
  all_diversions(before, after, (_, was, engine) => {
    dispatch = engine.dispatch() else return false
    now + 1m * dispatch.travel_minutes - (was.left_for_fire else now) < 16h
  })
}
