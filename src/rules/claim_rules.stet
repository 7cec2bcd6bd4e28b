// The rules on claims, and on the engines that they send.
import server/saved_state { Tx }
import ../claims { Claim }
import ../effects
import ../state { State }

// Need's own `where` keeps `filled` within what was asked for.
pub fn claims_add_up(before: State, after: State) -> Bool {
  claim if effects.places_add_up(before, after) { result }

  after.claims.totals_match(
    before.claims,
    key: offer => offer.need,
    amount: offer => if offer.outcome is :accepted { offer.engines.size } else { 0 },
    totals: after.needs,
    totals_before: before.needs,
    total: need => need.filled,
  )
}

// An engine that set out with no claim to count it would get past the rule above.
pub fn sent_by_claim(before: State, after: State) -> Bool {
  after.engines.all_changes(before.engines, (name, old_engine, new_engine) => {
    dispatch = new_engine?.dispatch() else return true
    if old_engine?.dispatch() == some(dispatch) { return true }
    offer = after.claims.get(dispatch.claim_id) else return false
    offer.outcome is :accepted
      and before.claims.get(dispatch.claim_id)?.outcome is not some(:accepted)
      and offer.need == dispatch.need
      and offer.engines.any(listed => listed == name)
  })
}

// An engine that's away gets a job only by a diversion, and then gives up the place that it had.
pub fn has_one_job(before: State, after: State) -> Bool {
  after.engines.all_changes(before.engines, (name, old_engine, new_engine) => {
    dispatch = new_engine?.dispatch() else return true
    engine = old_engine else return false
    if engine.dispatch() == some(dispatch) or engine.status is :at_station(_) { return true }
    offer = after.claims.get(dispatch.claim_id) else return false
    if not is_new_diversion(before.claims.get(dispatch.claim_id), offer) { return false }
    old_job = engine.dispatch() else return true
    after.claims.get(old_job.claim_id) is some(left) and left.engines.all(listed => listed != name)
  })
}

pub fn is_new_diversion(old_claim: Claim?, offer: Claim) -> Bool {
  old_claim is none and offer.diversion is not none
}

// The rules on reach and travel time go by a claim's station, so that has to be where its engines
// really set out from. diversion_rules.stet says who makes a diversion, and where it starts.
pub fn claimed_by_their_station(before: State, after: State, tx: Tx) -> Bool {
  after.claims.all_changes(before.claims, (_, old_claim, new_claim) => {
    offer = new_claim else return true
    if is_new_diversion(old_claim, offer) { return true }
    (old_claim is not none or is_own_claim(before, tx.user_id, offer))
      and (not is_newly_accepted(old_claim, offer) or offer.engines.all(name => {
        before.engines.get(name)?.status is some(:at_station(arrival))
          and arrival.station == offer.station
      }))
  })
}

fn is_own_claim(state: State, user_id: Str, offer: Claim) -> Bool {
  state.people.get(user_id) is some(person)
    and person.role == :chief(offer.station)
    and person.name == offer.made_by
}

pub fn is_newly_accepted(old_claim: Claim?, offer: Claim) -> Bool {
  offer.outcome is :accepted and old_claim?.outcome is not some(:accepted)
}

// If a claim could give up an engine that's still on the job, another would be sent in its place,
// and the request would get more than it asked for.
pub fn claims_stand(before: State, after: State) -> Bool {
  after.claims.all_changes(before.claims, (id, old_claim, new_claim) => {
    was = old_claim else return true
    offer = new_claim else return false
    match was.outcome {
      :waiting => offer == Claim { ..was, outcome: offer.outcome }
      :accepted => offer == Claim { ..was, engines: offer.engines }
        and offer.engines.size <= was.engines.size
        and was.engines.all(name => offer.engines.has(name) or has_left(before, after, name, id))
      :refused | :withdrawn | :lapsed => offer == was
    }
  })
}

fn has_left(before: State, after: State, name: Str, claim_id: Str) -> Bool {
  before.engines.get(name)?.dispatch() is some(dispatch)
    and dispatch.claim_id == claim_id
    and match after.engines.get(name)?.status {
      some(:returning | :out_of_service) => true
      some(:dispatched(next)) => next.claim_id != claim_id
      else => false
    }
}
