// The rules on claims, and on the engines that they send.
import ../state { State }

// Need's own `where` keeps `filled` within what was asked for.
pub fn claims_add_up(before: State, after: State) -> Bool {
  after.claims.totals_match(
    before.claims,
    key: offer => offer.need,
    amount: offer => if offer.outcome is :accepted { offer.engines.size } else { 0 },
    totals: after.needs,
    totals_before: before.needs,
    total: need => need.filled,
  )
}

// An engine that set out with no claim to count it would get past the rule above.
pub fn sent_by_claim(before: State, after: State) -> Bool {
  after.engines.all_changes(before.engines, (name, old_engine, new_engine) => {
    dispatch = new_engine?.dispatch() else return true
    if old_engine?.dispatch() == some(dispatch) { return true }
    offer = after.claims.get(dispatch.claim_id) else return false
    offer.outcome is :accepted
      and before.claims.get(dispatch.claim_id)?.outcome is not some(:accepted)
      and offer.need == dispatch.need
      and offer.engines.any(listed => listed == name)
  })
}

// Setting out is the only way to get a job, so an engine that's away can't be given a second.
pub fn sent_from_a_station(before: State, after: State) -> Bool {
  after.engines.all_changes(before.engines, (_, old_engine, new_engine) => {
    dispatch = new_engine?.dispatch() else return true
    old_engine?.dispatch() == some(dispatch) or old_engine?.status is some(:at_station(_))
  })
}
