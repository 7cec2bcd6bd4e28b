// The rule that a chief's claim comes only from a station that its request has reached. This works
// out rings in the plainest way, apart from reach.stet, so that one slip can't change both.
import ../reach { Ring, rings_apart }
import ../state { State }
import ./claim_rules { is_new_diversion, is_newly_accepted }

pub fn claimed_in_reach(before: State, after: State) -> Bool {
  after.claims.all_changes(before.claims, (_, old_claim, new_claim) => {
    offer = new_claim else return true
    if old_claim is not none and not is_newly_accepted(old_claim, offer) { return true }
    need = before.needs.get(offer.need) else return false
    not need.is_closed
      and (is_new_diversion(old_claim, offer)
        or is_within(before, offer.station, need.station, need.ring))
  })
}

fn is_within(state: State, one: Str, other: Str, ring: Ring) -> Bool {
  claim result == (rings_apart(state, one, other) <= ring.rank)

  if ring is :everywhere { return true }
  if state.stations.get(one)?.area == state.stations.get(other)?.area { return true }
  if ring is :area { return false }
  (here, there) = (district_of(state, one), district_of(state, other))
  if here == there { return true }
  ring is :neighbors and state.roads.all().keys().any(ends => {
    (first, second) = (district_of(state, ends.0), district_of(state, ends.1))
    (first == here and second == there) or (first == there and second == here)
  })
}

fn district_of(state: State, station: Str) -> Text? {
  state.areas.get((try state.stations.get(station)).area)?.district
}
