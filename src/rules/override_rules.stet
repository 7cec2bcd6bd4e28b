// The rules on leaving an area below its minimum cover. The first asks for a new override in that
// area, and the others see that it's an officer's, and says what really happened.
import server/saved_state { Tx }
import ../access
import ../overrides { Override }
import ../state { State }

// This looks at the engines and not at the claims, so it covers every way of sending one.
pub fn minimum_is_kept(before: State, after: State) -> Bool {
  after.engines.all_changes(before.engines, (_, old_engine, new_engine) => {
    area = old_engine?.covered_area() else return true
    new_engine?.covered_area() == some(area)
      or new_engine?.status is some(:out_of_service)
      or (after.areas.get(area) is some(left)
        and after.engines.count_by(it => it.covers, area) >= left.minimum_cover)
      or after.overrides.count_under(area) > before.overrides.count_under(area)
  })
}

pub fn overrides_are_signed(before: State, after: State, tx: Tx) -> Bool {
  after.overrides.all_changes(before.overrides, (_, old_record, new_record) => {
    old_record is none
      and access.is_officer(before, tx.user_id)
      and new_record?.officer == before.people.get(tx.user_id)?.name
      and new_record?.at == some(tx.now)
  })
}

pub fn overrides_are_true(before: State, after: State) -> Bool {
  after.overrides.all_changes(before.overrides, (key, _, new_record) => {
    record = new_record else return true
    states_the_cover(after, key.0, record)
      and names_the_engines(before, after, key.0, record)
      and names_the_claim(before, after, record)
  })
}

fn states_the_cover(state: State, area: Str, record: Override) -> Bool {
  record.cover_left == state.engines.count_by(it => it.covers, area)
    and record.agreed_cover is some(agreed)
    and record.cover_left >= agreed
    and state.areas.get(area)?.minimum_cover is some(minimum)
    and record.minimum_cover == minimum
}

// The record lists each engine that left the area in this change, and no other.
fn names_the_engines(before: State, after: State, area: Str, record: Override) -> Bool {
  record.engines.all(name => covers(before, name, area) and not covers(after, name, area))
    and after.engines.all_changes(before.engines, (name, _, _) => {
      not covers(before, name, area)
        or covers(after, name, area)
        or record.engines.any(listed => listed == name)
    })
}

fn covers(state: State, name: Str, area: Str) -> Bool {
  state.engines.get(name)?.status is some(:at_station(arrival)) and arrival.area == area
}

// Only an override that sends engines home has no claim.
fn names_the_claim(before: State, after: State, record: Override) -> Bool {
  id = record.claim_id
    else return record.engines.all(name => after.engines.get(name)?.status is some(:returning))
  before.claims.get(id)?.outcome is some(:waiting)
    and after.claims.get(id) is some(offer)
    and offer.outcome is :accepted
    and offer.engines == record.engines
}
