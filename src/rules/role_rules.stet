// The rules on who may change the things that the other rules go by.
import server/saved_state { Tx }
import ../access
import ../needs { Fire }
import ../people { administrator_rank }
import ../state { State }

pub fn roles_are_given(before: State, after: State, tx: Tx) -> Bool {
  after.people.all_changes(before.people, (_, _, _) => tx.role >= administrator_rank)
}

// The map decides each area's minimum, who's in reach, and how long they'd take.
pub fn officers_keep_the_map(before: State, after: State, tx: Tx) -> Bool {
  is_officer = access.is_officer(before, tx.user_id)
  after.areas.all_changes(before.areas, (_, _, area) => is_officer and area is not none)
    and after.stations.all_changes(before.stations, (_, _, _) => is_officer)
    and after.roads.all_changes(before.roads, (_, _, _) => is_officer)
}

// A fire's priority decides whether its engines can be taken away.
pub fn commanders_set_priorities(before: State, after: State, tx: Tx) -> Bool {
  after.needs.all_changes(before.needs, (_, old_need, new_need) => {
    (some(:fire(was)), some(:fire(fire))) = (old_need?.purpose, new_need?.purpose) else return true
    fire.priority == was.priority or is_in_charge(before, tx.user_id, was)
  })
}

pub fn commanders_set_sizes(before: State, after: State, tx: Tx) -> Bool {
  after.needs.all_changes(before.needs, (_, old_need, new_need) => {
    (some(was), some(need)) = (old_need, new_need) else return true
    need.wanted == was.wanted
      or (was.purpose is :fire(fire) and is_in_charge(before, tx.user_id, fire))
  })
}

fn is_in_charge(state: State, user_id: Str, fire: Fire) -> Bool {
  access.is_officer(state, user_id)
    or (fire.commander == user_id and state.people.get(user_id)?.role is some(:commander))
}

// A breakdown is the one way to leave an area short with no override.
pub fn breakdowns_are_reported(before: State, after: State, tx: Tx) -> Bool {
  after.engines.all_changes(before.engines, (name, old_engine, new_engine) => {
    new_engine?.status is not some(:out_of_service)
      or old_engine?.status is some(:out_of_service)
      or access.speaks_for(before, tx.user_id, name)
  })
}
