// The rules on what a request asks for, and on how it widens.
import ../needs { Fire, Need, Purpose }
import ../state { State }

// Claims are measured against these terms, so loosening one would let in what was never asked for.
// role_rules.stet says who may change a fire's priority and its number of engines.
pub fn terms_are_fixed(before: State, after: State) -> Bool {
  after.needs.all_changes(before.needs, (_, old_need, new_need) => {
    was = old_need else return true
    need = new_need else return false

    // A new field is fixed too, until it's listed here.
    need == Need {
      ..was,
      purpose: with_priority_of(was.purpose, need.purpose),
      wanted: if was.purpose is :fire(_) { need.wanted } else { was.wanted },
      ring: need.ring,
      ring_since: need.ring_since,
      declined_by: need.declined_by,
      filled: need.filled,
      is_closed: was.is_closed or need.is_closed,
    }
  })
}

fn with_priority_of(purpose: Purpose, other: Purpose) -> Purpose {
  (:fire(fire), :fire(changed)) = (purpose, other) else return purpose
  :fire(Fire { ..fire, priority: changed.priority })
}

// The rule above then keeps it at one.
pub fn jobs_are_for_one(before: State, after: State) -> Bool {
  after.needs.all_changes(before.needs, (_, old_need, new_need) => {
    (none, some(need)) = (old_need, new_need) else return true
    need.purpose is :fire(_) or need.wanted == 1
  })
}

// A request's clock starts when it's posted, widened or reopened, and never in the future. Nothing
// else touches it, so nothing can put the next ring off.
pub fn keeps_widening(before: State, after: State, now: Moment) -> Bool {
  after.needs.all_changes(before.needs, (_, old_need, new_need) => {
    need = new_need else return true
    was = old_need else return need.ring_since == now
    if need.ring.rank < was.ring.rank { return false }
    may_restart = need.ring.rank > was.ring.rank or was.is_closed or was.filled == was.wanted
    need.ring_since == was.ring_since or (may_restart and need.ring_since <= now)
  })
}
