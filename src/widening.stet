// When a need opens to stations that are farther away. It never narrows again. help.stet says which
// ring it goes to.
import server/saved_state { Tx }
import ./help { Survey }
import ./needs { Need }
import ./people
import ./state { State }

// The step that runs when a need's `widens_at` has come.
pub fn on_time(edit state: State, edit tx: Tx, id: Str) {
  claim if succeeds {
    (old state).needs.row(id) is some(was)
      and state.needs.row(id) is some(need)
      and need.ring.rank > was.ring.rank
      and need.ring_since == was.ring_since + 10m
      and need.ring_since <= tx.now
  }

  var need = needs.stored(state, id)

  // The next ring's time counts from when this one was due, so that a need catches up after the
  // server has been down.
  need.ring_since = need.widens_at() else panic("the need is due")
  if need.ring_since > tx.now { panic("a step doesn't run before its time") }
  need.ring = need.ring.wider else panic("a need that's due has a wider ring")
  need.ring = help.nearest_ring(state, need, tx.now)
  state.needs.put(id, need)
}

// Widens a need at once, if no station that it has reached is worth waiting for.
pub fn if_nobody_can_help(edit state: State, now: Moment, id: Str) {
  need = needs.stored(state, id)
  if need.widens_at() is none { return }
  ring = help.nearest_ring(state, need, now)
  if ring != need.ring { state.needs.put(id, Need { ..need, ring, ring_since: now }) }
}

// Other writers wait while a change looks at its fires. Any others wait out their ten minutes.
const max_fires_per_change = 200

// The end of every change.
pub fn after_change(before: State, edit state: State, now: Moment) {
  claim every id: Text { has_only_widened(old state, state, id, now) }
  claim state.needs.has_same_origin((old state).needs)

  if may_have_lost_help(before, state) { review_fires(edit state, now) }
}

// The need is as it was, unless it's a fire that has widened, and has its ten minutes from now.
spec fn has_only_widened(before: State, after: State, id: Text, now: Moment) -> Bool {
  identical(after.needs.row(id), before.needs.row(id))
    or (before.needs.row(id) is some(was)
      and was.purpose is :fire(_)
      and after.needs.row(id) is some(need)
      and need.ring.rank > was.ring.rank
      and identical(need, Need { ..was, ring: need.ring, ring_since: now }))
}

// Widens each fire that no station in reach can help any more.
fn review_fires(edit state: State, now: Moment) {
  claim every id: Text { has_only_widened(old state, state, id, now) }
  claim every (id, was) in fires_to_check(old state) {
    state.needs.row(id) is some(need) and need.ring == Survey(old state, now).nearest_ring(was)
  }

  claim every id: Text {
    identical(state.needs.row(id), (old state).needs.row(id))
      or any fire in fires_to_check(old state) { fire.0 == id }
  }

  fires = fires_to_check(state)
  if fires.is_empty() { return }

  survey = Survey(state, now)
  for done, (id, need) in fires {
    invariant every i in 0..done {
      state.needs.row(fires[i].0) is some(checked)
        and checked.ring == survey.nearest_ring(fires[i].1)
    }

    invariant every (other, was) in fires {
      state.needs.row(other) is some(row)
        and (row.ring == was.ring or row.ring == survey.nearest_ring(was))
    }

    ring = survey.nearest_ring(need)
    if ring != need.ring { state.needs.put(id, Need { ..need, ring, ring_since: now }) }
  }
}

// Only an edit to an engine that was at a station, an area, a road or a station's last chief can
// take help away. A decline is about one need, and widens that itself.
fn may_have_lost_help(before: State, after: State) -> Bool {
  not after.engines.all_old_rows(before.engines, engine => engine.covered_area() is none)
    or not after.areas.all_old_rows(before.areas, _ => false)
    or not after.roads.all_old_rows(before.roads, _ => false)
    or not after.people.all_old_rows(before.people, person => {
      if person.role is :chief(station) { people.has_chief(after, station) } else { true }
    })
}

fn fires_to_check(state: State) -> List<(Text, Need)> {
  claim every (id, need) in result {
    identical(state.needs.row(id), some(need))
      and need.purpose is :fire(_)
      and need.widens_at() is not none
  }

  claim result.size == 200 or every id: Text {
    if state.needs.row(id) is some(need)
        and need.purpose is :fire(_)
        and need.widens_at() is not none {
      any fire in result { fire.0 == id }
    }
  }

  state.needs.all_by(it => it.fire_widens).limit(max_fires_per_change).to_list()
}
