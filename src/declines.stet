// A station's answer that it won't send engines for a need.
import error
import ./claims
import ./effects
import ./needs
import ./places { Name }
import ./reach { Distances }
import ./state { State }
import ./widening

// This withdraws the station's waiting claim, but it may still change its mind and claim again.
pub fn decline(edit state: State, now: Moment, id: Str, station: Name) {
  claim if succeeds {
    every claim_id: Text {
      effects.follows_decline(old state, state, claim_id, id, station)
    }
  }

  var need = error.found(state.needs.get(id))
  needs.require_open(need)
  needs.require_reached(need, Distances(state, station).to(need.station))
  need.declined_by.push_unique(station)
  state.needs.put(id, need)
  claims.withdraw_waiting(edit state, id, station)
  widening.if_nobody_can_help(edit state, now, id)
}
