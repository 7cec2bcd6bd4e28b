// Sending a claim's engines, and dropping one that leaves its job. Nothing else changes how many
// places a need has filled.
import server/saved_state { Tx }
import ./claims { Claim }
import ./effects { has_given_up, has_only_lapsed, have_set_out, needs_have_followed, places_add_up }
import ./eligibility
import ./engines { Dispatch }
import ./needs { Need }
import ./reach { Distance }
import ./state { State }
import ./widening

// Sends the claim's engines. The caller then reviews the cover jobs of any area that has lost them.
pub fn accept(edit state: State, tx: Tx, id: Str, offer: Claim, distance: Distance) {
  proved require state.needs.row(offer.need) is some(row)
    and row.filled + offer.engines.size <= row.wanted
    and (offer.engines.is_empty() or eligibility.on_the_road(row, distance) is none)
  proved require state.claims.row(id)?.outcome is some(:waiting)
  claim identical(state.claims.row(id), some(Claim { ..offer, outcome: :accepted }))
  claim every other: Text { other == id or has_only_lapsed(old state, state, other) }
  claim places_add_up(old state, state)
  claim distance.minutes is some(minutes)
    and have_set_out(old state, state, id, offer, minutes, tx.now)
  claim state.engines.count_by(it => it.covers, offer.area)
    >= (old state).engines.count_by(it => it.covers, offer.area) - offer.engines.size

  claim state.needs.differs_only_at((old state).needs, offer.need)
  claim (old state).needs.row(offer.need) is some(was)
    and state.needs.row(offer.need) is some(need)
    and identical(need, Need {
      ..was,
      filled: was.filled + offer.engines.size,
      ring: need.ring,
      ring_since: need.ring_since,
    })
    and need.ring.rank >= was.ring.rank
    and need.ring_since == if need.ring == was.ring { was.ring_since } else { tx.now }

  var need = needs.stored(state, offer.need)
  dispatch = Dispatch {
    claim_id: id,
    need: offer.need,
    destination: need.destination(),
    left_at: tx.now,
    travel_minutes: distance.minutes else panic("the caller found a route"),
  }

  send(edit state, offer, dispatch)
  need.filled += offer.engines.size
  state.needs.put(offer.need, need)
  state.claims.put(id, Claim { ..offer, outcome: :accepted })
  claims.lapse_excess(edit state, offer.need)
  widening.if_nobody_can_help(edit state, tx.now, offer.need)
}

fn send(edit state: State, offer: Claim, dispatch: Dispatch) {
  claim state.engines.count_by(it => it.covers, offer.area)
    >= (old state).engines.count_by(it => it.covers, offer.area) - offer.engines.size
  claim every name: Text {
    if offer.engines.any(listed => listed == name) {
      (old state).engines.row(name) is some(was)
        and identical(state.engines.row(name), some(was.setting_out(dispatch)))
    } else {
      identical(state.engines.row(name), (old state).engines.row(name))
    }
  }

  for name in offer.engines {
    engine = engines.stored(state, name).setting_out(dispatch)

    // Each engine takes at most one from the area's cover.
    spec covering = state.engines.rows_with(it => it.covers, offer.area).size()
    state.engines.put(name, engine)
    prove state.engines.rows_with(it => it.covers, offer.area).size() >= covering - 1
  }
}

// Takes an engine that leaves its job out of its claim, so that another may be sent instead.
pub fn drop_engine(edit state: State, tx: Tx, name: Str, dispatch: Dispatch) {
  claim has_given_up(old state, state, dispatch.claim_id, name)
  claim state.claims.differs_only_at((old state).claims, dispatch.claim_id)
  claim needs_have_followed(old state, state, tx.now)
  claim places_add_up(old state, state)
  claim every id: Text {
    state.needs.row(id)?.is_closed == (old state).needs.row(id)?.is_closed
      and (state.needs.row(id)?.filled else 0) <= ((old state).needs.row(id)?.filled else 0)
  }

  var offer = claims.stored(state, dispatch.claim_id)
  if offer.outcome is not :accepted { panic("only an accepted claim sends an engine") }
  count = offer.engines.size
  offer.engines.retain(listed => listed != name)
  if offer.engines.size != count - 1 { panic("its claim lists it once") }

  state.claims.put(dispatch.claim_id, offer)
  need = needs.stored(state, offer.need)
  needs.reopen(edit state, tx.now, offer.need, Need { ..need, filled: need.filled - 1 })
}
