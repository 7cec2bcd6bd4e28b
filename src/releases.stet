// Sending engines home.
import error
import server/saved_state { Tx }
import ./cover
import ./cover_jobs
import ./effects
import ./engines { Engine }
import ./overrides { Consent }
import ./places { Name }
import ./state { State }

// The engine's claim still counts, so its place in a fire's request doesn't reopen. If it's
// standing in for an area that can't spare it, this takes a duty officer's consent.
pub fn release(edit state: State, edit tx: Tx, name: Name, consent: Consent?) {
  // The area that the engine leaves keeps the cover that the officer agreed to.
  claim if succeeds and consent is some(given) {
    (old state).engines.row(name) is some(was)
      and if was.covered_area() is some(area) { cover.in_area(state, area) >= given.cover_left }
  }

  claim if succeeds { effects.needs_have_followed(old state, state, tx.now) }
  claim if succeeds { effects.places_add_up(old state, state) }

  engine = error.found(state.engines.get(name))
  if engine.dispatch() is none and not engine.is_standing_in() {
    fail error.conflict("The engine has no job to be released from.", code: "not_assigned")
  }

  state.engines.put(name, Engine { ..engine, status: :returning })
  if engine.covered_area() is some(area) {
    if consent is some(given) {
      overrides.record(edit state, edit tx, area, [name], none, given)
    } else if cover.shortfall(state, area) > 0 {
      fail error.conflict("That would leave the area below its minimum.", code: "cover_needed")
    }
  }

  cover_jobs.review_without(edit state, edit tx, engine)
}
