// Sending engines home.
import error
import server/saved_state { Tx }
import ./cover_jobs
import ./engines { Engine }
import ./state { State }

// The engine's claim still counts, so its place in the request doesn't reopen.
pub fn release(edit state: State, edit tx: Tx, name: Str) {
  engine = error.found(state.engines.get(name))
  if engine.dispatch() is none {
    fail error.conflict("The engine has no job to be released from.", code: "not_assigned")
  }

  state.engines.put(name, Engine { ..engine, status: :returning })
  cover_jobs.review_without(edit state, edit tx, engine)
}
