// Sending engines home.
import error
import ./state { State }

// The engine's claim still counts, so its place in the request doesn't reopen.
pub fn release(edit state: State, name: Str) {
  var engine = error.found(state.engines.get(name))
  if engine.dispatch() is none {
    fail error.conflict("The engine has no job to be released from.", code: "not_assigned")
  }

  engine.status = :returning
  state.engines.put(name, engine)
}
