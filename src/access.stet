// Who may do what. Handlers call these functions, and don't test a role themselves.
import error
import ./needs { Need }
import ./people { Person }
import ./places { Name }
import ./state { State }

pub fn person(state: State, user_id: Str) -> Person {
  state.people.get(user_id) else fail error.forbidden("You have no role on this board.")
}

pub fn is_officer(state: State, user_id: Str) -> Bool {
  // The routes and the rules both call this, so only this claim would notice a mistake in it.
  claim result == (state.people.row(user_id) is some(row) and row.role is :duty_officer)

  state.people.get(user_id)?.role is some(:duty_officer)
}

pub fn require_officer(state: State, user_id: Str) {
  if not is_officer(state, user_id) { fail error.forbidden("Only a duty officer may do that.") }
}

pub fn is_chief_of(state: State, user_id: Str, station: Str) -> Bool {
  state.people.get(user_id)?.role is some(:chief(own)) and own == station
}

// A crew reports for its own engine, and its chief can pass on what it says by radio.
pub fn speaks_for(state: State, user_id: Str, name: Str) -> Bool {
  claim result == match state.people.row(user_id)?.role {
    some(:crew(own)) => own == name
    some(:chief(station)) => state.engines.row(name) is some(row) and row.home == station
    else => false
  }

  (state.people.get(user_id)?.role is some(:crew(own)) and own == name)
    or (state.engines.get(name) is some(engine) and is_chief_of(state, user_id, engine.home))
}

pub fn require_speaks_for(state: State, user_id: Str, name: Str) {
  _ = error.found(state.engines.get(name))
  if not speaks_for(state, user_id, name) {
    fail error.forbidden("Only the engine's crew or its own chief may do that.")
  }
}

// A duty officer can call off a crew that has gone silent, but makes no other report for it.
pub fn require_may_turn_back(state: State, user_id: Str, name: Str) {
  _ = error.found(state.engines.get(name))
  if not speaks_for(state, user_id, name) and not is_officer(state, user_id) {
    fail error.forbidden("Only the engine's crew, its own chief or a duty officer may do that.")
  }
}

pub fn require_may_ask(state: State, user_id: Str) {
  if person(state, user_id).role is not (:commander | :duty_officer) {
    fail error.forbidden("Only a commander or a duty officer may ask for engines.")
  }
}

pub fn require_commands(state: State, user_id: Str, need: Need) {
  is_own = need.purpose is :fire(fire)
    and fire.commander == user_id
    and person(state, user_id).role is :commander
  if not is_own and not is_officer(state, user_id) {
    fail error.forbidden("Only the request's commander or a duty officer may do that.")
  }
}

pub fn own_station(state: State, user_id: Str) -> Name {
  :chief(station) =
    person(state, user_id).role else fail error.forbidden("Only a station's chief may do that.")
  station
}

pub fn require_chief_of(state: State, user_id: Str, station: Str) {
  if not is_chief_of(state, user_id, station) {
    fail error.forbidden("Only that station's chief may do that.")
  }
}

// A commander releases the engines that were sent to their own fire, and a duty officer any.
pub fn require_may_release(state: State, user_id: Str, name: Str) {
  if error.found(state.engines.get(name)).dispatch() is some(dispatch) {
    require_commands(state, user_id, needs.stored(state, dispatch.need))
  } else {
    require_officer(state, user_id)
  }
}
