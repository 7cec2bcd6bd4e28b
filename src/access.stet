// Who may do what. Handlers call these functions, and don't test a role themselves.
import error
import ./people { Person }
import ./state { State }

pub fn person(state: State, user_id: Str) -> Person {
  state.people.get(user_id) else fail error.forbidden("You have no role on this board.")
}

pub fn is_officer(state: State, user_id: Str) -> Bool {
  state.people.get(user_id)?.role is some(:duty_officer)
}

pub fn require_officer(state: State, user_id: Str) {
  if not is_officer(state, user_id) { fail error.forbidden("Only a duty officer may do that.") }
}
