// Who may do what. Handlers call these functions, and don't test a role themselves.
import error
import ./people { Person }
import ./state { State }

pub fn person(state: State, user_id: Str) -> Person {
  state.people.get(user_id) else fail error.forbidden("You have no role on this board.")
}
