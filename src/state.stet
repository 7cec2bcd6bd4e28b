// The stored data, and the rules that every change to it has to follow.
import server/saved_state { Tx }
import server/store
import ./people { Person, administrator_rank }

pub type State {
  pub people: store.Table<Text, Person> = store.Table(),  // by member id
}

pub State is store.Tables

pub const database = saved_state.Database<State>.new()

pub State is saved_state.Stored {
  keeps_members = true

  fn rules(before: State, after: State, edit tx: Tx) {
    // A new table won't compile until it's listed here.
    State { people } = after

    is_administrator = tx.role >= administrator_rank
    tx.guard_rule(
      "only the administrator gives out roles",
      people.all_changes(before.people, (_, _, _) => is_administrator),
    )
  }
}
