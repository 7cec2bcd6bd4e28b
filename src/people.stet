// The people who use the board. server/members keeps their passwords and sessions.
import json { Json }
import server/store
import ./places { Name }
import ./state { State }

// A chief answers for one station, and a crew for one engine.
pub type Role = duty_officer | commander | chief(Name) | crew(Name)
pub Role is Json

pub data Person { name: Text, role: Role }

pub data PersonIndexes { chief_of: store.Index<Text> }

pub PersonIndexes is store.Indexes<Text, Person> {
  fn add_keys(edit self, _id: Text, person: Person) {
    if person.role is :chief(station) { @chief_of.add(station) }
  }
}

pub fn has_chief(state: State, station: Str) -> Bool {
  claim result == somebody_is_chief(state, station)

  state.people.count_by(it => it.chief_of, station) > 0
}

pub spec fn somebody_is_chief(state: State, station: Str) -> Bool {
  any id: Text {
    state.people.row(id)?.role is some(:chief(own)) and own == station
  }
}

// The administrator's rank in server/members. It only decides who manages accounts.
pub const administrator_rank = 1
