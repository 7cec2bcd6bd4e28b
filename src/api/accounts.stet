// Signing in and out, and the administrator's routes for accounts. Nobody joins by themselves.
import error
import json { Json }
import server/account
import server/http { Anyone, Created, NoLimit, Reply, Request, Response, SignedIn, Staff }
import server/members
import server/saved_state { Tx }
import server/verbs { Verbs }
import ../access
import ../engines
import ../people { Person, Role }
import ../places
import ../state { State, database }
import ./paging { Page, Paging }

pub fn add_routes(edit router: http.Router<Text>) {
  router.read("GET /me", show_me)
  router.write("POST /logout", log_out)
  router.read("GET /people", list_people)
  router.write("PUT /people/:name/role", set_role)
  router.write("DELETE /people/:name", remove_person)

  // Hashing a password needs a longer time limit.
  router.with(members.slow, group => {
    group.write("POST /login", log_in)
    group.write("PUT /me/password", change_password)
    group.write("POST /people", add_person)
  })
}

data PersonView is Json { name: Text, role: Role }

fn person_view(person: Person) -> PersonView { PersonView { name: person.name, role: person.role } }

fn show_me(caller: SignedIn<Text>) -> PersonView {
  person_view(access.person(database.state(), caller.id))
}

// server/members limits the rate of logins itself.
fn log_in(_: Anyone<NoLimit>, request: Request) -> Response {
  members.log_in_by_name(request, database)
}

fn log_out(caller: SignedIn<Text>, request: Request) -> Response {
  members.log_out(request, caller, database)
}

data NewPassword is Json { old_password: account.Password, password: account.Password }

fn change_password(caller: SignedIn<Text>, request: Request, new: NewPassword) -> Response {
  members.new_password(request, caller, new.old_password, new.password, database, (_, _) => {
    http.json(200, "\{}")
  })
}

fn list_people(_: Staff<Text>, request: Request, paging: Paging) -> Page<PersonView> {
  database.read(request, state => {
    Page(state.people.all().page(paging.from, paging.limit, (_, person) => person_view(person)))
  })
}

data NewPerson is Json { name: Text, password: Text, role: Role }

fn add_person(caller: Staff<Text>, request: Request, new: NewPerson) -> Response {
  password = members.hash_password(new.password, database)
  database.write(request, caller, (state, tx) => {
    check_role(state, new.role)
    member = members.add_account(edit tx, new.name, password, database)

    // If the name is an email address, `by_name` only finds it once someone has vouched for it.
    members.confirm_address(edit tx, member.id, member.name, members.as_staff(caller), database)
    person = Person { name: member.name, role: new.role }
    state.people.insert(member.id, person)
    Created(person_view(person)).respond()
  })
}

data NewRole is Json { role: Role }

fn set_role(caller: Staff<Text>, request: Request, name: Str, new: NewRole) -> Response {
  database.write(request, caller, (state, tx) => {
    (id, person) = find_person(state, tx, name)
    check_role(state, new.role)
    changed = Person { ..person, role: new.role }
    state.people.put(id, changed)
    http.json_of(200, person_view(changed))
  })
}

// The account is disabled and not deleted, so that a name in the board's records always means the
// same person.
fn remove_person(caller: Staff<Text>, request: Request, name: Str) -> Response {
  database.write(request, caller, (state, tx) => {
    (id, _) = find_person(state, tx, name)
    members.disable(edit tx, id, members.as_staff(caller), database)
    state.people.remove(id)
    http.empty(204)
  })
}

fn find_person(state: State, tx: Tx, name: Str) -> (Text, Person) {
  id = error.found(tx.members.by_name(name)).id
  (id, error.found(state.people.get(id)))
}

fn check_role(state: State, role: Role) {
  match role {
    :chief(station) => { _ = places.known_station(state, station) }
    :crew(engine) => { _ = engines.known_engine(state, engine) }
    :duty_officer | :commander => {}
  }
}
