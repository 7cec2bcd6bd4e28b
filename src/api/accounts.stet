// Signing in and out.
import json { Json }
import server/http { Anyone, NoLimit, Request, Response, SignedIn }
import server/members
import server/verbs { Verbs }
import ../access
import ../people { Role }
import ../state { database }

pub fn add_routes(edit router: http.Router<Text>) {
  router.read("GET /me", show_me)
  router.write("POST /logout", log_out)

  // Hashing a password needs a longer time limit.
  router.with(members.slow, group => { group.write("POST /login", log_in) })
}

data PersonView is Json { name: Text, role: Role }

fn show_me(caller: SignedIn<Text>) -> PersonView {
  person = access.person(database.state(), caller.id)
  PersonView { name: person.name, role: person.role }
}

// server/members limits the rate of logins itself.
fn log_in(_: Anyone<NoLimit>, request: Request) -> Response {
  members.log_in_by_name(request, database)
}

fn log_out(caller: SignedIn<Text>, request: Request) -> Response {
  members.log_out(request, caller, database)
}
