// Duty officers' orders that send an engine that's away straight to a fire. diversions.stet says
// which fires it may go to.
import error
import json { Json }
import server/http { Created, Reply, Request, Response, SignedIn }
import server/verbs { Verbs }
import ../access
import ../diversions { Order }
import ../needs { Priority }
import ../places { Name }
import ../state { database }
import ./claiming
import ./fleet { EngineView, engine_view }

pub fn add_routes(edit router: http.Router<Text>) {
  router.read("GET /requests/:id/divertible", list_divertible)
  router.write("POST /engines/:name/divert", give_order)
}

data Divertible is Json { engine: EngineView, priority: Priority?, travel_minutes: Int? }
data DivertibleList is Json { items: List<Divertible> }

fn list_divertible(caller: SignedIn<Text>, request: Request, id: Str) -> DivertibleList {
  now = Clock.now()
  database.read(request, state => {
    access.require_officer(state, caller.id)
    candidates = diversions.candidates(state, error.found(state.needs.get(id)), now)
    DivertibleList {
      items: candidates.map(candidate => Divertible {
        engine: engine_view(candidate.name, candidate.engine),
        priority: candidate.priority,
        travel_minutes: candidate.travel_minutes,
      }),
    }
  })
}

fn give_order(caller: SignedIn<Text>, request: Request, name: Name, order: Order) -> Response {
  // What's recorded is the engine in the path, and the order in the body.
  claim before diversions.divert(_, _, engine, given) { engine == name and given == order }

  database.write(request, caller, (state, tx) => {
    access.require_officer(state, tx.user_id)
    id = diversions.divert(edit state, edit tx, name, order)
    Created(claiming.find_view(state, id)).respond()
  })
}
