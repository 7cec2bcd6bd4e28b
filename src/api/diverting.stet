// Duty officers' orders that send an engine straight to a worse fire.
import server/http { Created, Reply, Request, Response, SignedIn }
import server/verbs { Verbs }
import ../access
import ../diversions { Order }
import ../places { Name }
import ../state { database }
import ./claiming

pub fn add_routes(edit router: http.Router<Text>) {
  router.write("POST /engines/:name/divert", give_order)
}

fn give_order(caller: SignedIn<Text>, request: Request, name: Name, order: Order) -> Response {
  database.write(request, caller, (state, tx) => {
    access.require_officer(state, tx.user_id)
    id = diversions.divert(edit state, edit tx, name, order)
    Created(claiming.find_view(state, id)).respond()
  })
}
