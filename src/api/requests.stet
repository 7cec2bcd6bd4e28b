// Commanders' requests for engines. Cover jobs are read, claimed and declined as requests too.
import error
import json { Json }
import server/http { Created, Reply, Request, Response, SignedIn }
import server/verbs { Verbs }
import ../access
import ../declines
import ../needs { EngineCount, Need, NewFire, Priority, Progress }
import ../places { Name }
import ../reach { Ring }
import ../state { State, database }
import ./paging { Page, Paging }

pub fn add_routes(edit router: http.Router<Text>) {
  router.read("GET /requests", list)
  router.write("POST /requests", post)
  router.read("GET /requests/:id", show)
  router.write("PUT /requests/:id/priority", set_priority)
  router.write("PUT /requests/:id/engines", resize)
  router.write("POST /requests/:id/close", close)
  router.write("POST /requests/:id/decline", decline)
}

pub data NeedView {
  id: Text,
  kind: Text,
  incident: Text?,
  priority: Priority?,
  station: Text,
  area: Text,
  status: Progress,
  engines: Int,
  filled: Int,
  unfilled: Int,
  max_travel_minutes: Int?,
  posted_at: Moment,
  open_to: Ring,
  widens_at: Moment?,
  declined_by: List<Name>,
}

pub NeedView is Json

pub fn need_view(id: Str, need: Need) -> NeedView {
  NeedView {
    id,
    kind: if need.purpose is :fire(_) { "fire" } else { "cover" },
    incident: if need.purpose is :fire(fire) { fire.incident } else { none },
    priority: need.priority(),
    station: need.station,
    area: need.area,
    status: need.progress(),
    engines: need.wanted,
    filled: need.filled,
    unfilled: need.unfilled(),
    max_travel_minutes: need.max_travel_minutes,
    posted_at: need.posted_at,
    open_to: need.ring,
    widens_at: need.widens_at(),
    declined_by: need.declined_by,
  }
}

fn find_view(state: State, id: Str) -> NeedView { need_view(id, error.found(state.needs.get(id))) }

// The newest come first.
fn list(_: SignedIn<Text>, request: Request, paging: Paging) -> Page<NeedView> {
  database.read(request, state => {
    Page(
      state.needs.all()
        .reversed()
        .page(paging.from, paging.limit, (id, need) => need_view(id, need))
    )
  })
}

fn show(_: SignedIn<Text>, id: Str) -> NeedView { find_view(database.state(), id) }

fn post(caller: SignedIn<Text>, request: Request, new: NewFire) -> Response {
  claim before needs.post_fire(_, _, posted) { posted == new }

  database.write(request, caller, (state, tx) => {
    access.require_may_ask(state, tx.user_id)
    id = needs.post_fire(edit state, edit tx, new)
    Created(find_view(state, id)).respond()
  })
}

data NewPriority is Json { priority: Priority }

fn set_priority(caller: SignedIn<Text>, request: Request, id: Str, new: NewPriority) -> Response {
  database.write(request, caller, (state, tx) => {
    access.require_commands(state, tx.user_id, error.found(state.needs.get(id)))
    needs.set_priority(edit state, id, new.priority)
    http.json_of(200, find_view(state, id))
  })
}

data NewSize is Json { engines: EngineCount }

fn resize(caller: SignedIn<Text>, request: Request, id: Str, new: NewSize) -> Response {
  // What's changed is the request in the path, to the number in the body.
  claim before needs.resize(_, _, changed, wanted) { changed == id and wanted == new.engines }

  database.write(request, caller, (state, tx) => {
    access.require_commands(state, tx.user_id, error.found(state.needs.get(id)))
    needs.resize(edit state, tx.now, id, new.engines)
    http.json_of(200, find_view(state, id))
  })
}

fn close(caller: SignedIn<Text>, request: Request, id: Str) -> Response {
  database.write(request, caller, (state, tx) => {
    access.require_commands(state, tx.user_id, error.found(state.needs.get(id)))
    needs.close_fire(edit state, id)
    http.json_of(200, find_view(state, id))
  })
}

fn decline(caller: SignedIn<Text>, request: Request, id: Str) -> Response {
  database.write(request, caller, (state, tx) => {
    declines.decline(edit state, tx.now, id, access.own_station(state, tx.user_id))
    http.json_of(200, find_view(state, id))
  })
}
