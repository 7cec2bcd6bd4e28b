// What a station is being asked for.
import error
import json { Json }
import server/http { Request, SignedIn }
import server/verbs { Verbs }
import ../places { Name }
import ../reach { Distances }
import ../state { database }
import ./paging { Page, Paging }
import ./requests { NeedView, need_view }

pub fn add_routes(edit router: http.Router<Text>) {
  router.read("GET /stations/:name/requests", list)
}

data InboxItem is Json { request: NeedView, travel_minutes: Int? }

// The open requests that have reached the station, oldest first.
fn list(_: SignedIn<Text>, request: Request, name: Name, paging: Paging) -> Page<InboxItem> {
  database.read(request, state => {
    _ = error.found(state.stations.get(name))
    distances = Distances(state, name)
    Page(state.needs.all_by(it => it.open_since).page(paging.from, paging.limit, (id, need) => {
      distance = distances.to(need.station)
      if not need.has_reached(distance) { return none }
      some(InboxItem { request: need_view(id, need), travel_minutes: distance.minutes })
    }))
  })
}
