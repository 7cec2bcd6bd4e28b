// What a station is being asked for.
import error
import json { Json }
import server/http { Request, SignedIn }
import server/verbs { Verbs }
import ../cover
import ../eligibility { Obstacle }
import ../places { Name }
import ../reach { Distances }
import ../state { database }
import ./paging { Page, Paging }
import ./requests { NeedView, need_view }

pub fn add_routes(edit router: http.Router<Text>) {
  router.read("GET /stations/:name/requests", list)
}

// `spare` is how many engines the station's area can send without an override. `ready` and `held`
// divide the engines at the station into those that could go and those that can't.
data InboxItem is Json {
  request: NeedView,
  travel_minutes: Int?,
  spare: Int,
  ready: List<Text>,
  held: Map<Text, Obstacle>,
}

// The open requests that have reached the station, most urgent first.
fn list(_: SignedIn<Text>, request: Request, name: Name, paging: Paging) -> Page<InboxItem> {
  now = Clock.now()
  database.read(request, state => {
    spare = cover.spare(state, error.found(state.stations.get(name)).area)
    standing = cover.engines_at(state, name)
    distances = Distances(state, name)
    Page(state.needs.all_by(it => it.urgency).page(paging.from, paging.limit, (id, need) => {
      distance = distances.to(need.station)
      if not need.has_reached(distance) { return none }

      var ready = List<Text>(), held = Map<Text, Obstacle>()
      for (engine_name, engine) in standing {
        match eligibility.obstacle(engine, name, need, distance, now) {
          some(obstacle) => held[engine_name] = obstacle
          none => ready.push(engine_name)
        }
      }

      some(InboxItem {
        request: need_view(id, need),
        travel_minutes: distance.minutes,
        spare,
        ready,
        held,
      })
    }))
  })
}
