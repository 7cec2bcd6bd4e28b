// Duty officers keep the map, and everyone can read it.
import error
import json { Json }
import server/http { Created, Reply, Request, Response, SignedIn }
import server/verbs { Verbs }
import ../access
import ../cover
import ../places { Area, MinimumCover, Name, Station }
import ../road_map
import ../roads { RoadMinutes }
import ../state { State, database }
import ./paging { Page, Paging }

pub fn add_routes(edit router: http.Router<Text>) {
  router.read("GET /areas", list_areas)
  router.read("GET /areas/:name", show_area)
  router.write("PUT /areas/:name", put_area)
  router.read("GET /stations", list_stations)
  router.write("POST /stations", add_station)
  router.read("GET /stations/:name/travel-times", show_travel_times)
  router.read("GET /roads", list_roads)
  router.write("PUT /roads/:from/:to", put_road)
  router.write("DELETE /roads/:from/:to", close_road)
}

data AreaView is Json { name: Text, district: Text, minimum_cover: Int, cover: Int }

fn area_view(state: State, name: Str, area: Area) -> AreaView {
  AreaView {
    name,
    district: area.district,
    minimum_cover: area.minimum_cover,
    cover: cover.in_area(state, name),
  }
}

fn list_areas(_: SignedIn<Text>, request: Request, paging: Paging) -> Page<AreaView> {
  database.read(request, state => {
    Page(
      state.areas.all()
        .page(paging.from, paging.limit, (name, area) => area_view(state, name, area))
    )
  })
}

fn show_area(_: SignedIn<Text>, name: Name) -> AreaView {
  state = database.state()
  area_view(state, name, error.found(state.areas.get(name)))
}

data AreaSettings is Json { district: Name, minimum_cover: MinimumCover }

fn put_area(caller: SignedIn<Text>, request: Request, name: Name, new: AreaSettings) -> Response {
  database.write(request, caller, (state, tx) => {
    access.require_officer(state, tx.user_id)
    area = Area { district: new.district, minimum_cover: new.minimum_cover }
    places.put_area(edit state, edit tx, name, area)
    http.json_of(200, area_view(state, name, area))
  })
}

data StationView is Json { name: Name, area: Name }

fn list_stations(_: SignedIn<Text>, request: Request, paging: Paging) -> Page<StationView> {
  database.read(request, state => {
    Page(state.stations.all().page(paging.from, paging.limit, (name, station) => {
      StationView { name, area: station.area }
    }))
  })
}

fn add_station(caller: SignedIn<Text>, request: Request, new: StationView) -> Response {
  database.write(request, caller, (state, tx) => {
    access.require_officer(state, tx.user_id)
    places.add_station(edit state, edit tx, new.name, Station { area: new.area })
    Created(new).respond()
  })
}

data TravelTimes is Json { minutes: Map<Text, Int> }

fn show_travel_times(_: SignedIn<Text>, request: Request, name: Name) -> TravelTimes {
  database.read(request, state => {
    _ = error.found(state.stations.get(name))
    TravelTimes { minutes: road_map.minutes_from(state, name) }
  })
}

data RoadView is Json { from: Text, to: Text, minutes: Int }

fn list_roads(_: SignedIn<Text>, request: Request, paging: Paging) -> Page<RoadView> {
  database.read(request, state => {
    Page(state.roads.all()
      .page(paging.from, paging.limit, ((from, to), minutes) => { RoadView { from, to, minutes } }))
  })
}

data NewRoad is Json { minutes: RoadMinutes }

fn put_road(
  caller: SignedIn<Text>,
  request: Request,
  from: Name,
  to: Name,
  new: NewRoad,
) -> Response {
  database.write(request, caller, (state, tx) => {
    access.require_officer(state, tx.user_id)
    roads.put_road(edit state, edit tx, from, to, new.minutes)
    http.json_of(200, RoadView { from, to, minutes: new.minutes })
  })
}

fn close_road(caller: SignedIn<Text>, request: Request, from: Name, to: Name) -> Response {
  database.write(request, caller, (state, tx) => {
    access.require_officer(state, tx.user_id)
    roads.close_road(edit state, edit tx, from, to)
    http.empty(204)
  })
}
