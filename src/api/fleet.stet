// The engines, and their crews' reports.
import error
import json { Json }
import server/http { Created, Reply, Request, Response, SignedIn }
import server/verbs { Verbs }
import ../access
import ../engines { Engine }
import ../overrides { Consent }
import ../places { Name }
import ../releases
import ../reports
import ../rest { RestMinutes }
import ../state { State, database }
import ./paging { Page, Paging }

pub fn add_routes(edit router: http.Router<Text>) {
  router.read("GET /engines", list)
  router.write("POST /engines", register)
  router.read("GET /engines/:name", show)
  router.write("POST /engines/:name/arrival", report_arrival)
  router.write("POST /engines/:name/out-of-service", report_out_of_service)
  router.write("POST /engines/:name/turn-back", report_turning_back)
  router.write("POST /engines/:name/release", release)
  router.write("POST /engines/:name/release/override", release_by_override)
  router.write("PUT /engines/:name/rest", set_rest)
}

pub data EngineView {
  name: Text,
  home: Text,
  status: Text,
  station: Text? = none,
  request: Text? = none,
  expected_at: Moment? = none,
  rests_until: Moment?,
}

pub EngineView is Json

pub fn engine_view(name: Str, engine: Engine) -> EngineView {
  view = EngineView { name, home: engine.home, status: "", rests_until: engine.rests_until }
  match engine.status {
    :at_station(arrival) => EngineView { ..view, status: "at_station", station: arrival.station }
    :dispatched(dispatch) => EngineView {
      ..view,
      status: "dispatched",
      request: dispatch.need,
      expected_at: dispatch.expected_at(),
    }
    :at_fire(dispatch) => EngineView { ..view, status: "at_fire", request: dispatch.need }
    :returning => EngineView { ..view, status: "returning" }
    :out_of_service => EngineView { ..view, status: "out_of_service" }
  }
}

fn find_view(state: State, name: Str) -> EngineView {
  engine_view(name, error.found(state.engines.get(name)))
}

fn list(_: SignedIn<Text>, request: Request, paging: Paging) -> Page<EngineView> {
  database.read(request, state => {
    Page(
      state.engines.all()
        .page(paging.from, paging.limit, (name, engine) => engine_view(name, engine))
    )
  })
}

fn show(_: SignedIn<Text>, name: Name) -> EngineView { find_view(database.state(), name) }

data NewEngine is Json { name: Name, home: Name }

fn register(caller: SignedIn<Text>, request: Request, new: NewEngine) -> Response {
  database.write(request, caller, (state, tx) => {
    access.require_officer(state, tx.user_id)
    engines.register(edit state, new.name, new.home)
    Created(find_view(state, new.name)).respond()
  })
}

// In JSON, this is {"station": name} or {"fire": request id}.
type Place = station(Name) | fire(Text)
data NewArrival is Json { at: Place }

fn report_arrival(
  caller: SignedIn<Text>,
  request: Request,
  name: Name,
  new: NewArrival,
) -> Response {
  // What's recorded is the engine in the path, and the station in the body.
  claim before reports.arrive_at_station(_, _, engine, station) {
    engine == name and new.at is :station(reported) and station == reported
  }

  database.write(request, caller, (state, tx) => {
    access.require_speaks_for(state, tx.user_id, name)
    match new.at {
      :station(station) => reports.arrive_at_station(edit state, edit tx, name, station)
      :fire(need_id) => reports.arrive_at_fire(edit state, name, need_id)
    }

    http.json_of(200, find_view(state, name))
  })
}

fn report_out_of_service(caller: SignedIn<Text>, request: Request, name: Name) -> Response {
  database.write(request, caller, (state, tx) => {
    access.require_speaks_for(state, tx.user_id, name)
    reports.take_out_of_service(edit state, edit tx, name)
    http.json_of(200, find_view(state, name))
  })
}

fn report_turning_back(caller: SignedIn<Text>, request: Request, name: Name) -> Response {
  database.write(request, caller, (state, tx) => {
    access.require_may_turn_back(state, tx.user_id, name)
    reports.turn_back(edit state, edit tx, name)
    http.json_of(200, find_view(state, name))
  })
}

fn release(caller: SignedIn<Text>, request: Request, name: Name) -> Response {
  database.write(request, caller, (state, tx) => {
    access.require_may_release(state, tx.user_id, name)
    releases.release(edit state, edit tx, name, none)
    http.json_of(200, find_view(state, name))
  })
}

fn release_by_override(
  caller: SignedIn<Text>,
  request: Request,
  name: Name,
  consent: Consent,
) -> Response {
  // What's recorded is the engine in the path, and the consent in the body.
  claim before overrides.record(_, _, _, engines, _, given) {
    engines == [name] and given == consent
  }

  claim before releases.release(_, _, engine, given) { engine == name and given == some(consent) }

  database.write(request, caller, (state, tx) => {
    access.require_officer(state, tx.user_id)
    releases.release(edit state, edit tx, name, consent)
    http.json_of(200, find_view(state, name))
  })
}

data NewRest is Json { minutes: RestMinutes }

fn set_rest(caller: SignedIn<Text>, request: Request, name: Name, new: NewRest) -> Response {
  database.write(request, caller, (state, tx) => {
    access.require_chief_of(state, tx.user_id, error.found(state.engines.get(name)).home)
    rest.set(edit state, tx.now, name, new.minutes)
    http.json_of(200, find_view(state, name))
  })
}
