// Helpers for the tests that run the real server on a simulated network, disk and clock.
import json
import sim
import time
import server/scenarios { Reply, TestClient, anonymous, as_user, wait }
import ../main

pub fn with_server(scene: fn()) {
  scenarios.run(main.main, settings: ["ADMIN_NAME=admin", "ADMIN_PASSWORD=admin password"], scene)
}

pub fn signed_in(name: Str) -> TestClient {
  as_user(name)
    .with_login(anonymous().post("/login", "name={name}&password={name}+password", :form))
}

// Tests write JSON with single quotes, since only an ordinary string can interpolate.
pub fn object(members: Str) -> Text { "\{{members.replace("'", "\"")}}" }

pub fn enroll(admin: TestClient, name: Str, role: Str) -> TestClient {
  person = object("'name':'{name}','password':'{name} password','role':{role}")
  expect admin.post("/people", person).status() == 201
  signed_in(name)
}

pub fn is_refused(reply: Reply, status: Int, code: Str) -> Bool {
  reply.status() == status and reply.text_at("error") == code
}

// Each item of a list, as if it had been the whole reply.
pub fn items_of(list: Reply) -> List<Reply> {
  List.filled_by(list.int_at("items.size"), i => Reply { ..list, body: list.json_at("items.{i}") })
}

// The text at `path` in each item of a list.
pub fn texts_of(list: Reply, path: Str) -> List<Text> {
  items_of(list).map(item => item.text_at(path))
}

// What a scene's board starts with. Each station gets a chief who has its name, and engines that
// are numbered after it, such as pine-1 and pine-2.
data Layout {
  areas: List<(Text, Text, Int)>,     // name, district and minimum cover
  stations: List<(Text, Text, Int)>,  // name, area and number of engines
  roads: List<(Text, Int)>,           // ends and minutes
}

// Three districts in a row, with two engines at each station and no minimums.
//
//   north: valley (pine -10- oak) -20- ridge (crag) -40- east: lake (bay) -90- coast: dunes (surf)
const full_layout = Layout {
  areas: [
    ("valley", "north", 0),
    ("ridge", "north", 0),
    ("lake", "east", 0),
    ("dunes", "coast", 0),
  ],
  stations: [
    ("pine", "valley", 2),
    ("oak", "valley", 2),
    ("crag", "ridge", 2),
    ("bay", "lake", 2),
    ("surf", "dunes", 2),
  ],
  roads: [("pine/oak", 10), ("oak/crag", 20), ("crag/bay", 40), ("bay/surf", 90)],
}

// A fire at pine has little help to choose from here.
//
//   north: valley (pine) -20- ridge (crag) -40- east: lake (bay) -90- coast: dunes (surf)
const lean_layout = Layout {
  areas: [
    ("valley", "north", 1),
    ("ridge", "north", 1),
    ("lake", "east", 1),
    ("dunes", "coast", 0),
  ],
  stations: [("pine", "valley", 1), ("crag", "ridge", 2), ("bay", "lake", 2), ("surf", "dunes", 1)],
  roads: [("pine/crag", 20), ("crag/bay", 40), ("bay/surf", 90)],
}

//   north: valley (pine) -20- ridge (crag) -40- east: lake (bay)
const three_station_layout = Layout {
  areas: [("valley", "north", 1), ("ridge", "north", 1), ("lake", "east", 1)],
  stations: [("pine", "valley", 2), ("crag", "ridge", 3), ("bay", "lake", 2)],
  roads: [("pine/crag", 20), ("crag/bay", 40)],
}

// Adds the areas, stations and roads, but no minimums, people or engines.
pub fn draw_map(admin: TestClient, layout: Layout = full_layout) {
  for (name, district, _) in layout.areas {
    expect admin.put("/areas/{name}", object("'district':'{district}','minimum_cover':0")).status()
      == 200
  }

  for (name, area, _) in layout.stations {
    expect admin.post("/stations", object("'name':'{name}','area':'{area}'")).status() == 201
  }

  for (ends, minutes) in layout.roads {
    expect admin.put("/roads/{ends}", object("'minutes':{minutes}")).status() == 200
  }
}

pub fn arrive(client: TestClient, engine: Str, station: Str) -> Reply {
  client.post("/engines/{engine}/arrival", object("'at':\{'station':'{station}'}"))
}

pub fn arrive_at_fire(client: TestClient, engine: Str, id: Str) -> Reply {
  client.post("/engines/{engine}/arrival", object("'at':\{'fire':'{id}'}"))
}

pub fn turn_back(client: TestClient, engine: Str) -> Reply {
  client.post("/engines/{engine}/turn-back", "")
}

pub fn break_down(client: TestClient, engine: Str) -> Reply {
  client.post("/engines/{engine}/out-of-service", "")
}

pub fn release_engine(client: TestClient, engine: Str) -> Reply {
  client.post("/engines/{engine}/release", "")
}

pub fn change_rest(client: TestClient, engine: Str, minutes: Int) -> Reply {
  client.put("/engines/{engine}/rest", object("'minutes':{minutes}"))
}

pub fn cover_in(client: TestClient, area: Str) -> Int {
  client.get("/areas/{area}").int_at("cover")
}

pub data Region { officer: TestClient, commander: TestClient, chiefs: Map<Text, TestClient> }

pub fn Region.chief(self, station: Str) -> TestClient {
  @chiefs.get(station) else panic("the layout has no such station")
}

// Gives a station that many engines, and returns its new chief.
fn staff_station(admin: TestClient, station: Str, count: Int) -> TestClient {
  chief = enroll(admin, station, "\{'chief':'{station}'}")
  for n in 1..=count {
    engine = "{station}-{n}"
    expect admin.post("/engines", object("'name':'{engine}','home':'{station}'")).status() == 201
    expect arrive(chief, engine, station).status() == 200
  }

  chief
}

// Runs a scene on a new board, with every engine at home and a commander called cora.
fn with_board(layout: Layout, scene: fn(Region)) {
  with_server(() => {
    officer = signed_in("admin")
    draw_map(officer, layout)
    var chiefs = Map<Text, TestClient>()
    for (name, _, engines) in layout.stations {
      chiefs[name] = staff_station(officer, name, engines)
    }

    // The minimums come last, since an area with no engines yet would get cover jobs.
    region = Region { officer, commander: enroll(officer, "cora", "'commander'"), chiefs }
    for (name, _, minimum) in layout.areas {
      if minimum > 0 { region.set_minimum(name, minimum) }
    }

    scene(region)
  })
}

pub fn with_region(scene: fn(Region)) { with_board(full_layout, scene) }

pub fn with_lean_region(scene: fn(Region)) { with_board(lean_layout, scene) }

// Requests aren't delayed on this board, so a test can tell the time exactly.
pub fn with_three_stations(scene: fn(Region)) {
  sim.set_max_delay(0ms)
  with_board(three_station_layout, scene)
}

// Posts a request, and returns its id. A priority or a travel limit that's none isn't sent.
pub fn ask(
  commander: TestClient,
  near: Str,
  engines: Int,
  priority: Str? = none,
  travel_limit: Int? = none,
) -> Text {
  var members = "'incident':'Elk Fire','near':'{near}','engines':{engines}"
  if priority is some(given) { members += ",'priority':'{given}'" }
  if travel_limit is some(minutes) { members += ",'max_travel_minutes':{minutes}" }
  commander.post("/requests", object(members)).text_at("id")
}

pub fn close_request(client: TestClient, id: Str) -> Reply {
  client.post("/requests/{id}/close", "")
}

pub fn decline_request(client: TestClient, id: Str) -> Reply {
  client.post("/requests/{id}/decline", "")
}

pub fn Region.need(self, id: Str) -> Reply { @officer.get("/requests/{id}") }

// The open cover jobs, oldest first.
pub fn Region.cover_jobs(self) -> List<Reply> {
  items_of(@officer.get("/board/unfilled?limit=200"))
    .filter(need => need.text_at("kind") == "cover")
}

// The id of the open cover job, on a board that has just one.
pub fn Region.only_cover_job(self) -> Text {
  jobs = @cover_jobs()
  expect jobs.size == 1
  jobs[0].text_at("id")
}

pub fn moment_at(reply: Reply, path: Str) -> Moment {
  time.parse(reply.text_at(path)) else panic("the field is a time")
}

// Has a station's chief claim these engines for a request.
pub fn Region.send(self, station: Str, id: Str, engines: [Text]) -> Reply {
  @chief(station).post("/requests/{id}/claims", object("'engines':{json.encode(engines)}"))
}

pub fn Region.set_minimum(self, area: Str, minimum: Int) {
  district = @officer.get("/areas/{area}").text_at("district")
  expect @officer.put("/areas/{area}", object("'district':'{district}','minimum_cover':{minimum}"))
      .status()
    == 200
}

pub fn Region.set_role(self, person: Str, role: Str) {
  expect @officer.put("/people/{person}/role", object("'role':{role}")).status() == 200
}

pub fn approve(client: TestClient, claim_id: Str, cover_left: Int) -> Reply {
  client.post(
    "/claims/{claim_id}/override",
    object("'reason':'homes at risk','cover_left':{cover_left}"),
  )
}

pub data Incident { id: Text, commander: TestClient }

// Posts a fire that has a commander of its own.
pub fn Region.post_fire(
  self,
  name: Str,
  near: Str,
  engines: Int,
  priority: Str? = none,
  travel_limit: Int? = none,
) -> Incident {
  commander = enroll(@officer, "commander-{name}", "'commander'")
  Incident { id: ask(commander, near, engines, priority, travel_limit), commander }
}

pub fn change_priority(client: TestClient, id: Str, priority: Str) -> Reply {
  client.put("/requests/{id}/priority", object("'priority':'{priority}'"))
}

pub fn resize(client: TestClient, id: Str, engines: Int) -> Reply {
  client.put("/requests/{id}/engines", object("'engines':{engines}"))
}

pub fn divert(client: TestClient, engine: Str, id: Str, from: Str? = none) -> Reply {
  start = if from is some(station) { ",'from':'{station}'" } else { "" }
  client.post("/engines/{engine}/divert", object("'request':'{id}','reason':'a school'{start}"))
}

// Tells the time of day. A scene picks the event that it calls noon.
pub data Watch { noon: Moment }

// A watch by which the request was posted at noon.
pub fn Region.watch_from(self, id: Str) -> Watch {
  Watch { noon: moment_at(@need(id), "posted_at") }
}

// The hours go on past 24. The reply that gave `noon` dropped its fraction of a millisecond.
pub fn Watch.wait_until(self, hour: Int, minute: Int) {
  wait(@noon + 1ms + 1h * (hour - 12) + 1m * minute - Clock.now(), jumps: 2)
}

pub fn Watch.time_at(self, reply: Reply, path: Str) -> Text {
  minutes = (moment_at(reply, path) - @noon) / 1m + 12 * 60
  "{minutes / 60}:{(minutes % 60).zero_pad(2)}"
}

// A request's ring, and when it next widens, unless it's open to everywhere.
pub fn reach_of(need: Reply, watch: Watch) -> Text {
  ring = need.text_at("open_to")
  if ring == "everywhere" { return ring }
  "{ring} until {watch.time_at(need, "widens_at")}"
}

// The lean region at 12:20, when crag-1 has just reached a wildland fire near pine.
pub fn with_crag_1_at_a_fire(scene: fn(Region, Watch, Incident)) {
  sim.set_max_delay(0ms)
  with_lean_region(region => {
    fire = region.post_fire("a", "pine", 1)
    watch = Watch { noon: moment_at(region.send("crag", fire.id, ["crag-1"]), "made_at") }
    watch.wait_until(12, 20)
    expect arrive_at_fire(region.chief("crag"), "crag-1", fire.id).status() == 200
    scene(region, watch, fire)
  })
}
