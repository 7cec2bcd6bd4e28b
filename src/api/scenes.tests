// Helpers for the tests that run the real server on a simulated network, disk and clock.
import json
import sim
import time
import server/scenarios { Reply, TestClient, anonymous, as_user, wait }
import ../main

pub fn with_server(scene: fn()) {
  scenarios.run(main.main, settings: ["ADMIN_NAME=admin", "ADMIN_PASSWORD=admin password"], scene)
}

pub fn signed_in(name: Str) -> TestClient {
  as_user(name)
    .with_login(anonymous().post("/login", "name={name}&password={name}+password", :form))
}

// Tests write JSON with single quotes, since only an ordinary string can interpolate.
pub fn object(members: Str) -> Text { "\{{members.replace("'", "\"")}}" }

pub fn enroll(admin: TestClient, name: Str, role: Str) -> TestClient {
  person = object("'name':'{name}','password':'{name} password','role':{role}")
  expect admin.post("/people", person).status() == 201
  signed_in(name)
}

pub fn is_refused(reply: Reply, status: Int, code: Str) -> Bool {
  reply.status() == status and reply.text_at("error") == code
}

// Three districts in a row. The numbers are minutes by road.
//
//   north: valley (pine -10- oak) -20- ridge (crag) -40- east: lake (bay) -90- coast: dunes (surf)
pub fn draw_map(admin: TestClient) {
  for (area, district) in [
    ("valley", "north"),
    ("ridge", "north"),
    ("lake", "east"),
    ("dunes", "coast"),
  ] {
    expect admin.put("/areas/{area}", object("'district':'{district}','minimum_cover':0")).status()
      == 200
  }

  stations = [
    ("pine", "valley"),
    ("oak", "valley"),
    ("crag", "ridge"),
    ("bay", "lake"),
    ("surf", "dunes"),
  ]
  for (name, area) in stations {
    expect admin.post("/stations", object("'name':'{name}','area':'{area}'")).status() == 201
  }

  for (ends, minutes) in [("pine/oak", 10), ("oak/crag", 20), ("crag/bay", 40), ("bay/surf", 90)] {
    expect admin.put("/roads/{ends}", object("'minutes':{minutes}")).status() == 200
  }
}

pub fn arrive(client: TestClient, engine: Str, station: Str) -> Reply {
  client.post("/engines/{engine}/arrival", object("'at':\{'station':'{station}'}"))
}

pub fn arrive_at_fire(client: TestClient, engine: Str, id: Str) -> Reply {
  client.post("/engines/{engine}/arrival", object("'at':\{'fire':'{id}'}"))
}

pub fn cover_in(client: TestClient, area: Str) -> Int {
  client.get("/areas/{area}").int_at("cover")
}

pub data Region { officer: TestClient, commander: TestClient, chiefs: Map<Text, TestClient> }

pub fn Region.chief(self, station: Str) -> TestClient {
  @chiefs.get(station) else panic("draw_map has no such station")
}

// Gives a station that many engines, and returns its new chief.
fn staff_station(admin: TestClient, station: Str, count: Int) -> TestClient {
  chief = enroll(admin, station, "\{'chief':'{station}'}")
  for n in 1..=count {
    engine = "{station}-{n}"
    expect admin.post("/engines", object("'name':'{engine}','home':'{station}'")).status() == 201
    expect arrive(chief, engine, station).status() == 200
  }

  chief
}

// The map, with a commander, and at each station a chief and two engines, such as pine-1 and
// pine-2. No area has a minimum yet.
pub fn set_up_region() -> Region {
  officer = signed_in("admin")
  draw_map(officer)
  var chiefs = Map<Text, TestClient>()
  for station in ["pine", "oak", "crag", "bay", "surf"] {
    chiefs[station] = staff_station(officer, station, 2)
  }

  Region { officer, commander: enroll(officer, "cora", "'commander'"), chiefs }
}

pub fn with_region(scene: fn(Region)) { with_server(() => scene(set_up_region())) }

// A board with one station in each area, and a minimum of 1 in the valley, the ridge and the lake.
// Each of `places` has a district, an area, a station and its number of engines.
pub fn with_board(places: [(Text, Text, Text, Int)], roads: [(Text, Int)], scene: fn(Region)) {
  with_server(() => {
    officer = signed_in("admin")
    var chiefs = Map<Text, TestClient>()
    for (district, area, station, count) in places {
      _ = officer.put("/areas/{area}", object("'district':'{district}','minimum_cover':0"))
      _ = officer.post("/stations", object("'name':'{station}','area':'{area}'"))
      chiefs[station] = staff_station(officer, station, count)
    }

    for (ends, minutes) in roads {
      expect officer.put("/roads/{ends}", object("'minutes':{minutes}")).status() == 200
    }

    region = Region { officer, commander: enroll(officer, "cora", "'commander'"), chiefs }
    for area in ["valley", "ridge", "lake"] { region.set_minimum(area, 1) }
    scene(region)
  })
}

// A board on which a fire at pine has little help to choose from. The dunes have no minimum.
//
//   north: valley (pine-1) -20- ridge (crag-1, crag-2) -40- east: lake (bay-1, bay-2)
//     -90- coast: dunes (surf-1)
pub fn with_lean_region(scene: fn(Region)) {
  with_board(
    [
      ("north", "valley", "pine", 1),
      ("north", "ridge", "crag", 2),
      ("east", "lake", "bay", 2),
      ("coast", "dunes", "surf", 1),
    ],
    [("pine/crag", 20), ("crag/bay", 40), ("bay/surf", 90)],
    scene,
  )
}

// Requests aren't delayed on this board, so a test can tell the time exactly.
//
//   north: valley (pine-1, pine-2) -20- ridge (crag-1 to crag-3) -40- east: lake (bay-1, bay-2)
pub fn with_three_stations(scene: fn(Region)) {
  sim.set_max_delay(0ms)
  with_board(
    [("north", "valley", "pine", 2), ("north", "ridge", "crag", 3), ("east", "lake", "bay", 2)],
    [("pine/crag", 20), ("crag/bay", 40)],
    scene,
  )
}

// Posts a request, and returns its id.
pub fn ask(commander: TestClient, near: Str, engines: Int, more: Str = "") -> Text {
  commander.post(
    "/requests",
    object("'incident':'Elk Fire','near':'{near}','engines':{engines}{more}"),
  ).text_at("id")
}

pub fn Region.need(self, id: Str) -> Reply { @officer.get("/requests/{id}") }

pub fn moment_at(reply: Reply, path: Str) -> Moment {
  time.parse(reply.text_at(path)) else panic("the field is a time")
}

// Has a station's chief claim these engines for a request.
pub fn Region.send(self, station: Str, id: Str, engines: [Text]) -> Reply {
  @chief(station).post("/requests/{id}/claims", object("'engines':{json.encode(engines)}"))
}

pub fn Region.set_minimum(self, area: Str, minimum: Int) {
  district = @officer.get("/areas/{area}").text_at("district")
  expect @officer.put("/areas/{area}", object("'district':'{district}','minimum_cover':{minimum}"))
      .status()
    == 200
}

pub fn approve(client: TestClient, claim_id: Str, cover_left: Int) -> Reply {
  client.post(
    "/claims/{claim_id}/override",
    object("'reason':'homes at risk','cover_left':{cover_left}"),
  )
}

pub data Incident { id: Text, commander: TestClient }

// Posts a fire that has a commander of its own.
pub fn Region.post_fire(self, name: Str, near: Str, engines: Int, more: Str = "") -> Incident {
  commander = enroll(@officer, "commander-{name}", "'commander'")
  Incident { id: ask(commander, near, engines, more), commander }
}

pub fn change_priority(client: TestClient, id: Str, priority: Str) -> Reply {
  client.put("/requests/{id}/priority", object("'priority':'{priority}'"))
}

pub fn resize(client: TestClient, id: Str, engines: Int) -> Reply {
  client.put("/requests/{id}/engines", object("'engines':{engines}"))
}

pub fn divert(client: TestClient, engine: Str, id: Str, from: Str? = none) -> Reply {
  start = if from is some(station) { ",'from':'{station}'" } else { "" }
  client.post("/engines/{engine}/divert", object("'request':'{id}','reason':'a school'{start}"))
}

// Tells the time from noon, when the day's first engine sets out.
pub data Watch { noon: Moment }

// The hours go on past 24. The reply that gave `noon` dropped its fraction of a millisecond.
pub fn Watch.wait_until(self, hour: Int, minute: Int) {
  wait(@noon + 1ms + 1h * (hour - 12) + 1m * minute - Clock.now(), jumps: 2)
}

pub fn Watch.time_at(self, reply: Reply, path: Str) -> Text {
  minutes = (moment_at(reply, path) - @noon) / 1m + 12 * 60
  "{minutes / 60}:{(minutes % 60).zero_pad(2)}"
}

// A request's ring, and when it next widens.
pub fn reach_of(need: Reply, watch: Watch) -> Text {
  "{need.text_at("open_to")} until {watch.time_at(need, "widens_at")}"
}

// The lean region at 12:20, when crag-1 has just reached a wildland fire near pine.
pub fn with_crag_1_at_a_fire(scene: fn(Region, Watch, Incident)) {
  sim.set_max_delay(0ms)
  with_lean_region(region => {
    fire = region.post_fire("a", "pine", 1)
    watch = Watch { noon: moment_at(region.send("crag", fire.id, ["crag-1"]), "made_at") }
    watch.wait_until(12, 20)
    expect arrive_at_fire(region.chief("crag"), "crag-1", fire.id).status() == 200
    scene(region, watch, fire)
  })
}
