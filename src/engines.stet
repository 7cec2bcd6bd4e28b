// Engines, and where each one is.
import error
import server/store
import ./arrivals { Arrival }
import ./places { Name }
import ./state { State }

pub data Post { station: Text, area: Text }
pub type Destination = fire | cover(Post)

// An engine's trip to meet a need.
pub data Dispatch {
  claim_id: Text,
  need: Text,
  destination: Destination,
  left_at: Moment,
  travel_minutes: Int,
}

pub fn Dispatch.expected_at(self) -> Moment { @left_at + 1m * @travel_minutes }

// An engine that's still on its way is overdue once it's later than this.
const overdue_after = 10m

pub type Status =
  | at_station(Arrival)
  | dispatched(Dispatch)
  | at_fire(Dispatch)
  | returning
  | out_of_service

// `left_for_fire` is when the engine set out for its first fire. It's kept until the engine is at a
// station again, when it decides the crew's rest.
pub data Engine {
  home: Name,
  status: Status,
  left_for_fire: Moment? = none,
  rests_until: Moment? = none,
}

pub fn Engine.is_resting(self, now: Moment) -> Bool { @rests_until is some(end) and now < end }

// The area in which the engine counts as cover, if any.
pub fn Engine.covered_area(self) -> Text? {
  claim (result is not none) == (@status is :at_station(_))

  if @status is :at_station(arrival) { arrival.area } else { none }
}

// The station that the engine is driving to on a cover job.
pub fn Engine.heading_for(self) -> Post? {
  if @status is :dispatched(dispatch) and dispatch.destination is :cover(post) {
    post
  } else {
    none
  }
}

// The area that would need another engine if it lost this one.
pub fn Engine.relied_on_by(self) -> Text? { @covered_area() else @heading_for()?.area }

// Whether the engine is covering a station that isn't its own.
pub fn Engine.is_standing_in(self) -> Bool {
  @status is :at_station(arrival) and arrival.station != @home
}

// The job that the engine is driving to or working on.
pub fn Engine.dispatch(self) -> Dispatch? {
  claim (result is not none) == (@status is (:dispatched(_) | :at_fire(_)))

  match @status {
    :dispatched(dispatch) | :at_fire(dispatch) => dispatch
    :at_station(_) | :returning | :out_of_service => none
  }
}

// When the crew's time away began, or would if it left for a fire now.
pub fn Engine.away_since(self, now: Moment) -> Moment { @left_for_fire else now }

pub fn Engine.setting_out(self, dispatch: Dispatch) -> Engine {
  left_for_fire = if dispatch.destination is :fire {
    some(@away_since(dispatch.left_at))
  } else {
    @left_for_fire
  }

  Engine { ..self, status: :dispatched(dispatch), left_for_fire }
}

pub data EngineIndexes {
  covers: store.Index<Text>,
  stands_at: store.Index<Text>,
  heads_for_area: store.Index<Text>,
  heads_for_station: store.Index<Text>,
  home: store.Index<Text>,
  overdue_from: store.Index<Moment>,
}

pub EngineIndexes is store.Indexes<Text, Engine> {
  fn add_keys(edit self, _name: Text, engine: Engine) {
    // An area's cover is the count of this key, in the routes and in the rules alike.
    claim every area: Text {
      @covers.has(area)
        == ((old @covers).has(area)
          or (engine.status is :at_station(report) and report.area == area))
    }

    // The rule on cover jobs counts this key.
    claim every area: Text {
      @heads_for_area.has(area)
        == ((old @heads_for_area).has(area)
          or (engine.status is :dispatched(Dispatch { destination: :cover(post), .. })
            and post.area == area))
    }

    if engine.status is :at_station(arrival) {
      @covers.add(arrival.area)
      @stands_at.add(arrival.station)
    }

    if engine.heading_for() is some(post) {
      @heads_for_area.add(post.area)
      @heads_for_station.add(post.station)
    }

    if engine.status is :dispatched(dispatch) {
      @overdue_from.add(dispatch.expected_at() + overdue_after)
    }

    @home.add(engine.home)
  }
}

pub const max_engines = 5_000

// A new engine is on its way home, like any other that hasn't reported arriving.
pub fn register(edit state: State, name: Name, home: Name) {
  _ = places.known_station(state, home)
  if state.engines.has(name) { fail error.conflict("That name is in use.", code: "taken") }
  if state.engines.size() >= max_engines {
    fail error.conflict("The board has too many engines.", code: "too_many")
  }

  state.engines.insert(name, Engine { home, status: :returning })
}

// Checks an engine that a request's body names.
pub fn known_engine(state: State, name: Str) -> Engine {
  state.engines.get(name)
    else fail error.bad_request("There's no such engine.", code: "unknown_engine")
}

// Looks up an engine that a stored row names.
pub fn stored(state: State, name: Str) -> Engine {
  state.engines.get(name) else panic("engines are never removed")
}
