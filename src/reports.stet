// What crews report about their engines.
import error
import server/saved_state { Tx }
import ./arrivals { Arrival }
import ./cover_jobs
import ./dispatching
import ./effects
import ./engines { Engine, Status }
import ./places
import ./rest
import ./state { State }

// A report names the place, so that one that's late or repeated can't be taken for the end of a
// later trip to somewhere else.
pub fn arrive_at_station(edit state: State, edit tx: Tx, name: Str, station: Str) {
  claim if succeeds {
    state.engines.row(name)?.status is some(:at_station(arrival)) and arrival.station == station
  }

  claim every other: Text {
    other == name or identical(state.engines.row(other), (old state).engines.row(other))
  }

  var engine = error.found(state.engines.get(name))
  area = places.known_station(state, station).area
  if not is_expected_at(engine, station) { fail not_expected() }

  if engine.left_for_fire is some(left_at) {
    // An earlier rest can end later, if the machine's clock has been set back.
    end = tx.now + rest.owed_after(tx.now - left_at)
    engine.rests_until = max(end, engine.rests_until else end)
    engine.left_for_fire = none
  }

  engine.status = :at_station(Arrival(station, area, tx.user_id, tx.now))
  state.engines.put(name, engine)
  cover_jobs.review(edit state, edit tx, area)
}

fn is_expected_at(engine: Engine, station: Str) -> Bool {
  match engine.status {
    :returning | :out_of_service => station == engine.home
    :dispatched(dispatch) => dispatch.destination is :cover(post) and post.station == station
    :at_station(_) | :at_fire(_) => false
  }
}

pub fn arrive_at_fire(edit state: State, name: Str, need_id: Str) {
  var engine = error.found(state.engines.get(name))
  :dispatched(dispatch) = engine.status else fail not_expected()
  if dispatch.need != need_id or dispatch.destination is not :fire { fail not_expected() }

  engine.status = :at_fire(dispatch)
  state.engines.put(name, engine)
}

fn not_expected() -> error.Error {
  error.conflict("The engine isn't on its way there.", code: "not_expected")
}

// The engine can't get through, or a duty officer has given up on it. Once it's at a fire, it
// leaves only when it's released.
pub fn turn_back(edit state: State, edit tx: Tx, name: Str) {
  if error.found(state.engines.get(name)).status is not :dispatched(_) {
    fail error.conflict("The engine isn't on its way to a job.", code: "not_dispatched")
  }

  drop_out(edit state, edit tx, name, :returning)
}

// A breakdown is a fact and not a choice, so it needs no override. The engine is back in service
// when it reports arriving at home.
pub fn take_out_of_service(edit state: State, edit tx: Tx, name: Str) {
  drop_out(edit state, edit tx, name, :out_of_service)
}

// Takes the engine off whatever it was doing, and asks for another in its place.
fn drop_out(edit state: State, edit tx: Tx, name: Str, status: Status) {
  claim if succeeds { effects.places_add_up(old state, state) }

  engine = error.found(state.engines.get(name))
  state.engines.put(name, Engine { ..engine, status })
  if engine.dispatch() is some(dispatch) { dispatching.drop_engine(edit state, tx, name, dispatch) }
  cover_jobs.review_without(edit state, edit tx, engine)
}
