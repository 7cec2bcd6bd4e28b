// What crews report about their engines.
import error
import server/saved_state { Tx }
import ./claims
import ./engines { Arrival, Engine }
import ./places
import ./rest
import ./state { State }

// A report names the place, so that one that's late or repeated can't be taken for the end of a
// later trip.
pub fn arrive_at_station(edit state: State, tx: Tx, name: Str, station: Str) {
  var engine = error.found(state.engines.get(name))
  area = places.known_station(state, station).area
  if not is_expected_at(engine, station) { fail not_expected() }

  if engine.left_for_fire is some(left_at) {
    engine.rests_until = tx.now + rest.owed_after(tx.now - left_at)
    engine.left_for_fire = none
  }

  engine.status = :at_station(Arrival { station, area, reported_by: tx.user_id, at: tx.now })
  state.engines.put(name, engine)
}

fn is_expected_at(engine: Engine, station: Str) -> Bool {
  match engine.status {
    :returning | :out_of_service => station == engine.home
    :at_station(_) | :dispatched(_) | :at_fire(_) => false
  }
}

pub fn arrive_at_fire(edit state: State, name: Str, need_id: Str) {
  var engine = error.found(state.engines.get(name))
  :dispatched(dispatch) = engine.status else fail not_expected()
  if dispatch.need != need_id { fail not_expected() }

  engine.status = :at_fire(dispatch)
  state.engines.put(name, engine)
}

// The engine can't get through. Once it's at a fire, it leaves only when it's released.
pub fn turn_back(edit state: State, tx: Tx, name: Str) {
  var engine = error.found(state.engines.get(name))
  :dispatched(dispatch) = engine.status
    else fail error.conflict("The engine isn't on its way to a job.", code: "not_dispatched")

  claims.drop_engine(edit state, tx, name, dispatch)
  engine.status = :returning
  state.engines.put(name, engine)
}

fn not_expected() -> error.Error {
  error.conflict("The engine isn't on its way there.", code: "not_expected")
}

// A breakdown is a fact and not a choice, so it needs no override. The engine is back in service
// when it reports arriving at home.
pub fn take_out_of_service(edit state: State, tx: Tx, name: Str) {
  var engine = error.found(state.engines.get(name))
  if engine.dispatch() is some(dispatch) { claims.drop_engine(edit state, tx, name, dispatch) }
  engine.status = :out_of_service
  state.engines.put(name, engine)
}
