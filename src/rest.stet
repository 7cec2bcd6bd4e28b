// Crew rest.
import error
import ./state { State }

pub const longest_shift = 16h
pub const longest_rest = 8h

// An hour of rest for every two away at a fire, up to a night's sleep.
pub fn owed_after(time_away: Duration) -> Duration {
  claim 0s <= result <= longest_rest
  claim if time_away >= 16h { result == 8h }
  claim if 0s <= time_away <= 16h { result == time_away / 2 }

  // The time away is negative if the machine's clock was set back.
  min(max(time_away, 0s) / 2, longest_rest)
}

expect owed_after(3h) == 90m and owed_after(72h) == 8h and owed_after(-1h) == 0s

pub type RestMinutes = Int where 0 <= it <= 10_080

// A chief stands a crew down after work that the board didn't see, or with 0 says that a fresh
// crew has taken over.
pub fn set(edit state: State, now: Moment, name: Str, minutes: RestMinutes) {
  var engine = error.found(state.engines.get(name))
  if engine.status is not :at_station(_) {
    fail error.conflict("The engine isn't at a station.", code: "not_at_station")
  }

  engine.rests_until = if minutes == 0 { none } else { now + 1m * minutes }
  state.engines.put(name, engine)
}
