// Whether one engine may be sent to meet a need.
import error
import json { Json }
import ./engines { Engine }
import ./needs { Need }
import ./reach { Distance }

// Only a diversion meets `not_more_urgent` or `shift_over`.
pub type Obstacle =
  | not_at_station
  | same_area
  | not_more_urgent
  | resting
  | no_route
  | too_far
  | shift_over

pub Obstacle is Json

// What keeps the engine from setting out from `station`, which is `distance` from the need. No
// override lifts any of these.
pub fn obstacle(
  engine: Engine,
  station: Str,
  need: Need,
  distance: Distance,
  now: Moment,
) -> Obstacle? {
  :at_station(arrival) = engine.status else return :not_at_station
  if arrival.station != station { return :not_at_station }
  if need.purpose is :cover and arrival.area == need.area { return :same_area }
  if engine.is_resting(now) { return :resting }
  on_the_road(need, distance)
}

// What keeps any engine from that far away from getting there in time.
pub fn on_the_road(need: Need, distance: Distance) -> Obstacle? {
  minutes = distance.minutes else return :no_route
  if need.max_travel_minutes is some(limit) and minutes > limit { return :too_far }
  none
}

pub fn Obstacle.refusal(self) -> error.Error {
  match self {
    :not_at_station => error.conflict("An engine isn't at your station.", code: "not_at_station")
    :same_area => error.conflict("A move within the area adds no cover.", code: "same_area")
    :not_more_urgent =>
      error.conflict("The engine's present job is at least as urgent.", code: "not_more_urgent")
    :resting => error.conflict("A crew is still resting.", code: "resting")
    :no_route => error.conflict("No open road leads there.", code: "no_route")
    :too_far => error.conflict("The drive is longer than the request allows.", code: "too_far")
    :shift_over => error.conflict("The crew's shift would be over on arriving.", code: "shift_over")
  }
}
