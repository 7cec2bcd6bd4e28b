// The suggested order for releasing crews. It's only advice, and changes nothing.
import json { Json }
import ./cover
import ./engines { Engine }
import ./needs { Need }
import ./places
import ./rest { longest_shift }
import ./state { State }

// The reasons, with the most pressing first.
pub type Reason = shift_over | fire_closed | cover_not_needed | home_is_thin | longest_away
pub Reason is Json

// `since` is when the engine left for its first fire, or began to stand in. `fire_rank` is
// its fire's rank, or 0 under the first three reasons, where urgency doesn't count.
pub data Suggestion {
  name: Text,
  engine: Engine,
  since: Moment,
  reason: Reason,
  fire_rank: Int = 0,
}

// Lists each engine that's assigned to a fire, and as many of those that stand in as their areas
// can spare. Of those with the same reason, the ones working on less urgent fires come first, and
// then the longest away.
pub fn suggest(state: State, now: Moment) -> List<Suggestion> {
  var suggestions = candidates(state, now)
  suggestions.sort_by(
    suggestion => (Int(suggestion.reason), -suggestion.fire_rank, suggestion.since)
  )

  // Only as many engines are moved up as their home area lacks, counting those ahead of them.
  var lacking = lacking_by_area(state)
  for edit suggestion in suggestions {
    edit gap = lacking.get_or_insert(places.area_of(state, suggestion.engine.home), 0)
    if gap > 0 and suggestion.reason is :longest_away { suggestion.reason = :home_is_thin }
    gap -= 1
  }

  suggestions.sorted_by(suggestion => Int(suggestion.reason))
}

fn candidates(state: State, now: Moment) -> List<Suggestion> {
  var found = List<Suggestion>(), standing_in = Map<Text, List<Suggestion>>()
  for (name, engine) in state.engines.all().to_list() {
    if engine.dispatch() is some(dispatch) and dispatch.destination is :fire {
      since = engine.away_since(dispatch.left_at)
      fire = needs.stored(state, dispatch.need)
      reason = reason_to_leave(fire, now - since)
      fire_rank = if reason is :longest_away { fire.rank() } else { 0 }
      found.push(Suggestion { name, engine, since, reason, fire_rank })
    } else if engine.is_standing_in() and engine.status is :at_station(arrival) {
      standing_in.get_or_insert(arrival.area, [])
        .push(Suggestion { name, engine, since: arrival.at, reason: :cover_not_needed })
    }
  }

  for area, guests in standing_in {
    found.extend(guests.sorted_by(guest => guest.since).first_items(cover.spare(state, area)))
  }

  found
}

fn reason_to_leave(fire: Need, time_away: Duration) -> Reason {
  if time_away >= longest_shift { return :shift_over }
  if fire.is_closed { :fire_closed } else { :longest_away }
}

// What each area will still lack once the engines that are driving to it have arrived.
fn lacking_by_area(state: State) -> Map<Text, Int> {
  var lacking = Map<Text, Int>()
  for area in state.areas.all().keys() {
    lacking[area] = cover.shortfall(state, area) - cover.heading_for(state, area)
  }

  for engine in state.engines.all().values() {
    if engine.status is :returning {
      lacking.get_or_insert(places.area_of(state, engine.home), 0) -= 1
    }
  }

  lacking
}
