// The suggested order for releasing crews. It's only advice, and changes nothing.
import json { Json }
import ./cover
import ./engines { Engine }
import ./needs
import ./places { Name }
import ./rest { longest_shift }
import ./state { State }

// The reasons, with the most pressing first.
pub type Reason = shift_over | fire_closed | cover_not_needed | home_is_thin | longest_away
pub Reason is Json

// `since` is when the engine left for its first fire, or began to stand in.
pub data Suggestion { name: Text, engine: Engine, since: Moment, reason: Reason }

// Lists each engine that's assigned to a fire, and as many of those that stand in as their areas
// can spare. They go by reason, and urgency counts only within the last two.
pub fn suggest(state: State, now: Moment) -> List<Suggestion> {
  Candidates { tired, at_closed_fires, guests, working } = candidates(state, now)
  var order = longest_away_first(tired)
  order.append(longest_away_first(at_closed_fires))
  order.append(longest_away_first(spare_guests(state, guests)))

  // Only as many working engines are moved up as their home area wants, after those ahead of them.
  var wanted = wanted_home(state), others = List<Suggestion>()
  for suggestion in order { wanted[home_area(state, suggestion.engine)] -= 1 }
  for suggestion in take least_urgent_first(working) {
    edit still_wanted = wanted[home_area(state, suggestion.engine)]
    if still_wanted > 0 {
      still_wanted -= 1
      order.push(Suggestion { ..suggestion, reason: :home_is_thin })
    } else {
      others.push(suggestion)
    }
  }

  order.append(others)
  order
}

// Each list is in order of name, and ties stay that way, since sorting keeps equal items in order.
data Candidates {
  tired: List<Suggestion> = [],
  at_closed_fires: List<Suggestion> = [],
  guests: Map<Text, List<Suggestion>> = Map(),  // by the area that they stand in for
  working: List<Working> = [],
}

// An engine whose fire is still going. A lower rank is more urgent.
data Working { suggestion: Suggestion, fire_rank: Int }

fn candidates(state: State, now: Moment) -> Candidates {
  var found = Candidates {}
  for (name, engine) in state.engines.all().to_list() {
    if engine.dispatch() is some(dispatch) and dispatch.destination is :fire {
      since = engine.away_since(dispatch.left_at)
      fire = needs.stored(state, dispatch.need)
      if now - since >= longest_shift {
        found.tired.push(Suggestion { name, engine, since, reason: :shift_over })
      } else if fire.is_closed {
        found.at_closed_fires.push(Suggestion { name, engine, since, reason: :fire_closed })
      } else {
        suggestion = Suggestion { name, engine, since, reason: :longest_away }
        found.working.push(Working { suggestion, fire_rank: fire.rank() })
      }
    } else if engine.is_standing_in() and engine.status is :at_station(arrival) {
      found.guests.get_or_insert(arrival.area, [])
        .push(Suggestion { name, engine, since: arrival.at, reason: :cover_not_needed })
    }
  }

  found
}

// As many as each area can spare. They're listed area by area, so guests of different areas that
// arrived at the same moment go by the first name among each area's guests.
fn spare_guests(state: State, take guests: Map<Text, List<Suggestion>>) -> List<Suggestion> {
  var spare = List<Suggestion>()
  for area, in_area in take guests {
    spare.extend(longest_away_first(in_area).first_items(cover.spare(state, area)))
  }

  spare
}

fn longest_away_first(take suggestions: List<Suggestion>) -> List<Suggestion> {
  suggestions.sort_by(suggestion => suggestion.since)
  suggestions
}

// Of those whose fires are as urgent as each other, the longest away is first.
fn least_urgent_first(take working: List<Working>) -> List<Suggestion> {
  working.sort_by(it => (-it.fire_rank, it.suggestion.since))
  var suggestions = List<Suggestion>()
  for it in take working { suggestions.push(it.suggestion) }
  suggestions
}

// How many of its own engines each area wants sent home, if it's above 0. Unlike the area's cover
// jobs, this counts on the engines that are already driving home.
fn wanted_home(state: State) -> Map<Text, Int> {
  var wanted = Map<Text, Int>()
  for area in state.areas.all().keys() { wanted[area] = cover.lacking(state, area) }
  for engine in state.engines.all().values() {
    if engine.status is :returning { wanted[home_area(state, engine)] -= 1 }
  }

  wanted
}

fn home_area(state: State, engine: Engine) -> Name { places.area_of(state, engine.home) }
