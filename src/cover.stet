// How well each area is covered.
import ./places
import ./state { State }

// The number of engines that stand at the area's stations, by their own reports.
pub fn in_area(state: State, area: Str) -> Int { state.engines.count_by(it => it.covers, area) }

pub fn at_station(state: State, station: Str) -> Int {
  state.engines.count_by(it => it.stands_at, station)
}

pub fn minimum(state: State, area: Str) -> Int { places.area_named(state, area).minimum_cover }

// Whether the area would still have its minimum if that many engines left.
pub fn can_spare(state: State, area: Str, engines: Size) -> Bool {
  in_area(state, area) - engines >= minimum(state, area)
}
