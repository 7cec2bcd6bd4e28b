// How well each area is covered.
import ./state { State }

// The number of engines that stand at the area's stations, by their own reports.
pub fn in_area(state: State, area: Str) -> Int { state.engines.count_by(it => it.covers, area) }

pub fn at_station(state: State, station: Str) -> Int {
  state.engines.count_by(it => it.stands_at, station)
}
