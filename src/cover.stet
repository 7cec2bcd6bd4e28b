// How well each area is covered.
import ./engines { Engine }
import ./places
import ./state { State }

// The number of engines that stand at the area's stations, by their own reports.
pub fn in_area(state: State, area: Str) -> Int { state.engines.count_by(it => it.covers, area) }

pub fn engines_at(state: State, station: Str) -> List<(Text, Engine)> {
  state.engines.all_with_key(it => it.stands_at, station).to_list()
}

pub fn minimum(state: State, area: Str) -> Int { places.area_named(state, area).minimum_cover }

pub fn spare(state: State, area: Str) -> Int { max(in_area(state, area) - minimum(state, area), 0) }

pub fn shortfall(state: State, area: Str) -> Int {
  max(minimum(state, area) - in_area(state, area), 0)
}

// The engines that are driving to the area on cover jobs. They aren't cover yet.
pub fn heading_for(state: State, area: Str) -> Int {
  state.engines.count_by(it => it.heads_for_area, area)
}

// How many more engines the area needs. One that has taken its cover job is counted on. One that's
// merely on its way home isn't, since it may be hours away.
pub fn lacking(state: State, area: Str) -> Int {
  max(shortfall(state, area) - heading_for(state, area), 0)
}

// Whether the area would still have its minimum if that many engines left.
pub fn can_spare(state: State, area: Str, engines: Size) -> Bool {
  in_area(state, area) - engines >= minimum(state, area)
}
