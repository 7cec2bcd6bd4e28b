// Rings follow the map, so a change to it could take a need away from stations that it has reached.
// Such a need is opened to everywhere instead.
import ./needs { Need }
import ./places { Name }
import ./reach { Distances }
import ./state { State }

// Two districts stop being neighbors when the last road between them closes.
pub fn after_closing_road(edit state: State, ends: (Text, Text)) {
  if Distances(state, ends.0).to(ends.1).ring is not :everywhere { return }
  parted = [district_of(state, ends.0), district_of(state, ends.1)]
  open_to_everywhere(edit state, needs_where(state, need => {
    need.ring is :neighbors and parted.has(district_of(state, need.station))
  }))
}

// A need could lose the area's stations, or a district that only the area's roads lead to.
pub fn before_moving_area(edit state: State, area: Str) {
  [station, ..] = state.stations.all_with_key(it => it.area, area).keys() else return
  distances = Distances(state, station)
  open_to_everywhere(edit state, needs_where(state, need => {
    need.ring is not :area and need.has_reached(distances.to(need.station))
  }))
}

fn district_of(state: State, station: Str) -> Name {
  places.area_named(state, places.area_of(state, station)).district
}

// This looks only at the needs that are still widening.
fn needs_where(state: State, is_chosen: fn(Need) -> Bool) -> List<Text> {
  state.needs
    .all_by(it => it.widens.index)
    .to_list()
    .filter_map(((id, need)) => if is_chosen(need) { some(id) } else { none })
}

fn open_to_everywhere(edit state: State, ids: [Text]) {
  claim state.needs.has_same_origin((old state).needs)
  claim every id: Text {
    identical(state.needs.row(id), (old state).needs.row(id))
      or ((old state).needs.row(id) is some(was)
        and identical(state.needs.row(id), some(Need { ..was, ring: :everywhere })))
  }

  for id in ids {
    state.needs.put(id, Need { ..needs.stored(state, id), ring: :everywhere })
  }
}
