// Which stations other areas' engines could drive to, when closed roads have cut the map in pieces.
import ./cover
import ./road_map { RoadMap }
import ./state { State }
import ./places

// Stations that open roads join. `areas` are those that have an engine standing there.
data Piece { areas: Set<Text> = Set(), has_spare: Bool = false }

// The best of the engines that could come, from worst to best.
type Prospect = nothing | by_override | spare

fn Piece.prospect(self, area: Str) -> Prospect {
  if @has_spare { return :spare }
  if @areas.any(other => other != area) { :by_override } else { :nothing }
}

// For each area that has a station, those of its stations that have the best prospect of cover.
pub fn best_placed(state: State) -> Map<Text, List<Text>> {
  piece_of = RoadMap(state).pieces()
  var pieces = List.filled(piece_of.size, Piece {})
  for station, number in piece_of {
    if state.engines.count_by(it => it.stands_at, station) == 0 { continue }
    area = places.area_of(state, station)
    pieces[number].areas.add(area)
    if cover.spare(state, area) > 0 { pieces[number].has_spare = true }
  }

  var best = Map<Text, Int>(), stations = Map<Text, List<Text>>()
  for station, number in piece_of {
    area = places.area_of(state, station)
    prospect = Int(pieces[number].prospect(area))
    if prospect > (best.get(area) else -1) {
      best[area] = prospect
      stations[area] = []
    }

    if best.get(area) == some(prospect) { stations.get_or_insert(area, []).push(station) }
  }

  stations
}
