// This module holds nothing else, so `Arrival.new` is the only way to make an arrival, and a claim
// in main.stet says who may call it.
import server/store

// A report that an engine has reached a station. Nothing else makes an engine count as cover.
pub type Arrival {
  pub readonly station: Text,
  pub readonly area: Text,
  pub readonly reported_by: Text,
  pub readonly at: Moment,
}

pub Arrival is store.Row

pub fn Arrival.new(station: Str, area: Str, reported_by: Str, at: Moment) -> Arrival {
  Arrival { station, area, reported_by, at }
}
