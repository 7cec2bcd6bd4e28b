// For the tests that break a rule on purpose. The program itself can't do this.
pub fn forged_arrival(station: Str, area: Str, reported_by: Str, at: Moment) -> Arrival {
  Arrival { station, area, reported_by, at }
}
