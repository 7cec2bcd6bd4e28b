// The stored data, and the rules that every change to it has to follow.
import server/saved_state { Tx }
import server/store
import ./access
import ./claims { Claim, ClaimIndexes }
import ./engines { Engine, EngineIndexes }
import ./needs { Need, NeedIndexes }
import ./overrides { Override, OverrideIndexes }
import ./people { Person, administrator_rank }
import ./places { Area, Name, Station, StationIndexes }
import ./roads { RoadMinutes }

pub type State {
  pub people: store.Table<Text, Person> = store.Table(),  // by member id
  pub areas: store.Table<Text, Area> = store.Table(),
  pub stations: store.Table<Text, Station, store.InMemory, StationIndexes> = store.Table(),
  pub roads: store.Table<(Text, Text), RoadMinutes> = store.Table(),  // by their two stations
  pub engines: store.Table<Text, Engine, store.InMemory, EngineIndexes> = store.Table(),
  pub needs: store.Table<Text, Need, store.InMemory, NeedIndexes> = store.Table(),
  pub claims: store.Table<Text, Claim, store.InMemory, ClaimIndexes> = store.Table(),

  // By area and id.
  pub overrides: store.Table<(Text, Text), Override, store.InMemory, OverrideIndexes> =
    store.Table(),
}

pub State is store.Tables

pub const database = saved_state.Database<State>.new()

pub State is saved_state.Stored {
  keeps_members = true

  fn rules(before: State, after: State, edit tx: Tx) {
    // A new table won't compile until it's listed here.
    State { people, areas, stations, roads: _, engines, needs, claims, overrides } = after

    is_administrator = tx.role >= administrator_rank
    tx.guard_rule(
      "only the administrator gives out roles",
      people.all_changes(before.people, (_, _, _) => is_administrator),
    )

    is_officer = access.is_officer(before, tx.user_id)
    tx.guard_rule(
      "only a duty officer sets an area's minimum cover",
      areas.all_changes(before.areas, (_, _, area) => is_officer and area is not none),
    )

    tx.guard_rule("a station stays in its area", stations.all_old_rows(before.stations, _ => false))

    cover_is_reported = engines.all_changes(before.engines, (name, old_engine, new_engine) => {
      some(:at_station(arrival)) = new_engine?.status else return true
      old_engine?.status == new_engine?.status
        or (access.speaks_for(before, tx.user_id, name)
          and arrival.reported_by == tx.user_id
          and stations.get(arrival.station)?.area == some(arrival.area))
    })

    kept_cover_is_reported =
      tx.keeps_rule("an engine is cover only where it has reported arriving", cover_is_reported)
    proved require kept_cover_is_reported

    // Need's own `where` keeps `filled` within what was asked for.
    claims_add_up = claims.totals_match(
      before.claims,
      key: offer => offer.need,
      amount: offer => if offer.outcome is :accepted { offer.engines.size } else { 0 },
      totals: needs,
      totals_before: before.needs,
      total: need => need.filled,
    )

    kept_claims_add_up =
      tx.keeps_rule("accepted claims never add up to more than the request", claims_add_up)
    proved require kept_claims_add_up

    // An engine that set out with no claim to count it would get past the rule above.
    sent_by_claim = engines.all_changes(before.engines, (name, old_engine, new_engine) => {
      dispatch = new_engine?.dispatch() else return true
      if old_engine?.dispatch() == some(dispatch) { return true }
      offer = claims.get(dispatch.claim_id) else return false
      offer.outcome is :accepted
        and before.claims.get(dispatch.claim_id)?.outcome is not some(:accepted)
        and offer.need == dispatch.need
        and offer.engines.any(listed => listed == name)
    })

    kept_sent_by_claim =
      tx.keeps_rule("an engine sets out only as its claim is accepted", sent_by_claim)
    proved require kept_sent_by_claim

    // This looks at the engines and not at the claims, so it covers every way of sending one.
    minimum_is_kept = engines.all_changes(before.engines, (_, old_engine, new_engine) => {
      area = old_engine?.covered_area() else return true
      new_engine?.covered_area() == some(area)
        or new_engine?.status is some(:out_of_service)
        or (areas.get(area) is some(left)
          and engines.count_by(it => it.covers, area) >= left.minimum_cover)
        or overrides.count_under(area) > before.overrides.count_under(area)
    })

    kept_minimum_is_kept =
      tx.keeps_rule("an area is left below its minimum only by an override", minimum_is_kept)
    proved require kept_minimum_is_kept

    overrides_are_signed = overrides.all_changes(before.overrides, (_, old_record, new_record) => {
      old_record is none
        and is_officer
        and new_record?.officer == before.people.get(tx.user_id)?.name
    })

    kept_overrides_are_signed = tx.keeps_rule(
      "an override is signed by a duty officer, and never altered",
      overrides_are_signed,
    )
    proved require kept_overrides_are_signed

    // Setting out is the only way to get a job, so an engine that's away can't be given a second.
    sent_from_a_station = engines.all_changes(before.engines, (_, old_engine, new_engine) => {
      dispatch = new_engine?.dispatch() else return true
      old_engine?.dispatch() == some(dispatch) or old_engine?.status is some(:at_station(_))
    })

    kept_sent_from_a_station =
      tx.keeps_rule("no engine is promised to two places at once", sent_from_a_station)
    proved require kept_sent_from_a_station

    fit_to_go = engines.all_changes(before.engines, (_, old_engine, new_engine) => {
      dispatch = new_engine?.dispatch() else return true
      engine = old_engine else return false
      if engine.dispatch() == some(dispatch) { return true }
      need = needs.get(dispatch.need) else return false
      (engine.rests_until else tx.now) <= tx.now
        and dispatch.travel_minutes <= (need.max_travel_minutes else dispatch.travel_minutes)
    })

    kept_fit_to_go =
      tx.keeps_rule("an engine sets out rested, and within the request's travel time", fit_to_go)
    proved require kept_fit_to_go

    gaps_have_jobs = areas.all_changes(before.areas, (area, _, _) => after.has_enough_jobs(area))
      and stations.all_new_values(
        before.stations,
        station => station.area,
        area => after.has_enough_jobs(area),
      )
      and needs.all_old_rows(before.needs, need => after.has_enough_jobs(need.area))
      and engines.all_old_rows(before.engines, engine => {
        after.has_enough_jobs(engine.relied_on_by() else return true)
      })

    tx.guard_rule("an area has a cover job for each engine that it lacks", gaps_have_jobs)
  }
}

fn State.has_enough_jobs(self, area: Str) -> Bool {
  if @stations.count_by(it => it.area, area) == 0 { return true }
  planned = @engines.count_by(it => it.covers, area)
    + @engines.count_by(it => it.heads_for_area, area)
    + @needs.count_by(it => it.cover_area, area)
  @areas.get(area) is some(found) and planned >= found.minimum_cover
}
