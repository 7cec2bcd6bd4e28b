// The stored data, and the rules that every change to it has to follow. rules/ spells those out.
import server/saved_state { Tx }
import server/store
import ./claims { Claim, ClaimIndexes }
import ./engines { Engine, EngineIndexes }
import ./needs { Need, NeedIndexes }
import ./overrides { Override, OverrideIndexes }
import ./people { Person, PersonIndexes }
import ./places { Area, Name, Station, StationIndexes }
import ./roads { RoadMinutes }
import ./rules/claim_rules
import ./rules/cover_rules
import ./rules/crew_rules
import ./rules/diversion_rules
import ./rules/override_rules
import ./rules/reach_rules
import ./rules/request_rules
import ./rules/role_rules
import ./widening

pub type State {
  // By member id.
  pub people: store.Table<Text, Person, store.InMemory, PersonIndexes> = store.Table(),

  pub areas: store.Table<Text, Area> = store.Table(),
  pub stations: store.Table<Text, Station, store.InMemory, StationIndexes> = store.Table(),
  pub roads: store.Table<(Text, Text), RoadMinutes> = store.Table(),  // by their two stations
  pub engines: store.Table<Text, Engine, store.InMemory, EngineIndexes> = store.Table(),
  pub needs: store.Table<Text, Need, store.InMemory, NeedIndexes> = store.Table(),
  pub claims: store.Table<Text, Claim, store.InMemory, ClaimIndexes> = store.Table(),

  // By area and id.
  pub overrides: store.Table<(Text, Text), Override, store.InMemory, OverrideIndexes> =
    store.Table(),
}

pub State is store.Tables

pub const database = saved_state.Database<State>.new()

pub State is saved_state.Stored {
  keeps_members = true

  fn add_to_change(before: State, edit after: State, edit tx: Tx) {
    widening.after_change(before, edit after, tx.now)
  }

  fn rules(before: State, after: State, edit tx: Tx) {
    // A new table won't compile until it's listed here.
    State {
      people: _,
      areas: _,
      stations: _,
      roads: _,
      engines: _,
      needs: _,
      claims: _,
      overrides: _,
    } = after

    roles_are_given = tx.keeps_rule(
      "only the administrator gives out roles",
      role_rules.roles_are_given(before, after, tx),
    )
    proved require roles_are_given

    stations_stay = tx.keeps_rule(
      "a station stays in its area",
      after.stations.all_old_rows(before.stations, _ => false),
    )
    proved require stations_stay

    officers_keep_the_map = tx.keeps_rule(
      "only a duty officer sets an area's minimum cover, or changes the map",
      role_rules.officers_keep_the_map(before, after, tx),
    )
    proved require officers_keep_the_map

    breakdowns_are_reported = tx.keeps_rule(
      "only its crew or its own chief takes an engine out of service",
      role_rules.breakdowns_are_reported(before, after, tx),
    )
    proved require breakdowns_are_reported

    cover_is_reported = tx.keeps_rule(
      "an engine is cover only where it has reported arriving",
      cover_rules.cover_is_reported(before, after, tx),
    )
    proved require cover_is_reported

    homes_are_fixed = tx.keeps_rule(
      "an engine keeps its home, and is never removed",
      cover_rules.homes_are_fixed(before, after),
    )
    proved require homes_are_fixed

    bound_for_its_request = tx.keeps_rule(
      "an engine is bound for the place that asked for it",
      cover_rules.bound_for_its_request(before, after),
    )
    proved require bound_for_its_request

    claims_add_up = tx.keeps_rule(
      "accepted claims never add up to more than the request",
      claim_rules.claims_add_up(before, after),
    )
    proved require claims_add_up

    terms_are_fixed = tx.keeps_rule(
      "a request's terms never change, and a closed one stays closed",
      request_rules.terms_are_fixed(before, after),
    )
    proved require terms_are_fixed

    commanders_set_priorities = tx.keeps_rule(
      "only its commander or a duty officer changes a fire's priority",
      role_rules.commanders_set_priorities(before, after, tx),
    )
    proved require commanders_set_priorities

    commanders_set_sizes = tx.keeps_rule(
      "only its commander or a duty officer changes how many engines a fire asks for",
      role_rules.commanders_set_sizes(before, after, tx),
    )
    proved require commanders_set_sizes

    jobs_are_for_one =
      tx.keeps_rule("a cover job is for one engine", request_rules.jobs_are_for_one(before, after))
    proved require jobs_are_for_one

    sent_by_claim = tx.keeps_rule(
      "an engine sets out only as its claim is accepted",
      claim_rules.sent_by_claim(before, after),
    )
    proved require sent_by_claim

    minimum_is_kept = tx.keeps_rule(
      "an area is left below its minimum only by an override",
      override_rules.minimum_is_kept(before, after),
    )
    proved require minimum_is_kept

    overrides_are_signed = tx.keeps_rule(
      "an override is signed by a duty officer, and never altered",
      override_rules.overrides_are_signed(before, after, tx),
    )
    proved require overrides_are_signed

    overrides_are_true = tx.keeps_rule(
      "an override names its claim, the engines that left and the cover that was agreed to",
      override_rules.overrides_are_true(before, after),
    )
    proved require overrides_are_true

    has_one_job = tx.keeps_rule(
      "no engine is promised to two places at once",
      claim_rules.has_one_job(before, after),
    )
    proved require has_one_job

    fit_to_go = tx.keeps_rule(
      "an engine sets out rested, and within the request's travel time",
      crew_rules.fit_to_go(before, after, tx.now),
    )
    proved require fit_to_go

    rest_is_given = tx.keeps_rule(
      "a crew that's back from a fire is given its rest",
      crew_rules.rest_is_given(before, after, tx.now),
    )
    proved require rest_is_given

    rest_is_kept = tx.keeps_rule(
      "only its own chief shortens a crew's rest",
      crew_rules.rest_is_kept(before, after, tx),
    )
    proved require rest_is_kept

    keeps_widening = tx.keeps_rule(
      "a request never narrows, and its next ring is never put off",
      request_rules.keeps_widening(before, after, tx.now),
    )
    proved require keeps_widening

    claimed_in_reach = tx.keeps_rule(
      "a chief's claim comes only from a station that an open request has reached",
      reach_rules.claimed_in_reach(before, after),
    )
    proved require claimed_in_reach

    claimed_by_their_station = tx.keeps_rule(
      "engines are claimed by the chief of the station where they stand",
      claim_rules.claimed_by_their_station(before, after, tx),
    )
    proved require claimed_by_their_station

    claims_stand = tx.keeps_rule(
      "a claim is decided once, and gives up only an engine that leaves its job",
      claim_rules.claims_stand(before, after),
    )
    proved require claims_stand

    travel_time_is_true = tx.keeps_rule(
      "an engine's travel time is that of the quickest open route",
      crew_rules.travel_time_is_true(before, after),
    )
    proved require travel_time_is_true

    diversions_are_signed = tx.keeps_rule(
      "a diversion is signed by a duty officer, and says where its engine came from",
      diversion_rules.diversions_are_signed(before, after, tx),
    )
    proved require diversions_are_signed

    diverted_by_urgency = tx.keeps_rule(
      "an engine is diverted only to a more urgent fire, or from a closed one to one as urgent",
      diversion_rules.diverted_by_urgency(before, after),
    )
    proved require diverted_by_urgency

    diverted_within_shift = tx.keeps_rule(
      "a diverted crew arrives before its shift is over",
      diversion_rules.diverted_within_shift(before, after, tx.now),
    )
    proved require diverted_within_shift

    tx.guard_rule(
      "an area has a cover job for each engine that it lacks",
      cover_rules.gaps_have_jobs(before, after),
    )
  }
}
