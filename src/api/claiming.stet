// Station chiefs' claims, and duty officers' decisions on those that wait for an override.
import error
import json { Json }
import server/http { Request, Response, SignedIn }
import server/verbs { Verbs }
import ../access
import ../claims { Claim, EngineNames, Outcome }
import ../overrides { Consent, Override }
import ../places { Name }
import ../state { State, database }
import ./paging { Page, Paging }

pub fn add_routes(edit router: http.Router<Text>) {
  router.read("GET /requests/:id/claims", list)
  router.write("POST /requests/:id/claims", make)
  router.read("GET /claims/:id", show)
  router.write("POST /claims/:id/override", override)
  router.write("POST /claims/:id/refuse", refuse)
  router.write("POST /claims/:id/withdraw", withdraw)
  router.read("GET /overrides", list_overrides)
}

pub data ClaimView {
  id: Text,
  request: Text,
  station: Text,
  chief: Text?,
  diverted_by: Text?,
  reason: Text?,
  diverted_from: Text?,
  made_at: Moment,
  engines: List<Name>,
  status: Outcome,
}

pub ClaimView is Json

pub fn claim_view(id: Str, offer: Claim) -> ClaimView {
  ClaimView {
    id,
    request: offer.need,
    station: offer.station,
    chief: if offer.diversion is none { offer.made_by } else { none },
    diverted_by: if offer.diversion is none { none } else { offer.made_by },
    reason: offer.diversion?.reason,
    diverted_from: offer.diversion?.old_need,
    made_at: offer.made_at,
    engines: offer.engines,
    status: offer.outcome,
  }
}

pub fn find_view(state: State, id: Str) -> ClaimView {
  claim_view(id, error.found(state.claims.get(id)))
}

fn list(_: SignedIn<Text>, request: Request, id: Str, paging: Paging) -> Page<ClaimView> {
  database.read(request, state => {
    _ = error.found(state.needs.get(id))
    rows = state.claims.all_with_key(it => it.need, id)
    Page(rows.page(paging.from, paging.limit, (claim_id, offer) => claim_view(claim_id, offer)))
  })
}

fn show(_: SignedIn<Text>, id: Str) -> ClaimView { find_view(database.state(), id) }

data NewClaim is Json { engines: EngineNames }

fn make(caller: SignedIn<Text>, request: Request, id: Str, new: NewClaim) -> Response {
  database.write(request, caller, (state, tx) => {
    station = access.own_station(state, tx.user_id)
    claim_id = claims.make(edit state, edit tx, id, station, new.engines)
    view = find_view(state, claim_id)
    if view.status is :accepted { http.json_of(201, view) } else { http.json_of(202, view) }
  })
}

fn override(caller: SignedIn<Text>, request: Request, id: Str, consent: Consent) -> Response {
  // What's recorded is the claim in the path, and the consent in the body.
  claim before overrides.record(_, _, _, _, claim_id, given) {
    claim_id is some(recorded) and recorded == id and given == consent
  }

  database.write(request, caller, (state, tx) => {
    access.require_officer(state, tx.user_id)
    claims.override(edit state, edit tx, id, consent)
    http.json_of(200, find_view(state, id))
  })
}

fn refuse(caller: SignedIn<Text>, request: Request, id: Str) -> Response {
  database.write(request, caller, (state, tx) => {
    access.require_officer(state, tx.user_id)
    claims.refuse(edit state, id)
    http.json_of(200, find_view(state, id))
  })
}

fn withdraw(caller: SignedIn<Text>, request: Request, id: Str) -> Response {
  database.write(request, caller, (state, tx) => {
    access.require_chief_of(state, tx.user_id, error.found(state.claims.get(id)).station)
    claims.withdraw(edit state, id)
    http.json_of(200, find_view(state, id))
  })
}

data OverrideView {
  area: Text,
  officer: Text,
  reason: Text,
  at: Moment,
  claim_id: Text?,
  engines: List<Name>,
  cover_left: Int,
  minimum_cover: Int,
}

OverrideView is Json

// The newest come first. Chiefs can read these too, since it's their areas that are left thin.
fn list_overrides(_: SignedIn<Text>, request: Request, paging: Paging) -> Page<OverrideView> {
  database.read(request, state => {
    rows = state.overrides.all_by(it => it.at).reversed()
    Page(rows.page(paging.from, paging.limit, ((area, _), record) => {
      Override { officer, reason, at, claim_id, engines, cover_left, minimum_cover, .. } = record
      OverrideView { area, officer, reason, at, claim_id, engines, cover_left, minimum_cover }
    }))
  })
}
