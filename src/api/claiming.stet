// Station chiefs' claims.
import error
import json { Json }
import server/http { Request, Response, SignedIn }
import server/verbs { Verbs }
import ../access
import ../claims { Claim, EngineNames, Outcome }
import ../state { State, database }
import ./paging { Page, Paging }

pub fn add_routes(edit router: http.Router<Text>) {
  router.read("GET /requests/:id/claims", list)
  router.write("POST /requests/:id/claims", make)
  router.read("GET /claims/:id", show)
}

pub data ClaimView {
  id: Text,
  request: Text,
  station: Text,
  chief: Text,
  made_at: Moment,
  engines: List<Text>,
  status: Outcome,
}

pub ClaimView is Json

pub fn claim_view(id: Str, offer: Claim) -> ClaimView {
  ClaimView {
    id,
    request: offer.need,
    station: offer.station,
    chief: offer.chief,
    made_at: offer.made_at,
    engines: offer.engines.map(name => Text(name)),
    status: offer.outcome,
  }
}

fn find_view(state: State, id: Str) -> ClaimView {
  claim_view(id, error.found(state.claims.get(id)))
}

fn list(_: SignedIn<Text>, request: Request, id: Str, paging: Paging) -> Page<ClaimView> {
  database.read(request, state => {
    _ = error.found(state.needs.get(id))
    rows = state.claims.all_with_key(it => it.need, id)
    Page(rows.page(paging.from, paging.limit, (claim_id, offer) => claim_view(claim_id, offer)))
  })
}

fn show(_: SignedIn<Text>, id: Str) -> ClaimView { find_view(database.state(), id) }

data NewClaim is Json { engines: EngineNames }

fn make(caller: SignedIn<Text>, request: Request, id: Str, new: NewClaim) -> Response {
  database.write(request, caller, (state, tx) => {
    station = access.own_station(state, tx.user_id)
    claim_id = claims.make(edit state, edit tx, id, station, new.engines)
    http.json_of(201, find_view(state, claim_id))
  })
}
