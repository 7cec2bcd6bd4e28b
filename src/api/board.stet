// What duty officers watch.
import error
import json { Json }
import server/http { Request, SignedIn }
import server/verbs { Verbs }
import ../access
import ../cover
import ../engines
import ../release_order { Reason }
import ../state { database }
import ./claiming { ClaimView, claim_view }
import ./fleet { EngineView, engine_view }
import ./paging { Page, Paging }
import ./requests { NeedView, need_view }

pub fn add_routes(edit router: http.Router<Text>) {
  router.read("GET /board/unfilled", list_unfilled)
  router.read("GET /board/waiting-claims", list_waiting_claims)
  router.read("GET /board/thin-areas", list_thin_areas)
  router.read("GET /board/overdue", list_overdue)
  router.read("GET /board/release-order", show_release_order)
}

fn list_unfilled(caller: SignedIn<Text>, request: Request, paging: Paging) -> Page<NeedView> {
  database.read(request, state => {
    access.require_officer(state, caller.id)
    rows = state.needs.all_by(it => it.urgency)
    Page(rows.page(paging.from, paging.limit, (id, need) => need_view(id, need)))
  })
}

// `cover_left` is what the area would have if the claim were accepted now.
data WaitingClaim is Json { claim: ClaimView, area: Text, cover_left: Int, minimum_cover: Int }

fn list_waiting_claims(
  caller: SignedIn<Text>,
  request: Request,
  paging: Paging,
) -> Page<WaitingClaim> {
  database.read(request, state => {
    access.require_officer(state, caller.id)
    Page(state.claims.all_by(it => it.waiting_for).page(paging.from, paging.limit, (id, offer) => {
      leaving = offer.engines.count(
        name => engines.stored(state, name).covered_area() is some(area) and area == offer.area
      )
      WaitingClaim {
        claim: claim_view(id, offer),
        area: offer.area,
        cover_left: cover.in_area(state, offer.area) - leaving,
        minimum_cover: cover.minimum(state, offer.area),
      }
    }))
  })
}

data ThinArea is Json {
  name: Text,
  cover: Int,
  minimum_cover: Int,
  on_the_way: Int,
  open_jobs: Int,
}

// An area stays on this list until enough engines have arrived, even if every job is taken.
fn list_thin_areas(caller: SignedIn<Text>, request: Request, paging: Paging) -> Page<ThinArea> {
  database.read(request, state => {
    access.require_officer(state, caller.id)
    Page(state.areas.all().page(paging.from, paging.limit, (name, area) => {
      if cover.shortfall(state, name) == 0 { return none }
      some(ThinArea {
        name,
        cover: cover.in_area(state, name),
        minimum_cover: area.minimum_cover,
        on_the_way: cover.heading_for(state, name),
        open_jobs: state.needs.count_by(it => it.cover_area, name),
      })
    }))
  })
}

// The earliest expected come first, and ties go by name.
fn list_overdue(caller: SignedIn<Text>, request: Request, paging: Paging) -> Page<EngineView> {
  now = Clock.now()
  database.read(request, state => {
    access.require_officer(state, caller.id)
    rows = state.engines.all_by(it => it.overdue_from).before(now)
    Page(rows.page(paging.from, paging.limit, (name, engine) => engine_view(name, engine)))
  })
}

data ForFire is http.Query { request: Text? }
data Release is Json { engine: EngineView, reason: Reason, since: Moment }
data ReleaseOrder is Json { items: List<Release> }

// This isn't in pages, since each release changes the order of the rest.
fn show_release_order(caller: SignedIn<Text>, request: Request, only: ForFire) -> ReleaseOrder {
  now = Clock.now()
  database.read(request, state => {
    access.require_officer(state, caller.id)
    var suggestions = release_order.suggest(state, now)
    if only.request is some(id) {
      _ = error.found(state.needs.get(id))
      suggestions.retain(suggestion => suggestion.engine.dispatch()?.need == some(id))
    }

    ReleaseOrder {
      items: suggestions.map(suggestion => Release {
        engine: engine_view(suggestion.name, suggestion.engine),
        reason: suggestion.reason,
        since: suggestion.since,
      }),
    }
  })
}
