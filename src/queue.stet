// The routes that show the queue, and by which readers claim and release its works.
import error
import json { Json }
import server/http { Created, Reply, Request, Response, SignedIn }
import server/saved_state { Tx }
import server/verbs { Verbs }
import ./access { Viewer }
import ./catalog
import ./lookalikes
import ./offers
import ./pairs { Shelf }
import ./projects
import ./ranking
import ./references { Reference }
import ./state { database, State }
import ./surveys
import ./trails { Survey }
import ./views { Listing, PageSize, Paging }
import ./work { hold_time, Hold, Stage, WorkId }

pub fn add_routes(edit router: http.Router<Text>) {
  router.read("GET /projects/:project/queue", show_queue)
  router.read("GET /projects/:project/claims", list_claims)
  router.write("DELETE /projects/:project/works/:id/claim", release)

  // A claim compares titles with those of every work by the same first author.
  router.with(http.Options { cpu: 2s }, group => {
    group.write("POST /projects/:project/claims", claim_next)
    group.write("POST /projects/:project/works/:id/claim", claim_chosen)
  })
}

// The order changes with every judgment, so there's no cursor that could keep a place in it.
data QueuePart is http.Query { stage: Stage? = none, skip: Size = 0, limit: PageSize = 50 }

data QueueItem { id: WorkId, reference: Reference, stage: Stage, score: Int, is_claimed: Bool }
data Queue { items: List<QueueItem>, total: Int }
Queue is Json { writes_null = true }

fn show_queue(caller: SignedIn<Text>, request: Request, project: Str, wanted: QueuePart) -> Queue {
  now = Clock.now()
  database.read(request, state => {
    viewer = access.viewer_for(state, caller, project)
    survey = surveys.of(state, viewer)
    places =
      ranking.queue(survey).filter(place => wanted.stage is none or wanted.stage == place.stage)
    items = views.part(places, wanted.skip, wanted.limit).map(place => {
      QueueItem {
        id: place.id,
        reference: catalog.reference_of(state, viewer, place.id),
        stage: place.stage,
        score: place.score,
        is_claimed: survey.graph.works[place.id].holder(now) is not none,
      }
    })

    Queue { items, total: places.size }
  })
}

data ClaimItem is Json { id: WorkId, reference: Reference, until: Moment }

fn list_claims(
  caller: SignedIn<Text>,
  request: Request,
  project: Str,
  paging: Paging,
) -> Listing<ClaimItem> {
  now = Clock.now()
  database.read(request, state => {
    viewer = access.viewer_for(state, caller, project)
    held = state.works.all_with_key(it => it.holder, (viewer.project(), viewer.member))
    Listing.of(held.page<ClaimItem>(paging.from, paging.limit, ((_, id), work) => {
      if work.holder(now) is none { return none }
      reference = catalog.reference_of(state, viewer, id)
      ClaimItem { id, reference, until: try work.hold?.until }
    }))
  })
}

pub fn require_open(survey: Survey, viewer: Viewer, id: WorkId, now: Moment) {
  claim succeeds == offers.is_open_to(survey, id, viewer.member, now)

  if offers.refusal(survey, id, viewer.member, now) is some(refusal) {
    fail error.conflict("{refusal.message}", code: "{refusal}")
  }
}

data Claimed is Json {
  id: WorkId,
  reference: Reference,
  until: Moment,
  criteria: Text,
  lookalikes: List<WorkId>,
}

fn hold(edit state: State, tx: Tx, viewer: Viewer, survey: Survey, id: WorkId) -> Response {
  proved require surveys.is_graph_of(state, viewer.project(), survey.graph)
  claim succeeds == offers.is_open_to(survey, id, viewer.member, tx.now)

  require_open(survey, viewer, id, tx.now)
  until = tx.now + hold_time
  catalog.edit_work(edit state, viewer, id, work => work.hold = Hold {
    reader: viewer.member,
    until,
  })

  reference = catalog.reference_of(state, viewer, id)
  criteria = projects.project_of(state, viewer).criteria
  alike = lookalikes.of(state, viewer, id, limit: 10)
  Created(Claimed { id, reference, until, criteria, lookalikes: alike }).respond()
}

fn claim_next(caller: SignedIn<Text>, request: Request, project: Str) -> Response {
  database.write(request, caller, (state, tx) => {
    viewer = access.writer_for(state, tx, project)
    (survey, cards) = (surveys.of(state, viewer), pairs.cards_of(state, viewer))
    covered = Shelf(cards, id => offers.is_covered(survey.graph.works[id], viewer.member, tx.now))
    next = offers.next(
      survey,
      viewer.member,
      tx.now,
      id => covered.has_partner(state, viewer, cards, id),
    )
    hold(edit state, tx, viewer, survey, next else return http.empty(204))
  })
}

// This also renews a claim.
fn claim_chosen(caller: SignedIn<Text>, request: Request, project: Str, id: Int) -> Response {
  database.write(request, caller, (state, tx) => {
    viewer = access.writer_for(state, tx, project)
    found = catalog.find(state, viewer, id)
    hold(edit state, tx, viewer, surveys.of(state, viewer), found)
  })
}

fn release(caller: SignedIn<Text>, request: Request, project: Str, id: Int) -> Response {
  database.write(request, caller, (state, tx) => {
    viewer = access.writer_for(state, tx, project)
    found = catalog.find(state, viewer, id)
    work = catalog.work_of(state, viewer, found)
    viewer.require_self_or_researcher(error.found(work.holder(tx.now)))
    catalog.edit_work(edit state, viewer, found, held => held.hold = none)
    http.empty(204)
  })
}
