// The routes that enter starting papers and citations, merge works, and show a work.
import json { Json }
import server/http { Created, Reply, Request, Response, SignedIn }
import server/saved_state { Tx }
import server/verbs { Verbs }
import ./access { Viewer }
import ./apart
import ./bibliographies { Bibliography }
import ./catalog
import ./judging
import ./lookalikes
import ./matching
import ./merging
import ./projects
import ./references { Reference, SentReference }
import ./state { database, others_keep_doubts, State }
import ./surveys
import ./trails { Status }
import ./views { PageSize, TrailStep }
import ./work { Verdict, WorkId }

pub fn add_routes(edit router: http.Router<Text>) {
  router.read("GET /projects/:project/works/:id", show)
  router.read("GET /projects/:project/works/:id/lookalikes", list_lookalikes)

  // A merge moves every citation of one work, and every pair that keeps it apart.
  router.with(http.Options { cpu: 2s }, group => {
    group.write("POST /projects/:project/works/:id/merge", merge)
  })

  router.with(views.with_bibliography, group => {
    // allow(mass-assignment): every part of a Reference is the sender's to give
    group.write("POST /projects/:project/starts", add_start)

    // allow(mass-assignment): as above
    group.write("POST /projects/:project/works/:id/citations", add_citations)
  })
}

data NewStart is Json { reference: SentReference, citations: Bibliography = [] }

fn enter_start(edit state: State, tx: Tx, viewer: Viewer, reference: Reference) -> WorkId {
  claim state.adds_only_rulings(old state, viewer.project())
  claim state.differs_only_in_catalog(
    State { ..old state, judgments: state.judgments },
    viewer.project(),
  )
  claim if succeeds {
    state.stays_sound_and_keeps_works(old state, viewer.project(), tx.now)
  }

  id = matching.identify(edit state, viewer, reference, "reference", tx.now)
  if not catalog.work_of(state, viewer, id).is_accepted() {
    judging.decide(edit state, tx, viewer, id, :accepted, "a starting paper")
  }

  // Restating these between the edits keeps their proof quick.
  prove state.leaves_others(old state, viewer.project())
  prove state.stays_sound_and_keeps_works(old state, viewer.project(), tx.now)
  mark_start(edit state, viewer, id, tx.now)
  id
}

fn mark_start(edit state: State, viewer: Viewer, id: WorkId, now: Moment) {
  claim state.stays_sound_and_keeps_works(old state, viewer.project(), now)
  claim state.leaves_others(old state, viewer.project())

  catalog.edit_work(edit state, viewer, id, work => work.is_start = true)
}

fn add_start(caller: SignedIn<Text>, request: Request, project: Str, new: NewStart) -> Response {
  database.write(request, caller, (state, tx) => {
    viewer = access.writer_for(state, tx, project)
    viewer.require_researcher()
    spec before = state
    id = enter_start(edit state, tx, viewer, new.reference.kept())
    entered = bibliographies.add_citations(edit state, viewer, id, new.citations, tx.now)

    // She may decide a doubted work in her own project, and the others keep their doubts.
    prove before.seats.row((viewer.project(), tx.user_id)) is some(:researcher)
    proof others_keep_doubts(before, state, viewer.project())
    Created(entered).respond()
  })
}

data NewCitations is Json { citations: Bibliography }

fn add_citations(
  caller: SignedIn<Text>,
  request: Request,
  project: Str,
  id: Int,
  new: NewCitations,
) -> Response {
  database.write(request, caller, (state, tx) => {
    viewer = access.writer_for(state, tx, project)
    from = catalog.find(state, viewer, id)
    http.json_of(200, bibliographies.add_citations(edit state, viewer, from, new.citations, tx.now))
  })
}

data Part is http.Query { skip: Size = 0, limit: PageSize = 50 }
data Lookalike { id: WorkId, reference: Reference }
data Lookalikes is Json { items: List<Lookalike>, total: Int }

fn list_lookalikes(
  caller: SignedIn<Text>,
  request: Request,
  project: Str,
  id: Int,
  wanted: Part,
) -> Lookalikes {
  database.read(request, state => {
    viewer = access.viewer_for(state, caller, project)
    ids = lookalikes.of(state, viewer, catalog.find(state, viewer, id))
    items = views.part(ids, wanted.skip, wanted.limit).map(other => {
      Lookalike { id: other, reference: catalog.reference_of(state, viewer, other) }
    })

    Lookalikes { items, total: ids.size }
  })
}

data Merge is Json { duplicate: Int }
data Merged is Json { id: WorkId }

fn merge(
  caller: SignedIn<Text>,
  request: Request,
  project: Str,
  id: Int,
  wanted: Merge,
) -> Response {
  database.write(request, caller, (state, tx) => {
    viewer = access.writer_for(state, tx, project)
    viewer.require_researcher()
    (a, b) = (catalog.find(state, viewer, id), catalog.find(state, viewer, wanted.duplicate))
    http.json_of(200, Merged { id: merging.merge(edit state, viewer, a, b, tx.now) })
  })
}

data JudgmentView { reader: Text, verdict: Verdict, note: Text, at: Moment, is_ruling: Bool }

data WorkDetail {
  id: WorkId,
  reference: Reference,
  status: Status,
  is_start: Bool,
  trail: List<TrailStep>?,
  written_as: List<Reference>,
  cites: List<WorkId>,
  cited_by: List<WorkId>,
  apart_from: List<WorkId>,
  judgments: List<JudgmentView>,
}

WorkDetail is Json { writes_null = true }

fn show(caller: SignedIn<Text>, request: Request, project: Str, id: Int) -> WorkDetail {
  var detail = database.read(request, state => {
    viewer = access.viewer_for(state, caller, project)
    found = catalog.find(state, viewer, id)
    survey = surveys.of(state, viewer)
    WorkDetail {
      id: found,
      reference: catalog.reference_of(state, viewer, found),
      status: survey.status(found),
      is_start: survey.graph.works[found].is_start,
      trail: views.trail(state, viewer, survey, found),
      written_as: catalog.spellings(state, viewer, found),
      cites: catalog.cites(state, viewer, found),
      cited_by: catalog.cited_by(state, viewer, found),
      apart_from: apart.from(state, viewer, found),
      judgments: catalog.judgments(state, viewer, found).map(judgment => JudgmentView {
        reader: judgment.reader,
        verdict: judgment.verdict,
        note: judgment.note,
        at: judgment.at,
        is_ruling: judgment.is_ruling,
      }),
    }
  })

  // The accounts are read second, so that they include every reader.
  accounts = database.members()
  for edit judgment in detail.judgments {
    judgment.reader = projects.name_of(accounts, judgment.reader)
  }

  detail
}
