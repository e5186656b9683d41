// The routes that decide a work, or send it back to be decided again.
import error
import json { Json }
import server/http { Created, Reply, Request, Response, SignedIn }
import server/saved_state { Tx }
import server/verbs { Verbs }
import ./access { Viewer }
import ./bibliographies { Bibliography }
import ./catalog
import ./doubts
import ./offers
import ./queue
import ./state { database, decisions_stand, Judgment, Note, State }
import ./surveys
import ./trails { Graph, has_trail, Status, Survey }
import ./views
import ./work { Decision, Verdict, WorkId }

pub fn add_routes(edit router: http.Router<Text>) {
  router.write("PUT /projects/:project/works/:id/decision", set_decision)
  router.write("POST /projects/:project/works/:id/reopen", reopen)
  router.with(views.with_bibliography, group => {
    // allow(mass-assignment): every part of a Reference is the sender's to give
    group.write("POST /projects/:project/works/:id/judgments", judge)
  })
}

// Returns its number, which counts up through the project.
fn save_judgment(edit state: State, viewer: Viewer, take judgment: Judgment) -> Int {
  number = state.judgments.count_under(viewer.project())
  state.judgments.insert(viewer.key(number), viewer.seal(judgment))
  number
}

// A work's place in the recent rate is the number of the first judgment to decide it.
fn place_in_rate(edit state: State, viewer: Viewer, id: WorkId, number: Int) {
  catalog.edit_work(edit state, viewer, id, work => {
    work.first_decision = work.first_decision else number
  })
}

data NewJudgment is Json { verdict: Verdict, note: Note = "", citations: Bibliography = [] }

fn add_judgment(
  edit state: State,
  tx: Tx,
  viewer: Viewer,
  survey: Survey,
  id: WorkId,
  new: NewJudgment,
) {
  proved require surveys.is_graph_of(state, viewer.project(), survey.graph)

  // A reader is refused only if the work isn't theirs to judge, and otherwise the judgment is
  // saved.
  claim succeeds
    == (offers.is_open_to(survey, id, viewer.member, tx.now)
      and survey.graph.works[id].hold is some(hold)
      and tx.now < hold.until)
  claim if succeeds {
    state.reader_judgment(
      viewer.project(),
      (old state).judgments.count_in(:under(viewer.project())),
    ) is some(saved)
      and saved.work == id
      and saved.reader == viewer.member
      and saved.verdict == new.verdict
  }

  claim if succeeds {
    state.stays_sound_and_keeps_works(old state, viewer.project(), tx.now)
  }

  claim if succeeds { state.keeps_doubts(old state, viewer.project()) }
  claim if succeeds { state.keeps_decisions(old state, viewer.project()) }
  claim state.leaves_others(old state, viewer.project())

  queue.require_open(survey, viewer, id, tx.now)
  if catalog.work_of(state, viewer, id).holder(tx.now) is none {
    fail error.conflict("claim the work before you judge it", code: "not_claimed")
  }

  catalog.edit_work(edit state, viewer, id, work => work.judge(viewer.member, new.verdict))
  number = save_judgment(edit state, viewer, Judgment {
    work: id,
    reader: viewer.member,
    verdict: new.verdict,
    note: new.note,
    at: tx.now,
    is_ruling: false,
  })

  if new.verdict is not :unsure { place_in_rate(edit state, viewer, id, number) }

  // Taking these one at a time keeps the proof of `stays_sound_and_keeps_works` quick.
  prove state.keeps_works(old state, viewer.project())
  prove state.keeps_holds(old state, tx.now)
}

fn judge(
  caller: SignedIn<Text>,
  request: Request,
  project: Str,
  id: Int,
  new: NewJudgment,
) -> Response {
  database.write(request, caller, (state, tx) => {
    viewer = access.writer_for(state, tx, project)
    found = catalog.find(state, viewer, id)
    spec before = state
    add_judgment(edit state, tx, viewer, surveys.of(state, viewer), found, new)
    entered = bibliographies.add_citations(edit state, viewer, found, new.citations, tx.now)
    prove state.leaves_others(before, viewer.project())
    prove if before.has_sound_catalog() {
      state.keeps_works(before, viewer.project())
        and state.keeps_decisions(before, viewer.project())
    }

    proof decisions_stand(before, state, viewer.project())
    Created(entered).respond()
  })
}

// Makes the researcher's decision, whatever was decided before and whoever has claimed the work.
pub fn decide(
  edit state: State,
  tx: Tx,
  viewer: Viewer,
  id: WorkId,
  decision: Decision,
  note: Note,
) {
  claim state.adds_only_rulings(old state, viewer.project())
  claim if succeeds {
    state.stays_sound_and_keeps_works(old state, viewer.project(), tx.now)
  }

  // Her note is always saved, as the project's newest judgment.
  claim if succeeds and not note.is_empty() {
    state.ruling(viewer.project(), (old state).judgments.count_in(:under(viewer.project())))
        is some(saved)
      and saved.work == id
      and saved.reader == viewer.member
      and saved.note == note
      and saved.verdict == if decision is :accepted { Verdict.accept } else { Verdict.reject }
  }

  // If the work has that decision already, nothing else changes.
  claim if (old state).works.row((viewer.project(), id))?.decision == decision {
    identical(state, State { ..old state, judgments: state.judgments })
      and (not note.is_empty() or identical(state, old state))
  }

  viewer.require_researcher()
  verdict: Verdict = if decision is :accepted { :accept } else { :reject }
  ruling = Judgment { work: id, reader: viewer.member, verdict, note, at: tx.now, is_ruling: true }
  if catalog.work_of(state, viewer, id).decision != decision {
    catalog.edit_work(edit state, viewer, id, work => work.decide(decision))
    number = save_judgment(edit state, viewer, ruling)
    place_in_rate(edit state, viewer, id, number)
  } else if not note.is_empty() {
    _ = save_judgment(edit state, viewer, ruling)
  }
}

data NewDecision is Json { decision: Decision, note: Note = "" }
data Decided is Json { id: WorkId, suspended: List<WorkId>, restored: List<WorkId> }

fn set_decision(
  caller: SignedIn<Text>,
  request: Request,
  project: Str,
  id: Int,
  new: NewDecision,
) -> Response {
  database.write(request, caller, (state, tx) => {
    viewer = access.writer_for(state, tx, project)
    found = catalog.find(state, viewer, id)
    before = surveys.of(state, viewer)
    decide(edit state, tx, viewer, found, new.decision, new.note)
    after = surveys.of(state, viewer)
    http.json_of(200, Decided {
      id: found,
      suspended: trails.cut_off(before, after),
      restored: trails.cut_off(after, before),
    })
  })
}

fn send_back(edit state: State, viewer: Viewer, id: WorkId) {
  spec project = viewer.project()
  spec was = (old state).works.row((project, id))
  claim succeeds
    == (was is some(earlier) and earlier.decision is some(:rejected) and not earlier.is_start)

  // It's unread and out of the rate, and has the doubts that its judgments show.
  claim if succeeds {
    state.works.row((project, id)) is some(now)
      and now.decision is none
      and now.first_decision is none
      and now.readers == was?.readers
      and every reader in now.readers {
        now.is_doubted_by(reader) == doubts.was_unsure(old state, project, id, reader)
      }
  }

  // No judgment, citation or other work changes, and no work gains or loses a trail.
  claim identical(state, State { ..old state, works: state.works })
  claim state.works.differs_only_at(old state.works, (project, id))
  claim every before: Graph {
    every after: Graph {
      if surveys.is_graph_of(old state, project, before)
          and surveys.is_graph_of(state, project, after) {
        every other: WorkId { has_trail(before, other) == has_trail(after, other) }
      }
    }
  }

  work = catalog.work_of(state, viewer, id)
  if work.decision is not some(:rejected) {
    fail error.conflict("only a rejected work can be sent back", code: "not_rejected")
  }

  if work.is_start {
    fail error.conflict("a starting paper can't be sent back", code: "starting_paper")
  }

  doubters = doubts.doubters(state, viewer, id)
  catalog.edit_work(edit state, viewer, id, rejected => rejected.reopen(doubters))
}

data Reopened is Json { id: WorkId, status: Status }

fn reopen(caller: SignedIn<Text>, request: Request, project: Str, id: Int) -> Response {
  database.write(request, caller, (state, tx) => {
    viewer = access.writer_for(state, tx, project)
    viewer.require_researcher()
    found = catalog.find(state, viewer, id)
    send_back(edit state, viewer, found)
    http.json_of(200, Reopened { id: found, status: surveys.of(state, viewer).status(found) })
  })
}
