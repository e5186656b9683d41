// The routes that report on a project's search.
import json { Json }
import server/http { Request, SignedIn }
import server/verbs { Verbs }
import ./access
import ./catalog
import ./references { Reference }
import ./state { database }
import ./surveys
import ./trails { Counts }
import ./views { Listing, Paging, TrailStep, WorkItem, WorksQuery }
import ./work { Work, WorkId }

pub fn add_routes(edit router: http.Router<Text>) {
  router.read("GET /projects/:project/progress", progress)
  router.read("GET /projects/:project/reading-list", reading_list)
  router.read("GET /projects/:project/works", list_works)
}

type Window = Int where it >= 1
data Rate { decided: Int, accepted: Int, percent: Int? }
Rate is Json { writes_null = true }

// Starting papers aren't finds.
spec fn is_find_since(work: Work, turn: Int) -> Bool {
  not work.is_start and work.first_decision is some(first) and first >= turn
}

// In a sorted list, the finds since a turn are the last ones.
proof fn latest_are_last(finds: [(Int, Bool)], turn: Int) {
  require every j in 0..finds.size {
    every i in 0..j { finds[i].0 <= finds[j].0 }
  }

  spec latest = finds.count(find => find.0 >= turn)
  claim finds[finds.size - latest..].count(find => find.1)
    == finds.count(find => find.0 >= turn and find.1)

  if finds.size > 0 and finds[0].0 < turn { latest_are_last(finds[1..], turn) }
}

// How many of the works that were most recently decided are useful. Each keeps the place of its
// first decision, so reversing an old acceptance doesn't make the search look as if it's drying up.
fn recent_rate(works: [Work], window: Window) -> Rate {
  claim 0 <= result.accepted <= result.decided <= window
  claim result.decided
    == min(window, works.count(work => not work.is_start and work.first_decision is not none))

  // Go back just far enough to take in that many finds, and these are the accepted ones.
  claim every turn: Int {
    if works.count(work => is_find_since(work, turn)) == result.decided {
      result.accepted
        == works.count(work => is_find_since(work, turn) and work.decision is some(:accepted))
    }
  }

  // The percentage is the nearest whole one.
  claim (result.percent is none) == (result.decided == 0)
  claim if result.percent is some(percent) {
    -result.decided < 2 * (percent * result.decided - 100 * result.accepted) <= result.decided
  }

  var finds = List<(Int, Bool)>()
  for at, work in works {
    invariant every turn: Int {
      finds.count(find => find.0 >= turn) == works[..at].count(one => is_find_since(one, turn))
    }

    invariant every turn: Int {
      finds.count(find => find.0 >= turn and find.1)
        == works[..at].count(one => is_find_since(one, turn) and one.decision is some(:accepted))
    }

    if work.first_decision is some(first) and not work.is_start {
      finds.push((first, work.is_accepted()))
    }
  }

  finds.sort()
  recent = finds.last_items(window)
  prove every turn: Int {
    if finds.count(find => find.0 >= turn) == recent.size {
      recent.count(find => find.1) == finds.count(find => find.0 >= turn and find.1)
    }
  } by {
    latest_are_last(finds, turn)
  }

  accepted = recent.count(((_, is_accepted)) => is_accepted)
  Rate {
    decided: recent.size,
    accepted,
    percent: if recent.is_empty() {
      none
    } else {
      (100 * accepted + recent.size / 2) / recent.size
    },
  }
}

data ProgressQuery is http.Query { window: Window = 50 }
data Progress { counts: Counts, recent: Rate }
Progress is Json { writes_null = true }

fn progress(
  caller: SignedIn<Text>,
  request: Request,
  project: Str,
  wanted: ProgressQuery,
) -> Progress {
  database.read(request, state => {
    survey = surveys.of(state, access.viewer_for(state, caller, project))
    Progress {
      counts: survey.counts(),
      recent: recent_rate(survey.graph.works.values(), wanted.window),
    }
  })
}

data Entry { id: WorkId, reference: Reference, citations: Int, trail: List<TrailStep>? }
Entry is Json { writes_null = true }

fn reading_list(
  caller: SignedIn<Text>,
  request: Request,
  project: Str,
  paging: Paging,
) -> Listing<Entry> {
  database.read(request, state => {
    viewer = access.viewer_for(state, caller, project)
    survey = surveys.of(state, viewer)
    works = state.works.all().under(viewer.project())
    Listing.of(works.page<Entry>(paging.from, paging.limit, ((_, id), work) => {
      if not work.is_accepted() { return none }
      Entry {
        id,
        reference: catalog.reference_of(state, viewer, id),
        citations: state.citations.count_under(viewer.key(id)),
        trail: views.trail(state, viewer, survey, id),
      }
    }))
  })
}

fn list_works(
  caller: SignedIn<Text>,
  request: Request,
  project: Str,
  wanted: WorksQuery,
) -> Listing<WorkItem> {
  database.read(request, state => {
    viewer = access.viewer_for(state, caller, project)
    survey = surveys.of(state, viewer)
    works = state.works.all().under(viewer.project())
    Listing.of(works.page<WorkItem>(wanted.from, wanted.limit, ((_, id), _) => {
      if not wanted.keeps(survey.status(id)) { return none }
      views.work_item(state, viewer, survey, id)
    }))
  })
}
