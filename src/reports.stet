// The routes that report on a project's search.
import json { Json }
import server/http { Request, SignedIn }
import server/verbs { Verbs }
import ./access
import ./catalog
import ./references { Reference }
import ./state { database }
import ./trails { Counts, Status }
import ./views { Listing, PageSize, Paging, TrailStep }
import ./work { Work, WorkId }

pub fn add_routes(edit router: http.Router<Text>) {
  router.read("GET /projects/:project/progress", progress)
  router.read("GET /projects/:project/reading-list", reading_list)
  router.read("GET /projects/:project/works", list_works)
}

type Window = Int where it >= 1
data Rate { decided: Int, accepted: Int, percent: Int? }
Rate is Json { writes_null = true }

// How many of the works that were most recently decided are useful. Each keeps the place of its
// first decision, so reversing an old acceptance doesn't make the search look as if it's drying up.
fn recent_rate(works: [Work], window: Window) -> Rate {
  claim 0 <= result.accepted <= result.decided <= window

  var finds = List<(Int, Bool)>()
  for work in works {
    if work.first_decision is some(turn) and not work.is_start {
      finds.push((turn, work.is_accepted()))
    }
  }

  finds.sort()
  recent = finds.last_items(window)
  accepted = recent.count(((_, is_accepted)) => is_accepted)
  Rate {
    decided: recent.size,
    accepted,
    percent: if recent.is_empty() {
      none
    } else {
      (100 * accepted + recent.size / 2) / recent.size
    },
  }
}

data ProgressQuery is http.Query { window: Window = 50 }
data Progress { counts: Counts, recent: Rate }
Progress is Json { writes_null = true }

fn progress(
  caller: SignedIn<Text>,
  request: Request,
  project: Str,
  wanted: ProgressQuery,
) -> Progress {
  database.read(request, state => {
    survey = catalog.survey(state, access.viewer_for(state, caller, project))
    Progress {
      counts: survey.counts(),
      recent: recent_rate(survey.graph.works.values(), wanted.window),
    }
  })
}

data Entry { id: WorkId, reference: Reference, citations: Int, trail: List<TrailStep>? }
Entry is Json { writes_null = true }

fn reading_list(
  caller: SignedIn<Text>,
  request: Request,
  project: Str,
  paging: Paging,
) -> Listing<Entry> {
  database.read(request, state => {
    viewer = access.viewer_for(state, caller, project)
    survey = catalog.survey(state, viewer)
    works = state.works.all().under(viewer.project())
    Listing.of(works.page<Entry>(paging.from, paging.limit, ((_, id), work) => {
      if not work.is_accepted() { return none }
      Entry {
        id,
        reference: catalog.reference_of(state, viewer, id),
        citations: state.citations.count_under(viewer.key(id)),
        trail: views.trail(state, viewer, survey, id),
      }
    }))
  })
}

data WorksQuery is http.Query { status: Status? = none, from: Text = "", limit: PageSize = 50 }
data WorkItem is Json { id: WorkId, reference: Reference, status: Status }

fn list_works(
  caller: SignedIn<Text>,
  request: Request,
  project: Str,
  wanted: WorksQuery,
) -> Listing<WorkItem> {
  database.read(request, state => {
    viewer = access.viewer_for(state, caller, project)
    survey = catalog.survey(state, viewer)
    works = state.works.all().under(viewer.project())
    Listing.of(works.page<WorkItem>(wanted.from, wanted.limit, ((_, id), _) => {
      status = survey.status(id)
      if wanted.status is not none and wanted.status != status { return none }
      WorkItem { id, reference: catalog.reference_of(state, viewer, id), status }
    }))
  })
}
