// The shapes that several routes read or send.
import error
import json { Json }
import server/http
import server/store
import ./access { Viewer }
import ./catalog
import ./references { Reference }
import ./state { State }
import ./trails { Status, Survey }
import ./work { WorkId }

pub type PageSize = Int where 1 <= it <= 200
pub data Paging is http.Query { from: Text = "", limit: PageSize = 50 }

// One page of a list. `next` is the `from` of the following page.
pub data Listing<T> { items: List<T>, next: Text? }
pub Listing<T: Json> is Json { writes_null = true }

pub fn Listing.of<T: Owned>(take page: store.Page<T>) -> Listing<T> {
  Listing { items: page.items, next: page.next }
}

pub data WorksQuery is http.Query { status: Status? = none, from: Text = "", limit: PageSize = 50 }

pub fn WorksQuery.keeps(self, status: Status) -> Bool { @status is none or @status == status }

pub data WorkItem is Json { id: WorkId, reference: Reference, status: Status }

pub fn work_item(state: State, viewer: Viewer, survey: Survey, id: WorkId) -> WorkItem {
  WorkItem { id, reference: catalog.reference_of(state, viewer, id), status: survey.status(id) }
}

// The limits for a route whose body may have a whole bibliography.
pub const with_bibliography = http.Options { max_body: 2_000_000, cpu: 2s }

pub data TrailStep { id: WorkId, title: Text?, doi: Text? }
pub TrailStep is Json { writes_null = true }

// Returns none if no trail leads to the work.
pub fn trail(state: State, viewer: Viewer, survey: Survey, id: WorkId) -> List<TrailStep>? {
  (try survey.trail(id)).map(step => {
    reference = catalog.reference_of(state, viewer, step)
    TrailStep { id: step, title: reference.title, doi: reference.doi }
  })
}

// The items that a request's `skip` and `limit` ask for.
pub fn part<T>(items: [T], skip: Size, limit: PageSize) -> [T] {
  items[min(skip, items.size)..].first_items(limit)
}

// The library's reply to a failure would leave out a conflict's sentence, which quotes a title.
pub fn show_error(request: http.Request, failure: error.Error) -> http.Response {
  code = http.error_code(request, failure)
  if code != "doi_conflict" { return http.coded_errors(request, failure) }

  (sentence, values) = failure.sentence() else panic("a conflict has no sentence")
  var message = sentence
  for (name, value) in values { message = message.replace("\{{name}}", value) }
  body =
    json.object().put("error", code).put("message", message).put("field", error.field_of(failure))
  http.json(failure.status, body.finish())
}
