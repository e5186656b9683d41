// The routes by which readers work through the queue.
import json { Json }
import server/http { Request, SignedIn }
import server/verbs { Verbs }
import ./access
import ./catalog
import ./ranking
import ./references { Reference }
import ./state { database }
import ./views { PageSize }
import ./work { WorkId }

pub fn add_routes(edit router: http.Router<Text>) {
  router.read("GET /projects/:project/queue", show_queue)
}

// The order changes with every judgment, so there's no cursor that could keep a place in it.
data QueuePart is http.Query { skip: Size = 0, limit: PageSize = 50 }

data QueueItem { id: WorkId, reference: Reference, score: Int }
data Queue { items: List<QueueItem>, total: Int }
Queue is Json { writes_null = true }

fn show_queue(caller: SignedIn<Text>, request: Request, project: Str, wanted: QueuePart) -> Queue {
  database.read(request, state => {
    viewer = access.viewer_for(state, caller, project)
    survey = catalog.survey(state, viewer)
    places = ranking.queue(survey)
    items = places[min(wanted.skip, places.size)..].first_items(wanted.limit).map(place => {
      QueueItem {
        id: place.id,
        reference: catalog.reference_of(state, viewer, place.id),
        score: place.score,
      }
    })

    Queue { items, total: places.size }
  })
}
