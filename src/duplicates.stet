// The routes by which the researcher clears a project's duplicates.
import error
import json { Json }
import server/http { Request, Response, SignedIn }
import server/verbs { Verbs }
import ./access { Viewer }
import ./apart
import ./catalog
import ./merging
import ./state { database, State }

pub fn add_routes(edit router: http.Router<Text>) {
  router.write("DELETE /projects/:project/works/:id/apart/:other", withdraw)

  // Each merge moves every citation of one work.
  router.with(http.Options { cpu: 2s }, group => {
    group.write("POST /projects/:project/duplicates", settle)
  })
}

data Ruling { a: Int, b: Int, same: Bool }
type Rulings = List<Ruling> where 1 <= it.size <= 200
data NewRulings is Json { rulings: Rulings }
data Settled is Json { merged: Int }

// Returns whether it merged two works.
fn carry_out(edit state: State, viewer: Viewer, ruling: Ruling, now: Moment) -> Bool {
  (a, b) = (catalog.find(state, viewer, ruling.a), catalog.find(state, viewer, ruling.b))
  if ruling.same {
    _ = merging.merge(edit state, viewer, a, b, now)
    a != b
  } else {
    apart.keep(edit state, viewer, a, b)
    false
  }
}

fn settle(caller: SignedIn<Text>, request: Request, project: Str, new: NewRulings) -> Response {
  database.write(request, caller, (state, tx) => {
    viewer = access.writer_for(state, tx, project)
    viewer.require_researcher()
    var merged = 0
    for at, ruling in new.rulings {
      is_merged = carry_out(edit state, viewer, ruling, tx.now) catch e {
        fail error.with_field(e, "rulings[{at}]")
      }

      if is_merged { merged += 1 }
    }

    http.json_of(200, Settled { merged })
  })
}

fn withdraw(
  caller: SignedIn<Text>,
  request: Request,
  project: Str,
  id: Int,
  other: Int,
) -> Response {
  database.write(request, caller, (state, tx) => {
    viewer = access.writer_for(state, tx, project)
    viewer.require_researcher()
    (a, b) = (catalog.find(state, viewer, id), catalog.find(state, viewer, other))
    apart.withdraw(edit state, viewer, a, b)
    http.empty(204)
  })
}
