// The routes by which the researcher clears a project's duplicates.
import error
import json { Json }
import server/http { Request, Response, SignedIn }
import server/verbs { Verbs }
import ./access { Viewer }
import ./apart
import ./catalog
import ./merging
import ./pairs { Pair }
import ./state { database, State }
import ./surveys
import ./views { Listing, WorkItem, WorksQuery }

pub fn add_routes(edit router: http.Router<Text>) {
  router.read("GET /projects/:project/duplicates", list)
  router.write("DELETE /projects/:project/works/:id/apart/:other", withdraw)

  // This is time enough for the merges to move all of a full project's citations once.
  router.with(http.Options { cpu: 10s }, group => {
    group.write("POST /projects/:project/duplicates", settle)
  })
}

// A cursor is the last pair that was shown, which needn't still be open.
fn cursor_at(pair: Pair) -> Text { "{pair.0}-{pair.1}" }

fn read_cursor(cursor: Str) -> Pair? {
  (a, b) = cursor.cut('-')
  (try a.to_int(), try (try b).to_int())
}

data PairItem is Json { a: WorkItem, b: WorkItem }

fn list(
  caller: SignedIn<Text>,
  request: Request,
  project: Str,
  wanted: WorksQuery,
) -> Listing<PairItem> {
  // As in the other lists, anything but a cursor gets the first page.
  last = read_cursor(wanted.from) else (0, 0)
  database.read(request, state => {
    viewer = access.viewer_for(state, caller, project)
    survey = surveys.of(state, viewer)

    // One more pair than fits shows that there's another page.
    found =
      pairs.after(state, viewer, last, wanted.limit + 1, id => wanted.keeps(survey.status(id)))
    items = found.first_items(wanted.limit).map(((a, b)) => PairItem {
      a: views.work_item(state, viewer, survey, a),
      b: views.work_item(state, viewer, survey, b),
    })

    next: Text? = if found.size > wanted.limit { cursor_at(found[wanted.limit - 1]) } else { none }
    Listing { items, next }
  })
}

// What the researcher says of two works: that they're the same, or different.
data PairAnswer { a: Int, b: Int, same: Bool }
type PairAnswers = List<PairAnswer> where 1 <= it.size <= 200

// The API calls these rulings. In the code, a ruling is only ever her decision about a work.
data NewAnswers is Json { rulings: PairAnswers }

data Settled is Json { merged: Int }

// Returns whether it merged two works.
fn carry_out(edit state: State, viewer: Viewer, answer: PairAnswer, now: Moment) -> Bool {
  claim state.differs_only_in_catalog(old state, viewer.project())
  claim if succeeds {
    state.stays_sound_and_keeps_works(old state, viewer.project(), now)
  }

  // The ids then mean one work, or two that are apart.
  claim if succeeds and (old state).has_sound_catalog() and (old state).pairing().is_sound() {
    if answer.same {
      state.pairing().current_id(viewer.project(), answer.a)
        == state.pairing().current_id(viewer.project(), answer.b)
    } else {
      state.pairing().is_apart(viewer.project(), answer.a, answer.b)
    }
  }

  (a, b) = (catalog.find(state, viewer, answer.a), catalog.find(state, viewer, answer.b))
  if answer.same {
    _ = merging.merge(edit state, viewer, a, b, now)
    a != b
  } else {
    apart.keep(edit state, viewer, a, b)
    false
  }
}

// Returns the number of merges.
fn carry_out_all(edit state: State, viewer: Viewer, answers: [PairAnswer], now: Moment) -> Int {
  claim state.differs_only_in_catalog(old state, viewer.project())
  claim if succeeds {
    state.stays_sound_and_keeps_works(old state, viewer.project(), now)
  }

  claim if succeeds and (old state).has_sound_catalog() and (old state).pairing().is_sound() {
    every answer in answers {
      answer.same or state.pairing().is_apart(viewer.project(), answer.a, answer.b)
    }
  }

  var merged = 0
  for at, answer in answers {
    invariant state.stays_sound_and_keeps_works(old state, viewer.project(), now)
    invariant if (old state).has_sound_catalog() and (old state).pairing().is_sound() {
      every done in answers[..at] {
        done.same or state.pairing().is_apart(viewer.project(), done.a, done.b)
      }
    }

    is_merged = carry_out(edit state, viewer, answer, now) catch e {
      fail error.with_field(e, "rulings[{at}]")
    }

    if is_merged { merged += 1 }
  }

  merged
}

fn settle(caller: SignedIn<Text>, request: Request, project: Str, new: NewAnswers) -> Response {
  database.write(request, caller, (state, tx) => {
    viewer = access.writer_for(state, tx, project)
    viewer.require_researcher()
    merged = carry_out_all(edit state, viewer, new.rulings, tx.now)
    http.json_of(200, Settled { merged })
  })
}

fn withdraw(
  caller: SignedIn<Text>,
  request: Request,
  project: Str,
  id: Int,
  other: Int,
) -> Response {
  database.write(request, caller, (state, tx) => {
    viewer = access.writer_for(state, tx, project)
    viewer.require_researcher()
    (a, b) = (catalog.find(state, viewer, id), catalog.find(state, viewer, other))
    apart.withdraw(edit state, viewer, a, b)
    http.empty(204)
  })
}
