// The pairs of works that the researcher has said are different.
import error
import ./access { Viewer }
import ./state { most_pairs_apart, pair_key, State }
import ./work { WorkId }

pub fn has(state: State, viewer: Viewer, a: WorkId, b: WorkId) -> Bool {
  state.apart.has(pair_key(viewer.project(), a, b))
}

// Returns the works that this one is apart from, lowest first.
pub fn from(state: State, viewer: Viewer, id: WorkId) -> List<WorkId> {
  lower = state.apart.all_with_key(it => it.higher, viewer.key(id)).keys().map(key => key.1)
  higher = state.apart.all().under(viewer.key(id)).keys().map(key => key.2)
  lower + higher
}

pub fn keep(edit state: State, viewer: Viewer, a: WorkId, b: WorkId) {
  if a == b {
    fail error.conflict("the two ids lead to one work", code: "same_work")
  }

  state.apart.put(pair_key(viewer.project(), a, b), ())

  // The rules would refuse this too, but couldn't say which ruling it was.
  if state.apart.count_under(viewer.project()) > most_pairs_apart {
    fail error.conflict("A project can keep 200,000 pairs apart.", code: "pairs_apart")
  }
}

pub fn withdraw(edit state: State, viewer: Viewer, a: WorkId, b: WorkId) {
  if not has(state, viewer, a, b) { fail error.not_found() }
  state.apart.remove(pair_key(viewer.project(), a, b))
}

// What was apart from `gone` is now apart from `kept`.
pub fn move(edit state: State, viewer: Viewer, gone: WorkId, kept: WorkId) {
  for other in from(state, viewer, gone) {
    state.apart.remove(pair_key(viewer.project(), gone, other))
    state.apart.put(pair_key(viewer.project(), kept, other), ())
  }
}
