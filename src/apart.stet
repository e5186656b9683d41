// The pairs of works that the researcher has said are different.
import error
import ./access { Viewer }
import ./quotas { Quota }
import ./state { pair_key, State }
import ./work { WorkId }

pub fn has(state: State, viewer: Viewer, a: WorkId, b: WorkId) -> Bool {
  state.apart.has(pair_key(viewer.project(), a, b))
}

// Returns the works that this one is apart from, lowest first.
pub fn from(state: State, viewer: Viewer, id: WorkId) -> List<WorkId> {
  claim every other: WorkId {
    result.has(other) == (has_row(state, viewer, other, id) or has_row(state, viewer, id, other))
  }

  lower = state.apart.all_with_key(it => it.higher, viewer.key(id)).keys().map(key => key.1)
  prove every other: WorkId { lower.has(other) == has_row(state, viewer, other, id) }
  higher = state.apart.all().under(viewer.key(id)).keys().map(key => key.2)
  prove every other: WorkId { higher.has(other) == has_row(state, viewer, id, other) }
  lower + higher
}

pub fn keep(edit state: State, viewer: Viewer, a: WorkId, b: WorkId) {
  if a == b {
    fail error.conflict("the two ids lead to one work", code: "same_work")
  }

  state.apart.put(pair_key(viewer.project(), a, b), ())

  // The rules would refuse this too, but couldn't say which pair it was.
  quota = Quota.pairs_apart
  if state.apart.count_under(viewer.project()) > quota.most {
    fail error.conflict("{quota.message}", code: "{quota}")
  }
}

pub fn withdraw(edit state: State, viewer: Viewer, a: WorkId, b: WorkId) {
  if not has(state, viewer, a, b) { fail error.not_found() }
  state.apart.remove(pair_key(viewer.project(), a, b))
}

spec fn has_row(state: State, viewer: Viewer, a: WorkId, b: WorkId) -> Bool {
  state.apart.row((viewer.project(), a, b)) is not none
}

// What was apart from `gone` is now apart from `kept`.
pub fn move(edit state: State, viewer: Viewer, gone: WorkId, kept: WorkId) {
  require gone != kept
  claim identical(state, State { ..old state, apart: state.apart })
  claim state.differs_only_in_catalog(old state, viewer.project())
  spec project = viewer.project()
  spec was = (old state).pairing()
  claim if was.is_sound() and not was.has_pair(project, gone, kept) {
    state.pairing().moves_pairs(was, project, gone, kept)
  }

  others = from(state, viewer, gone)
  for at, other in others {
    invariant if was.is_sound() and not was.has_pair(project, gone, kept) {
      every a: WorkId {
        every b: WorkId {
          has_row(state, viewer, a, b)
            == if (a == gone and others[..at].has(b)) or (b == gone and others[..at].has(a)) {
              false
            } else if (a == kept and others[..at].has(b)) or (b == kept and others[..at].has(a)) {
              a < b
            } else {
              has_row(old state, viewer, a, b)
            }
        }
      }
    }

    state.apart.remove(pair_key(viewer.project(), gone, other))
    state.apart.put(pair_key(viewer.project(), kept, other), ())
  }
}
