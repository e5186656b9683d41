// Making one work of two that turn out to be the same.
import error
import ./access { Viewer }
import ./apart
import ./catalog
import ./names
import ./state { merging_keeps_apart, State }
import ./work { WorkId }

// The work that was found first keeps its id, which is returned. The other's id leads to it.
pub fn merge(edit state: State, viewer: Viewer, a: WorkId, b: WorkId, now: Moment) -> WorkId {
  claim state.differs_only_in_catalog(old state, viewer.project())
  claim if succeeds {
    state.stays_sound_and_keeps_works(old state, viewer.project(), now)
  }

  claim if succeeds and (old state).has_sound_catalog() {
    state.keeps_decisions(old state, viewer.project())
  }

  claim if succeeds
      and (old state).has_sound_catalog()
      and not settles_doubt(old state, viewer, a, b) {
    state.keeps_doubts(old state, viewer.project())
  }

  claim if succeeds {
    result == min(a, b) and (a == b or state.works.row((viewer.project(), result)) is not none)
  }

  claim if a == b { identical(state, old state) }

  if a == b { return a }
  if apart.has(state, viewer, a, b) {
    fail error.conflict("the researcher has kept the two apart", code: "kept_apart")
  }

  (kept, gone) = (min(a, b), max(a, b))
  other = catalog.work_of(state, viewer, gone)
  merged = catalog.work_of(state, viewer, kept).merged_with(other, now)
    else fail error.conflict("one is accepted and the other rejected", code: "decisions_differ")

  ours = catalog.reference_of(state, viewer, kept)
  theirs = catalog.reference_of(state, viewer, gone)
  shown = ours.completed_by(theirs)
  names.keep_all(edit state, viewer, [ours, theirs, shown])

  state.works.put(viewer.key(kept), merged)
  state.works.remove(viewer.key(gone))
  if shown != ours { state.references.put(viewer.key(kept), viewer.seal(shown)) }
  state.references.remove(viewer.key(gone))
  move_citations(edit state, viewer, gone, kept)
  apart.move(edit state, viewer, gone, kept)
  redirect(edit state, viewer, gone, kept)
  prove if (old state).has_sound_citations() { state.has_sound_citations() }

  // The pairs and the ids that led to `gone` have moved together, so what was apart still is.
  spec was = (old state).pairing()
  prove if (old state).has_sound_merges() and was.is_sound() {
    state.pairing().keeps_apart(was)
  } by {
    merging_keeps_apart(was, state.pairing(), viewer.project(), gone, kept)
  }

  prove if (old state).has_sound_merges() { state.pairing().keeps_apart(was) }
  kept
}

// Whether merging these would decide a work that's waiting for the researcher.
pub fn settles_doubt(state: State, viewer: Viewer, a: WorkId, b: WorkId) -> Bool {
  (x, y) = (catalog.work_of(state, viewer, a), catalog.work_of(state, viewer, b))
  (x.awaits_researcher() and y.decision is not none)
    or (y.awaits_researcher() and x.decision is not none)
}

// Has `gone`, and each id that led to it, lead to `kept`.
fn redirect(edit state: State, viewer: Viewer, gone: WorkId, kept: WorkId) {
  claim identical(state, State { ..old state, merges: state.merges })
  claim state.differs_only_in_catalog(old state, viewer.project())
  claim every id: WorkId {
    spec was = (old state).merges.row((viewer.project(), id))
    state.merges.row((viewer.project(), id))
      == if id == gone or was == gone { some(kept) } else { was }
  }

  ids = catalog.all_ids(state, viewer, gone)
  for at, id in ids {
    invariant every other: WorkId {
      state.merges.row((viewer.project(), other))
        == if ids[..at].has(other) {
          some(kept)
        } else {
          (old state).merges.row((viewer.project(), other))
        }
    }

    state.merges.put(viewer.key(id), kept)
  }
}

spec fn cites(state: State, viewer: Viewer, from: WorkId, to: WorkId) -> Bool {
  state.citations.row((viewer.project(), from, to)) is not none
}

fn move_citations(edit state: State, viewer: Viewer, gone: WorkId, kept: WorkId) {
  require gone != kept
  claim identical(state, State { ..old state, citations: state.citations })
  claim state.differs_only_in_catalog(old state, viewer.project())
  claim every from: WorkId {
    every to: WorkId {
      cites(state, viewer, from, to)
        == (from != gone
          and to != gone
          and (cites(old state, viewer, from, to)
            or (from == kept and to != kept and cites(old state, viewer, gone, to))
            or (to == kept and from != kept and cites(old state, viewer, from, gone))))
    }
  }

  references = catalog.cites(state, viewer, gone)
  for at, cited in references {
    invariant every from: WorkId {
      every to: WorkId {
        cites(state, viewer, from, to)
          == if references[..at].has(to) and (from == gone or (from == kept and to != kept)) {
            from == kept
          } else {
            cites(old state, viewer, from, to)
          }
      }
    }

    state.citations.remove((viewer.project(), gone, cited))
    catalog.add_citation(edit state, viewer, kept, cited)
  }

  spec halfway = state
  citers = catalog.cited_by(state, viewer, gone)
  for at, citing in citers {
    invariant every from: WorkId {
      every to: WorkId {
        cites(state, viewer, from, to)
          == if citers[..at].has(from) and (to == gone or (to == kept and from != kept)) {
            to == kept
          } else {
            cites(halfway, viewer, from, to)
          }
      }
    }

    state.citations.remove((viewer.project(), citing, gone))
    catalog.add_citation(edit state, viewer, citing, kept)
  }
}
