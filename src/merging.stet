// Making one work of two that turn out to be the same.
import error
import ./access { Viewer }
import ./catalog
import ./state { State }
import ./work { WorkId }

// The work that was found first keeps its id, which is returned. The other's id leads to it.
pub fn merge(edit state: State, viewer: Viewer, a: WorkId, b: WorkId, now: Moment) -> WorkId {
  claim state.differs_only_in_catalog(old state, viewer.project())

  if a == b { return a }

  (kept, gone) = (min(a, b), max(a, b))
  other = catalog.work_of(state, viewer, gone)
  merged = catalog.work_of(state, viewer, kept).merged_with(other, now)
    else fail error.conflict("one is accepted and the other rejected", code: "decisions_differ")

  state.works.put(viewer.key(kept), merged)
  state.works.remove(viewer.key(gone))
  reference = catalog.reference_of(state, viewer, gone)
  catalog.complete_reference(edit state, viewer, kept, reference)
  state.references.remove(viewer.key(gone))
  move_citations(edit state, viewer, gone, kept)
  redirect(edit state, viewer, gone, kept)
  kept
}

fn redirect(edit state: State, viewer: Viewer, gone: WorkId, kept: WorkId) {
  claim state.differs_only_in_catalog(old state, viewer.project())

  for id in catalog.all_ids(state, viewer, gone) { state.merges.put(viewer.key(id), kept) }
}

fn move_citations(edit state: State, viewer: Viewer, gone: WorkId, kept: WorkId) {
  claim state.differs_only_in_catalog(old state, viewer.project())

  for cited in catalog.cites(state, viewer, gone) {
    state.citations.remove((viewer.project(), gone, cited))
    catalog.add_citation(edit state, viewer, kept, cited)
  }

  for citing in catalog.cited_by(state, viewer, gone) {
    state.citations.remove((viewer.project(), citing, gone))
    catalog.add_citation(edit state, viewer, citing, kept)
  }
}
