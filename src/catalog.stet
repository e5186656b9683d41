// Reading and writing the rows of a project's works. matching.stet decides which ones to add.
import error
import server/private_rows { Private }
import ./access { Viewer }
import ./references { Reference }
import ./state { Judgment, Spelling, State }
import ./work { Work, WorkId }

pub fn work_of(state: State, viewer: Viewer, id: WorkId) -> Work {
  state.works.get(viewer.key(id)) else panic("a work is missing")
}

pub fn edit_work(edit state: State, viewer: Viewer, id: WorkId, change: fn(edit Work)) {
  var work = work_of(state, viewer, id)
  change(edit work)
  state.works.put(viewer.key(id), work)
}

pub fn reference_of(state: State, viewer: Viewer, id: WorkId) -> Reference {
  viewer.open(state.references.get(viewer.key(id)) else panic("a work has no reference"))
}

// Returns the id that a work has now, after any merges.
pub fn current(state: State, viewer: Viewer, id: WorkId) -> WorkId {
  state.merges.get(viewer.key(id)) else id
}

// The same, for an id that a caller sent.
pub fn find(state: State, viewer: Viewer, id: Int) -> WorkId {
  found = current(state, viewer, id)
  if not state.works.has(viewer.key(found)) { fail error.not_found() }
  found
}

// A work's id, and those of the works that were merged into it.
pub fn all_ids(state: State, viewer: Viewer, id: WorkId) -> List<WorkId> {
  claim every other: WorkId {
    result.has(other) == (other == id or state.merges.row((viewer.project(), other)) == id)
  }

  var ids = state.merges.all_with_key(it => it.kept, viewer.key(id)).keys().map(key => key.1)
  ids.insert(0, id)
  ids
}

pub fn cites(state: State, viewer: Viewer, id: WorkId) -> List<WorkId> {
  claim every to: WorkId {
    result.has(to) == (state.citations.row((viewer.project(), id, to)) is not none)
  }

  state.citations.all().under(viewer.key(id)).keys().map(key => key.2)
}

pub fn cited_by(state: State, viewer: Viewer, id: WorkId) -> List<WorkId> {
  claim every from: WorkId {
    result.has(from) == (state.citations.row((viewer.project(), from, id)) is not none)
  }

  state.citations.all_with_key(it => it.cited, viewer.key(id)).keys().map(key => key.1)
}

pub fn spellings(state: State, viewer: Viewer, id: WorkId) -> List<Reference> {
  all_ids(state, viewer, id).flat_map(each_id => {
    rows = state.spellings.all_with_key(it => it.work, viewer.key(each_id))
    rows.map(row => viewer.open(row.value()).reference)
  })
}

// Oldest first.
pub fn judgments(state: State, viewer: Viewer, id: WorkId) -> List<Judgment> {
  var rows = all_ids(state, viewer, id).flat_map(each_id => {
    state.judgments.all_with_key(it => it.work, viewer.key(each_id)).to_list()
  })

  rows.sort_by(((key, _)) => key.1)
  rows.map(((_, stored)) => viewer.open(stored))
}

// The works that a member has claimed, including those whose claims have run out.
pub fn held_by(state: State, viewer: Viewer, member: Str) -> List<WorkId> {
  state.works.all_with_key(it => it.holder, (viewer.project(), member)).map(row => row.key().1)
}

// The work that a saved spelling leads to, after any merges.
pub fn spelled_work(state: State, viewer: Viewer, stored: Private<Spelling>) -> WorkId {
  current(state, viewer, viewer.open(stored).work)
}

pub fn add_work(edit state: State, viewer: Viewer, reference: Reference) -> WorkId {
  id = state.works.count_under(viewer.project()) + state.merges.count_under(viewer.project()) + 1
  if state.merges.has(viewer.key(id)) { panic("a new work has a merged one's id") }
  state.works.insert(viewer.key(id), Work {})
  state.references.insert(viewer.key(id), viewer.seal(reference))
  id
}

pub fn add_spelling(edit state: State, viewer: Viewer, take spelling: Spelling) {
  claim identical(state, State { ..old state, spellings: state.spellings })
  claim state.differs_only_in_catalog(old state, viewer.project())
  claim if (old state).has_sound_catalog()
      and state.works.row(viewer.key(spelling.work)) is not none {
    state.has_sound_catalog()
  }

  number = state.spellings.count_under(viewer.project())
  state.spellings.insert(viewer.key(number), viewer.seal(spelling))
}

// A citation counts once however often it's entered, and a paper can't vouch for itself.
pub fn add_citation(edit state: State, viewer: Viewer, from: WorkId, to: WorkId) {
  if from != to { state.citations.put((viewer.project(), from, to), ()) }
}
