// Which work a name means. A name is a title, author and year, as `Reference.name_key` gives them.
//
// A work may be shown with a name that none of its spellings has, since its parts can come from
// several references. That's only written down when a change could take the name from it, so works
// that earlier builds saved are covered too.
import ./access { Viewer }
import ./catalog
import ./references { Reference }
import ./state { Spelling, State }
import ./work { WorkId }

// The work that was first spelled with this name.
pub fn first_spelled(state: State, viewer: Viewer, name: Str) -> WorkId? {
  claim if state.has_sound_catalog() and result is some(id) {
    state.works.row(viewer.key(id)) is not none
  }

  rows = state.spellings.all_with_key(it => it.name, (viewer.project(), name))
  catalog.first_work(state, viewer, rows.limit(1).values())
}

// Whether any of this work's spellings has the name.
pub fn is_spelled(state: State, viewer: Viewer, id: WorkId, name: Str) -> Bool {
  rows = state.spellings.all_with_key(it => it.name, (viewer.project(), name)).values()
  rows.any(row => catalog.current(state, viewer, viewer.open(row).work) == id)
}

// The work that the saved rows give this name to.
fn holder_of(state: State, viewer: Viewer, name: Str) -> WorkId? {
  claim if state.has_sound_catalog() and result is some(id) {
    state.works.row(viewer.key(id)) is not none
  }

  rows = state.spellings.all_with_key(it => it.kept_name, (viewer.project(), name))
  catalog.first_work(state, viewer, rows.reversed().limit(1).values())
    else first_spelled(state, viewer, name)
}

// A work that's shown with the name gets it if nothing holds it. It also gets it from a holder
// that's shown otherwise, if it has no DOI to be cited by.
fn new_holder(state: State, viewer: Viewer, name: Str, holder: WorkId?) -> WorkId? {
  key = (copy viewer.project(), copy name)
  shown = state.references.all_with_key(it => it.name, key)
  id = holder else return shown.limit(1).keys().first()?.1
  if shown.from(viewer.key(id)).limit(1).keys() == [viewer.key(id)] { return none }
  state.references.all_with_key(it => it.name_without_doi, key).limit(1).keys().first()?.1
}

// Returns the work that a name means, and sees that it goes on meaning that work.
pub fn keep(edit state: State, viewer: Viewer, name: Text?) -> WorkId? {
  claim identical(state, State { ..old state, spellings: state.spellings })
  claim state.differs_only_in_catalog(old state, viewer.project())
  claim if (old state).has_sound_catalog() {
    state.has_sound_catalog()
      and if result is some(id) { state.works.row(viewer.key(id)) is not none }
  }

  key = try name
  holder = holder_of(state, viewer, key)
  id = new_holder(state, viewer, key, holder) else return holder
  if not state.works.has(viewer.key(id)) { panic("a reference has no work") }
  shown = catalog.reference_of(state, viewer, id)
  reference = Reference { ..shown, authors: shown.authors.first_items(1) }
  catalog.add_spelling(edit state, viewer, Spelling { work: id, reference, is_kept_name: true })
  id
}

// Call this before a work is shown differently, or is merged.
pub fn keep_all(edit state: State, viewer: Viewer, affected: [Reference]) {
  claim identical(state, State { ..old state, spellings: state.spellings })
  claim state.differs_only_in_catalog(old state, viewer.project())
  claim if (old state).has_sound_catalog() { state.has_sound_catalog() }

  for reference in affected { _ = keep(edit state, viewer, reference.name_key()) }
}
