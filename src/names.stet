// Which work a name means. A name is a title, author and year, as `Reference.name_key` gives them.
//
// A work may be shown with a name that none of its spellings has, since its parts can come from
// several references. That's only written down when a change could take the name from it, so works
// that earlier builds saved are covered too.
import ./access { Viewer }
import ./catalog
import ./references { Reference }
import ./state { Spelling, State }
import ./work { WorkId }

// The work that a name means. `is_saved` is false if no row says so yet, and the work only has the
// name by being shown with it.
pub data Holder { work: WorkId, is_saved: Bool }

pub fn holder_of(state: State, viewer: Viewer, name: Str) -> Holder? {
  claim if state.has_sound_catalog() and result is some(holder) {
    state.works.row(viewer.key(holder.work)) is not none
  }

  saved = last_kept(state, viewer, name) else first_spelled(state, viewer, name)
  if new_holder(state, viewer, name, saved) is some(work) {
    if not state.works.has(viewer.key(work)) { panic("a reference has no work") }
    return Holder { work, is_saved: false }
  }

  Holder { work: try saved, is_saved: true }
}

// A name is kept again each time that it passes to another work, so the latest row wins.
fn last_kept(state: State, viewer: Viewer, name: Str) -> WorkId? {
  claim if state.has_sound_catalog() and result is some(id) {
    state.works.row(viewer.key(id)) is not none
  }

  rows = state.spellings.all_with_key(it => it.kept_name, (viewer.project(), name))
  catalog.spelled_work(state, viewer, try rows.reversed().limit(1).values().first())
}

// The earliest spelling wins, so that a later one doesn't change what the name means.
pub fn first_spelled(state: State, viewer: Viewer, name: Str) -> WorkId? {
  claim if state.has_sound_catalog() and result is some(id) {
    state.works.row(viewer.key(id)) is not none
  }

  rows = state.spellings.all_with_key(it => it.name, (viewer.project(), name))
  catalog.spelled_work(state, viewer, try rows.limit(1).values().first())
}

// A work that's shown with the name gets it if no row gives it to any work. It also gets it from a
// `saved` holder that's shown otherwise, if it has no DOI to be cited by.
fn new_holder(state: State, viewer: Viewer, name: Str, saved: WorkId?) -> WorkId? {
  key = (copy viewer.project(), copy name)
  shown = state.references.all_with_key(it => it.name, key)
  id = saved else return shown.limit(1).keys().first()?.1
  is_shown_so = shown.from(viewer.key(id)).limit(1).keys() == [viewer.key(id)]
  if is_shown_so { return none }
  state.references.all_with_key(it => it.name_without_doi, key).limit(1).keys().first()?.1
}

// Whether any of this work's spellings has the name.
pub fn is_spelled(state: State, viewer: Viewer, id: WorkId, name: Str) -> Bool {
  rows = state.spellings.all_with_key(it => it.name, (viewer.project(), name)).values()
  rows.any(row => catalog.spelled_work(state, viewer, row) == id)
}

// Saves the holder's name if it isn't saved yet, so that it goes on meaning that work.
pub fn keep(edit state: State, viewer: Viewer, holder: Holder) {
  claim identical(state, State { ..old state, spellings: state.spellings })
  claim state.differs_only_in_catalog(old state, viewer.project())
  claim if (old state).has_sound_catalog()
      and state.works.row(viewer.key(holder.work)) is not none {
    state.has_sound_catalog()
  }

  if holder.is_saved { return }
  shown = catalog.reference_of(state, viewer, holder.work)
  reference = Reference { ..shown, authors: shown.authors.first_items(1) }
  kept = Spelling { work: holder.work, reference, is_kept_name: true }
  catalog.add_spelling(edit state, viewer, kept)
}

// Call this before a work is shown differently, or is merged.
pub fn keep_all(edit state: State, viewer: Viewer, affected: [Reference]) {
  claim identical(state, State { ..old state, spellings: state.spellings })
  claim state.differs_only_in_catalog(old state, viewer.project())
  claim if (old state).has_sound_catalog() { state.has_sound_catalog() }

  for reference in affected {
    name = reference.name_key() else continue
    if holder_of(state, viewer, name) is some(holder) { keep(edit state, viewer, holder) }
  }
}
