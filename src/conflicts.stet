// Catching a reference that has another paper's DOI.
import error
import ./access { Viewer }
import ./catalog
import ./lookalikes
import ./references { Reference }
import ./state { State }
import ./work { WorkId }

// Refuses a reference that has this work's DOI, but seems to be about another paper.
pub fn require_none(state: State, viewer: Viewer, id: WorkId, reference: Reference, field: Str) {
  title = reference.title_key() else return
  shown = catalog.reference_of(state, viewer, id)
  known_title = shown.title else return
  if has_title_like(shown, title)
      or reference.shares_surname_and_year(shown)
      or catalog.spellings(state, viewer, id).any(spelling => has_title_like(spelling, title)) {
    return
  }

  // A sentence's values go to the sender, and stay out of the log.
  conflict = error.conflict("the DOI belongs to another work", code: "doi_conflict")
  fail error.with_sentence(
    error.with_field(conflict, "{field}.doi"),
    `the DOI belongs to "{title}"`,
    [("title", known_title)],
  )
}

fn has_title_like(reference: Reference, title_key: Str) -> Bool {
  reference.title_key() is some(own) and lookalikes.are_similar(own, title_key)
}
