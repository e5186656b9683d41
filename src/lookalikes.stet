// Works that may be duplicates, but not surely enough to merge without the researcher. One letter
// is a typo in most titles, and the whole difference between micro- and macroeconomics.
import ./access { Viewer }
import ./apart
import ./catalog
import ./state { State }
import ./work { WorkId }

// Returns whether at most `edits` insertions, deletions and substitutions turn `a` into `b`.
fn is_within(a: [Char], b: [Char], edits: Size) -> Bool {
  claim terminates
  decreases edits

  var same: Size = 0
  while same < a.size and same < b.size and a[same] == b[same] { same += 1 }
  if same == a.size or same == b.size { return (a.size - b.size).abs() <= edits }
  if edits == 0 { return false }

  // allow(deep-input): each level uses up one of the edits
  is_within(a[same + 1..], b[same + 1..], edits - 1)
    or is_within(a[same + 1..], b[same..], edits - 1)
    or is_within(a[same..], b[same + 1..], edits - 1)
}

// This allows for a subtitle that's left out, or two typos.
pub fn are_similar(a: Str, b: Str) -> Bool {
  a.starts_with(b) or b.starts_with(a) or is_within(a.char_list(), b.char_list(), 2)
}

// Returns the other works that have this one's title, or its first author and a similar title, and
// that aren't kept apart from it.
pub fn of(state: State, viewer: Viewer, id: WorkId) -> List<WorkId> {
  reference = catalog.reference_of(state, viewer, id)
  title = reference.title_key() else return []
  same_title = state.references.all_with_key(it => it.title, (viewer.project(), title))
  var found = Set.of(same_title.map(row => row.key().1))
  if reference.surname_key() is some(surname) {
    for row in state.references.all_with_key(it => it.surname, (viewer.project(), surname)) {
      other = viewer.open(row.value()).title_key() else continue
      if are_similar(title, other) { found.add(row.key().1) }
    }
  }

  found.keys().filter(other => other != id and not apart.has(state, viewer, id, other)).sorted()
}
