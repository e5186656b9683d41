// Works that may be duplicates, but not surely enough to merge without the researcher. One letter
// is a typo in most titles, and the whole difference between micro- and macroeconomics.
import ./access { Viewer }
import ./apart
import ./catalog
import ./state { State }
import ./work { WorkId }

// Returns whether at most `edits` insertions, deletions and substitutions turn `a` into `b`.
fn is_within(a: Str, b: Str, edits: Size) -> Bool {
  claim terminates
  decreases edits

  if edits == 0 { return a == b }

  same = a.common_prefix(b).size
  (x, y) = (a[same..], b[same..])
  if x.is_empty() or y.is_empty() { return x.char_count() + y.char_count() <= edits }

  // allow(deep-input): each level uses up one of the edits
  is_within(after_first(x), after_first(y), edits - 1)
    or is_within(after_first(x), y, edits - 1)
    or is_within(x, after_first(y), edits - 1)
}

fn after_first(text: Str) -> Str {
  var rest = text
  _ = rest.next_char()
  rest
}

// This allows for a subtitle that's left out, or two typos.
pub fn are_similar(a: Str, b: Str) -> Bool {
  a.starts_with(b) or b.starts_with(a) or is_within(a, b, 2)
}

// Returns the other works that have this one's title, or its first author and a similar title, and
// that aren't kept apart from it.
pub fn of(state: State, viewer: Viewer, id: WorkId) -> List<WorkId> {
  reference = catalog.reference_of(state, viewer, id)
  title = reference.title_key() else return []
  same_title = state.references.all_with_key(it => it.title, (viewer.project(), title))
  var found = Set.of(same_title.map(row => row.key().1))
  if reference.surname_key() is some(surname) {
    for row in state.references.all_with_key(it => it.surname, (viewer.project(), surname)) {
      other = viewer.open(row.value()).title_key() else continue
      if are_similar(title, other) { found.add(row.key().1) }
    }
  }

  found.keys().filter(other => other != id and not apart.has(state, viewer, id, other)).sorted()
}
