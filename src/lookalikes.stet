// Works that may be duplicates, but not surely enough to merge without the researcher. One letter
// is a typo in most titles, and the whole difference between micro- and macroeconomics.
import ./access { Viewer }
import ./apart
import ./catalog
import ./state { State }
import ./work { WorkId }

// Returns whether at most `edits` insertions, deletions and substitutions turn `a` into `b`.
fn is_within(a: Str, b: Str, edits: Size) -> Bool {
  claim terminates
  decreases edits

  if edits == 0 { return a == b }

  same = a.common_prefix(b).size
  (x, y) = (a[same..], b[same..])
  if x.is_empty() or y.is_empty() { return x.char_count() + y.char_count() <= edits }

  // allow(deep-input): each level uses up one of the edits
  is_within(after_first(x), after_first(y), edits - 1)
    or is_within(after_first(x), y, edits - 1)
    or is_within(x, after_first(y), edits - 1)
}

fn after_first(text: Str) -> Str {
  var rest = text
  _ = rest.next_char()
  rest
}

fn one_begins_other(a: Str, b: Str) -> Bool {
  if a.size < b.size { b.starts_with(a) } else { a.starts_with(b) }
}

// This allows for a subtitle that's left out, or two typos.
pub fn are_similar(a: Str, b: Str) -> Bool { one_begins_other(a, b) or is_within(a, b, 2) }

// How often a title has each letter. Letters share the counts, which stop at 255 so that they're
// quick to compare. Neither of those can make two tallies differ by more than their titles do.
pub type Tally { counts: [u8; 32] }

pub fn Tally.new(title: Str) -> Tally {
  var counts = [u8(0); 32]
  for c in title.chars { counts[Int(c) % 32] = counts[Int(c) % 32].saturating_add(1) }
  Tally { counts }
}

// The same as `are_similar`, but most titles that aren't are ruled out by their tallies alone.
pub fn are_similar_by(a: Str, a_tally: Tally, b: Str, b_tally: Tally) -> Bool {
  var difference = 0
  for i in 0..32 {
    difference += (Int(a_tally.counts[i]) - Int(b_tally.counts[i])).abs()
  }

  // A typo changes two counts at most, and a subtitle adds no more than its size.
  if difference <= 4 { return are_similar(a, b) }
  difference <= (a.size - b.size).abs() and one_begins_other(a, b)
}

// Returns the other works that have this one's title, or its first author and a similar title, and
// that aren't kept apart from it. With a `limit`, it returns just the lowest.
pub fn of(state: State, viewer: Viewer, id: WorkId, limit: Size? = none) -> List<WorkId> {
  reference = catalog.reference_of(state, viewer, id)
  title = reference.title_key() else return []
  var found = List<WorkId>()
  if reference.surname_key() is some(surname) {
    for row in state.references.all_with_key(it => it.surname, (viewer.project(), surname)) {
      if limit == found.size { break }
      (other, other_title) = (row.key().1, viewer.open(row.value()).title_key() else continue)
      if are_similar(title, other_title) and may_be_one(state, viewer, id, other) {
        found.push(other)
      }
    }
  }

  same_title = state.references.all_with_key(it => it.title, (viewer.project(), title))
  found.extend(
    same_title.map(row => row.key().1).filter(other => may_be_one(state, viewer, id, other))
  )
  found.sort()
  found.dedup()
  if limit is some(most) { found.truncate(most) }
  found
}

// Two entries may be for one work, unless the researcher has said that they aren't.
pub fn may_be_one(state: State, viewer: Viewer, a: WorkId, b: WorkId) -> Bool {
  a != b and not apart.has(state, viewer, a, b)
}
