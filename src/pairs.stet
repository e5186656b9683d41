// The open pairs of a whole project. They're the ones that `lookalikes.of` finds a work at a time,
// but here each work's keys are read just once.
//
// None of this is stored, so it can't go stale when a merge or a reference changes a work.
import ./access { Viewer }
import ./lookalikes { Tally }
import ./state { State }
import ./work { WorkId }

// What's compared of a work.
pub type Card { id: WorkId, title: Text, tally: Tally, surname: Text? }

// Returns a card for each work that has a title, lowest id first. The keys come from the indexes,
// since working them out again takes far longer.
pub fn cards_of(state: State, viewer: Viewer) -> List<Card> {
  var surnames = Map<WorkId, Text>()
  for row in state.references.all_by(it => it.surname).under(viewer.project()) {
    surnames[row.key().1] = row.walk_key().1
  }

  var cards = state.references.all_by(it => it.title).under(viewer.project()).map(row => {
    (id, title) = (row.key().1, row.walk_key().1)
    Card { id, tally: Tally(title), title, surname: surnames.swap_remove(id) }
  })

  cards.sort_by_int(card => card.id)
  cards
}

// Some of a project's works, grouped so that only those that could look alike are compared. Each
// group has its lowest id first.
pub type Shelf { by_title: Map<Str, List<WorkId>>, by_surname: Map<Str, List<read Card>> }

pub fn Shelf.new(cards: [Card], is_included: fn(WorkId) -> Bool) -> Shelf {
  var shelf = Shelf { by_title: Map(), by_surname: Map() }
  for card in cards {
    if not is_included(card.id) { continue }
    shelf.by_title.get_or_insert(card.title, []).push(card.id)
    if card.surname is some(surname) { shelf.by_surname.get_or_insert(surname, []).push(card) }
  }

  shelf
}

// Returns the first `limit` works on the shelf that are in an open pair with this one, going up
// from the id after `above`.
fn Shelf.partners(
  self,
  state: State,
  viewer: Viewer,
  card: Card,
  above: WorkId,
  limit: Size,
) -> List<WorkId> {
  var by_title = List<WorkId>(), by_surname = List<WorkId>()
  if @by_title.get(card.title) is some(ids) {
    for id in ids[ids.partition_point(id => id <= above)..] {
      if by_title.size == limit { break }
      if lookalikes.may_be_one(state, viewer, card.id, id) { by_title.push(id) }
    }
  }

  if card.surname is some(surname) and @by_surname.get(surname) is some(others) {
    for other in others[others.partition_point(other => other.id <= above)..] {
      if by_surname.size == limit { break }
      if lookalikes.are_similar_by(card.title, card.tally, other.title, other.tally)
          and lookalikes.may_be_one(state, viewer, card.id, other.id) {
        by_surname.push(other.id)
      }
    }
  }

  var found = (by_title + by_surname).sorted()
  found.dedup()
  found.truncate(limit)
  found
}

// Whether this work is in an open pair with one on the shelf.
pub fn Shelf.has_partner(self, state: State, viewer: Viewer, cards: [Card], id: WorkId) -> Bool {
  card = cards.get(cards.partition_point(card => card.id < id)) else return false
  card.id == id and not @partners(state, viewer, card, 0, 1).is_empty()
}

// The lower id is first.
pub type Pair = (WorkId, WorkId)

// Returns the first `limit` open pairs that come after `last`, and of which either work is wanted.
pub fn after(
  state: State,
  viewer: Viewer,
  last: Pair,
  limit: Size,
  is_wanted: fn(WorkId) -> Bool,
) -> List<Pair> {
  cards = cards_of(state, viewer)
  (all, wanted) = (Shelf(cards, _ => true), Shelf(cards, id => is_wanted(id)))
  var found = List<Pair>()
  for card in cards {
    if found.size == limit { break }
    if card.id < last.0 { continue }
    above = if card.id == last.0 { max(card.id, last.1) } else { card.id }
    shelf = if is_wanted(card.id) { all } else { wanted }
    for other in shelf.partners(state, viewer, card, above, limit - found.size) {
      found.push((card.id, other))
    }
  }

  found
}
