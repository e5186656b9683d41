// The model's titles are never merely similar, so this compares the ways of finding such pairs.
import server/saved_state
import ./apart
import ./matching
import ./references { Reference }

table Title | text: Text? {
  sleep     | "Sleep"
  marked    | "The sleep!"
  typo      | "Slep"
  typos     | "Sloop"
  subtitled | "Sleep: a review"
  anagram   | "Peels"
  missing   | none
}

table Author | text: Text? {
  berg       | "Berg, J."
  jan        | "Jan Berg"
  li         | "Li"
  missing    | none
}

data Entry { title: Title, author: Author, is_wanted: Bool }
type Entries = List<Entry> where it.size <= 12

fn are_alike(a: Reference, b: Reference) -> Bool {
  (x, y) = (a.title_key() else return false, b.title_key() else return false)
  has_same_author = a.surname_key() is not none and a.surname_key() == b.surname_key()
  x == y or (has_same_author and lookalikes.are_similar(x, y))
}

test "the pages, a shelf and a work's lookalikes all have just the open pairs" (
  entries: Entries,
  different: List<(u8, u8)>,
) {
  var state = State {}
  written = List.filled_by(entries.size, at => Reference {
    title: entries[at].title.text,
    authors: if entries[at].author.text is some(author) { [author] } else { [] },
    doi: "10.1/{at}",
  })

  // The projects on each side of "p" have the same works, and keep none apart.
  viewers = ["o", "p", "q"].map(project => {
    state.seats.insert((project, "ann"), :researcher)
    access.writer_for(state, saved_state.fake_tx("ann", Moment.epoch()), project)
  })

  for viewer in viewers {
    for reference in written {
      _ = matching.identify(edit state, viewer, reference, "", Moment.epoch())
    }
  }

  viewer = viewers[1]
  kept_apart = different.first_items(20).map(((a, b)) => (1 + Int(a) % 12, 1 + Int(b) % 12))
  var open = List<Pair>()
  for a in 1..=entries.size {
    for b in a + 1..=entries.size {
      if kept_apart.has((a, b)) or kept_apart.has((b, a)) {
        apart.keep(edit state, viewer, b, a)
      } else if are_alike(written[a - 1], written[b - 1]) {
        open.push((a, b))
      }
    }
  }

  wanted = open.filter(((a, b)) => entries[a - 1].is_wanted or entries[b - 1].is_wanted)
  for last in [(0, 0)] + open + kept_apart {
    expect after(state, viewer, last, 3, id => entries[id - 1].is_wanted)
      == wanted.filter(pair => pair > last).first_items(3)
  }

  cards = cards_of(state, viewer)
  shelf = Shelf(cards, id => entries[id - 1].is_wanted)
  for id in 1..=entries.size {
    others = open.filter(((a, b)) => a == id or b == id).map(((a, b)) => a + b - id)
    expect lookalikes.of(state, viewer, id) == others
    expect lookalikes.of(state, viewer, id, limit: 2) == others.first_items(2)
    expect shelf.has_partner(state, viewer, cards, id)
      == others.any(other => entries[other - 1].is_wanted)
  }
}
