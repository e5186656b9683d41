import server/saved_state
import ./mentions { Mention }
import ./model { Model }

// Each way to write one of two titles, one of two DOIs, or a title and a DOI.
const ways: List<Mention> = [
  Mention { paper: :b, form: :title },
  Mention { paper: :c, form: :title },
  Mention { paper: :b, form: :doi },
  Mention { paper: :c, form: :doi },
  Mention { paper: :b, form: :both },
  Mention { paper: :c, form: :both },
  Mention { paper: :b, form: :both, slip: :doi_of(:c) },
  Mention { paper: :c, form: :both, slip: :doi_of(:b) },
]

// Every work that's known after `accepted_after` references is then accepted.
fn expect_same_works(sequence: [Mention], accepted_after: Int) {
  var state = State {}, model = Model {}
  state.seats.insert(("p", "ann"), :researcher)
  viewer = access.writer_for(state, saved_state.fake_tx("ann", Moment.epoch()), "p")
  for at, mention in sequence {
    if at == accepted_after {
      for id in model.entries.map(entry => entry.id) {
        model.decide(id, true)
        edit_work(edit state, viewer, id, work => work.decide(:accepted))
      }
    }

    reference = json.decode<Reference>(json.encode(mention.written().parts))
    expect identify(edit state, viewer, reference, Moment.epoch())
      == model.identify(mention.written())
  }

  for id in 1..=model.last_id() { expect find(state, viewer, id) == model.current(id) }
}

test "any four references to two papers mean the works that the model says" {
  set_time_limit(120s)
  accepted_after = each(0, 2)
  for choice in 0..8 * 8 * 8 * 8 {
    sequence = [1, 8, 64, 512].map(place => ways[choice / place % 8])
    expect_same_works(sequence, accepted_after)
  }
}
