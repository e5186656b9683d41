// These call `identify` without a server, so that they can try every short run of references.
import json
import random
import server/saved_state
import ./catalog { add_spelling, add_work, edit_work, find, reference_of, work_of }
import ./mentions { Mention, Paper }
import ./model { Model, Name, Parts, PairAnswer, Written }

fn each_sequence(first: Paper, second: Paper, check: fn([Mention])) {
  // Each way to write one of the two titles, one of the two DOIs, or a title and a DOI.
  ways = [
    Mention { paper: first, form: :title },
    Mention { paper: second, form: :title },
    Mention { paper: first, form: :doi },
    Mention { paper: second, form: :doi },
    Mention { paper: first, form: :both },
    Mention { paper: second, form: :both },
    Mention { paper: first, form: :both, slip: :doi_of(second) },
    Mention { paper: second, form: :both, slip: :doi_of(first) },
  ]

  for choice in 0..8 * 8 * 8 * 8 {
    check([1, 8, 64, 512].map(place => ways[choice / place % 8]))
  }
}

fn new_project() -> (State, Viewer) {
  var state = State {}
  state.seats.insert(("p", "ann"), :researcher)
  viewer = access.writer_for(state, saved_state.fake_tx("ann", Moment.epoch()), "p")
  (state, viewer)
}

// Returns none if the reference conflicts.
fn try_identify(edit state: State, viewer: Viewer, reference: Reference) -> WorkId? {
  identify(edit state, viewer, reference, "reference", Moment.epoch()) catch e {
    expect e.client_code() == "doi_conflict"
    return none
  }
}

fn enter(edit state: State, viewer: Viewer, mention: Mention) -> WorkId? {
  try_identify(edit state, viewer, json.decode<Reference>(json.encode(mention.written().parts)))
}

fn work_ids(state: State) -> List<WorkId> { state.works.all().keys().map(key => key.1) }

// Every work that's known after `accepted_after` references is then accepted.
fn expect_same_works(sequence: [Mention], accepted_after: Int) {
  (empty, viewer) = new_project()
  var state = empty, model = Model {}
  for at, mention in sequence {
    if at == accepted_after {
      for id in model.entries.map(entry => entry.id) {
        model.decide(id, true)
        edit_work(edit state, viewer, id, work => work.decide(:accepted))
      }
    }

    written = mention.written()
    expected: WorkId? = if model.conflicts(written) { none } else { model.identify(written) }
    expect enter(edit state, viewer, mention) == expected
  }

  for id in 1..=model.last_id() { expect find(state, viewer, id) == model.current(id) }
}

test "any four references to two papers mean the works that the model says" {
  set_time_limit(120s)
  (second, accepted_after) = (each(Paper.c, Paper.d), each(0, 2))
  each_sequence(:b, second, sequence => expect_same_works(sequence, accepted_after))
}

// This doesn't ask the model, which shares the rule for merging.
test "whatever references follow, a decision stays with the paper that it was made about" {
  set_time_limit(120s)
  (decided, decision) = (each(1, 2), each(work.Decision.all))
  each_sequence(:b, :c, sequence => {
    (empty, viewer) = new_project()
    var state = empty
    for mention in sequence {
      titles = work_ids(state).map(id => (id, reference_of(state, viewer, id).title))
      _ = enter(edit state, viewer, mention)
      for (id, title) in titles {
        now = find(state, viewer, id)
        if title is none or work_of(state, viewer, now).decision is none { continue }
        expect reference_of(state, viewer, now).title == title
      }

      if work_ids(state).has(decided) {
        edit_work(edit state, viewer, decided, work => work.decide(decision))
      }
    }
  })
}

// Nor does this. These papers differ in their author or their year, or lack one.
test "whichever DOIs two unlike papers are cited with, each means a work that looks like it" {
  set_time_limit(120s)
  (first, second) =
    each((Paper.b, Paper.d), (Paper.b, Paper.f), (Paper.d, Paper.e), (Paper.a, Paper.e))
  each_sequence(first, second, sequence => {
    (empty, viewer) = new_project()
    var state = empty
    for mention in sequence {
      id = enter(edit state, viewer, mention) else {
        expect mention.form is :both
        continue
      }

      (sent, shown) = (mention.written().parts, reference_of(state, viewer, id))
      title = sent.title else continue

      // A work may have had this paper's author and year before it was given the other's title.
      has_byline = shown.year is not none and not shown.authors.is_empty()
      expect shown.title == title
        or (has_byline and shown.year == sent.year and shown.authors == sent.authors)
    }
  })
}

// Each of the 20 references that have some of a title, an author, a year and a DOI.
fn partial_references() -> List<Reference> {
  var all = List<Reference>()
  for title in [none, some("Naps"), some("Dreams")] {
    for doi in [none, some("10.1/a")] {
      if title is none and doi is none { continue }
      for year in [none, some(2001)] {
        all.push(Reference { title, year, doi })
        all.push(Reference { title, authors: ["Berg"], year, doi })
      }
    }
  }

  all
}

test "however a work's parts were gathered, citing it as it's shown adds no work" {
  set_time_limit(120s)
  (partial, is_merged) = (partial_references(), each(false, true))
  for choice in 0..20 * 20 * 20 {
    (empty, viewer) = new_project()
    var state = empty
    for place in [1, 20, 400] {
      _ = try_identify(edit state, viewer, partial[choice / place % 20])
    }

    if is_merged and work_ids(state) is [a, b, ..] {
      _ = merging.merge(edit state, viewer, a, b, Moment.epoch())
    }

    ids = work_ids(state)
    for id in ids {
      shown = reference_of(state, viewer, id)
      if shown.title is none { continue }
      var later = copy state
      expect try_identify(edit later, viewer, Reference { ..shown, doi: none }) is some(meant)
        and ids.has(meant)
    }
  }
}

type Event = cite(Reference) | settle(PairAnswer)

// References often lack a part or share a DOI, so that works gather their names from several.
fn random_event(edit rng: random.Rng, state: State) -> Event {
  ids = work_ids(state)
  if ids.size > 1 and rng.below(4) == 0 {
    (a, b) = (ids[rng.below(ids.size)], ids[rng.below(ids.size)])
    if a != b { return :settle(PairAnswer { a, b, same: rng.below(3) > 0 }) }
  }

  dois: List<Text?> = [none, none, none, "10.1/a", "10.1/b", "10.1/c"]
  partial = partial_references()
  reference = partial[rng.below(partial.size)]
  :cite(Reference {
    ..reference,
    doi: if reference.title is none { dois[3 + rng.below(3)] } else { dois[rng.below(6)] },
  })
}

// Returns the work that a reference means, or that a merge leaves. It's none if that's refused.
fn apply(edit state: State, viewer: Viewer, event: Event) -> WorkId? {
  match event {
    :cite(reference) => try_identify(edit state, viewer, reference)
    :settle(PairAnswer { a, b, same: true }) if not apart.has(state, viewer, a, b) => {
      merging.merge(edit state, viewer, a, b, Moment.epoch())
    }
    :settle(PairAnswer { a, b, .. }) => {
      apart.keep(edit state, viewer, a, b)
      none
    }
  }
}

fn meaning(state: State, viewer: Viewer, reference: Reference) -> WorkId? {
  var trial = copy state
  try_identify(edit trial, viewer, reference)
}

// What each titled work is shown with, but for its DOI, and the work that this means.
fn shown_names(state: State, viewer: Viewer) -> List<(Reference, WorkId)> {
  shown = work_ids(state).map(id => reference_of(state, viewer, id))
  shown.filter(reference => reference.title is not none).map(reference => {
    name = Reference { ..reference, doi: none }
    (name, meaning(state, viewer, name) else panic("only a DOI can conflict"))
  })
}

// This doesn't ask the model.
test "whatever is cited or merged, a work keeps what it's shown with, and is found by it" {
  set_time_limit(120s)
  var rng = random.new(2027)
  for _ in 0..3_000 {
    (empty, viewer) = new_project()
    var state = empty
    for _ in 0..12 {
      kept = shown_names(state, viewer).filter(((name, id)) => {
        reference_of(state, viewer, id).name_key() == name.name_key()
      })

      touched = apply(edit state, viewer, random_event(edit rng, state))
      names = shown_names(state, viewer)
      for (name, id) in kept {
        // Only a work that has just come to be shown otherwise may give way to one that's shown so.
        now = find(state, viewer, id)
        if touched == now and names.any(((other, meant)) => other == name and meant != now) {
          expect reference_of(state, viewer, now).name_key() != name.name_key()
        } else {
          expect meaning(state, viewer, name) == now
        }
      }

      for id in work_ids(state) {
        shown = reference_of(state, viewer, id)
        if shown.doi is not none { continue }
        expect meaning(state, viewer, shown) is some(meant)
          and reference_of(state, viewer, meant).name_key() == shown.name_key()
      }
    }
  }
}

test "names that are gathered from several references mean the works that the model says" {
  set_time_limit(120s)
  var rng = random.new(2028)
  for _ in 0..10_000 {
    (empty, viewer) = new_project()
    var state = empty, model = Model {}
    for _ in 0..16 {
      event = random_event(edit rng, state)
      meant = apply(edit state, viewer, event)
      match event {
        :settle(answer) => _ = model.settle(answer)
        :cite(reference) => {
          parts = json.decode<Parts>(json.encode(reference))
          name = Name { title: parts.title, surname: parts.authors.first(), year: parts.year }
          written = Written { name, doi: parts.doi, parts }
          expect meant == if model.conflicts(written) { none } else { model.identify(written) }
        }
      }
    }

    expect work_ids(state) == model.entries.map(entry => entry.id)
  }
}

// Saves each as a work of its own, as a build that matched less well may have.
fn save_apart(edit state: State, viewer: Viewer, saved: [Reference]) {
  for reference in saved {
    work = add_work(edit state, viewer, reference)
    add_spelling(edit state, viewer, Spelling { work, reference })
  }
}

fn by(title: references.Title, author: references.Author) -> Reference {
  Reference { title, authors: [author], year: 2001 }
}

test "works that were saved with a misread surname are found by the right one, and stay apart" {
  (empty, viewer) = new_project()
  var state = empty
  save_apart(edit state, viewer, [
    Reference { title: "Why we nap" },
    by("Editorial", `Mu{\~n}oz, J.`),
    by("Editorial", "Muñoz, J."),
    by("Owls", "de WIT, J."),
  ])

  expect try_identify(edit state, viewer, by("Editorial", "Muñoz, J.")) == 2
  expect work_ids(state) == [1, 2, 3, 4] and lookalikes.of(state, viewer, 2) == [3]
  expect try_identify(edit state, viewer, by("Owls", "de Wit, J.")) == 4
  expect try_identify(edit state, viewer, by("Owls", "de VOS, M.")) == 5
}

// A build that matched less well saved each of these as a work of its own.
test "duplicates that are already saved stay apart, however they're cited again" {
  ways = [
    Reference { title: "Sleep in <i>flies</i>" },
    Reference { title: "Sleep in flies" },
    Reference { title: "Sleep in <b>flies</b>", doi: "10.1/a" },
    Reference { title: "Sleep in <em>flies</em>", doi: "10.1/a)" },
    Reference { doi: "10.1/a/" },
    Reference { doi: "https://doi.org/10.1/a?_ga=2" },
    by("Owls", `Mu{\~n}oz, J.`),
    Reference { ..by("Owls", "Muñoz，Jan"), doi: "10.1/b-c" },
    Reference { ..by("Owls", "Muñoz, J."), doi: "https://doi.org/10.1/b%E2%80%93c" },
  ]

  (first, second) = (each(0..ways.size), each(0..ways.size))
  (empty, viewer) = new_project()
  var state = empty
  saved: List<Reference> = [ways[first], ways[second]]
  save_apart(edit state, viewer, saved)
  for reference in saved + saved {
    expect try_identify(edit state, viewer, reference) is some(1 | 2)
  }

  expect work_ids(state) == [1, 2]
}

// This doesn't ask the model either. Any two of the first works are kept apart as soon as they
// exist.
test "whatever references follow, works that are kept apart stay two" {
  set_time_limit(120s)
  (a, b) = each((1, 2), (1, 3), (2, 3))
  each_sequence(:b, :c, sequence => {
    (empty, viewer) = new_project()
    var state = empty, is_kept = false
    for mention in sequence + sequence {
      _ = enter(edit state, viewer, mention)
      if is_kept {
        (x, y) = (find(state, viewer, a), find(state, viewer, b))
        expect x != y and apart.from(state, viewer, x) == [y]
      } else if work_ids(state).has(a) and work_ids(state).has(b) {
        apart.keep(edit state, viewer, a, b)
        is_kept = true
      }
    }
  })
}
