// These tests break each rule in `State.rules` on purpose. The routes never do, so nothing else
// would notice if a rule were weakened or removed.

import ./work { Hold }

const project = Project { title: "Sleep", criteria: "Trials in people" }

fn held_by(reader: Str) -> Work {
  Work { readers: ["cy"], hold: Hold { reader, until: Moment.epoch() + 1h } }
}

fn add_judgment(edit state: State, number: Int, reader: Str, is_ruling: Bool = false) {
  judgment = Judgment { work: 2, reader, verdict: :unsure, note: "", at: Moment.epoch(), is_ruling }
  state.judgments.put(("p", number), Private("p", judgment))
}

// Ann's project "p", on which Bo and Cy assist. Its starting paper cites one unread work,
// which Cy was unsure of and Bo has claimed.
fn sample_state() -> State {
  var state = State {}
  state.projects.insert("p", Private("p", project))
  state.seats.insert(("p", "ann"), :researcher)
  for assistant in ["bo", "cy"] { state.seats.insert(("p", assistant), :assistant) }
  state.works.insert(("p", 1), Work { decision: :accepted, is_start: true })
  state.works.insert(("p", 2), held_by("bo"))
  state.citations.insert(("p", 1, 2), ())
  add_judgment(edit state, 0, "cy")
  state
}

// Returns the name of the rule that `user_id` breaks by making this edit, or else "".
fn broken_rule(user_id: Str, make_edit: fn(edit State)) -> Text {
  broken_rule_from(sample_state(), user_id, make_edit)
}

fn broken_rule_from(before: State, user_id: Str, make_edit: fn(edit State)) -> Text {
  var after = copy before, tx = saved_state.fake_tx(user_id, Moment.epoch())
  make_edit(edit after)
  saved_state.run_rules(before, after, edit tx)
  if tx.broken_rule is some(broken) { "{broken.text()}" } else { "" }
}

test "only the researcher changes a project" {
  rule = "only the researcher changes a project"
  revised = Project { ..project, title: "Naps" }
  expect broken_rule("ann", state => state.projects.put("p", Private("p", revised))) == ""
  expect broken_rule("bo", state => state.projects.put("p", Private("p", revised))) == rule
  expect broken_rule("ann", state => state.projects.put("p", Private("q", revised))) == rule
  expect broken_rule("ann", state => state.projects.remove("p")) == rule
}

test "only the researcher chooses her team" {
  rule = "only the researcher chooses her team"
  expect broken_rule("ann", state => state.seats.put(("p", "di"), :assistant)) == ""
  expect broken_rule("bo", state => state.seats.remove(("p", "bo"))) == ""
  expect broken_rule("bo", state => state.seats.remove(("p", "cy"))) == rule
  expect broken_rule("bo", state => state.seats.put(("p", "di"), :assistant)) == rule
  expect broken_rule("bo", state => state.seats.put(("p", "bo"), :researcher)) == rule
  expect broken_rule("di", state => state.seats.put(("p", "di"), :researcher)) == rule
  expect broken_rule("ann", state => state.seats.remove(("p", "ann"))) == rule
}

const reference = Reference { title: "Naps" }
const spelling = Spelling { work: 2, reference }

test "only its team changes a project's works" {
  (user, rule) = each(("bo", ""), ("eve", "only its team changes a project's works"))
  expect broken_rule(user, state => state.works.put(("p", 3), Work {})) == rule
  expect broken_rule(user, state => state.citations.put(("p", 2, 1), ())) == rule
  expect broken_rule(user, state => state.apart.put(("p", 1, 2), ())) == rule
  expect broken_rule(user, state => state.references.put(("p", 2), Private("p", reference))) == rule
  expect broken_rule(user, state => state.spellings.put(("p", 0), Private("p", spelling))) == rule
}

test "a citation joins two works" {
  (from, to) = each((1, 1), (1, 9), (9, 1))
  expect broken_rule("bo", state => state.citations.put(("p", from, to), ()))
    == "a citation joins two works"
}

test "nobody takes over another reader's claim" {
  rule = "nobody takes over another reader's claim"
  expect broken_rule("cy", state => state.works.put(("p", 2), held_by("cy"))) == rule
  expect broken_rule("bo", state => state.works.put(("p", 2), Work { readers: ["cy"] })) == ""
}

test "a judgment is never changed or removed" {
  rule = "a judgment is never changed or removed"
  expect broken_rule("ann", state => state.judgments.remove(("p", 0))) == rule
  expect broken_rule("bo", state => add_judgment(edit state, 0, "bo")) == rule
}

fn judge_as(edit state: State, reader: Str) {
  add_judgment(edit state, 1, reader)
  _ = state.works.update(("p", 2), work => work.judge(reader, :unsure))
}

test "nobody judges a work twice" {
  rule = "nobody judges a work twice"
  expect broken_rule("bo", state => judge_as(edit state, "bo")) == ""
  expect broken_rule("cy", state => judge_as(edit state, "cy")) == rule
  expect broken_rule("cy", state => judge_as(edit state, "bo")) == rule
  expect broken_rule("bo", state => add_judgment(edit state, 1, "bo")) == rule
  expect broken_rule("cy", state => add_judgment(edit state, 1, "cy", is_ruling: true)) == rule
  expect broken_rule("ann", state => add_judgment(edit state, 1, "ann", is_ruling: true)) == ""
}

test "a work remembers its readers" {
  rule = "a work remembers its readers"
  expect broken_rule("ann", state => state.works.put(("p", 2), Work {})) == rule
  expect broken_rule("ann", state => state.works.remove(("p", 2))) == rule
}

test "only the researcher changes a decision" {
  (user, rule) = each(("ann", ""), ("bo", "only the researcher changes a decision"))
  reversed = Work { decision: :rejected, is_start: true }
  expect broken_rule(user, state => state.works.put(("p", 1), reversed)) == rule

  var rejected = sample_state()
  _ = rejected.works.update(("p", 2), work => work.decide(:rejected))
  expect broken_rule_from(rejected, user, state => {
    _ = state.works.update(("p", 2), work => work.reopen(Set()))
  }) == rule
}

fn merge_2_into(edit state: State, kept: WorkId) {
  state.works.remove(("p", 2))
  state.citations.remove(("p", 1, 2))
  state.merges.put(("p", 2), kept)
  _ = state.works.update(("p", 1), work => work.readers.push("cy"))
}

test "a merged id leads to a work, and is no longer one" {
  rule = "a merged id leads to a work, and is no longer one"
  expect broken_rule("ann", state => merge_2_into(edit state, 1)) == ""
  expect broken_rule("ann", state => merge_2_into(edit state, 9)) == rule
  expect broken_rule("ann", state => state.merges.put(("p", 2), 1)) == rule
  expect broken_rule("ann", state => {
    merge_2_into(edit state, 1)
    state.citations.put(("p", 1, 2), ())
  }) == rule
}

test "a pair that's apart is two works" {
  (a, b) = each((1, 1), (2, 1), (1, 9), (0, 1))
  expect broken_rule("ann", state => state.apart.put(("p", a, b), ()))
    == "a pair that's apart is two works"
}

// The sample has a third work, and two of the three are apart.
fn state_with_apart(a: WorkId, b: WorkId) -> State {
  var state = sample_state()
  state.works.insert(("p", 3), Work {})
  state.apart.insert(("p", a, b), ())
  state
}

test "a merged id is no longer apart from anything" {
  (a, b) = each((1, 2), (2, 3))
  expect broken_rule_from(state_with_apart(a, b), "ann", state => merge_2_into(edit state, 1))
    == "a merged id leads to a work, and is no longer one"
}

test "works stay apart until the researcher withdraws that" {
  rule = "works stay apart until the researcher withdraws that"
  before = state_with_apart(2, 3)
  expect broken_rule_from(before, "ann", state => state.apart.remove(("p", 2, 3))) == ""
  expect broken_rule_from(before, "bo", state => state.apart.remove(("p", 2, 3))) == rule

  (user, is_moved) = (each("ann", "bo"), each(false, true))
  expect broken_rule_from(before, user, state => {
    merge_2_into(edit state, 1)
    state.apart.remove(("p", 2, 3))
    if is_moved { state.apart.put(("p", 1, 3), ()) }
  }) == if is_moved { "" } else { rule }

  expect broken_rule_from(state_with_apart(1, 2), user, state => {
    merge_2_into(edit state, 1)
    state.apart.remove(("p", 1, 2))
  }) == rule
}

test "only the researcher decides a work that two readers were unsure of" {
  her_rule = "only the researcher decides a work that two readers were unsure of"
  (user, rule) = each(("ann", ""), ("bo", her_rule))
  var doubted = sample_state()
  judge_as(edit doubted, "bo")
  expect broken_rule_from(doubted, user, state => {
    _ = state.works.update(("p", 2), work => work.decide(:rejected))
  }) == rule

  expect broken_rule_from(doubted, user, state => {
    merge_2_into(edit state, 1)
    _ = state.works.update(("p", 1), work => work.readers.push("bo"))
  }) == rule

  // After one reader's doubt, anyone's merge may still decide it.
  expect broken_rule(user, state => merge_2_into(edit state, 1)) == ""
}

// Expects that Ann can call `add_row` `room` times in one change, and no more.
fn expect_room(room: Int, message: Str, add_row: fn(edit State, Int)) {
  expect broken_rule("ann", state => for i in 0..room { add_row(edit state, i) }) == ""
  expect broken_rule("ann", state => for i in 0..=room { add_row(edit state, i) }) == message
}

test "projects and teams have quotas" {
  expect_room(99, "A researcher can have 100 projects.", (state, i) => {
    state.seats.put(("{i}", "ann"), :researcher)
  })

  expect_room(97, "A team can have 100 members.", (state, i) => {
    state.seats.put(("p", "{i}"), :assistant)
  })
}

test "a project's works, citations, spellings and judgments have quotas" {
  set_time_limit(120s)
  expect_room(49_998, "A project can have 50,000 works.", (state, i) => {
    state.works.put(("p", 3 + i), Work {})
  })

  expect_room(199_999, "A project can have 200,000 citations.", (state, i) => {
    (from, to) = (3 + i / 500, 1_000 + i % 500)
    for id in [from, to] {
      if not state.works.has(("p", id)) { state.works.put(("p", id), Work {}) }
    }

    state.citations.put(("p", from, to), ())
  })

  expect_room(200_000, "A project can have 200,000 spellings.", (state, i) => {
    state.spellings.put(("p", i), Private("p", spelling))
  })

  expect_room(199_999, "A project can have 200,000 judgments.", (state, i) => {
    add_judgment(edit state, 1 + i, "ann", is_ruling: true)
  })
}

test "the pairs that a project keeps apart have a quota" {
  set_time_limit(120s)
  expect_room(200_000, "A project can keep 200,000 pairs apart.", (state, i) => {
    (a, b) = (3 + i / 500, 1_000 + i % 500)
    for id in [a, b] {
      if not state.works.has(("p", id)) { state.works.put(("p", id), Work {}) }
    }

    state.apart.put(("p", a, b), ())
  })
}
