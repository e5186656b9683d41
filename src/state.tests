// These tests break each rule in `State.rules` on purpose. The routes never do, so nothing else
// would notice if a rule were weakened or removed.

const project = Project { title: "Sleep", criteria: "Trials in people" }

fn sample_state() -> State {
  var state = State {}
  state.projects.insert("p", Private("p", project))
  state
}

// Returns the name of the rule that `user_id` breaks by making this edit, or else "".
fn broken_rule(user_id: Str, make_edit: fn(edit State)) -> Text {
  before = sample_state()
  var after = copy before, tx = saved_state.fake_tx(user_id, Moment.epoch())
  make_edit(edit after)
  saved_state.run_rules(before, after, edit tx)
  if tx.broken_rule is some(broken) { "{broken.text()}" } else { "" }
}

test "a project is kept, and is private to itself" {
  rule = "a project is kept, and is private to itself"
  expect broken_rule("ann", state => state.projects.insert("q", Private("q", project))) == ""
  expect broken_rule("ann", state => state.projects.insert("q", Private("p", project))) == rule
  expect broken_rule("ann", state => state.projects.remove("p")) == rule
}
