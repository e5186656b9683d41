// Takes generated steps in both the server and model.tests, and compares them after each one.
import json
import random
import server/scenarios { kill, start }
import ./model { Form, Model, Paper, Written }
import ./team { Team, ids_at, new_team, with_server }

with scenarios

type Reader = bo | cy | di
type Three = List<Written> where it.size <= 3

// A `u8` picks one of the works that there are.
type Step =
  | start(Written)
  | cite(u8, Three)
  | accept_next(Reader, Three)
  | reject_next(Reader)
  | doubt_next(Reader)
  | decide(u8, Bool)
  | merge(u8, u8)
  | crash

type Steps = List<Step> where it.size <= 30

fn json_of(written: Written) -> Text {
  pattern = match written.form {
    :title => `{"title":"Paper X"}`
    :doi => `{"doi":"10.1/X"}`
    :both => `{"title":"The paper: X.","doi":"doi:10.1/X"}`
  }

  pattern.replace("X", written.paper.name)
}

fn json_list(references: [Written]) -> Text { "[{references.map(json_of).join(",")}]" }

// Enters a bibliography in the model, whose citing paper may be merged on the way.
fn Model.cite_all(edit self, from: Int, references: [Written]) {
  var citing = from
  for written in references {
    @cite(citing, written)
    citing = @citations[@citations.size - 1].0
  }
}

fn Model.pick(self, choice: u8) -> Int { @entries[Int(choice) % @entries.size].id }

fn judge_next(team: Team, edit model: Model, reader: Reader, verdict: Str, cites: [Written]) {
  client = [team.bo, team.cy, team.di][Int(reader)]
  claimed = team.claim_next(client)
  id = model.next_for(reader.name) else {
    expect claimed.status() == 204
    return
  }

  expect claimed.int_at("id") == id
  body = "\{\"verdict\":\"{verdict}\",\"citations\":{json_list(cites)}}"
  expect client.post("{team.work(id)}/judgments", body).status() == 201
  model.entry(id).readers.push(reader.name)
  if verdict != "unsure" { model.entry(id).is_accepted = verdict == "accept" }
  model.cite_all(id, cites)
}

fn take_step(team: Team, edit model: Model, step: Step) {
  match step {
    :start(written) => {
      id = model.identify(written)
      model.entry(id).is_accepted = true
      model.entry(id).is_start = true
      expect team.ann.post("{team.path}/starts", "\{\"reference\":{json_of(written)}}").int_at("id")
        == id
    }
    :cite(choice, cites) => {
      id = model.pick(choice)
      is_allowed = cites.is_empty() or model.entry(id).is_accepted == true
      reply = team.bo.post("{team.work(id)}/citations", "\{\"citations\":{json_list(cites)}}")
      expect reply.status() == if is_allowed { 200 } else { 409 }
      if is_allowed { model.cite_all(id, cites) }
    }
    :accept_next(reader, cites) => judge_next(team, edit model, reader, "accept", cites)
    :reject_next(reader) => judge_next(team, edit model, reader, "reject", [])
    :doubt_next(reader) => judge_next(team, edit model, reader, "unsure", [])
    :decide(choice, is_accepted) => {
      (id, waiting) = (model.pick(choice), model.queue().sorted())
      model.entry(id).is_accepted = is_accepted
      suspended = waiting.filter(other => model.status(other) == "suspended")
      reply = team.decide(id, if is_accepted { "accepted" } else { "rejected" })
      expect reply.json_at("suspended") == json.encode(suspended)
    }
    :merge(first, second) => {
      (a, b) = (model.pick(first), model.pick(second))
      expect team.merge(a, b).status() == if model.can_merge(a, b) { 200 } else { 409 }
      if model.can_merge(a, b) { model.merge(a, b) }
    }
    :crash => {
      kill()
      start([])
    }
  }
}

fn expect_same(team: Team, model: Model) {
  works = team.ann.get("{team.path}/works")
  expect ids_at(works, "items") == model.entries.map(entry => entry.id)
  statuses = model.entries.map(entry => model.status(entry.id))
  for at, status in statuses { expect works.text_at("items.{at}.status") == status }
  names = ["accepted", "rejected", "waiting", "suspended"]
  expect team.counts() == names.map(name => Int(statuses.count(status => status == name)))

  queue = team.queue()
  expect ids_at(queue, "items") == model.queue()
  for at, id in model.queue() { expect queue.int_at("items.{at}.score") == model.score(id) }
}

fn titled(paper: Paper) -> Written { Written { paper, form: :title } }

fn compare(team: Team, steps: [Step]) {
  var model = Model {}

  // Begin with a trail that's two citations long, so that there's something to cut.
  (a, b, c, d) = (titled(:a), titled(:b), titled(:c), titled(:d))
  var all: List<Step> = [:start(a), :cite(0, [b]), :accept_next(:bo, [c, d])]
  all.extend(steps)
  for step in all {
    take_step(team, edit model, step)
    expect_same(team, model)
  }
}

test "the server agrees with a plain model" (steps: Steps) {
  set_time_limit(5m)
  with_server(() => compare(new_team(), steps))
}

fn random_reference(edit rng: random.Rng) -> Written {
  Written { paper: Paper.all[rng.below(6)], form: Form.all[rng.below(3)] }
}

fn random_step(edit rng: random.Rng) -> Step {
  (reader, work) = (Reader.all[rng.below(3)], u8(rng.below(256)))
  cites: Three = [random_reference(edit rng), random_reference(edit rng)]
  match rng.below(12) {
    0 => :start(random_reference(edit rng))
    1 | 2 => :cite(work, cites)
    3 | 4 | 5 => :accept_next(reader, cites)
    6 => :reject_next(reader)
    7 => :doubt_next(reader)
    8 | 9 | 10 => :decide(work, rng.below(3) == 0)
    else => :merge(work, u8(rng.below(256)))
  }
}

// Starting a server is what's slow, so this gets through many more steps than the test above.
test "many projects on one server each agree with the model" {
  set_time_limit(5m)
  with_server(() => {
    team = new_team()
    var rng = random.new(2027)
    for _ in 0..60 {
      var steps = List<Step>()
      for _ in 0..15 { steps.push(random_step(edit rng)) }
      compare(team.with_new_project(), steps)
    }
  })
}
