// Takes generated steps in both the server and model.tests, and compares them after each one.
import json
import random
import server/scenarios { Reply, kill, start }
import ./mentions { Form, Mention, Paper, Slip }
import ./model { Model }
import ./team { Team, ids_at, new_team, with_server }

with scenarios

type Reader = bo | cy | di
type Three = List<Mention> where it.size <= 3

// A `u8` picks one of the ids that have been given out, even one that was merged.
type Step =
  | start(Mention)
  | cite(u8, Three)
  | accept_next(Reader, Three)
  | reject_next(Reader)
  | doubt_next(Reader)
  | decide(u8, Bool)
  | merge(u8, u8)
  | crash

type Steps = List<Step> where it.size <= 30

fn citing(cites: [Mention]) -> json.Writer {
  json.object().put("citations", cites.map(mention => mention.written().parts))
}

// Enters a bibliography in the model, and expects that the server found the same works.
fn expect_entered(reply: Reply, edit model: Model, from: Int, cites: [Mention]) {
  cited = model.cite(from, cites.map(mention => mention.written()))
  expect reply.json_at("cites") == json.encode(cited) and reply.int_at("id") == model.current(from)
}

fn Model.pick(self, choice: u8) -> Int { 1 + Int(choice) % @last_id() }

fn judge_next(team: Team, edit model: Model, reader: Reader, verdict: Str, cites: [Mention]) {
  client = [team.bo, team.cy, team.di][Int(reader)]
  claimed = team.claim_next(client)
  id = model.next_for(reader.name) else {
    expect claimed.status() == 204
    return
  }

  expect claimed.int_at("id") == id
  reply = client.post("{team.work(id)}/judgments", citing(cites).put("verdict", verdict).finish())
  expect reply.status() == 201
  model.entry(id).readers.push(reader.name)
  if verdict != "unsure" { model.entry(id).is_accepted = verdict == "accept" }
  expect_entered(reply, edit model, id, cites)
}

fn take_step(team: Team, edit model: Model, step: Step) {
  match step {
    :start(mention) => {
      id = model.identify(mention.written())
      model.entry(id).is_accepted = true
      model.entry(id).is_start = true
      body = json.object().put("reference", mention.written().parts).finish()
      expect team.ann.post("{team.path}/starts", body).int_at("id") == id
    }
    :cite(choice, cites) => {
      id = model.pick(choice)
      is_allowed = cites.is_empty() or model.entry(id).is_accepted == true
      reply = team.bo.post("{team.work(id)}/citations", citing(cites).finish())
      expect reply.status() == if is_allowed { 200 } else { 409 }
      if is_allowed { expect_entered(reply, edit model, id, cites) }
    }
    :accept_next(reader, cites) => judge_next(team, edit model, reader, "accept", cites)
    :reject_next(reader) => judge_next(team, edit model, reader, "reject", [])
    :doubt_next(reader) => judge_next(team, edit model, reader, "unsure", [])
    :decide(choice, is_accepted) => {
      (id, waiting) = (model.pick(choice), model.queue().sorted())
      model.entry(id).is_accepted = is_accepted
      suspended = waiting.filter(other => model.status(other) == "suspended")
      reply = team.decide(id, if is_accepted { "accepted" } else { "rejected" })
      expect reply.json_at("suspended") == json.encode(suspended)
    }
    :merge(first, second) => {
      (a, b) = (model.pick(first), model.pick(second))
      expect team.merge(a, b).status() == if model.can_merge(a, b) { 200 } else { 409 }
      if model.can_merge(a, b) { model.merge(a, b) }
    }
    :crash => {
      kill()
      start([])
    }
  }
}

fn expect_same(team: Team, model: Model) {
  works = team.ann.get("{team.path}/works")
  expect ids_at(works, "items") == model.entries.map(entry => entry.id)
  statuses = model.entries.map(entry => model.status(entry.id))
  for at, status in statuses { expect works.text_at("items.{at}.status") == status }
  for at, entry in model.entries {
    expect works.json_at("items.{at}.reference") == json.encode(entry.shown)
  }

  names = ["accepted", "rejected", "waiting", "suspended"]
  expect team.counts() == names.map(name => Int(statuses.count(status => status == name)))

  queue = team.queue()
  expect ids_at(queue, "items") == model.queue()
  for at, id in model.queue() { expect queue.int_at("items.{at}.score") == model.score(id) }
}

fn titled(paper: Paper) -> Mention { Mention { paper, form: :title } }

fn compare(team: Team, steps: [Step]) {
  var model = Model {}

  // Begin with a trail that's two citations long, so that there's something to cut.
  (a, b, c, d) = (titled(:a), titled(:b), titled(:c), titled(:d))
  var all: List<Step> = [:start(a), :cite(0, [b]), :accept_next(:bo, [c, d])]
  all.extend(steps)
  for step in all {
    take_step(team, edit model, step)
    expect_same(team, model)
  }
}

test "the server agrees with a plain model" (steps: Steps) {
  set_time_limit(5m)
  with_server(() => compare(new_team(), steps))
}

fn random_mention(edit rng: random.Rng) -> Mention {
  (paper, other) = (Paper.all[rng.below(6)], Paper.all[rng.below(6)])
  slip: Slip? = match rng.below(8) {
    0 | 1 => :doi_of(other)
    2 => :author_of(other)
    3 => :year_of(other)
    else => none
  }

  Mention { paper, form: Form.all[rng.below(3)], is_ornate: rng.below(2) == 0, slip }
}

fn random_step(edit rng: random.Rng) -> Step {
  (reader, work) = (Reader.all[rng.below(3)], u8(rng.below(256)))
  cites: Three = [random_mention(edit rng), random_mention(edit rng)]
  match rng.below(12) {
    0 => :start(random_mention(edit rng))
    1 | 2 => :cite(work, cites)
    3 | 4 | 5 => :accept_next(reader, cites)
    6 => :reject_next(reader)
    7 => :doubt_next(reader)
    8 | 9 | 10 => :decide(work, rng.below(3) == 0)
    else => :merge(work, u8(rng.below(256)))
  }
}

// Starting a server is what's slow, so this gets through many more steps than the test above.
test "many projects on one server each agree with the model" {
  set_time_limit(5m)
  with_server(() => {
    team = new_team()
    var rng = random.new(2027)
    for _ in 0..60 {
      var steps = List<Step>()
      for _ in 0..15 { steps.push(random_step(edit rng)) }
      compare(team.with_new_project(), steps)
    }
  })
}
