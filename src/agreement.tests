// Takes generated steps in both the server and model.tests, and compares them after each one.
import json
import random
import server/scenarios { Reply, TestClient, kill, start, wait }
import ./mentions { Form, Mention, Paper, Slip }
import ./model { Model, Parts, PairAnswer }
import ./team {
  Team, expect_conflict, expect_refused, ids_at, new_team, pairs_in, same, with_server,
}

with scenarios

type Reader = bo | cy | di | ann
type Call = accept(Three) | reject | unsure
type Three = List<Mention> where it.size <= 3
type PairAnswers = List<(u8, u8, Bool)> where 1 <= it.size <= 3

// A `u8` picks one of the ids that have been given out, even one that was merged. In
// `judge_claimed` and `release_claimed`, it picks one of the last claims, even one that has ended.
// In `settle_listed`, it picks an open pair, and in `reopen_rejected`, a rejected work.
type Step =
  | start(Mention)
  | cite(u8, Three)
  | judge_next(Reader, Call)
  | claim_next(Reader)
  | claim_chosen(Reader, u8)
  | judge_claimed(u8, Call)
  | judge_chosen(Reader, u8, Call)
  | release_claimed(Reader, u8)
  | rejoin(Reader)
  | wait_13_hours
  | decide(u8, Bool)
  | decide_with_note(u8, Bool)
  | reopen(u8)
  | reopen_rejected(u8)
  | merge(u8, u8)
  | settle(PairAnswers)
  | settle_listed(u8, Bool)
  | withdraw(u8, u8)
  | crash

type Steps = List<Step> where it.size <= 30

fn parts_of(cites: [Mention]) -> List<Parts> { cites.map(mention => mention.written().parts) }

// Enters a bibliography in the model, and expects that the server found the same works. If one
// conflicts, this expects a refusal and returns false.
fn expect_entered(
  reply: Reply,
  status: Int,
  edit model: Model,
  from: Int,
  cites: [Mention],
) -> Bool {
  references = cites.map(mention => mention.written())
  if model.first_conflict(references) is some(at) {
    expect_conflict(reply, "citations[{at}].doi")
    return false
  }

  cited = model.cite(from, references)
  expect reply.status() == status
  expect reply.json_at("cites") == json.encode(cited) and reply.int_at("id") == model.current(from)
  true
}

fn Model.pick(self, choice: u8) -> Int { 1 + Int(choice) % @last_id() }

fn Model.pick_grant(self, choice: u8) -> (Text, Int) {
  recent = @grants.last_items(3)
  recent[Int(choice) % recent.size]
}

fn client_of(team: Team, reader: Str) -> TestClient {
  [team.ann, team.bo, team.cy, team.di].first_where(client => client.name == reader)
    else panic("they aren't on the team")
}

// Where the model has several reasons for a 409, the server may give any one.
fn expect_any_reason(reply: Reply, reasons: [Text]) {
  expect reply.status() == 409 and reasons.has(reply.text_at("error"))
}

fn expect_granted(reply: Reply, edit model: Model, reader: Str, id: Int) {
  expect reply.int_at("id") == model.current(id)
  expect reply.json_at("lookalikes") == json.encode(model.lookalikes(id).first_items(10))
  model.grant(reader, id)
}

fn claim_next(team: Team, edit model: Model, reader: Str) -> Int? {
  reply = team.claim_next(client_of(team, reader))
  id = model.next_for(reader) else {
    expect reply.status() == 204
    return none
  }

  expect_granted(reply, edit model, reader, id)
  id
}

fn claim_chosen(team: Team, edit model: Model, reader: Str, id: Int) {
  (reply, reasons) = (team.claim_work(client_of(team, reader), id), model.refusals(reader, id))
  if not reasons.is_empty() { return expect_any_reason(reply, reasons) }
  expect_granted(reply, edit model, reader, id)
}

fn judge(team: Team, edit model: Model, reader: Str, id: Int, call: Call) {
  cites: Three = if call is :accept(listed) { listed } else { [] }
  verdict = match call {
    :accept(_) => "accept"
    :reject => "reject"
    :unsure => "unsure"
  }

  body = json.object().put("verdict", verdict).put("citations", parts_of(cites)).finish()
  reply = client_of(team, reader).post("{team.work(id)}/judgments", body)

  var reasons = model.refusals(reader, id)
  if reasons.is_empty() and model.entry(id).hold is none { reasons.push("not_claimed") }
  if not reasons.is_empty() { return expect_any_reason(reply, reasons) }
  var judged = copy model
  judged.judge(reader, id, verdict)
  if expect_entered(reply, 201, edit judged, id, cites) { model = judged }
}

fn release(team: Team, edit model: Model, reader: Str, id: Int) {
  status = client_of(team, reader).delete("{team.work(id)}/claim").status()
  if model.entry(id).hold is none {
    expect status == 404
  } else if reader == "ann" or model.entry(id).is_held_by(reader) {
    expect status == 204
    model.entry(id).hold = none
  } else {
    expect status == 403
  }
}

// The researcher removes an assistant, and adds them again.
fn rejoin(team: Team, edit model: Model, reader: Str) {
  status = team.ann.delete(team.seat_of(client_of(team, reader))).status()
  expect status == if reader == "ann" { 404 } else { 204 }
  if reader == "ann" { return }
  for edit entry in model.entries {
    if entry.is_held_by(reader) { entry.hold = none }
  }

  body = json.object().put("name", reader).finish()
  expect team.ann.post("{team.path}/assistants", body).status() == 201
}

fn settle(team: Team, edit model: Model, answers: [PairAnswer]) {
  reply = team.settle(answers)
  var settled = copy model
  for at, answer in answers {
    code = settled.settle(answer) else continue
    return expect_refused(reply, 409, code, "rulings[{at}]")
  }

  expect reply.int_at("merged") == model.entries.size - settled.entries.size
  model = settled
}

fn decide(team: Team, edit model: Model, id: Int, is_accepted: Bool, note: Str) {
  waiting = model.queue().sorted()
  model.decide(id, is_accepted, note)
  suspended = waiting.filter(other => model.status(other) == "suspended")
  restored = model.queue().sorted().filter(other => not waiting.has(other))
  reply = team.decide(id, if is_accepted { "accepted" } else { "rejected" }, note)
  expect reply.json_at("suspended") == json.encode(suspended)
  expect reply.json_at("restored") == json.encode(restored)
}

fn reopen(team: Team, edit model: Model, id: Int) {
  reply = team.reopen(id)
  if model.reopen(id) is some(code) { return expect_any_reason(reply, [code]) }
  expect reply.status() == 200 and reply.int_at("id") == model.current(id)
  expect reply.text_at("status") == model.status(model.current(id))
}

fn take_step(team: Team, edit model: Model, step: Step) {
  match step {
    :start(mention) => {
      reply = team.enter_start(mention.written().parts)
      if model.conflicts(mention.written()) { return expect_conflict(reply, "reference.doi") }
      id = model.identify(mention.written())
      if model.entry(id).is_accepted != true { model.decide(id, true, "a starting paper") }
      model.entry(id).is_start = true
      expect reply.int_at("id") == id
    }
    :cite(choice, cites) => {
      id = model.pick(choice)
      is_allowed = cites.is_empty() or model.entry(id).is_accepted == true
      reply = team.enter(id, parts_of(cites))
      if not is_allowed { return expect_any_reason(reply, ["not_accepted"]) }
      _ = expect_entered(reply, 200, edit model, id, cites)
    }
    :judge_next(reader, call) => if claim_next(team, edit model, reader.name) is some(id) {
      judge(team, edit model, reader.name, id, call)
    }
    :claim_next(reader) => _ = claim_next(team, edit model, reader.name)
    :claim_chosen(reader, choice) => claim_chosen(team, edit model, reader.name, model.pick(choice))
    :judge_claimed(choice, call) => {
      (reader, id) = model.pick_grant(choice)
      judge(team, edit model, reader, id, call)
    }
    :judge_chosen(reader, choice, call) => {
      judge(team, edit model, reader.name, model.pick(choice), call)
    }
    :release_claimed(reader, choice) => {
      release(team, edit model, reader.name, model.pick_grant(choice).1)
    }
    :rejoin(reader) => rejoin(team, edit model, reader.name)
    :wait_13_hours => {
      wait(13h)
      model.pass_hours(13)
    }
    :decide(choice, is_accepted) => decide(team, edit model, model.pick(choice), is_accepted, "")
    :decide_with_note(choice, is_accepted) => {
      decide(team, edit model, model.pick(choice), is_accepted, "note {choice}")
    }
    :reopen(choice) => reopen(team, edit model, model.pick(choice))
    :reopen_rejected(choice) => {
      rejected = model.entries.filter(entry => entry.is_accepted == false).map(entry => entry.id)
      if not rejected.is_empty() {
        reopen(team, edit model, rejected[Int(choice) % rejected.size])
      }
    }
    :merge(first, second) => {
      (a, b) = (model.pick(first), model.pick(second))
      reply = team.merge(a, b)
      if model.settle(same(a, b)) is some(code) { return expect_any_reason(reply, [code]) }
      expect reply.status() == 200
    }
    :settle(choices) => {
      answers = choices.map(((a, b, is_same)) => PairAnswer {
        a: model.pick(a),
        b: model.pick(b),
        same: is_same,
      })

      settle(team, edit model, answers)
    }
    :settle_listed(choice, is_same) => {
      open = model.open_pairs()
      if open.is_empty() { return }
      (a, b) = open[Int(choice) % open.size]
      settle(team, edit model, [PairAnswer { a, b, same: is_same }])
    }
    :withdraw(first, second) => {
      (a, b) = (model.pick(first), model.pick(second))
      expect team.withdraw(a, b).status() == if model.is_apart(a, b) { 204 } else { 404 }
      model.withdraw(a, b)
    }
    :crash => {
      kill()
      start([])
    }
  }
}

fn expect_same_works(team: Team, model: Model) {
  works = team.ann.get("{team.path}/works")
  expect ids_at(works, "items") == model.entries.map(entry => entry.id)
  statuses = model.entries.map(entry => model.status(entry.id))
  for at, status in statuses { expect works.text_at("items.{at}.status") == status }
  for at, entry in model.entries {
    expect works.json_at("items.{at}.reference") == json.encode(entry.shown)
  }

  names = ["accepted", "rejected", "waiting", "suspended"]
  expect team.counts() == names.map(name => Int(statuses.count(status => status == name)))
}

fn expect_same_queue(team: Team, model: Model) {
  queue = team.queue()
  expect ids_at(queue, "items") == model.queue()
  for at, id in model.queue() {
    stage = ["first_reading", "second_reading", "researcher"][min(model.entry(id).doubters.size, 2)]
    expect queue.text_at("items.{at}.stage") == stage
    expect queue.int_at("items.{at}.score") == model.score(id)
    expect queue.json_at("items.{at}.is_claimed") == "{model.entry(id).hold is not none}"
  }

  for reader in Reader.all {
    held = model.entries.filter(entry => entry.is_held_by(reader.name)).map(entry => entry.id)
    expect ids_at(client_of(team, reader.name).get("{team.path}/claims"), "items") == held
  }
}

// The pages are short, so that there are several.
fn listed_pairs(team: Team, status: Str) -> List<(Int, Int)> {
  var listed = List<(Int, Int)>(), from = ""
  loop {
    page = team.duplicates("status={status}&limit=2&from={from}")
    listed.extend(pairs_in(page))
    if page.json_at("next") == "null" { return listed }
    from = page.text_at("next")
  }
}

fn expect_same_pairs(team: Team, model: Model) {
  open = model.open_pairs()
  expect listed_pairs(team, "") == open
  if open.is_empty() { return }
  for status in ["accepted", "rejected", "waiting", "suspended"] {
    expect listed_pairs(team, status)
      == open.filter(((a, b)) => model.status(a) == status or model.status(b) == status)
  }
}

fn expect_trail(reply: Reply, path: Str, model: Model, id: Int) {
  if model.depth(id) is none {
    expect reply.json_at(path) == "null"
  } else {
    expect model.is_best_trail(ids_at(reply, path), id)
  }
}

fn expect_same_reports(team: Team, model: Model) {
  list = team.ann.get("{team.path}/reading-list")
  accepted = model.entries.filter(entry => entry.is_accepted == true).map(entry => entry.id)
  expect ids_at(list, "items") == accepted
  for at, id in accepted {
    expect list.int_at("items.{at}.citations") == model.references_of(id).size
    expect_trail(list, "items.{at}.trail", model, id)
  }

  // The small windows show which works count as the latest.
  for window in [1, 2, 50] {
    progress = team.ann.get("{team.path}/progress?window={window}")
    recent = model.recent(Size(window))
    useful = recent.count(is_accepted => is_accepted)
    percent = (100.0 * F64(useful) / F64(recent.size)).round().to_int()
    expect progress.int_at("recent.decided") == recent.size
    expect progress.int_at("recent.accepted") == useful
    expect progress.json_at("recent.percent") == json.encode(percent)
  }
}

fn expect_same_details(team: Team, model: Model, id: Int) {
  (shown, entry) = (team.show(id), model.entry(id))
  expect shown.int_at("id") == entry.id and shown.json_at("is_start") == "{entry.is_start}"
  expect_trail(shown, "trail", model, entry.id)

  ids = model.entries.map(other => other.id)
  expect shown.json_at("cites") == json.encode(ids.filter(to => model.cites(entry.id, to)))
  expect shown.json_at("cited_by") == json.encode(ids.filter(from => model.cites(from, entry.id)))
  expect shown.json_at("apart_from") == json.encode(ids.filter(other => model.is_apart(id, other)))

  judgments = model.judgments.filter(judged => model.current(judged.id) == entry.id)
  expect shown.int_at("judgments.size") == judgments.size
  for at, judged in judgments {
    expect shown.text_at("judgments.{at}.reader") == judged.reader
    expect shown.text_at("judgments.{at}.verdict") == judged.verdict
    expect shown.text_at("judgments.{at}.note") == judged.note
    expect shown.json_at("judgments.{at}.is_ruling") == "{judged.is_ruling}"
  }
}

fn titled(paper: Paper) -> Mention { Mention { paper, form: :title } }

fn compare(team: Team, steps: [Step]) {
  var model = Model {}

  // Begin with a trail that's two citations long, so that there's something to cut.
  (a, b, c, d) = (titled(:a), titled(:b), titled(:c), titled(:d))
  var all: List<Step> = [:start(a), :cite(0, [b]), :judge_next(:bo, :accept([c, d]))]
  all.extend(steps)
  for step in all {
    take_step(team, edit model, step)
    expect_same_works(team, model)
    expect_same_queue(team, model)
    expect_same_reports(team, model)
    expect_same_pairs(team, model)
  }

  // Judgments and citations are never removed, so a mistake in those still shows at the end.
  for id in 1..=model.last_id() { expect_same_details(team, model, id) }
}

test "the server agrees with a plain model" (steps: Steps) {
  set_time_limit(5m)
  with_server(() => compare(new_team(), steps))
}

fn random_mention(edit rng: random.Rng) -> Mention {
  (paper, other) = (Paper.all[rng.below(6)], Paper.all[rng.below(6)])
  slip: Slip? = match rng.below(8) {
    0 | 1 => :doi_of(other)
    2 => :author_of(other)
    3 => :year_of(other)
    else => none
  }

  Mention { paper, form: Form.all[rng.below(3)], is_ornate: rng.below(2) == 0, slip }
}

fn random_step(edit rng: random.Rng) -> Step {
  (reader, work) = (Reader.all[rng.below(4)], u8(rng.below(256)))
  cites: Three = [random_mention(edit rng), random_mention(edit rng)]
  call: Call = match rng.below(6) {
    0 => :reject
    1 | 2 => :unsure
    else => :accept(cites)
  }

  match rng.below(41) {
    0 => :start(random_mention(edit rng))
    1..=4 => :cite(work, cites)
    5..=8 => :judge_next(reader, call)
    9..=11 => :claim_next(reader)
    12 | 13 => :claim_chosen(reader, work)
    14 | 15 => :judge_claimed(work, call)
    16 => :judge_chosen(reader, work, call)
    17 | 18 => :release_claimed(reader, work)
    19 => :rejoin(reader)
    20 | 21 => :wait_13_hours
    22..=25 => :decide(work, rng.below(2) == 0)
    26..=28 => :settle(
      List.filled_by(
        1 + rng.below(3),
        _ => (u8(rng.below(256)), u8(rng.below(256)), rng.below(4) == 0),
      )
    )
    29 | 30 => :settle_listed(work, rng.below(2) == 0)
    31 => :withdraw(work, u8(rng.below(256)))
    32 => :reopen(work)
    33..=35 => :reopen_rejected(work)
    36..=38 => :decide_with_note(work, rng.below(2) == 0)
    else => :merge(work, u8(rng.below(256)))
  }
}

// Starting a server is what's slow, so this gets through many more steps than the test above.
test "many projects on one server each agree with the model" {
  set_time_limit(5m)
  with_server(() => {
    team = new_team()
    var rng = random.new(2027)
    for _ in 0..60 {
      var steps = List<Step>()
      for _ in 0..40 { steps.push(random_step(edit rng)) }
      compare(team.with_new_sessions().with_new_project(), steps)
    }
  })
}

fn read_by(reader: Reader, work: u8, call: Call) -> List<Step> {
  [:claim_chosen(reader, work), :judge_chosen(reader, work, call)]
}

// Ways that a work may stand when it's merged. Random steps seldom merge two that are claimed.
fn histories(work: u8) -> List<List<Step>> {
  doubted = read_by(:bo, work, :unsure)
  [
    [],
    [:claim_chosen(:bo, work)],
    [:claim_chosen(:cy, work)],
    [:claim_chosen(:cy, work), :wait_13_hours],
    doubted,
    doubted + [:claim_chosen(:di, work)],
    read_by(:cy, work, :unsure),
    [:decide(work, false)],
  ]
}

test "claims and doubts agree with the model after a merge of any two works" {
  set_time_limit(5m)
  with_server(() => {
    team = new_team()
    for first in histories(2) {
      for second in histories(3) {
        steps = first + second + [:merge(2, 3), :claim_next(:bo), :judge_claimed(0, :reject)]
        compare(team.with_new_sessions().with_new_project(), steps)
      }
    }
  })
}

// Work 3 has a title and work 5 a DOI, and then a reference has both.
test "a reference that joins any two works merges them when the model does" {
  set_time_limit(5m)
  with_server(() => {
    team = new_team()
    (doi, both) = (Mention { paper: :c, form: :doi }, Mention { paper: :c, form: :both })
    for first in standings(2) {
      for second in standings(4) {
        bare: List<Step> = [:cite(0, [doi])]
        steps = bare + first + second + [:cite(0, [both]), :cite(0, [titled(:c), doi])]
        compare(team.with_new_sessions().with_new_project(), steps)
      }
    }
  })
}

// A work that's unread, or that one or two readers were unsure of, and that may then be decided.
fn standings(work: u8) -> List<List<Step>> {
  once = read_by(:bo, work, :unsure)
  twice = once + read_by(:cy, work, :unsure)
  [[], once, twice, [:decide(work, false)], twice + [:decide(work, true)]]
}

// Works that have been sent back, and some that haven't, for them to be merged with.
fn returns(work: u8) -> List<List<Step>> {
  back: List<Step> = [:reopen(work)]
  doubted = read_by(:bo, work, :unsure)
  [
    doubted,
    read_by(:cy, work, :reject),
    read_by(:bo, work, :reject) + back,
    read_by(:cy, work, :accept([]))
      + [:decide(work, false), :reopen(work), :claim_chosen(:di, work)],
    doubted + read_by(:cy, work, :reject) + back,
    doubted + read_by(:cy, work, :unsure) + [:decide(work, false), :reopen(work)],
  ]
}

// The researcher merges works 3 and 5, or a reference that has the title of one and the DOI of the
// other may.
test "works that were sent back are merged, and sent back again, as the model says" {
  set_time_limit(5m)
  with_server(() => {
    team = new_team()
    bare: List<Step> = [:cite(0, [Mention { paper: :c, form: :doi }])]
    joining: Step = each(:merge(2, 4), :cite(0, [Mention { paper: :c, form: :both }]))
    ending: List<Step> = [joining, :claim_next(:di), :decide(4, false), :reopen(4)]
    for first in returns(2) {
      for second in returns(4) {
        compare(team.with_new_sessions().with_new_project(), bare + first + second + ending)
      }
    }
  })
}

// Random steps seldom leave a lookalike ahead of other works in the queue. Works 5 and 6 look
// alike.
test "likely repeats are handed out as the model says, however either work of a pair stands" {
  set_time_limit(5m)
  with_server(() => {
    team = new_team()
    undated = Mention { paper: :f, form: :title, slip: :year_of(:a) }
    for first in histories(4) {
      for second in histories(5) {
        pair: List<Step> = [
          :cite(1, [titled(:f), undated, titled(:e)]),
          :decide(2, false),
          :decide(3, false),
        ]
        steps = pair + first + second + [:claim_next(:bo), :claim_next(:cy), :claim_next(:bo)]
        compare(team.with_new_sessions().with_new_project(), steps)
      }
    }
  })
}
