// What the scenes share: a project with its team.
import json
import server/scenarios { Reply, TestClient, anonymous, as_user }
import ./main
import ./model { Parts, PairAnswer }

pub fn with_server(scene: fn()) { scenarios.run(main.main, scene) }

fn enter_by(route: Str, name: Str) -> TestClient {
  as_user(name).with_login(anonymous().post(route, "name={name}&password={name}+password", :form))
}

pub fn sign_up(name: Str) -> TestClient { enter_by("/join", name) }

pub fn new_session(name: Str) -> TestClient { enter_by("/login", name) }

pub const brief = `{"title":"Sleep","criteria":"Trials in people"}`

// Ann is the researcher, and the others are her assistants. `path` is the project's.
pub data Team { path: Text, ann: TestClient, bo: TestClient, cy: TestClient, di: TestClient }

// Each member's name begins with `prefix`.
pub fn new_team(prefix: Str = "") -> Team {
  (ann, bo) = (sign_up("{prefix}ann"), sign_up("{prefix}bo"))
  (cy, di) = (sign_up("{prefix}cy"), sign_up("{prefix}di"))
  Team { path: "", ann, bo, cy, di }.with_new_project("{prefix}Sleep")
}

pub fn Team.with_new_project(self, title: Str = "Sleep") -> Team {
  path = "/projects/{@ann.post("/projects", brief.replace("Sleep", title)).text_at("id")}"
  for assistant in [@bo, @cy, @di] {
    expect @ann.post("{path}/assistants", "\{\"name\":\"{assistant.name}\"}").status() == 201
  }

  Team { ..self, path }
}

// A session ends after some weeks.
pub fn Team.with_new_sessions(self) -> Team {
  (ann, bo) = (new_session(@ann.name), new_session(@bo.name))
  (cy, di) = (new_session(@cy.name), new_session(@di.name))
  Team { ..self, ann, bo, cy, di }
}

// The path at which an assistant is removed.
pub fn Team.seat_of(self, assistant: TestClient) -> Text {
  project = @ann.get(@path)
  for i in 0..project.int_at("team.size") {
    if project.text_at("team.{i}.name") == assistant.name {
      return "{@path}/assistants/{project.text_at("team.{i}.id")}"
    }
  }

  panic("they aren't on the team")
}

pub fn Team.work(self, id: Int) -> Text { "{@path}/works/{id}" }

pub fn Team.show(self, id: Int) -> Reply { @ann.get(@work(id)) }

pub fn Team.queue(self, query: Str = "") -> Reply { @bo.get("{@path}/queue?{query}") }

pub fn Team.claim_next(self, reader: TestClient) -> Reply { reader.post("{@path}/claims", "") }

pub fn Team.claim_work(self, reader: TestClient, id: Int) -> Reply {
  reader.post("{@work(id)}/claim", "")
}

// The helpers that take titles send no other part, where those that take `Parts` send nulls.
data Titled is json.Json { title: Text }

fn citing(titles: [Str]) -> List<Titled> { titles.map(title => Titled { title }) }

pub fn Team.start(self, title: Str, cites: [Str]) -> Reply {
  body = json.object().put("reference", Titled { title }).put("citations", citing(cites))
  @ann.post("{@path}/starts", body.finish())
}

// Like `start`, for references that have more than a title.
pub fn Team.enter_start(self, reference: Parts, citations: [Parts] = []) -> Reply {
  body = json.object().put("reference", reference).put("citations", citations)
  @ann.post("{@path}/starts", body.finish())
}

// The starting paper "Why we nap" is work 1, and the works that it cites are numbered from 2.
pub fn team_with_start(cites: [Str] = []) -> Team {
  team = new_team()
  _ = team.start("Why we nap", cites)
  team
}

// Tries to claim the work first.
pub fn Team.judge(self, reader: TestClient, id: Int, verdict: Str, cites: [Str] = []) -> Reply {
  _ = @claim_work(reader, id)
  body = json.object().put("verdict", verdict).put("citations", citing(cites))
  reader.post("{@work(id)}/judgments", body.finish())
}

// The body of a judgment that accepts a work.
pub fn accepting(citations: [Parts]) -> Text {
  json.object().put("verdict", "accept").put("citations", citations).finish()
}

// A note that's none is left out of the request.
data NewDecision is json.Json { decision: Text, note: Text? }

pub fn Team.decide(self, id: Int, decision: Str, note: Text? = none) -> Reply {
  @ann.put("{@work(id)}/decision", json.encode(NewDecision { decision, note }))
}

pub fn Team.reopen(self, id: Int) -> Reply { @ann.post("{@work(id)}/reopen", "") }

pub fn Team.merge(self, id: Int, duplicate: Int) -> Reply {
  @ann.post("{@work(id)}/merge", json.object().put("duplicate", duplicate).finish())
}

pub fn Team.lookalikes(self, id: Int) -> List<Int> {
  ids_at(@ann.get("{@work(id)}/lookalikes"), "items")
}

pub fn Team.duplicates(self, query: Str = "") -> Reply { @bo.get("{@path}/duplicates?{query}") }

pub fn same(a: Int, b: Int) -> PairAnswer { PairAnswer { a, b, same: true } }
pub fn different(a: Int, b: Int) -> PairAnswer { PairAnswer { a, b, same: false } }

pub fn Team.settle(self, answers: [PairAnswer]) -> Reply {
  @ann.post("{@path}/duplicates", json.object().put("rulings", answers).finish())
}

pub fn Team.withdraw(self, id: Int, other: Int) -> Reply {
  @ann.delete("{@work(id)}/apart/{other}")
}

pub fn Team.cite(self, id: Int, cites: [Str]) -> Reply {
  @bo.post("{@work(id)}/citations", json.object().put("citations", citing(cites)).finish())
}

// Like `cite`, for references that have more than a title.
pub fn Team.enter(self, id: Int, citations: [Parts]) -> Reply {
  @bo.post("{@work(id)}/citations", json.object().put("citations", citations).finish())
}

// The accepted, rejected, waiting and suspended counts, which have to add up.
pub fn Team.counts(self) -> List<Int> {
  progress = @ann.get("{@path}/progress")
  counts =
    ["accepted", "rejected", "waiting", "suspended"].map(name => progress.int_at("counts.{name}"))
  expect counts.sum() == progress.int_at("counts.found")
  counts
}

// The `id` of each item of a list in the reply.
pub fn ids_at(reply: Reply, list: Str) -> List<Int> {
  List.filled_by(Size(reply.int_at("{list}.size")), i => reply.int_at("{list}.{i}.id"))
}

// The ids of each pair on a page of duplicates.
pub fn pairs_in(page: Reply) -> List<(Int, Int)> {
  List.filled_by(Size(page.int_at("items.size")), i => {
    (page.int_at("items.{i}.a.id"), page.int_at("items.{i}.b.id"))
  })
}

pub fn expect_refused(reply: Reply, status: Int, code: Str, field: Str) {
  expect reply.status() == status
  expect reply.text_at("error") == code and reply.text_at("field") == field
}

// The request was refused for the DOI at `field`.
pub fn expect_conflict(reply: Reply, field: Str) {
  expect_refused(reply, 409, "doi_conflict", field)
}

// Work 1 cites these in one request, and each has to mean the work with the id beside it.
pub fn expect_works(cases: [(Str, Int)], reference_of: fn(Str) -> Parts) {
  with_server(() => {
    entered = team_with_start().enter(1, cases.map(((written, _)) => reference_of(written)))
    expect entered.status() == 200
    for at, (written, id) in cases {
      expect (written, entered.int_at("cites.{at}")) == (written, id)
    }
  })
}
