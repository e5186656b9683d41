// These tests run the real server on a simulated network, disk and clock.
import tasks
import server/access_test { Customer }
import server/request_search
import server/scenarios { Reply, anonymous, kill, start }
import server/two_worlds
import ./model { Parts }
import ./team { Team, brief, different, new_team, same, sign_up, with_server }

with scenarios

test "a project is created once for each idempotency key, even across a crash" {
  with_server(() => {
    ann = sign_up("ann").with_header("idempotency-key", "k")
    created = ann.post("/projects", brief)
    expect created.status() == 201 and created.text_at("criteria") == "Trials in people"

    kill()
    start([])
    expect ann.post("/projects", brief).text_at("id") == created.text_at("id")
    expect anonymous().post("/projects", brief).status() == 401
  })
}

test "only the team sees a project, and only the researcher changes it" {
  with_server(() => {
    (team, stranger) = (new_team(), sign_up("eve"))
    expect team.bo.get("/projects").text_at("items.0.title") == "Sleep"
    expect stranger.get("/projects").int_at("items.size") == 0
    expect stranger.get(team.path).status() == 404

    revised = brief.replace("people", "adults")
    expect team.bo.put(team.path, revised).status() == 403
    expect team.ann.put(team.path, revised).status() == 200
    expect team.bo.get(team.path).text_at("criteria") == "Trials in adults"

    assistants = "{team.path}/assistants"
    expect team.bo.post(assistants, `{"name":"eve"}`).status() == 403
    expect team.ann.post(assistants, `{"name":"nobody"}`).status() == 400
    expect team.ann.post(assistants, `{"name":"ann"}`).status() == 409
  })
}

test "an assistant can leave or be removed, and the researcher stays" {
  with_server(() => {
    team = new_team()
    expect team.bo.delete(team.seat_of(team.cy)).status() == 403
    expect team.bo.delete(team.seat_of(team.bo)).status() == 204
    expect team.ann.delete(team.seat_of(team.cy)).status() == 204
    expect team.ann.delete(team.seat_of(team.ann)).status() == 404
    expect team.cy.get(team.path).status() == 404
    expect team.ann.get(team.path).int_at("team.size") == 2
  })
}

// Bo and Cy each accept the work that they've claimed.
fn accept_claimed(team: Team, i: Int) -> Reply {
  client = [team.bo, team.cy][i].with_header("idempotency-key", "key")
  client.post("{team.work(2 + i)}/judgments", `{"verdict":"accept","citations":[{"title":"C"}]}`)
}

// This runs many times, each with another crash, power loss, full disk or failed sync.
test "whatever fails, an acknowledged judgment is kept whole, and a retry doesn't repeat it" {
  with_server(() => {
    team = new_team()
    _ = team.start("S", ["A", "B"])
    for reader in [team.bo, team.cy] { _ = team.claim_next(reader) }

    replies = simulate(() => tasks.map_index(2, i => accept_claimed(team, i)))
    for i, reply in replies {
      work = team.show(2 + i)
      is_saved = work.text_at("status") == "accepted"
      expect is_saved or reply.end is not :status(201)
      expect work.json_at("cites") == if is_saved { "[4]" } else { "[]" }
    }

    for i in 0..2 {
      expect accept_claimed(team, i).status() == 201
      expect team.show(2 + i).int_at("judgments.size") == 1
    }

    expect team.counts() == [3, 0, 1, 0]
  })
}

// One customer is a project's team.
fn set_up_customer(name: Str) -> Customer {
  team = new_team(name)
  _ = team.start("{name} start", ["{name} a", "{name} b"])
  full = Parts { title: "{name} c", authors: [name], year: 2001, doi: "10.1/{name}" }
  _ = team.enter_start(full, [full])
  _ = team.enter(1, [full, full])
  _ = team.claim_work(team.ann, 2)
  _ = team.judge(team.bo, 3, "accept", ["{name} d", "{name} e"])
  _ = team.judge(team.bo, 5, "unsure")
  _ = team.decide(3, "rejected")
  _ = team.decide(3, "accepted")
  _ = team.decide(6, "rejected")
  _ = team.reopen(6)
  _ = team.merge(5, 6)
  _ = team.settle([different(1, 2), different(2, 3), same(5, 6)])
  _ = team.withdraw(2, 3)
  _ = team.cite(1, ["{name} c"])  // a lookalike of work 4
  Customer {
    people: [team.ann, team.bo],
    refused: [
      (team.bo, "PUT /projects/:project/*"),
      (team.bo, "POST /projects/:project/assistants"),
      (team.bo, "POST /projects/:project/starts"),
      (team.bo, "POST /projects/:project/works/:id/merge"),
      (team.bo, "POST /projects/:project/works/:id/reopen"),
      (team.bo, "POST /projects/:project/duplicates"),
      (team.bo, "DELETE /projects/:project/works/:id/apart/:other"),
    ],
    leavers: [(team.di, team.ann.new_request("DELETE", team.seat_of(team.di), ""))],
  }
}

test "each route keeps projects apart" {
  set_time_limit(5m)

  // A researcher may add any account by its name, since one person can work on several projects.
  exceptions: List<access_test.Exception> = [
    :shared_input("POST /projects/:project/assistants", "name"),
  ]
  access_test.run(with_server, set_up_customer, exceptions)
}

// Eve's own project has the same papers, so a match, a lookalike or a number that crossed between
// projects would show in her replies.
test "an outsider can't tell that a project exists, or what's in it" {
  set_time_limit(5m)
  two_worlds.run(with_server, worlds => {
    (team, others) = (new_team(), new_team("other"))
    _ = worlds.secretly(owner: team.ann, outsiders: [others.ann, others.bo, anonymous()], () => {
      hidden = team.with_new_project("Hidden")
      _ = hidden.start("S", ["A", "B", "C"])
      _ = hidden.judge(hidden.bo, 2, "accept", ["D"])
      _ = hidden.merge(3, 4)
      _ = hidden.settle([different(2, 3)])
      _ = hidden.claim_next(hidden.bo)
      _ = hidden.decide(5, "rejected")
      hidden.ann.get(hidden.path)
    })

    _ = others.start("S", ["B", "A", "C"])
    _ = others.judge(others.bo, 2, "accept", ["D"])
    _ = others.claim_next(others.bo)
    _ = others.decide(5, "rejected")
    _ = others.reopen(5)
  })
}

// This sends thousands of generated requests, and fails if one breaks a rule in rules.stet, causes
// a panic or gets a 500.
test "no sequence of requests breaks a rule" (seed: request_search.Seed) {
  request_search.run(with_server, seed, set_up_customer)
}
