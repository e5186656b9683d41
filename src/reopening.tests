// Sending a rejected work back for a fresh reading.
import tasks
import server/scenarios { kill, start }
import ./team { Team, ids_at, sign_up, team_with_start, with_server }

with scenarios

// Work 1 is the starting paper, and cites 2, 3 and 4.
fn napping_team() -> Team { team_with_start(["Dreams of mice", "Owls", "Snoring"]) }

// The id, stage and score of each work in the queue.
fn places(team: Team) -> List<Text> {
  queue = team.queue()
  List.filled_by(Size(queue.int_at("items.size")), i => {
    (id, score) = (queue.int_at("items.{i}.id"), queue.int_at("items.{i}.score"))
    "{id} {queue.text_at("items.{i}.stage")} {score}"
  })
}

// The recent rate's decided, accepted and percent.
fn rate(team: Team, query: Str = "") -> List<Int> {
  progress = team.ann.get("{team.path}/progress?{query}")
  ["decided", "accepted", "percent"].map(name => progress.int_at("recent.{name}"))
}

test "a work that's sent back is ranked and read afresh, and keeps its judgments" {
  with_server(() => {
    team = napping_team()
    _ = team.claim_work(team.bo, 2)
    _ = team.bo.post("{team.work(2)}/judgments", `{"verdict":"reject","note":"not in people"}`)
    expect places(team) == ["3 first_reading 333", "4 first_reading 333"]

    reply = team.reopen(2)
    expect reply.status() == 200 and reply.body == `{"id":2,"status":"waiting"}`
    if each(false, true) {
      kill()
      start([])
    }

    expect places(team) == ["2 first_reading 500", "3 first_reading 500", "4 first_reading 500"]
    expect team.counts() == [1, 0, 3, 0]
    expect team.claim_next(team.cy).int_at("id") == 2
    expect team.judge(team.cy, 2, "accept").status() == 201
    expect ids_at(team.ann.get("{team.path}/reading-list"), "items") == [1, 2]

    shown = team.show(2)
    expect shown.int_at("judgments.size") == 2 and shown.text_at("judgments.0.reader") == "bo"
    expect shown.text_at("judgments.0.note") == "not in people"
    expect shown.text_at("judgments.1.reader") == "cy"
  })
}

test "only the researcher sends a work back, and only a rejected one that isn't a starting paper" {
  with_server(() => {
    team = napping_team()
    _ = team.judge(team.bo, 2, "reject")
    for id in [2, 99] {
      expect team.cy.post("{team.work(id)}/reopen", "").status() == 403
    }

    expect sign_up("eve").post("{team.work(2)}/reopen", "").status() == 404
    expect team.reopen(99).status() == 404 and team.counts() == [1, 1, 2, 0]

    expect team.reopen(2).status() == 200
    for id in [1, 3, 2] {
      refused = team.reopen(id)
      expect refused.status() == 409 and refused.text_at("error") == "not_rejected"
    }

    _ = team.decide(1, "rejected")
    reply = team.reopen(1)
    expect reply.status() == 409 and reply.text_at("error") == "starting_paper"
  })
}

test "a work comes back at the stage that its doubts give it, each time that it's rejected" {
  with_server(() => {
    team = napping_team()
    _ = team.judge(team.bo, 4, "unsure")
    _ = team.judge(team.cy, 4, "reject")
    _ = team.reopen(4)
    expect places(team) == ["4 second_reading 500", "2 first_reading 500", "3 first_reading 500"]

    expect team.claim_next(team.di).int_at("id") == 4
    _ = team.judge(team.di, 4, "unsure")
    expect places(team)[0] == "4 researcher 500"

    _ = team.decide(4, "rejected")
    expect team.reopen(4).status() == 200 and places(team)[0] == "4 researcher 500"
  })
}

test "a work that's sent back leaves the recent rate, and returns as a new decision" {
  with_server(() => {
    team = napping_team()
    _ = team.judge(team.bo, 2, "reject")
    _ = team.judge(team.bo, 3, "accept")
    expect rate(team) == [2, 1, 50]
    _ = team.reopen(2)
    expect rate(team) == [1, 1, 100]
    _ = team.judge(team.cy, 2, "reject")
    expect rate(team) == [2, 1, 50] and rate(team, "window=1") == [1, 0, 0]
  })
}

test "a work that's sent back may be suspended, and its citations count once it's accepted" {
  with_server(() => {
    team = napping_team()
    _ = team.judge(team.bo, 2, "accept", ["Jet lag"])
    for id in [5, 2] { _ = team.decide(id, "rejected") }
    expect team.reopen(5).text_at("status") == "suspended"
    expect team.reopen(2).text_at("status") == "waiting"
    expect team.show(5).text_at("status") == "suspended"

    expect team.judge(team.cy, 2, "accept").status() == 201
    expect team.show(5).text_at("status") == "waiting"
  })
}

test "a merged id sends back the work that it leads to" {
  with_server(() => {
    team = napping_team()
    _ = team.decide(3, "rejected")
    _ = team.merge(3, 4)
    expect team.reopen(4).body == `{"id":3,"status":"waiting"}`
    expect ids_at(team.queue(), "items") == [2, 3]
  })
}

test "nobody who has judged a work reads it again, however often it's sent back" {
  with_server(() => {
    team = napping_team()
    for reader in [team.bo, team.cy, team.di] {
      expect team.judge(reader, 2, "reject").status() == 201
      expect team.reopen(2).status() == 200 and places(team)[0] == "2 first_reading 500"
      expect team.claim_work(reader, 2).text_at("error") == "already_judged"
    }

    expect team.claim_next(team.bo).int_at("id") == 3
    expect team.claim_next(team.ann).int_at("id") == 2
  })
}

test "a doubt under a merged id still counts when the work is sent back" {
  with_server(() => {
    team = napping_team()
    _ = team.judge(team.bo, 2, "reject")
    for id in [3, 4] { _ = team.judge(team.bo, id, "unsure") }
    for id in [3, 4] { _ = team.merge(2, id) }
    _ = team.reopen(2)
    expect places(team) == ["2 second_reading 500"]
  })
}

test "a work that's sent back twice at once, while two readers claim it, goes to one at most" {
  with_server(() => {
    team = napping_team()
    _ = team.judge(team.bo, 2, "reject")
    readers = [team.cy, team.di]
    statuses = simulate(only: [], () => tasks.map_index(4, i => {
      if i < 2 { team.reopen(2).status() } else { team.claim_work(readers[i - 2], 2).status() }
    }))

    expect statuses[..2].sorted() == [200, 409] and statuses[2..].has(409)
    expect team.queue().json_at("items.0.is_claimed") == "{statuses[2..].has(201)}"
    expect team.counts() == [1, 0, 3, 0] and team.show(2).int_at("judgments.size") == 1
  })
}

test "a retry with the same idempotency key doesn't take away a later rejection" {
  with_server(() => {
    team = napping_team()
    ann = team.ann.with_header("idempotency-key", "k")
    for reader in [team.bo, team.cy] {
      expect team.judge(reader, 2, "reject").status() == 201
      expect ann.post("{team.work(2)}/reopen", "").status() == 200
    }

    expect team.show(2).text_at("status") == "rejected"
  })
}
