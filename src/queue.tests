import tasks
import server/scenarios { wait }
import ./mentions { mice, nurses, undated }
import ./model { Parts }
import ./team { Team, different, ids_at, new_team, team_with_start, with_server }

with scenarios

test "the queue is in order of rank, and can be read in parts" {
  with_server(() => {
    team = new_team()
    _ = team.start("S", ["A", "B", "C"])
    _ = team.start("T", ["C"])
    expect ids_at(team.queue(), "items") == [4, 2, 3]
    expect team.queue().int_at("items.0.score") == 1000

    part = team.queue("skip=1&limit=1")
    expect ids_at(part, "items") == [2] and part.int_at("total") == 3
    expect team.queue("skip=9").int_at("items.size") == 0
  })
}

test "each claim hands over the best free work, with the criteria" {
  with_server(() => {
    team = new_team()
    _ = team.start("S", ["A", "B"])
    _ = team.start("T", ["B"])

    first = team.claim_next(team.bo)
    expect first.int_at("id") == 3 and first.text_at("criteria") == "Trials in people"
    expect team.claim_next(team.bo).int_at("id") == 2
    expect ids_at(team.bo.get("{team.path}/claims"), "items") == [2, 3]
    expect team.queue().json_at("items.0.is_claimed") == "true"

    expect team.claim_next(team.cy).status() == 204
    expect team.claim_work(team.cy, 3).text_at("error") == "claimed"
    expect team.claim_work(team.cy, 1).text_at("error") == "decided"
  })
}

test "a reader's claims are listed by id, a page at a time" {
  with_server(() => {
    team = team_with_start(["Owls", "Snoring", "Jet lag"])
    for id in [4, 2, 3] { expect team.claim_work(team.bo, id).status() == 201 }

    first = team.bo.get("{team.path}/claims?limit=2")
    expect ids_at(first, "items") == [2, 3]
    rest = team.bo.get("{team.path}/claims?limit=2&from={first.text_at("next")}")
    expect ids_at(rest, "items") == [4] and rest.json_at("next") == "null"
  })
}

test "readers who claim at once never get the same work" {
  with_server(() => {
    team = new_team()
    _ = team.start("S", ["A", "B"])
    readers = [team.bo, team.cy, team.di]
    replies = simulate(only: [], () => tasks.map_index(3, i => team.claim_next(readers[i])))
    handed = replies.filter(reply => reply.status() == 201).map(reply => reply.int_at("id"))
    expect handed.sorted() == [2, 3] and replies.count(reply => reply.status() == 204) == 1
  })
}

test "a claim runs out a day after it was last renewed" {
  with_server(() => {
    team = new_team()
    _ = team.start("S", ["A"])
    _ = team.claim_next(team.bo)
    wait(12h)
    expect team.claim_work(team.bo, 2).status() == 201

    wait(23h + 59m)
    expect team.claim_next(team.cy).status() == 204
    wait(1m)
    expect team.bo.get("{team.path}/claims").int_at("items.size") == 0
    expect team.claim_next(team.cy).int_at("id") == 2
  })
}

test "a claim is freed by its holder, by the researcher, or by its holder's removal" {
  with_server(() => {
    team = new_team()
    _ = team.start("S", ["A"])
    path = "{team.work(2)}/claim"
    expect team.bo.delete(path).status() == 404
    for releaser in [team.bo, team.ann] {
      expect team.claim_next(team.bo).int_at("id") == 2
      expect team.cy.delete(path).status() == 403
      expect releaser.delete(path).status() == 204
    }

    expect team.claim_next(team.bo).int_at("id") == 2
    _ = team.ann.delete(team.seat_of(team.bo))
    expect team.claim_next(team.cy).int_at("id") == 2
  })
}

// Works 2 and 3 look alike.
fn team_with_a_pair(others: [Str] = []) -> Team {
  team = team_with_start()
  _ = team.enter(1, [Parts { ..mice, doi: none }, undated, nurses])
  _ = team.cite(1, others)
  team
}

fn expect_handed(reply: scenarios.Reply, id: Int, lookalikes: Str) {
  expect reply.int_at("id") == id and reply.json_at("lookalikes") == lookalikes
}

test "a lookalike of a claimed work is handed out last, and keeps its place in the queue" {
  with_server(() => {
    team = team_with_a_pair()
    expect_handed(team.claim_next(team.bo), 2, "[3]")
    expect ids_at(team.queue(), "items") == [2, 3, 4]

    reader = if each(false, true) { team.bo } else { team.cy }
    expect_handed(team.claim_next(reader), 4, "[]")
    expect_handed(team.claim_next(reader), 3, "[2]")
    expect team.claim_next(reader).status() == 204
  })
}

test "a lookalike of a work that's judged or decided waits, until the two are kept apart" {
  with_server(() => {
    team = team_with_a_pair(["Owls", "Snoring"])
    expect team.claim_next(team.bo).int_at("id") == 2
    _ = team.judge(team.bo, 2, "unsure")
    expect team.claim_next(team.bo).int_at("id") == 4

    expect team.claim_next(team.cy).int_at("id") == 2
    _ = team.judge(team.cy, 2, "reject")
    expect team.claim_next(team.cy).int_at("id") == 5

    _ = team.settle([different(2, 3)])
    expect_handed(team.claim_next(team.bo), 3, "[]")
  })
}

test "a second reading waits too if it's a likely repeat, which can still be claimed by its id" {
  with_server(() => {
    team = team_with_a_pair()
    _ = team.judge(team.bo, 2, "unsure")
    expect_handed(team.claim_work(team.bo, 3), 3, "[2]")
    expect team.judge(team.bo, 3, "reject").status() == 201
    expect ids_at(team.queue(), "items") == [2, 4]
    for id in [4, 2] { expect team.claim_next(team.cy).int_at("id") == id }
  })
}

test "a claim that has run out makes no likely repeat" {
  with_server(() => {
    team = team_with_a_pair()
    _ = team.claim_work(team.bo, 3)
    wait(24h)
    expect team.claim_next(team.cy).int_at("id") == 2
  })
}

test "a claim names the ten lowest lookalikes that aren't kept apart" {
  with_server(() => {
    team = team_with_start()
    _ = team.enter(1, List.filled_by(14, i => match i % 2 {
      0 => Parts { ..undated, year: 2000 + i }
      else => Parts { ..undated, title: "Dreams of mice, part {i}" }
    }))

    _ = team.settle([different(3, 6)])
    expect_handed(team.claim_work(team.bo, 6), 6, "[2,4,5,7,8,9,10,11,12,13]")
  })
}

test "readers who claim at once aren't handed both of a pair while there's another work" {
  with_server(() => {
    team = team_with_a_pair()
    readers = [team.bo, team.cy]
    replies = simulate(only: [], () => tasks.map_index(2, i => team.claim_next(readers[i])))
    expect replies.map(reply => reply.int_at("id")).sorted() == [2, 4]
  })
}
