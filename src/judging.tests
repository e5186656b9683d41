import json
import tasks
import server/scenarios { kill, start, wait }
import ./team { ids_at, new_team, team_with_start, with_server }

with scenarios

test "an acceptance adds its citations to the queue, and a rejection can't have any" {
  with_server(() => {
    team = new_team()
    _ = team.start("S", ["A", "B"])
    expect team.judge(team.bo, 2, "accept", ["B", "C"]).json_at("cites") == "[3,4]"
    expect team.counts() == [2, 0, 2, 0] and ids_at(team.show(4), "trail") == [1, 2, 4]

    expect team.judge(team.cy, 3, "reject", ["D"]).text_at("error") == "not_accepted"
    expect team.counts() == [2, 0, 2, 0]
    expect team.judge(team.cy, 3, "reject").status() == 201
    expect team.counts() == [2, 1, 1, 0] and ids_at(team.queue(), "items") == [4]

    shown = team.show(3)
    expect shown.int_at("judgments.size") == 1 and shown.text_at("judgments.0.reader") == "cy"
    expect shown.text_at("judgments.0.verdict") == "reject"
  })
}

test "a judgment needs the reader's own claim, which hasn't run out" {
  with_server(() => {
    team = new_team()
    _ = team.start("S", ["A"])
    (path, body) = ("{team.work(2)}/judgments", `{"verdict":"accept"}`)
    expect team.bo.post(path, body).text_at("error") == "not_claimed"

    _ = team.claim_next(team.bo)
    expect team.cy.post(path, body).text_at("error") == "claimed"
    wait(24h)
    expect team.bo.post(path, body).text_at("error") == "not_claimed"
  })
}

test "a note can have 4,000 characters, and a longer one leaves the work claimed and waiting" {
  with_server(() => {
    team = team_with_start(["Owls"])
    _ = team.claim_work(team.bo, 2)
    (path, rejection) = ("{team.work(2)}/judgments", json.object().put("verdict", "reject"))
    refused = team.bo.post(path, rejection.put("note", "é".repeat(4_001)).finish())
    expect refused.status() == 400 and refused.text_at("field") == "note"
    expect team.show(2).text_at("status") == "waiting"

    longest = "é".repeat(4_000)
    expect team.bo.post(path, rejection.put("note", longest).finish()).status() == 201
    expect team.show(2).text_at("judgments.0.note") == longest
  })
}

test "an uncertain call goes to a second reader ahead of other works, and never back to the first" {
  with_server(() => {
    team = new_team()
    _ = team.start("S", ["A", "B", "C"])
    _ = team.judge(team.bo, 4, "unsure")
    expect team.counts() == [1, 0, 3, 0]
      and ids_at(team.queue("stage=second_reading"), "items") == [4]

    expect team.claim_work(team.bo, 4).text_at("error") == "already_judged"
    expect team.claim_next(team.bo).int_at("id") == 2
    expect team.claim_next(team.cy).int_at("id") == 4
    _ = team.judge(team.cy, 4, "accept")
    expect team.show(4).text_at("status") == "accepted"
  })
}

test "a work that two readers are unsure of is left for the researcher" {
  with_server(() => {
    team = new_team()
    _ = team.start("S", ["A"])
    for reader in [team.bo, team.cy] { _ = team.judge(reader, 2, "unsure") }
    expect team.claim_next(team.di).status() == 204
    expect team.claim_work(team.di, 2).text_at("error") == "for_researcher"
    expect ids_at(team.queue("stage=researcher"), "items") == [2]
  })
}

test "leaving the team and coming back doesn't allow a second judgment" {
  with_server(() => {
    team = new_team()
    _ = team.start("S", ["A"])
    _ = team.judge(team.bo, 2, "unsure")
    _ = team.bo.delete(team.seat_of(team.bo))
    _ = team.ann.post("{team.path}/assistants", `{"name":"bo"}`)
    expect team.judge(team.bo, 2, "accept").text_at("error") == "already_judged"
  })
}

test "of two judgments that one reader sends at once, only one counts" {
  with_server(() => {
    team = new_team()
    _ = team.start("S", ["A"])
    statuses = simulate(only: [], () => {
      tasks.map_index(2, _ => team.judge(team.bo, 2, "unsure").status())
    })

    expect statuses.sorted() == [201, 409] and team.show(2).int_at("judgments.size") == 1
  })
}

test "reversing an acceptance suspends just the works with no other trail, despite a loop" {
  with_server(() => {
    team = new_team()
    _ = team.start("S", ["A", "Shared"])
    _ = team.judge(team.bo, 2, "accept", ["B", "Shared"])
    _ = team.judge(team.bo, 4, "accept", ["C", "Under B"])
    _ = team.judge(team.cy, 5, "accept", ["B", "A", "Under C"])
    expect team.counts() == [4, 0, 3, 0]

    expect team.bo.put("{team.work(2)}/decision", `{"decision":"rejected"}`).status() == 403
    expect team.decide(2, "rejected").body == `{"id":2,"suspended":[6,7],"restored":[]}`
    expect team.counts() == [3, 1, 1, 2] and ids_at(team.queue(), "items") == [3]
    expect team.show(5).text_at("status") == "accepted" and team.show(5).json_at("trail") == "null"

    expect team.decide(2, "accepted").body == `{"id":2,"suspended":[],"restored":[6,7]}`
    expect team.decide(2, "accepted").json_at("restored") == "[]"
    expect team.show(2).int_at("judgments.size") == 3
  })
}

test "a suspended work can't be judged, until a new trail reaches it" {
  with_server(() => {
    team = new_team()
    _ = team.start("S", ["A"])
    _ = team.claim_next(team.bo)
    expect team.decide(1, "rejected").json_at("suspended") == "[2]"
    expect team.judge(team.bo, 2, "accept").text_at("error") == "suspended"
    expect team.claim_next(team.cy).status() == 204

    _ = team.start("T", ["A"])
    expect team.judge(team.bo, 2, "accept").status() == 201
  })
}

test "the researcher settles what two readers couldn't" {
  with_server(() => {
    team = new_team()
    _ = team.start("S", ["A"])
    for reader in [team.bo, team.cy] { _ = team.judge(reader, 2, "unsure") }
    _ = team.decide(2, "accepted")
    expect team.cite(2, ["B"]).status() == 200 and team.counts() == [2, 0, 1, 0]
  })
}

test "a judgment that races with a reversal is either refused or cut off" {
  with_server(() => {
    team = new_team()
    _ = team.start("S", ["A"])
    _ = team.claim_next(team.bo)
    (path, body) = ("{team.work(2)}/judgments", `{"verdict":"accept","citations":[{"title":"B"}]}`)
    replies = simulate(only: [], () => tasks.map_index(2, i => {
      if i == 0 { team.bo.post(path, body) } else { team.decide(1, "rejected") }
    }))

    if replies[0].status() == 201 {
      expect replies[1].json_at("suspended") == "[3]" and team.counts() == [1, 1, 0, 1]
    } else {
      expect replies[0].text_at("error") == "suspended" and team.counts() == [0, 1, 0, 1]
    }
  })
}

test "a note on the decision that a work already has is saved as a ruling, and changes nothing" {
  with_server(() => {
    team = team_with_start(["Owls", "Snoring"])
    _ = team.judge(team.bo, 2, "reject")
    _ = team.judge(team.bo, 3, "accept")
    noted = team.decide(2, "rejected", "retracted")
    expect noted.status() == 200 and noted.body == `{"id":2,"suspended":[],"restored":[]}`

    shown = team.show(2)
    expect shown.int_at("judgments.size") == 2 and shown.text_at("judgments.0.reader") == "bo"
    expect shown.text_at("judgments.1.reader") == "ann"
    expect shown.text_at("judgments.1.verdict") == "reject"
    expect shown.json_at("judgments.1.is_ruling") == "true"

    progress = team.ann.get("{team.path}/progress?window=1")
    expect progress.int_at("recent.decided") == 1 and progress.int_at("recent.accepted") == 1

    _ = team.decide(2, "rejected")
    _ = team.decide(2, "rejected", "")
    _ = team.decide(1, "accepted", "start here")

    // Making it a starting paper again has no note of hers.
    _ = team.start("Why we nap", [])

    kill()
    start([])
    for (id, note) in [(2, "retracted"), (1, "start here")] {
      expect team.show(id).int_at("judgments.size") == 2
      expect team.show(id).text_at("judgments.1.note") == note
    }
  })
}

test "of several notes that are sent at once, each is saved, even if it's the same" {
  with_server(() => {
    team = new_team()
    _ = team.start("S", ["A"])
    statuses = simulate(only: [], () => {
      tasks.map_index(3, _ => team.decide(2, "rejected", "retracted").status())
    })

    expect statuses == [200, 200, 200] and team.show(2).int_at("judgments.size") == 3
  })
}
