import json
import server/scenarios
import ./mentions { mice, nurses }
import ./model { Parts }
import ./team { accepting, ids_at, new_team, team_with_start, with_server }

with scenarios

const doi_only = Parts { doi: "10.1/a" }
const doi_and_title = Parts { title: "A", doi: "10.1/a" }

test "a reference with one work's DOI and another's title merges them" {
  with_server(() => {
    team = new_team()
    _ = team.start("S", ["A"])
    _ = team.start("T", [])
    expect team.enter(3, [doi_only]).json_at("cites") == "[4]"
    _ = team.judge(team.bo, 4, "unsure")

    expect team.enter(1, [doi_and_title]).json_at("cites") == "[2]"
    expect team.counts() == [2, 0, 1, 0] and team.queue().int_at("items.0.score") == 1000

    merged = team.show(4)
    expect merged.int_at("id") == 2 and merged.json_at("cited_by") == "[1,3]"
    expect merged.text_at("reference.doi") == "10.1/a" and merged.int_at("judgments.size") == 1
    expect team.claim_work(team.bo, 2).text_at("error") == "already_judged"
    expect team.cite(1, ["New"]).json_at("cites") == "[5]"
  })
}

test "a paper can be merged by its own bibliography" {
  with_server(() => {
    team = new_team()
    _ = team.start("S", ["A"])
    _ = team.enter(1, [doi_only])
    _ = team.claim_work(team.bo, 3)
    body = accepting([doi_only, Parts { title: "B" }, doi_and_title])
    expect team.bo.post("{team.work(3)}/judgments", body).body == `{"id":2,"cites":[2,4,2]}`
    expect team.counts() == [2, 0, 1, 0] and team.show(2).json_at("cites") == "[4]"
  })
}

test "two decided works are merged only by the researcher, and only if they agree" {
  with_server(() => {
    team = new_team()
    _ = team.start("S", ["A"])
    _ = team.enter(1, [doi_only])
    _ = team.judge(team.bo, 2, "reject")
    _ = team.judge(team.cy, 3, "accept", ["B"])
    expect team.enter(1, [doi_and_title]).json_at("cites") == "[3]"
    expect team.counts() == [2, 1, 1, 0]

    expect team.merge(2, 3).text_at("error") == "decisions_differ"
    _ = team.decide(2, "accepted")
    expect team.bo.post("{team.work(2)}/merge", `{"duplicate":3}`).status() == 403
    expect team.merge(3, 2).int_at("id") == 2
    expect team.counts() == [2, 0, 1, 0] and ids_at(team.show(4), "trail") == [1, 2, 4]
  })
}

test "after merges, every old id and spelling leads to the one work, which keeps its claim" {
  with_server(() => {
    team = new_team()
    _ = team.start("S", ["Sleep", "Slep", "Sleeep"])
    _ = team.claim_work(team.bo, 4)
    expect team.merge(3, 4).int_at("id") == 3 and team.merge(2, 4).int_at("id") == 2
    expect team.merge(3, 4).int_at("id") == 2 and team.merge(2, 9).status() == 404
    expect team.cite(1, ["Sleeep", "Slep"]).json_at("cites") == "[2,2]"
    expect team.show(2).int_at("written_as.size") == 3

    expect team.claim_next(team.cy).status() == 204
    expect team.bo.post("{team.work(4)}/judgments", `{"verdict":"reject"}`).int_at("id") == 2
  })
}

test "works with different DOIs stay apart, whichever title each DOI comes with" {
  with_server(() => {
    team = new_team()
    _ = team.start("S", [])
    namesakes = [doi_and_title, Parts { title: "A", doi: "10.1/b" }]
    expect team.enter(1, namesakes).json_at("cites") == "[2,3]"
    _ = team.enter(1, [Parts { title: "C", doi: "10.1/c" }])

    crossed = [Parts { title: "C", doi: "10.1/a" }, Parts { title: "A", doi: "10.1/c" }]
    expect team.enter(1, crossed).json_at("cites") == "[2,4]"
    expect team.cite(1, ["A", "C"]).json_at("cites") == "[2,4]" and team.counts() == [1, 0, 3, 0]
  })
}

test "a mistyped DOI doesn't swap a paper on the reading list for one that nobody has read" {
  with_server(() => {
    team = new_team()
    _ = team.start("S", [])

    // With the same author and year, the DOI isn't refused as a conflict.
    (known, status) = each((Parts { title: "Dreams of mice", doi: mice.doi }, 409), (mice, 200))
    naps = Parts { ..known, title: "Why we nap", doi: none }
    _ = team.enter(1, [known])
    _ = team.enter_start(naps)
    expect team.enter(1, [Parts { ..naps, doi: mice.doi }]).status() == status

    expect team.ann.get("{team.path}/reading-list").text_at("items.1.reference.title")
      == "Why we nap"
    expect ids_at(team.queue(), "items") == [2] and team.counts() == [2, 0, 1, 0]
  })
}

test "a DOI still merges a decided work with one whose title lacks its subtitle or has a typo" {
  with_server(() => {
    team = new_team()
    title = each("Why we nap", "Why we npa: a review")
    _ = team.start("S", [title])
    _ = team.enter(1, [Parts { ..doi_only, title: "Why we nap: a review" }])
    _ = team.judge(team.bo, 3, "reject")

    expect team.enter(1, [Parts { ..doi_only, title }]).json_at("cites") == "[2]"
    expect team.counts() == [1, 1, 0, 0]
  })
}

test "a reference that's written just as a merged work is shown means that work" {
  with_server(() => {
    team = new_team()
    _ = team.start("S", [])
    _ = team.enter(1, [Parts { title: "A", authors: ["Berg"] }, Parts { title: "A", year: 2001 }])
    _ = team.merge(2, 3)
    _ = team.judge(team.bo, 2, "reject")

    shown = json.decode<Parts>(team.show(2).json_at("reference"))
    expect team.enter(1, [shown]).json_at("cites") == "[2]"
    expect team.claim_next(team.bo).status() == 204
  })
}

test "a reference doesn't pass a decision to a work that's waiting for the researcher" {
  with_server(() => {
    team = team_with_start()
    _ = team.enter(1, [nurses, Parts { doi: "10.1000/9" }])
    for reader in [team.bo, team.cy] { _ = team.judge(reader, 2, "unsure") }
    _ = team.judge(team.bo, 3, "reject")

    body = json.object().put("citations", [Parts { ..nurses, doi: "10.1000/9" }]).finish()
    sender = if each(false, true) { team.ann } else { team.bo }
    expect sender.post("{team.work(1)}/citations", body).json_at("cites") == "[3]"
    expect ids_at(team.queue("stage=researcher"), "items") == [2]
    expect team.lookalikes(2) == [3]

    expect team.merge(2, 3).int_at("id") == 2 and team.show(2).text_at("status") == "rejected"
  })
}
