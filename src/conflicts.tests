import tasks
import server/scenarios { Reply, checkpoint }
import ./mentions { mice, nurses }
import ./model { Parts }
import ./team { accepting, expect_conflict, new_team, team_with_start, with_server }

with scenarios

const owls = Parts { title: "Owls" }
const mistyped = Parts { ..nurses, doi: mice.doi }

fn expect_conflict_with_mice(reply: Reply, field: Str) {
  expect_conflict(reply, field)
  expect reply.text_at("message").contains("Dreams of mice")
}

test "a reference with another paper's DOI refuses the whole request, and is named" {
  with_server(() => {
    team = team_with_start()
    expect team.enter(1, [mice, nurses]).json_at("cites") == "[2,3]"
    expect_conflict_with_mice(team.enter(1, [owls, mistyped]), "citations[1].doi")
    expect_conflict_with_mice(team.enter_start(mistyped), "reference.doi")
    expect team.counts() == [1, 0, 2, 0]
  })
}

test "a judgment that's sent with a conflict isn't saved, and can be sent again without it" {
  with_server(() => {
    team = team_with_start()
    _ = team.enter(1, [mice, owls])
    _ = team.decide(2, "rejected")
    _ = team.claim_work(team.bo, 3)

    (bo, path) = (team.bo.with_header("idempotency-key", "k"), "{team.work(3)}/judgments")
    expect_conflict_with_mice(bo.post(path, accepting([mistyped])), "citations[0].doi")
    expect team.show(3).int_at("judgments.size") == 0
    expect team.bo.get("{team.path}/claims").int_at("items.0.id") == 3

    corrected = bo.post(path, accepting([nurses]))
    expect corrected.status() == 201 and corrected.json_at("cites") == "[4]"
    expect team.show(4).text_at("status") == "waiting"
  })
}

test "a DOI is trusted with a like title, the same author and year, or a known spelling" {
  with_server(() => {
    team = team_with_start()
    _ = team.enter(1, [mice])
    subtitled = Parts { title: "Dreams of mice: a review", doi: mice.doi }
    expect team.enter(1, [subtitled]).json_at("cites") == "[2]"

    translated = Parts { title: "Träume der Mäuse", doi: mice.doi }
    expect_conflict_with_mice(team.enter(1, [translated]), "citations[0].doi")
    expect team.enter(1, [Parts { ..translated, authors: ["Berg J"], year: 2001 }]).json_at("cites")
      == "[2]"
    expect team.enter(1, [translated]).json_at("cites") == "[2]"
  })
}

test "the known work's title goes to the sender as it's written, and not to the log" {
  with_server(() => {
    (team, title) = (new_team(), `The "{title}" of <i>Mäuse</i>`)
    _ = team.start("Why we nap", [])
    since = checkpoint()
    refused = team.enter(1, [Parts { ..mice, title }, mistyped, mistyped])
    expect refused.text_at("message") == "the DOI belongs to \"{title}\""
    expect refused.text_at("field") == "citations[1].doi" and team.counts() == [1, 0, 0, 0]
    expect not since.was_logged("Mäuse")
  })
}

test "a starting paper isn't saved if one of its citations has its DOI" {
  with_server(() => {
    team = new_team()
    expect_conflict_with_mice(team.enter_start(mice, [mistyped]), "citations[0].doi")
    expect team.counts() == [0, 0, 0, 0]
  })
}

test "a title may have two typos in the spelling of a merged work, but not three" {
  with_server(() => {
    team = team_with_start()
    _ = team.enter(1, [mice, Parts { title: "Souris qui dorment" }])
    _ = team.merge(2, 3)
    (two, three) = (Parts { title: "Sourix qui dormant" }, Parts { title: "Sourix qua dormant" })
    expect_conflict_with_mice(team.enter(1, [Parts { ..three, doi: mice.doi }]), "citations[0].doi")
    expect team.enter(1, [Parts { ..two, doi: mice.doi }]).json_at("cites") == "[2]"
  })
}

test "of two unlike papers that are sent at once with one new DOI, one is refused" {
  with_server(() => {
    team = team_with_start()
    statuses = simulate(only: [], () => {
      tasks.map_index(2, i => team.enter(1, [[mice, mistyped][i]]).status())
    })

    expect statuses.sorted() == [200, 409] and team.counts() == [1, 0, 1, 0]
  })
}
