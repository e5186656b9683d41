import json
import tasks
import server/scenarios { kill, start }
import ./mentions { mice, nurses, review, typo, undated }
import ./model { Parts }
import ./team {
  Team, different, expect_refused, pairs_in, same, sign_up, team_with_start, with_server,
}

with scenarios

// Works 2, 4 and 6 look alike, and so do 3 and 5.
fn team_with_duplicates() -> Team {
  team = team_with_start()
  citations = [Parts { ..mice, doi: none }, nurses, undated, typo, review, Parts { title: "Owls" }]
  expect team.enter(1, citations).json_at("cites") == "[2,3,4,5,6,7]"
  team
}

const four_pairs: List<(Int, Int)> = [(2, 4), (2, 6), (3, 5), (4, 6)]

test "the team gets each open pair once, and can ask for those with a status" {
  with_server(() => {
    team = team_with_duplicates()
    all = team.duplicates()
    expect pairs_in(all) == four_pairs and all.json_at("next") == "null"
    expect all.json_at("items.0.b.reference") == json.encode(undated)
    expect sign_up("eve").get("{team.path}/duplicates").status() == 404

    _ = team.decide(5, "accepted")
    accepted = team.duplicates("status=accepted")
    expect pairs_in(accepted) == [(3, 5)]
    expect accepted.text_at("items.0.a.status") == "waiting"
    expect accepted.text_at("items.0.b.status") == "accepted"
    expect pairs_in(team.duplicates("status=waiting")) == four_pairs
    expect pairs_in(team.duplicates("status=rejected")) == []
    for query in ["status=lost", "limit=0", "limit=201"] {
      expect team.duplicates(query).status() == 400
    }
  })
}

test "the list goes on after the last pair shown, even if that has been settled" {
  with_server(() => {
    team = team_with_duplicates()
    first = team.duplicates("limit=2")
    expect pairs_in(first) == [(2, 4), (2, 6)]

    // A merge leaves 2 and 4 as the only pair of those three works.
    (answer, rest) = each((different(2, 6), four_pairs[2..]), (same(2, 6), four_pairs[2..3]))
    _ = team.settle([answer])
    second = team.duplicates("limit=2&from={first.text_at("next")}")
    expect pairs_in(second) == rest and second.json_at("next") == "null"
  })
}

test "a `from` that isn't a cursor gets the first page" {
  with_server(() => {
    team = team_with_duplicates()
    for from in ["", "x", "3", "3-", "-3-5", "2--9", "99999999999999999999-1"] {
      expect pairs_in(team.duplicates("from={from}")) == four_pairs
    }
  })
}

test "the researcher's answers are carried out in order, and outlast a restart" {
  with_server(() => {
    team = team_with_duplicates()
    answers = [same(2, 4), different(4, 6), same(5, 3), same(4, 2)]
    body = json.object().put("rulings", answers).finish()
    expect team.bo.post("{team.path}/duplicates", body).status() == 403

    reply = team.settle(answers)
    expect reply.status() == 200 and reply.body == `{"merged":2}`
    for _ in 0..2 {
      expect team.counts() == [1, 0, 4, 0] and pairs_in(team.duplicates()) == []
      expect team.show(2).json_at("apart_from") == "[6]"
      expect team.show(6).json_at("apart_from") == "[2]"
      expect team.lookalikes(2) == [] and team.lookalikes(6) == []
      kill()
      start([])
    }
  })
}

test "the first answer that fails refuses them all" {
  with_server(() => {
    team = team_with_duplicates()
    _ = team.decide(3, "accepted")
    _ = team.decide(5, "rejected")
    expect_refused(team.settle([same(2, 4), same(3, 5)]), 409, "decisions_differ", "rulings[1]")
    expect_refused(team.settle([same(2, 4), different(4, 2)]), 409, "same_work", "rulings[1]")
    expect_refused(team.settle([different(2, 6), same(2, 99)]), 404, "not_found", "rulings[1]")
    expect_refused(team.settle([different(0, 2), same(3, 5)]), 404, "not_found", "rulings[0]")
    expect_refused(team.settle([different(3, 5), same(3, 5)]), 409, "kept_apart", "rulings[1]")
    for count in [0, 201] {
      expect team.settle(List.filled(Size(count), same(2, 4))).status() == 400
    }

    expect team.ann.post("{team.path}/duplicates", `{"rulings":[{"a":2,"b":4}]}`).status() == 400

    expect team.counts() == [2, 1, 4, 0] and pairs_in(team.duplicates()) == four_pairs
    expect team.lookalikes(2) == [4, 6] and team.lookalikes(3) == [5]
    expect team.settle(List.filled(200, same(2, 4))).int_at("merged") == 1
  })
}

test "keeping works apart changes no status or claim, and can be repeated" {
  with_server(() => {
    team = team_with_duplicates()
    _ = team.claim_work(team.bo, 4)
    queue = team.queue().body
    answers = [different(4, 7), different(4, 2), different(2, 4), different(1, 4)]
    for _ in 0..2 { expect team.settle(answers).int_at("merged") == 0 }
    expect team.queue().body == queue and team.counts() == [1, 0, 6, 0]
    expect team.show(4).json_at("apart_from") == "[1,2,7]" and team.lookalikes(4) == [6]
  })
}

test "what was apart from either entry is apart from the merged work" {
  with_server(() => {
    team = team_with_duplicates()
    expect team.settle([different(4, 6)]).status() == 200
    expect_refused(team.settle([same(2, 4), same(2, 6)]), 409, "kept_apart", "rulings[1]")
    expect team.merge(2, 4).status() == 200
    refused = team.merge(6, 2)
    expect refused.status() == 409 and refused.text_at("error") == "kept_apart"

    _ = team.settle([different(2, 7), different(3, 5), same(6, 7), same(5, 6)])
    expect team.show(7).json_at("apart_from") == "[2,3]"
    expect team.show(4).json_at("apart_from") == "[5]"
  })
}

test "the researcher can withdraw all that keeps two works apart, by any of their ids" {
  with_server(() => {
    team = team_with_duplicates()
    _ = team.settle([different(4, 6), different(6, 7)])
    if each(false, true) { _ = team.settle([different(2, 6)]) }
    _ = team.merge(2, 4)

    expect team.bo.delete("{team.work(6)}/apart/4").status() == 403
    expect team.withdraw(6, 4).status() == 204
    for other in [4, 2, 6, 99] { expect team.withdraw(6, other).status() == 404 }
    expect team.lookalikes(2) == [6] and team.show(6).json_at("apart_from") == "[7]"
    expect pairs_in(team.duplicates()) == [(2, 6), (3, 5)]
    expect team.merge(2, 6).status() == 200
  })
}

test "a reference that would have merged two works that are apart means the one with the DOI" {
  with_server(() => {
    team = team_with_start()
    _ = team.enter(1, [mice, review])
    _ = team.settle([different(2, 3)])
    expect team.enter(1, [Parts { ..review, doi: mice.doi }]).json_at("cites") == "[2]"
    expect team.enter(1, [review]).json_at("cites") == "[3]" and team.counts() == [1, 0, 2, 0]
  })
}

test "answers about pairs and a reference that race never merge two works that were kept apart" {
  with_server(() => {
    team = team_with_start()
    _ = team.enter(1, [mice, review, undated])
    replies = simulate(only: [], () => tasks.map_index(3, i => match i {
      0 => team.settle([different(3, 4)])
      1 => team.settle([same(2, 4)])
      else => team.enter(1, [Parts { ..review, doi: mice.doi }])
    }))

    is_one = team.show(3).int_at("id") == team.show(4).int_at("id")
    expect replies[0].status() == if is_one { 409 } else { 200 }
  })
}

test "whatever fails, answers are saved all together or not at all" {
  with_server(() => {
    team = team_with_duplicates()
    reply = simulate(() => team.settle([same(2, 4), different(4, 6), same(3, 5)]))
    open = pairs_in(team.duplicates())
    expect open == [] or (open == four_pairs and reply.end is not :status(200))
  })
}
