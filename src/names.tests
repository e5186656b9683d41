import json
import server/scenarios { kill, start }
import ./mentions { mice, review, undated }
import ./model { Parts }
import ./team { Team, different, same, team_with_start, with_server }

with scenarios

// Works 2 and 3 each have part of this, and work 4 is its review.
const whole = Parts { ..mice, doi: none }

fn team_with_parts() -> Team {
  team = team_with_start()
  parts = [undated, Parts { ..whole, authors: [] }, Parts { ..review, doi: mice.doi }]
  expect team.enter(1, parts).json_at("cites") == "[2,3,4]"
  team
}

test "a reference that means another work by its DOI doesn't take what a work is shown with" {
  with_server(() => {
    team = team_with_parts()
    _ = team.settle([same(2, 3), different(2, 4)])
    expect team.show(2).json_at("reference") == json.encode(whole)
    expect team.enter(1, [mice]).json_at("cites") == "[4]"

    kill()
    start([])
    expect team.enter(1, [whole]).json_at("cites") == "[2]"
  })
}

test "a name that was cited with another work's DOI passes to a work that's later shown with it" {
  with_server(() => {
    team = team_with_parts()
    expect team.enter(1, [mice]).json_at("cites") == "[4]"
    _ = team.settle([same(2, 3), different(2, 4)])
    expect team.enter(1, [whole, mice]).json_at("cites") == "[2,4]"
  })
}

test "a work keeps what it's shown with from a new DOI, and when it's merged again" {
  with_server(() => {
    team = team_with_parts()
    _ = team.settle([same(2, 3)])
    _ = team.enter(1, [Parts { ..undated, doi: "10.1/own" }])
    expect team.enter(1, [Parts { ..mice, doi: "10.1/new" }, whole]).json_at("cites") == "[5,2]"

    _ = team.settle([same(1, 2)])
    expect team.enter(1, [whole]).json_at("cites") == "[1]"
  })
}

fn spelling_counts(team: Team, ids: [Int]) -> List<Int> {
  ids.map(id => team.show(id).int_at("written_as.size"))
}

test "a name that a work gathered is among its spellings only once it's cited for that work" {
  with_server(() => {
    team = team_with_parts()
    _ = team.settle([same(2, 3), different(2, 4)])
    expect spelling_counts(team, [2, 4]) == [2, 1]
    expect team.enter(1, [mice]).json_at("cites") == "[4]"
    expect spelling_counts(team, [2, 4]) == [2, 1]
    expect team.enter(1, [whole]).json_at("cites") == "[2]"
    expect spelling_counts(team, [2, 4]) == [3, 1]
  })
}

test "a name doesn't pass to a work that has a DOI, even one that's shown with it" {
  with_server(() => {
    team = team_with_start()
    other = Parts { ..mice, doi: "10.1000/183" }
    citations = [Parts { ..review, doi: mice.doi }, mice, Parts { doi: other.doi }, other]
    expect team.enter(1, citations).json_at("cites") == "[2,2,3,3]"
    expect team.show(3).json_at("reference") == json.encode(other)
    expect team.enter(1, [whole]).json_at("cites") == "[2]"
  })
}
