import server/scenarios
import ./team { ids_at, new_team, with_server }

with scenarios

test "the queue is in order of rank, and can be read in parts" {
  with_server(() => {
    team = new_team()
    _ = team.start("S", ["A", "B", "C"])
    _ = team.start("T", ["C"])
    expect ids_at(team.queue(), "items") == [4, 2, 3]
    expect team.queue().int_at("items.0.score") == 1000

    part = team.queue("skip=1&limit=1")
    expect ids_at(part, "items") == [2] and part.int_at("total") == 3
    expect team.queue("skip=9").int_at("items.size") == 0
  })
}
