import server/scenarios
import ./team { ids_at, new_team, with_server }

expect are_similar("memory", "memroy") and are_similar("memory", "emory")
expect not are_similar("memory", "mammary") and not are_similar("sleep", "dreams")

test "a typo, a lost subtitle or another year is suggested, and not merged" with scenarios {
  with_server(() => {
    team = new_team()
    _ = team.start("S", [])
    citations = [
      `{"title":"Sleep and memory: a review","authors":["Berg, J."],"year":2001}`,
      `{"title":"Sleep and memroy: a review","authors":["Jan Berg"],"year":2001}`,
      `{"title":"Sleep and Memory","authors":["Berg J"],"year":2001}`,
      `{"title":"Sleep and memory. A review","year":2002}`,
      `{"title":"Dreams of mice","authors":["Berg, J."],"year":2001}`,
      `{"title":"Sleep and memory","authors":["Okafor, N."],"year":2001}`,
    ]

    entered = team.bo.post("{team.work(1)}/citations", "\{\"citations\":[{citations.join(",")}]}")
    expect entered.json_at("cites") == "[2,3,4,5,6,7]"
    expect ids_at(team.ann.get("{team.work(2)}/lookalikes"), "items") == [3, 4, 5]

    _ = team.merge(2, 3)
    expect ids_at(team.ann.get("{team.work(2)}/lookalikes"), "items") == [4, 5]
  })
}
