import server/scenarios
import ./team { ids_at, new_team, with_server }

with scenarios

test "the reading list has each accepted paper, with its trail if it still has one" {
  with_server(() => {
    team = new_team()
    _ = team.start("S", ["A", "B"])
    _ = team.judge(team.bo, 2, "accept", ["C"])
    _ = team.judge(team.bo, 4, "accept", ["D"])

    path = "{team.path}/reading-list"
    first = team.ann.get("{path}?limit=2")
    expect ids_at(first, "items") == [1, 2] and first.int_at("items.0.citations") == 2
    rest = team.ann.get("{path}?from={first.text_at("next")}")
    expect ids_at(rest, "items.0.trail") == [1, 2, 4] and rest.json_at("next") == "null"
    expect rest.text_at("items.0.trail.1.title") == "A"

    _ = team.decide(2, "rejected")
    cut = team.ann.get(path)
    expect ids_at(cut, "items") == [1, 4] and cut.json_at("items.1.trail") == "null"
    expect ids_at(team.ann.get("{team.path}/works?status=suspended"), "items") == [5]
    expect ids_at(team.ann.get("{team.path}/works"), "items") == [1, 2, 3, 4, 5]
  })
}

test "the recent rate follows the latest decisions, and leaves out starts and doubts" {
  with_server(() => {
    team = new_team()
    _ = team.start("S", ["A", "B", "C", "D"])
    _ = team.judge(team.bo, 5, "unsure")
    (all, last_two) = ("{team.path}/progress", "{team.path}/progress?window=2")
    expect team.ann.get(all).json_at("recent") == `{"decided":0,"accepted":0,"percent":null}`

    for (id, verdict) in [(4, "accept"), (2, "reject"), (3, "accept")] {
      _ = team.judge(team.bo, id, verdict)
    }

    expect team.ann.get(all).json_at("recent") == `{"decided":3,"accepted":2,"percent":67}`
    expect team.ann.get(last_two).int_at("recent.percent") == 50

    // The reversed work is no longer useful, but it doesn't become recent.
    _ = team.decide(4, "rejected")
    expect team.ann.get(all).int_at("recent.percent") == 33
    expect team.ann.get(last_two).int_at("recent.percent") == 50
    expect team.ann.get("{all}?window=0").status() == 400
  })
}

test "a merged work counts once in the recent rate, at its earlier decision, unless it's a start" {
  with_server(() => {
    team = new_team()
    _ = team.start("S", ["A", "B", "C"])
    for (id, verdict) in [(4, "accept"), (3, "reject"), (2, "accept")] {
      _ = team.judge(team.bo, id, verdict)
    }

    (all, last) = ("{team.path}/progress", "{team.path}/progress?window=1")
    expect team.ann.get(last).int_at("recent.percent") == 100

    _ = team.merge(2, 4)
    expect team.ann.get(all).json_at("recent") == `{"decided":2,"accepted":1,"percent":50}`
    expect team.ann.get(last).int_at("recent.percent") == 0

    _ = team.merge(1, 2)
    expect team.ann.get(all).json_at("recent") == `{"decided":1,"accepted":0,"percent":0}`
  })
}
