import json
import server/scenarios
import ./model { Parts }
import ./team { ids_at, new_team, team_with_start, with_server }

with scenarios

// This body is written out, as a client would send it, with its missing parts left out.
test "differently written references are one work, which gathers their details" {
  with_server(() => {
    team = new_team()
    entered = team.ann.post(
      "{team.path}/starts",
      """
        \{"reference": \{"title": "Start"}, "citations": [
          \{"title": "The Naïve Sleeper", "authors": ["Berg, J."], "year": 2001},
          \{"title": "Naive sleeper.", "authors": ["Jan Berg"], "year": 2001, "doi": "10.1/X"},
          \{"doi": "https://doi.org/10.1/x"},
          \{"title": "Naive sleeper", "authors": ["Berg J"], "year": 2001, "doi": "10.1/other"},
          \{"title": "Naive sleeper", "authors": ["Berg J"], "year": 2002},
          \{"title": "START"}
        ]}
        """,
    )

    expect entered.status() == 201 and entered.json_at("cites") == "[2,2,2,3,4,1]"
    expect team.show(1).json_at("cites") == "[2,3,4]"

    merged = team.show(2)
    expect merged.text_at("reference.title") == "The Naïve Sleeper"
    expect merged.text_at("reference.doi") == "10.1/X"
    expect merged.int_at("written_as.size") == 2 and merged.json_at("cited_by") == "[1]"
  })
}

test "an assistant can enter a bibliography later, but only an accepted paper's" {
  with_server(() => {
    team = new_team()
    _ = team.start("S", ["A"])
    expect team.cite(1, ["B", "a"]).json_at("cites") == "[3,2]"
    expect team.cite(2, ["C"]).text_at("error") == "not_accepted"
    expect team.cite(9, ["C"]).status() == 404
    expect team.bo.post("{team.path}/starts", `{"reference":{"title":"T"}}`).status() == 403
  })
}

test "one bad reference refuses the whole bibliography, and is named" {
  with_server(() => {
    team = new_team()
    _ = team.start("S", [])
    for bad in [`{}`, `{"title":" "}`, `{"doi":"n/a"}`, `{"title":"B","year":20001}`] {
      body = `{"citations":[{"title":"A"},BAD]}`.replace("BAD", bad)
      refused = team.bo.post("{team.work(1)}/citations", body)
      expect refused.status() == 400 and refused.text_at("field").starts_with("citations[1]")
    }

    expect team.show(2).status() == 404
  })
}

// The longest title, the longest author after those that are kept, and the longest bibliography.
fn bibliographies_past_limits_by(excess: Size) -> List<List<Parts>> {
  authors = List<Text>.filled(100, "Berg, J.") + ["a".repeat(200 + excess)]
  [
    [Parts { title: "é".repeat(500 + excess) }],
    [Parts { title: "Owls", authors }],
    List.filled(1_000 + excess, Parts { title: "Owls" }),
  ]
}

test "a title, any author and a bibliography are taken up to their limits, and no further" {
  with_server(() => {
    team = team_with_start()
    for citations in bibliographies_past_limits_by(1) {
      expect team.enter(1, citations).status() == 400
    }

    expected: List<List<Int>> = [[2], [3], List.filled(1_000, 4)]
    for at, citations in bibliographies_past_limits_by(0) {
      expect team.enter(1, citations).json_at("cites") == json.encode(expected[at])
    }
  })
}

test "a cited work waits, with a trail, until it's made a starting paper itself" {
  with_server(() => {
    team = new_team()
    expect team.counts() == [0, 0, 0, 0]

    _ = team.start("S", ["A", "B"])
    expect team.counts() == [1, 0, 2, 0]
    expect team.show(2).text_at("status") == "waiting" and ids_at(team.show(2), "trail") == [1, 2]

    expect team.start("A", ["B"]).int_at("id") == 2
    expect team.counts() == [2, 0, 1, 0] and ids_at(team.show(2), "trail") == [2]
  })
}
