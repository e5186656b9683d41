import server/scenarios
import ./model { Parts }
import ./team { accepting, new_team, team_with_start, with_server }

test "the same title in another year, or by another author, is another work" {
  report = Reference { title: "Annual Report", authors: ["WHO"], year: 2019 }
  other = each(
    Reference { ..report, year: 2020 },
    Reference { ..report, year: none },
    Reference { ..report, authors: ["UNICEF"] },
  )

  expect report.name_key() != other.name_key()
}

test "any title and author have keys" (title: Title, author: Author) {
  reference = Reference { title, authors: [author] }
  expect reference.title_key() is some(key) and not key.is_empty()
  expect reference.name_key() is not none
}

fn genome(author_count: Size) -> Parts {
  authors = List.filled_by(author_count, i => "Author{i}, A.")
  Parts { title: "The mouse genome", authors, year: 2002 }
}

test "a consortium's paper is taken, and shown with its first 100 authors" with scenarios {
  with_server(() => {
    team = team_with_start()
    expect team.enter(1, [genome(3_000)]).json_at("cites") == "[2]"
    expect team.show(2).json_at("reference") == json.encode(genome(100))
    expect team.enter(1, [genome(1)]).json_at("cites") == "[2]"
  })
}

test "wherever a reference is sent, it may have any number of authors, and the first 100 are kept"
    with scenarios {
  with_server(() => {
    team = new_team()
    for count in [0, 1, 99, 100, 101, 50_000] {
      (sent, kept) = (genome(count), json.encode(genome(min(count, 100))))
      start = json.object().put("reference", Parts { title: "S" })
      for (route, body) in [
        ("starts", json.object().put("reference", sent).finish()),
        ("starts", start.put("citations", [sent]).finish()),
        ("works/1/citations", json.object().put("citations", [sent]).finish()),
        ("works/2/judgments", accepting([sent])),
      ] {
        fresh = team.with_new_project()
        _ = fresh.start("S", ["A"])
        _ = fresh.claim_work(fresh.ann, 2)
        status = if route.ends_with("citations") { 200 } else { 201 }
        expect (count, fresh.ann.post("{fresh.path}/{route}", body).status()) == (count, status)
        shown = fresh.show(3)
        expect shown.json_at("reference") == kept and shown.json_at("written_as") == "[{kept}]"
      }
    }
  })
}
