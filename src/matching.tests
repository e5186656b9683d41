// Which work a reference means, in the ways that people write authors and DOIs.
import server/scenarios
import ./mentions { mice, nurses }
import ./model { Parts }
import ./team { Team, new_team, with_server }

with scenarios

fn team_with_start() -> Team {
  team = new_team()
  _ = team.start("Why we nap", [])
  team
}

// Work 1 cites these in one request, and each has to mean the work with the id beside it.
fn expect_works(cases: [(Str, Int)], reference_of: fn(Str) -> Parts) {
  with_server(() => {
    entered = team_with_start().enter(1, cases.map(((written, _)) => reference_of(written)))
    expect entered.status() == 200
    for at, (written, id) in cases {
      expect (written, entered.int_at("cites.{at}")) == (written, id)
    }
  })
}

fn editorial(author: Str) -> Parts { Parts { title: "Editorial", authors: [author], year: 2001 } }

test "BibTeX's accents and special letters count as the letters that they stand for" {
  cases = [
    (`Pe{\~n}a, J.`, 2),
    (`Acu{\~n}a, M.`, 3),
    ("Peña, J.", 2),
    (`Pe\~na, J.`, 2),
    (`Acu\~{n}a, M.`, 3),
    (`Gon{\c{c}}alves, J.`, 4),
    (`Gon{\c c}alves, J.`, 4),
    ("Gonçalves, J.", 4),
    (`{\AA}kerstedt, T.`, 5),
    ("Åkerstedt, T.", 5),
    (`Dvo{\v{r}}{\'a}k, J.`, 6),
    ("Dvořák, J.", 6),
    ("J.~Berg", 7),
    ("Berg, J.", 7),
  ]

  expect_works(cases, editorial)
}

test "a short surname in capitals isn't taken for initials" {
  cases = [
    ("de WIT, J.", 2),
    ("de VOS, M.", 3),
    ("de Wit, J.", 2),
    ("de WIT, Jan", 2),
    ("DE SÁ, J.", 4),
    ("DE RÉ, M.", 5),
    ("de Sá, J.", 4),
    ("van DAM, J.", 6),
    ("van WYK, J.", 7),
    ("Berg, J.", 8),
    ("Berg JA", 8),
    ("Berg JA, Jr.", 8),
    ("Berg JA, Okafor M", 8),
  ]

  expect_works(cases, editorial)
}

test "a full-width, ideographic or Arabic comma counts as a plain one" {
  cases = [
    ("王，伟", 2),
    ("李，伟", 3),
    ("王, 伟", 2),
    ("王、伟", 2),
    ("Berg，Jan", 4),
    ("Okafor，Jan", 5),
    ("Berg, Jan", 4),
    ("Berg، Jan", 4),
  ]

  expect_works(cases, editorial)
}

test "a wrong DOI isn't let through by two surnames that are written alike" {
  (ours, theirs) = each((`Pe{\~n}a, J.`, `Acu{\~n}a, M.`), ("de WIT, J.", "de VOS, M."))
  with_server(() => {
    team = team_with_start()
    expect team.enter(1, [Parts { ..mice, authors: [ours] }]).json_at("cites") == "[2]"
    _ = team.judge(team.bo, 2, "reject")

    other = Parts { ..nurses, authors: [theirs], year: 2001 }
    refused = team.enter(1, [Parts { ..other, doi: mice.doi }])
    expect refused.status() == 409 and refused.text_at("error") == "doi_conflict"
    expect team.enter(1, [other]).json_at("cites") == "[3]"
    expect team.show(3).text_at("status") == "waiting"
  })
}
