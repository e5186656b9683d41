import json
import server/scenarios
import ./mentions { mice }
import ./model { Parts }
import ./references { SentReference }
import ./team { expect_works, new_team, team_with_start, with_server }

test "a DOI is the same with a label, a link, capitals or a full stop" {
  written = each(
    "10.1000/ab(1)",
    " DOI: 10.1000/AB(1). ",
    "doi 10.1000/ab(1)",
    "https://doi.org/10.1000/Ab(1)",
    "http://dx.doi.org/10.1000%2Fab%281%29",
    "doi:https://doi.org/10.1000/ab(1);",
  )

  expect bare_doi(written) == "10.1000/ab(1)"
}

// A ? or a # can be a DOI's own, and many of Wiley's end in #.
test "each DOI has itself as its key, whatever was picked up in copying it" {
  suffix = each("ab-1", "ab-2", "456#789", "a?b", "(sici)1:2<3::aid-x>3.0.co;2-#", "a%20b")
  doi = "10.1000/{suffix}"
  link = "https://doi.org/10.1000/{suffix.percent_encode()}"
  extras = ["", "?via=ihub", "?via%3Dihub", "#sec1", "?a=1&b=2#c"]
  for written in [doi, "doi:{doi}"] + extras.map(extra => link + extra) {
    for dash in ["-", "‐", "‑", "–", "\u{2212}"] {
      for unseen in ["", "\u{200b}", "\u{ad}", "\u{feff}"] {
        copied = written.replace("-", dash).replace("1000/", "1000/{unseen}") + "." + unseen
        expect (copied, key(copied)) == (copied, some(doi))
      }
    }
  }
}

// Each run of up to three marks that may follow a DOI.
fn endings() -> List<Text> {
  marks = ["", ")", "/", `\`, ".", ",", ";"]
  marks.flat_map(a => marks.flat_map(b => marks.map(c => "{a}{b}{c}")))
}

// Brackets and slashes can be a DOI's own too.
test "each DOI has itself as its key, whatever marks follow it and wherever it's escaped" {
  suffix = each("182", "a_1", "b(1)", "b((1))", "a)b", "a)(b)", "(a/)", "a/b", "s01(97)11-0", "é")
  doi = "10.1000/{suffix}"
  escaped = suffix.char_list().map(c => "\\{c}").join("")
  for ending in endings() {
    for copied in [suffix + ending, escaped + ending] {
      for written in [
        "10.1000/{copied}",
        "https://doi.org/10.1000/{copied}?via=ihub",
        "https://doi.org/10.1000/{copied}\\#\\sec1",
        "https://doi.org/10.1000/{copied.percent_encode()}",
      ] {
        expect (written, key(written)) == (written, some(doi))
      }
    }
  }
}

// The key of a DOI in a request, or none if it's refused.
fn key_as_sent(doi: Str) -> Text? {
  (try json.try_decode<SentReference>(json.object().put("doi", doi).finish())).kept().doi_key()
}

fn expect_same_key(link: Str, ending: Str) {
  expect (link + ending, key_as_sent(link + ending)) == (link + ending, key_as_sent(link))
}

// The last three aren't DOIs, and nothing after them makes them one.
const links: List<Text> = [
  "https://doi.org/10.1000/182",
  "DOI: HTTP://DX.DOI.ORG/10.1000%2FA%3Fb%23c",
  "doi.org/10.1000/2-#",
  "https://doi.org/10.1000/é(1)/",
  "https://doi.org/10.1000/{"a".repeat(276)}",
  "https://doi.org/10.1000/{"a".repeat(277)}",
  "https://doi.org/10.1000/",
  "https://doi.org/",
]

expect links.map(link => key_as_sent(link) is none).find(true) == links.size - 3

test "no query or fragment changes what a link means" (text: Text) {
  for link in links {
    expect_same_key(link, "?{text}")
    expect_same_key(link, "#_{text}")
  }
}

test "a query may begin with anything, and a fragment with anything but a ? or a #" {
  pieces = ["a", "1", ".", "/", ")", ":~:", " b", "%", "%20", "%ff", "%2F", "\\", "\u{200b}", "é"]
  (link, first) = (each(links), each(pieces))
  for rest in pieces[..] + ["", "?", "#", "#?", "x".repeat(300)] {
    for ending in ["?{rest}", "?{first}{rest}", "#{first}x{rest}"] { expect_same_key(link, ending) }
  }
}

test "a # is the DOI's own if it's last but for closing marks, or is just before a ? or a #" {
  unseen = each("", "\\", "\u{200b}", "%E2%80%8B")
  for ending in endings() + [" ", "?", "?a=1", "#a", "#1#2"] {
    written = "https://doi.org/10.1/2-#{unseen}{ending}"
    expect (written, key_as_sent(written)) == (written, some("10.1/2-#"))
  }
}

test "a DOI that isn't in a link keeps its ? and #" {
  doi = each("10.1/a?b", "10.1/a?", "10.1/a#1", "10.1/a#b", "10.1/doi.org/a?b", "10.1/doi.org/a#b")
  expect key_as_sent(doi) == doi and key_as_sent("doi:{doi}") == doi
}

test "any character means the same in a DOI whether or not a link has encoded it" {
  for code in 0x21..0x10000 {
    doi = "10.1/a{Char.of(u32(code)) else continue}b"
    link = "https://doi.org/{doi.percent_encode()}"
    expect (link, key_as_sent(link)) == (link, key_as_sent(doi))
  }
}

test "a DOI that's nothing but marks after its slash doesn't lose them" {
  doi = each("10.1/)", "10.1//", `10.1/\`, "10.1/)/")
  expect key(doi) == doi
}

expect key("10.1/b(1") == "10.1/b(1" and key("10.1/b((1)/") == "10.1/b((1)"
expect key("https://doi.org/10.1/x;2-#") == "10.1/x;2-#"

// An earlier build may have saved this.
expect key("https://doi.org/10.1/?a") is none

test "a placeholder isn't a DOI, or it would merge every work that has it" {
  expect bare_doi(each("", "n/a", "10.1000", "10.1000/", "10./x", "10.x/y", "10.1/a b")) is none
}

test "reading a DOI never panics" (written: Text) {
  _ = bare_doi(written)
  _ = bare_doi("https://doi.org/10.1/{written}")
  _ = without_stray_marks(written)
  _ = key_as_sent("https://doi.org/10.1/{written}")
  if Doi.of("10.1/{written}") is some(doi) { expect key(doi) is not none }
}

test "a DOI that was copied from a browser or a PDF means the same work" with scenarios {
  with_server(() => {
    team = new_team()
    _ = team.start("S", [])
    copied = each("https://doi.org/10.1/a-1?via=ihub", "10.1/\u{200b}a-1", "10.1/a–1")
    citations = ["10.1/a-1", copied].map(doi => Parts { ..mice, doi })
    expect team.enter(1, citations).json_at("cites") == "[2,2]"
  })
}

test "a backslash, a closing slash or an unpaired bracket isn't part of a DOI" with scenarios {
  with_server(() => {
    team = team_with_start()
    _ = team.enter(1, [mice])
    for (doi, id) in [
      ("10.1000/182)", 2),
      ("https://doi.org/10.1000/182/", 2),
      (`10.1000/182\`, 2),
      (`10.1000/a\_1`, 3),
      ("10.1000/a_1", 3),
      ("10.1000/b(1)", 4),
      ("10.1000/b(1", 5),
    ] {
      expect (doi, team.enter(1, [Parts { doi }]).int_at("cites.0")) == (doi, id)
    }

    expect team.show(3).text_at("reference.doi") == `10.1000/a\_1`
  })
}

test "a link to a DOI means that DOI, whatever its query or fragment" with scenarios {
  cases = [
    ("10.1000/182", 2),
    ("https://doi.org/10.1000/182?_ga=2.1", 2),
    ("https://doi.org/10.1000/182?q=a%20b", 2),
    ("https://doi.org/10.1000/182#:~:text=sleep", 2),
    ("https://doi.org/10.1000/182#.YAbc", 2),
    ("https://doi.org/10.1000/182#1", 2),
    ("10.1000/a-b", 3),
    ("https://doi.org/10.1000/a%E2%80%93b", 3),
    ("https://doi.org/10.1000/a-b%E2%80%8B", 3),
    ("10.1000/a\u{2212}b", 3),
    ("10.1000/2-#", 4),
    ("https://doi.org/10.1000/2-#", 4),
    ("https://doi.org/10.1000/2-#?via=ihub", 4),
    ("10.1000/2-", 5),
    ("10.1000/182#1", 6),
    ("https://doi.org/10.1000/182%231", 6),
  ]

  expect_works(cases, doi => Parts { doi })
}

test "a link is shown as it was written, unless its query makes it too long to keep"
    with scenarios {
  with_server(() => {
    team = team_with_start()
    (short, long) = ("https://doi.org/10.1/a?q=a%20b", "https://doi.org/10.1/b?q={"x".repeat(900)}")
    dois = [short, long, "10.1/a", "10.1/b"]
    expect team.enter(1, dois.map(doi => Parts { doi })).json_at("cites") == "[2,3,2,3]"
    expect team.show(2).text_at("reference.doi") == short
    expect team.show(3).text_at("reference.doi") == "https://doi.org/10.1/b"
  })
}
