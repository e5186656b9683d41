// Fills a project on the built server to its quotas, times each kind of request at that size, and
// checks that it all survives a kill.
import exec
import json { Json }
import web
import ./driving { citing, join, new_project, Reference, settling, PairAnswer, send, start, timed }

data Counts { found: Int, accepted: Int, rejected: Int, waiting: Int, suspended: Int }
data Progress is Json { counts: Counts }

const most_works = 50_000
const papers = 200
const longest_bibliography = 1_000

// Every work has the same first author, which is the worst case for finding lookalikes.
fn numbered(number: Int) -> Reference {
  Reference {
    title: "On the effects of sleep on memory: study {number}",
    authors: ["Berg, J.", "Okafor, N."],
    doi: "10.1000/{number}",
  }
}

// Paper 1 cites works 2 to 1,001, paper 2 the next thousand, and so on, round and round.
fn bibliography(paper: Int) -> List<Reference> {
  first = (paper - 1) * longest_bibliography
  List.filled_by(longest_bibliography, i => numbered(2 + (first + i) % (most_works - 1)))
}

fn fill(api: web.Client, project: Str) {
  first = json.object().put("reference", numbered(1)).put("citations", bibliography(1))
  _ = api.post("/projects/{project}/starts", :json(first.finish()))
  for paper in 2..=papers {
    _ = api.post("/projects/{project}/works/{paper}/claim", :empty)
    judgment = json.object().put("verdict", "accept").put("citations", bibliography(paper))
    _ = api.post("/projects/{project}/works/{paper}/judgments", :json(judgment.finish()))
  }
}

fn expect_counts(api: web.Client, project: Str, expected: Counts) {
  counts = api.get_json<Progress>("/projects/{project}/progress").counts
  if counts != expected { panic("the counts are {counts}, and not {expected}") }
}

fn try_full_project(api: web.Client, project: Str) {
  for route in ["progress", "queue", "reading-list", "works"] {
    timed(route, 200, () => send(api, "GET", "/projects/{project}/{route}?limit=200"))
  }

  timed("one work", 200, () => send(api, "GET", "/projects/{project}/works/200"))
  timed("lookalikes", 200, () => send(api, "GET", "/projects/{project}/works/200/lookalikes"))
  timed("duplicates", 200, () => send(api, "GET", "/projects/{project}/duplicates?limit=200"))
  timed("claim", 201, () => send(api, "POST", "/projects/{project}/claims"))

  one_more = citing([numbered(most_works + 1)])
  timed(
    "over quota",
    409,
    () => send(api, "POST", "/projects/{project}/works/1/citations", one_more),
  )

  duplicate = `{"duplicate":3}`
  timed("merge", 200, () => send(api, "POST", "/projects/{project}/works/2/merge", duplicate))

  rejected = `{"decision":"rejected"}`
  timed(
    "rejection",
    200,
    () => send(api, "PUT", "/projects/{project}/works/999/decision", rejected),
  )
  timed("sending back", 200, () => send(api, "POST", "/projects/{project}/works/999/reopen"))
  timed("reversal", 200, () => send(api, "PUT", "/projects/{project}/works/1/decision", rejected))
}

// The longest references that fit in one body, each of which then merges two works, and the most
// authors.
fn try_largest_bodies(api: web.Client, project: Str) {
  _ = api.post("/projects/{project}/starts", :json(`{"reference":{"title":"Start"}}`))
  whole = List.filled_by(longest_bibliography, i => Reference {
    title: "{"é ".repeat(247)}{i}",
    authors: List.filled(5, "Ab".repeat(100)),
    doi: "10.1000/{i}",
  })

  titles = citing(whole.map(reference => Reference { ..reference, doi: none }))
  dois = citing(whole.map(reference => Reference { doi: reference.doi }))
  for (label, body) in [("titles", titles), ("DOIs", dois), ("both", citing(whole))] {
    timed(
      "1,000 {label}",
      200,
      () => send(api, "POST", "/projects/{project}/works/1/citations", body),
    )
  }

  // Each of these has a typo, so its title has to be compared, and the last has the wrong DOI.
  var mistyped = List.filled_by(longest_bibliography, i => Reference {
    ..whole[i],
    title: "x{"é ".repeat(247)}{i}",
  })

  mistyped[longest_bibliography - 1] = Reference { title: "Owls", doi: whole[0].doi }
  consortium = Reference { title: "The mouse genome", authors: List.filled(499_000, "A") }
  for (label, status, body) in [
    ("a conflict", 409, citing(mistyped)),
    ("499,000 authors", 200, citing([consortium])),
  ] {
    timed(
      label,
      u16(status),
      () => send(api, "POST", "/projects/{project}/works/1/citations", body),
    )
  }

  expect_counts(api, project, Counts {
    found: 1_002,
    accepted: 1,
    rejected: 0,
    waiting: 1_001,
    suspended: 0,
  })
}

// The longest link, and many works with one name, which a work that's shown otherwise had first.
fn try_hardest_matches(api: web.Client, project: Str) {
  _ = api.post("/projects/{project}/starts", :json(`{"reference":{"title":"Start"}}`))
  path: Url = "/projects/{project}/works/1/citations"
  link = Reference { doi: "https://doi.org/10.1000/0?{"%".repeat(1_990_000)}" }
  timed("the longest link", 200, () => send(api, "POST", path, citing([link])))

  subtitled = Reference { title: "Editorial: sleep", authors: [`\o `.repeat(66)], doi: "10.1000/0" }
  _ = api.post(path, :json(citing([subtitled])))
  namesakes =
    List.filled_by(10_000, i => Reference { ..subtitled, title: "Editorial", doi: "10.1000/{i}" })
  for some_works in namesakes.chunks(longest_bibliography) {
    timed("1,000 namesakes", 200, () => send(api, "POST", path, citing(some_works)))
  }

  expect_counts(api, project, Counts {
    found: 10_001,
    accepted: 1,
    rejected: 0,
    waiting: 10_000,
    suspended: 0,
  })
}

fn main() {
  var server = start()
  api = join()
  try_largest_bodies(api, new_project(api))
  try_hardest_matches(api, new_project(api))

  project = new_project(api)
  fill(api, project)
  unread = most_works - papers
  expect_counts(api, project, Counts {
    found: most_works,
    accepted: papers,
    rejected: 0,
    waiting: unread,
    suspended: 0,
  })

  try_full_project(api, project)

  _ = exec.stop(server, :kill, 0s)
  server = start()
  expect_counts(api, project, Counts {
    found: most_works - 1,
    accepted: papers - 2,
    rejected: 1,
    waiting: 0,
    suspended: unread,
  })

  // Half of these are papers, which have half of the project's citations.
  merges = settling(List.filled_by(200, i => PairAnswer { a: 2, b: 101 + i, same: true }))
  timed("200 merges", 200, () => send(api, "POST", "/projects/{project}/duplicates", merges))

  if exec.stop(server, :term, 10s) is not :exited(0) { panic("the server didn't stop cleanly") }
}
