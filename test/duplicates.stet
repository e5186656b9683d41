// Times a page of pairs and a claim on the built server, in a project of 50,000 works of which
// 1,000 share a surname, and then keeps as many pairs apart as a project may.
import exec
import json { Json }
import random
import web
import ./driving { citing, join, new_project, Reference, settling, PairAnswer, send, start, timed }

data Side { id: Int }
data Pair { a: Side, b: Side }
data Page is Json { items: List<Pair> }
data Refusal is Json { error: Text, field: Text }

const most_works = 50_000

fn letters(edit rng: random.Rng, count: Size) -> Text {
  var text = ""
  for _ in 0..count { text.push_char(Char(u8(97 + rng.below(26)))) }
  text
}

// Only the last two works look alike. They and the 998 before them are Wang's.
fn fill(api: web.Client, project: Str) {
  _ = api.post("/projects/{project}/starts", :json(`{"reference":{"title":"Why we nap"}}`))
  var rng = random.new(2027), works = List<Reference>()
  for id in 2..=most_works {
    surname: Text = if id > most_works - 1_000 { "Wang" } else { letters(edit rng, 8) }
    title: Text = match most_works - id {
      0 => "Shift work in nurces"
      1 => "Shift work in nurses"
      else => "On the effects of sleep on memory in {letters(edit rng, 40)}"
    }

    works.push(Reference { title, authors: ["{surname}, L."] })
  }

  for some_works in works.chunks(1_000) {
    _ = api.post("/projects/{project}/works/1/citations", :json(citing(some_works)))
  }
}

// Other scripts run beside this one, so it goes by the best of several tries.
fn expect_quick<E>(label: Str, call: fn() fails E) {
  var best = 1h
  for _ in 0..8 {
    began = Clock.monotonic()
    call()
    best = min(best, Clock.monotonic() - began)
  }

  Console.print("{label}: {best.ms()} ms")
  if best >= 1s { panic("that should take under a second") }
}

fn try_list_and_claim(api: web.Client, project: Str) {
  only_pair = Pair { a: Side { id: most_works - 1 }, b: Side { id: most_works } }
  expect_quick("a page of pairs", () => {
    page = api.get_json<Page>("/projects/{project}/duplicates")
    if page.items != [only_pair] { panic("the pairs are {page.items}") }
  })

  expect_quick("a claim", () => _ = api.post("/projects/{project}/claims", :empty))
  expect_quick("a chosen claim", () => {
    _ = api.post("/projects/{project}/works/{most_works}/claim", :empty)
  })
}

// Each of the works 2 to 6 is kept apart from the 40,000 that begin at 1,000.
fn try_most_pairs_apart(api: web.Client, project: Str) {
  path: Url = "/projects/{project}/duplicates"
  all = List.filled_by(200_000, i => PairAnswer { a: 2 + i % 5, b: 1_000 + i / 5, same: false })
  for answers in all.chunks(200) { _ = api.post(path, :json(settling(answers))) }

  // A repeat takes no room.
  one_more = settling([all[0], PairAnswer { a: 7, b: 8, same: false }])
  :response(response) = api.send(path, web.Request { method: "POST", body: :json(one_more) })
    else panic("the server didn't answer")
  refusal = json.decode<Refusal>(response.body)
  if response.status != 409 or refusal != (Refusal { error: "pairs_apart", field: "rulings[1]" }) {
    panic("one pair too many got {refusal}")
  }

  try_list_and_claim(api, project)
  timed("one work", 200, () => send(api, "GET", "/projects/{project}/works/2"))

  // Each of these moves 40,000 pairs, and they leave a fifth as many in all.
  for id in 2..=6 {
    merge = settling([PairAnswer { a: 1, b: id, same: true }])
    timed("a merge", 200, () => send(api, "POST", path, merge))
  }

  timed("one more pair", 200, () => send(api, "POST", path, one_more))
  timed("a withdrawal", 204, () => send(api, "DELETE", "/projects/{project}/works/6/apart/1000"))
}

fn main() {
  server = start()
  api = join()
  project = new_project(api)
  fill(api, project)
  try_list_and_claim(api, project)
  try_most_pairs_apart(api, project)
  if exec.stop(server, :term, 10s) is not :exited(0) { panic("the server didn't stop cleanly") }
}
