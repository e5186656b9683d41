# Following the Footnotes

An HTTP service for a reading queue that grows from the references of accepted papers. A researcher
enters her criteria and starting papers. Her assistants claim the most promising unread work, judge
it, and enter the citations of any they keep. She gets a reading list, the trail to each entry, and
the recent rate of useful finds.

## Running it
`stet build` writes tmp/main. It listens on `HOST`:`PORT` (127.0.0.1:8080), and keeps its data in
the folder `DATA` (data/). With it running:

```sh
url=127.0.0.1:8080
field() { python3 -c "import json, sys; print(json.load(sys.stdin)['$1'])"; }
join() { curl -s $url/join --json "{\"name\": \"$1\", \"password\": \"a long password\"}" | field token; }
ann="Authorization: Bearer $(join ann)"
bo="Authorization: Bearer $(join bo)"

project=$url/projects/$(curl -s $url/projects -H "$ann" \
  --json '{"title": "Sleep", "criteria": "Trials in people"}' | field id)
curl -s $project/assistants -H "$ann" --json '{"name": "bo"}'

# Both citations mean work 2.
curl -s $project/starts -H "$ann" --json '{"reference": {"title": "Why we nap"}, "citations": [
  {"title": "The Naïve Sleeper", "authors": ["Berg, J."], "year": 2001},
  {"title": "Naive sleeper.", "authors": ["Jan Berg"], "year": 2001, "doi": "10.1000/182"}]}'

curl -s $project/claims -H "$bo" -X POST
curl -s $project/works/2/judgments -H "$bo" \
  --json '{"verdict": "accept", "citations": [{"title": "Dreams of mice"}]}'
curl -s $project/reading-list -H "$ann"

# Reversing that acceptance suspends work 3.
curl -s $project/works/2/decision -H "$ann" -X PUT --json '{"decision": "rejected"}'
curl -s $project/progress -H "$ann"
```

## Routes
`POST /join` and `/login` take `{name, password}` and return a token, which `POST /logout` ends.
`POST /projects` takes `{title, criteria}`, and `GET /projects` lists yours. The rest are under
`/projects/:project`, for its team. Those marked * are for the researcher alone.

| Route | What it does |
|-|-|
| `GET`, `PUT`* | Shows the criteria and team, or saves a new `{title, criteria}` |
| `POST /assistants`* | Adds the account called `{name}` |
| `DELETE /assistants/:member` | Removes an assistant*, or leaves |
| `POST /starts`* | Adds a starting paper: `{reference, citations?}` |
| `GET /queue?stage=` | The waiting works, best first. A stage is `first_reading`, `second_reading` or `researcher` |
| `POST /claims` | Claims the best work that you may read, for 24 hours. 204 if there's none |
| `GET /claims` | Your claims |
| `POST`, `DELETE /works/:id/claim` | Claims or renews a work of your choice, or releases it |
| `POST /works/:id/judgments` | Judges a work that you've claimed: `{verdict, note?, citations?}`, with `accept`, `reject` or `unsure` |
| `POST /works/:id/citations` | Adds `{citations}` to an accepted paper |
| `PUT /works/:id/decision`* | Reverses or settles a call: `{decision, note?}`, with `accepted` or `rejected`. Lists the works that this suspended or restored |
| `GET /works/:id/lookalikes` | Possible duplicates, such as a typo, a lost subtitle or another year |
| `POST /works/:id/merge`* | Merges it with the work whose id is `{duplicate}` |
| `GET /works/:id` | Its status, trail, spellings, citations and judgments |
| `GET /works?status=` | The works that are `accepted`, `rejected`, `waiting` or `suspended`, or all of them |
| `GET /reading-list` | The accepted papers, each with a shortest trail from a starting paper |
| `GET /progress?window=` | The counts, and how many of the last 50 (or `window`) works decided are accepted |

A reference is `{title?, authors?, year?, doi?}`, with at least a title or a DOI. A list takes a
`limit` of up to 200. Pass its `next` as `from` for the following page, or `skip` for the queue and
lookalikes. A write may carry an `idempotency-key` header, which makes it safe to retry.

**Ranking.** Uncertain calls come first. Otherwise a work scores, for each accepted paper that cites
it and has a trail, 1000 × (accepted + 1) / (decided + 2), counted over that paper's references. So
papers whose references keep being accepted draw the readers. Ties go to the shorter trail, and
then the earlier find.

## What's proved, and what isn't
**Proved,** for any works and citations, loops included. Loading those from the store, and putting
the answers in a reply, is only tested.
- An unread work is suspended exactly when no trail leads to it, and a reversal lists exactly the
  unread works that had a trail and now have none. Each trail that's shown is a real one.
- The accepted, rejected, waiting and suspended counts add up to the number of works.
- The queue has every waiting work, and no others.
- Nobody is offered a work that they've judged, that someone else has claimed, or that's decided or
  suspended. Nobody is sent away while there's an unclaimed work that they may read.
- Combining two entries for a work keeps the decision and the readers of both.

**Checked on every change,** which is refused if it breaks one (src/rules.stet): nobody judges a
work twice or takes over a claim, no judgment is changed or lost, only the researcher changes a
decision or adds to the team, and only its team changes a project.

**Only tested:** which references mean the same work, moving citations in a merge, the ranking, that
a trail is a shortest one, the recent rate, lookalikes, that outsiders see nothing, and what
survives races, crashes and disk faults. The server is compared with a plain model over random
steps, and test/run.stet fills a project to 50,000 works and 200,000 citations. At that size a
claim, a report or a reversal takes 30 to 60 ms.
