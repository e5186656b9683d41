# Following the Footnotes

An HTTP service for a reading queue that grows from the references of accepted papers. A researcher
enters her criteria and starting papers. Her assistants claim the most promising unread work, judge
it, and enter the citations of any they keep. She gets a reading list, the trail to each entry, and
the recent rate of useful finds.

## Running it
`stet build` writes tmp/main. It listens on `HOST`:`PORT` (127.0.0.1:8080), and keeps its data in
the folder `DATA` (data/).

**Set `JOIN_CODE` before anyone else can reach the server,** and give it only to people you trust.
Without it anyone can make an account, and any account can fill the server's memory. It needs at
least 16 characters, or the server doesn't start. Choose one that can't be guessed.

With the server running, and no `JOIN_CODE`:

```sh
url=127.0.0.1:8080
field() { python3 -c "import json, sys; print(json.load(sys.stdin)['$1'])"; }
join() { curl -s $url/join --json "{\"name\": \"$1\", \"password\": \"a long password\"}" | field token; }
ann="Authorization: Bearer $(join ann)"
bo="Authorization: Bearer $(join bo)"

project=$url/projects/$(curl -s $url/projects -H "$ann" \
  --json '{"title": "Sleep", "criteria": "Trials in people"}' | field id)
curl -s $project/assistants -H "$ann" --json '{"name": "bo"}'

# Both citations mean work 2.
curl -s $project/starts -H "$ann" --json '{"reference": {"title": "Why we nap"}, "citations": [
  {"title": "The Naïve Sleeper", "authors": ["Berg, J."], "year": 2001},
  {"title": "Naive sleeper.", "authors": ["Jan Berg"], "year": 2001, "doi": "10.1000/182"}]}'

curl -s $project/claims -H "$bo" -X POST
curl -s $project/works/2/judgments -H "$bo" \
  --json '{"verdict": "accept", "citations": [{"title": "Dreams of mice"}]}'
curl -s $project/reading-list -H "$ann"

# Reversing that acceptance suspends work 3.
curl -s $project/works/2/decision -H "$ann" -X PUT --json '{"decision": "rejected"}'
curl -s $project/progress -H "$ann"
```

## Routes
`POST /join` and `/login` take `{name, password}` and return a token, which `POST /logout` ends. If
`JOIN_CODE` is set, `/join` also needs exactly that text in `code`, and otherwise answers 403.
`POST /projects` takes `{title, criteria}`, and `GET /projects` lists yours. The rest are under
`/projects/:project`, for its team. Those marked * are for the researcher alone.

| Route | What it does |
|-|-|
| `GET`, `PUT`* | Shows the criteria and team, or saves a new `{title, criteria}` |
| `POST /assistants`* | Adds the account called `{name}` |
| `DELETE /assistants/:member` | Removes an assistant*, or leaves |
| `POST /starts`* | Adds a starting paper: `{reference, citations?}` |
| `GET /queue?stage=` | The waiting works, best first. A stage is `first_reading`, `second_reading` or `researcher` |
| `POST /claims` | Claims the best work that you may read, for 24 hours, leaving likely repeats until last. 204 if there's none |
| `GET /claims` | Your claims |
| `POST`, `DELETE /works/:id/claim` | Claims or renews a work of your choice, or releases it |
| `POST /works/:id/judgments` | Judges a work that you've claimed: `{verdict, note?, citations?}`, with `accept`, `reject` or `unsure` |
| `POST /works/:id/citations` | Adds `{citations}` to an accepted paper |
| `PUT /works/:id/decision`* | Reverses or settles a call: `{decision, note?}`, with `accepted` or `rejected`. Lists the works that this suspended or restored. A note is saved even if the work has that decision already |
| `POST /works/:id/reopen`* | Sends a rejected work back to be read again, and answers `{id, status}` |
| `GET /works/:id/lookalikes` | Possible duplicates, such as a typo, a lost subtitle or another year, but for those kept apart |
| `POST /works/:id/merge`* | Merges it with the work whose id is `{duplicate}` |
| `GET /duplicates?status=` | Each open pair once, as `{a, b}` with the lower id first. A status keeps those in which either work has it |
| `POST /duplicates`* | Carries out 1 to 200 `{rulings: [{a, b, same}]}` in order, and counts those `merged` |
| `DELETE /works/:id/apart/:other`* | Withdraws all that keeps the two apart |
| `GET /works/:id` | Its status, trail, spellings, citations and judgments, and the works that it's `apart_from` |
| `GET /works?status=` | The works that are `accepted`, `rejected`, `waiting` or `suspended`, or all of them |
| `GET /reading-list` | The accepted papers, each with a shortest trail from a starting paper |
| `GET /progress?window=` | The counts, and how many of the last 50 (or `window`) works decided are accepted |

A reference is `{title?, authors?, year?, doi?}`, with at least a title or a DOI. Its first 100
authors are kept. A list takes a `limit` of up to 200. Pass its `next` as `from` for the following
page, or `skip` for the queue and lookalikes. A write may carry an `idempotency-key` header, which
makes it safe to retry.

A request in which a reference has another paper's DOI gets 409 `doi_conflict`. Its `field` names
the first such DOI, as in `citations[1].doi`, and its message gives the known work's title. Nothing
is saved, not even a judgment, and the claim stays, so correct the reference and send it all again.

**Sending back.** A rejected work that's sent back is unread again, and leaves the scores and the
recent rate until it's next decided. Its stage goes by how many readers were ever unsure of it. It
keeps its judgments and citations, and goes only to readers who haven't judged it. The 409 errors
are `not_rejected` and, for a starting paper that was reversed, `starting_paper`.

**Duplicates.** An open pair is two lookalikes that the researcher hasn't kept apart. A ruling with
`same: true` merges two works, and one with `same: false` keeps them apart, through any later
merges. The first ruling that fails refuses the whole request, and `field` names it, as in
`rulings[3]`. An unknown id gets 404, and the 409 errors are `kept_apart`, `decisions_differ`,
`same_work` and, past 200,000 pairs, `pairs_apart`. A single merge of two works that are apart gets
`kept_apart` too.

For a reader, a work is a likely repeat if it's in an open pair with one that's decided, claimed or
judged by them. It keeps its place in the queue, but they're only handed it when there's nothing
else. A claim's reply has the ten lowest ids that are in an open pair with its work, as
`lookalikes`.

**Ranking.** Uncertain calls come first. Otherwise a work scores, for each accepted paper that cites
it and has a trail, 1000 × (accepted + 1) / (decided + 2), counted over that paper's references. So
papers whose references keep being accepted draw the readers. Ties go to the shorter trail, and
then the earlier find.

## The limits of matching
Two references mean one work if they have the same DOI, or else the same title, first author's
surname and year. NOTES.md says what's ignored in comparing them. A work is found by the title,
author and year that it's shown with, even if they were gathered from several references. If several
works have had them, they mean the first. But if that one is shown otherwise, they pass to a work
that's shown with them and has no DOI.

**Different papers can be taken for one,** and no merge can be undone.
- Only a surname's last word counts. So without DOIs, "Annual Report", 2019, is one work for the
  World Health Organization and the International Labour Organization, as is "Editorial" for Li, X.
  and Li, Y.
- A wrong DOI is still trusted if the two papers have the same first author and year, if one title
  begins with the other or is within two typos of it, or if either has no title. A DOI that has no
  title yet takes the first that's cited with it.

**One paper can be entered twice.** It then counts twice, and one assistant may judge both entries.
The researcher finds most of them in the list of open pairs, and merges them.
- Without a shared DOI, a typo, a lost subtitle, a translation, or a missing or different author or
  year makes another work. So does any markup but the plain tags `i`, `b`, `em`, `strong`, `sub`,
  `sup` and `scp`, a ™, or a first "A" that's set apart in only one of them, as in "A-beta" and
  "Abeta". BibTeX's commands are only read in an author's name.
- A name with no comma may be misread, so "Wei LI" doesn't match "Li, W.".
- Capitals just before a comma are the surname if a given name or initials follow it. But a name
  and then initials are taken for a second author, as in "Berg JA, Okafor M", unless the capitals
  follow a particle such as "de" or "van". So "Le ROY, Jean A." is read as Le, "Berg JA, Okafor" as
  Ja, and "De AK, Okafor M" as Ak. Two authors who are misread alike are taken for one.
- Different DOIs, such as a preprint's and the journal's, are different works.
- A reference never merges two decided works, or a decided one with one that's waiting for the
  researcher. Nor does it merge works that are kept apart, or duplicates that were saved under earlier
  rules of matching. Two of those that share only a DOI aren't an open pair.

A title that's unlike its DOI's work is compared with each of that work's spellings. A request with
1,000 such titles, for one work with 1,000 long spellings, runs out of time and gets 422. Nothing is
saved, and it can be sent in parts.

A request's rulings have 10 s, while other writes wait. Each merge moves the citations and pairs of
the work with the higher id. Moving all 200,000 of either takes about 5 s, and a chain of merges
that moves them again and again gets 422. Those too can be sent in parts.

Finding open pairs compares every two titles under one first author's surname. That's quick for
1,000 works under each, but with all 50,000 under one, a page can take 5 s or more. A claim there
compares each likely repeat that it passes over with the works that are decided, claimed or judged,
and would get 422 if that took 2 s. A work can still be claimed by its id.

## What's proved, and what isn't
The proofs take the store library's word for how it saves, finds and counts rows. Many also
assume that the data began empty under this version, so they don't vouch for what an earlier one
saved.

**Proved of every route,** including any that's added later (src/rules.stet, src/soundness.stet):
- Only its team changes a project's works. Only the researcher changes its title and criteria, adds
  to the team, or removes someone else from it.
- No judgment is changed or removed.
- Nobody judges a work that they've already judged, under any id that it has had. The researcher's
  own rulings don't count, and one reader can still judge two entries that are merged later.
- Only the researcher changes a decision or sends a work back. An assistant's reference can still
  decide an unread work, even one that was sent back, by merging it with a decided one.
- Only the researcher decides a work that has two readers' doubts, even by a merge.
- No request takes a running claim from one reader and gives it to another, unless the first has
  judged the work. When a claim may be ended early, by a release or a merge, is only tested.
- Two works that are kept apart never become one, under any ids, and stay apart through every merge.
  Only the researcher withdraws that, in a request that merges nothing.
- Every citation joins two different works, and every spelling and merged id leads to a work.

The server also checks each change against these rules, apart from the one about spellings.

A work's *doubts* are its record of which readers were unsure of it. That this record always matches
its `unsure` judgments is only tested, and the rules about doubts, above and below, rely on that.

**Proved of single steps within a request,** for any works and citations, loops included. That a
request takes the right steps with the right values, and saves or replies with their answers, is
only tested.
- The check of a join code passes exactly when no code is set or the text is that code. Only
  `POST /join` makes an account, and only after that check has passed. Reading the code from the
  setting and from the request is only tested, as is keeping it out of replies and the log.
- Trails and counts are worked out from exactly the project's stored works and citations.
- An unread work is suspended exactly when no trail leads to it. A reversal lists as suspended
  exactly the unread works that had a trail and now have none. Each trail that's found is real.
- Each of the accepted, rejected, waiting and suspended counts is the number of such works, and they
  add up to the number of works stored.
- The recent rate counts the accepted works among the last `window` to be decided, without starting
  papers, and rounds to the nearest percent. That each work has its own place in that order, and the
  right one, is only tested.
- The queue has every waiting work, and no others.
- A reader may claim a work exactly when it's waiting, they haven't judged it, it has fewer than two
  readers' doubts, and nobody else has claimed it. That the claim is then saved as theirs, for 24
  hours, is only tested.
- They may judge it exactly when all that is still so and their claim is running, and their verdict
  is then recorded. Saving its note is only tested. The request can still be refused as a whole, for
  its citations or a quota.
- Nobody is sent away while there's an unclaimed work that they may claim, and they're only handed a
  likely repeat if every such work is one. Finding and ordering the likely repeats is only tested.
- When the researcher's decision is carried out, a note that isn't empty is saved as her ruling on
  that work. If the work has that decision already, nothing but the judgments changes, and with no
  note nothing does.
- A work can be sent back exactly when it's rejected and isn't a starting paper. It's then unread
  and out of the recent rate. It remembers who has judged it, and has the doubts of just those who
  were unsure of it, under any id. No judgment, citation or other work changes, and no work gains or
  loses a trail, so every other work keeps its status.
- An unread work is a first reading exactly when it has no doubts, and is for the researcher exactly
  when it has two readers' doubts.
- When a request's rulings succeed, each pair that they call different is apart. Carrying out a
  ruling that calls two works the same makes both ids lead to one work.
- A reference alone never decides a work that has two readers' doubts, even if the researcher sends
  it. She can accept the work by making it a starting paper, which is only tested.
- Combining two entries for a work keeps the decision, readers and doubts of both, and the earlier
  place in the recent rate. It keeps the first of their claims whose holder could still judge it.
- Moving one entry's citations to the other loses only those between the two, and adds no others.

**Only checked as the server runs:** the quotas, and that a new project, work or judgment doesn't
take an id that's in use.

**Only tested:** which references mean the same work, which ones conflict, that a refused request
changes nothing, that a verdict or a reversal changes the work's status, that the citations entered
are saved and kept, the ranking, that a trail is a shortest one, lookalikes, the list of open
pairs, which rulings are refused, who may make them, who may release a claim, that outsiders see
nothing, and what survives races, crashes and disk faults.
- The server is compared with a plain model (src/model.tests) over random steps. Those have
  references with stray DOIs, authors and years, and claims that are held through merges and
  reversals, released, or left to run out. They also have rulings, withdrawals and works that are
  sent back. The works, counts, queue, stages, claims, trails, rate, judgments, rulings' notes and
  pairs all have to agree.
- Every sequence of four references to two papers is tried against the model too, and so is a merge
  of two works for each pair of eight histories of claims and judgments, and a reference that joins
  two works for each pair of five histories of doubts and decisions. Both kinds of merge are tried
  for each pair of six more histories, four of which send the work back.
- Apart from the model, no four such references may move a decision to another paper, or have a
  paper taken for a work with neither its title nor its author and year. Citing a work as it's shown
  may never add one. Authors, DOIs, tags and wrong join codes are tried in many styles.
- A surname has to be the same typed or in BibTeX, and with each comma. A link has to mean the same
  with any generated query or fragment.
- Through random partial references and merges, a work has to keep the title, author and year that
  it's shown with, and the server has to agree with the model.
- Works that are kept apart have to stay two through any such references. The pages of pairs, the
  likely repeats and a work's lookalikes are compared with trying every two works.
- An outsider has to get the same replies whether or not another team's project exists.
- test/run.stet fills a project to 50,000 works and 200,000 citations. At that size a report, a
  reversal or sending a work back takes 30 to 200 ms, and being handed a work 200 to 400 ms.
- test/duplicates.stet has 50,000 works, of which 1,000 share a surname, and keeps 200,000 pairs
  apart. A page of pairs and a claim each have to take under a second, and take about 200 ms.
