# Following the Footnotes

This is an HTTP service for a researcher who searches the literature by following citations. She
enters her criteria and a few good papers. Her assistants claim the most promising unread work,
judge it, and enter the citations of any that they keep, so the queue grows as they read. She gets a
reading list, how each entry was found, and the recent rate of useful finds.

SPEC.md is the owner's brief, NOTES.md has the detailed rules, and AGENTS.md is for anyone who
changes the code.

## The words that it uses
- A **work** is one paper or book, and a **reference** is one way that someone has written it. A
  work's **spellings** are the references that later ones are matched against.
- A work is **unread** while it's neither accepted nor rejected, even if it's claimed or someone was
  unsure of it.
- A **trail** is a chain of citations from a starting paper, in which every citing paper is
  accepted. An unread work is **waiting** if a trail leads to it, and **suspended** if none does.
- A **doubt** is a reader's verdict of `unsure`. An unread work's **stage** goes by how many
  different readers ever had a doubt of it. It's `first_reading` with none, `second_reading` with
  one, and `researcher` with two or more, when only she can decide it.
- A **ruling** is the researcher's own decision about a work, which is listed among its judgments.
- Two titles are **alike** if either begins with the other, even in the middle of a word, or if
  they're within two typos. Two works are **lookalikes** if they're shown with the same title, or
  with alike titles and the same first author's surname.
- An **open pair** is two lookalikes that the researcher has neither merged nor **kept apart**, by
  saying that they're different.

## Running it
`stet build` writes the server to tmp/main. It listens on `HOST`:`PORT` (127.0.0.1:8080), and keeps
its data in the folder `DATA` (data/).

**Set `JOIN_CODE` before anyone else can reach the server,** and give it only to people you trust.
Without it anyone can make an account, and any account can fill the server's memory. It needs at
least 16 characters, or the server doesn't start. Choose one that can't be guessed.

This example starts a server with no `JOIN_CODE` and an empty folder. Ann is the researcher, and Bo
is her assistant. Run it from the top of the project. It needs curl and Python.

```sh
stet build
DATA=$(mktemp -d) tmp/main >/dev/null 2>&1 &
server=$!
url=127.0.0.1:8080
curl -s -o /dev/null --retry 5 --retry-connrefused $url/healthz

call() { curl -s -w '\n' "$@"; }
field() { python3 -c "import json, sys; print(json.load(sys.stdin)['$1'])"; }
join() { call $url/join --json "{\"name\": \"$1\", \"password\": \"a long password\"}" | field token; }
ann="Authorization: Bearer $(join ann)"
bo="Authorization: Bearer $(join bo)"

project=$url/projects/$(call $url/projects -H "$ann" \
  --json '{"title": "Sleep", "criteria": "Trials in people"}' | field id)
call $project/assistants -H "$ann" --json '{"name": "bo"}'

# Ann enters a starting paper. Both of its citations mean work 2: {"id":1,"cites":[2,2]}
call $project/starts -H "$ann" --json '{"reference": {"title": "Why we nap"}, "citations": [
  {"title": "The Naïve Sleeper", "authors": ["Berg, J."], "year": 2001},
  {"title": "Naive sleeper.", "authors": ["Jan Berg"], "year": 2001, "doi": "10.1000/182"}]}'

# Bo is handed work 2, and accepts it with one citation: {"id":2,"cites":[3]}
call $project/claims -H "$bo" -X POST
call $project/works/2/judgments -H "$bo" \
  --json '{"verdict": "accept", "citations": [{"title": "Dreams of mice"}]}'

# The reading list has works 1 and 2, each with its trail.
call $project/reading-list -H "$ann"

# Ann reverses the acceptance, which suspends work 3: {"id":2,"suspended":[3],"restored":[]}
call $project/works/2/decision -H "$ann" -X PUT --json '{"decision": "rejected"}'
call $project/progress -H "$ann"

kill $server
```

## Routes
`POST /join` and `/login` take `{name, password}` and return a token, which `POST /logout` ends. If
`JOIN_CODE` is set, `/join` also needs exactly that text in `code`, and otherwise answers 403.
`POST /projects` takes `{title, criteria}`, and `GET /projects` lists yours. The rest are under
`/projects/:project`, for its team. Those marked * are for the researcher alone.

| Route | What it does |
|-|-|
| `GET`, `PUT`* | Shows the criteria and team, or saves a new `{title, criteria}` |
| `POST /assistants`* | Adds the account called `{name}` |
| `DELETE /assistants/:member` | Removes an assistant*, or leaves |
| `POST /starts`* | Adds a starting paper: `{reference, citations?}` |
| `GET /queue?stage=` | Lists the waiting works, best first, or those at one stage |
| `POST /claims` | Claims the best work that you may read, for 24 hours. It answers 204 if there's none |
| `GET /claims` | Lists your claims |
| `POST`, `DELETE /works/:id/claim` | Claims or renews a work of your choice, or releases it |
| `POST /works/:id/judgments` | Judges a work that you've claimed: `{verdict, note?, citations?}`, with `accept`, `reject` or `unsure` |
| `POST /works/:id/citations` | Adds `{citations}` to an accepted paper |
| `PUT /works/:id/decision`* | Reverses or settles a call: `{decision, note?}`, with `accepted` or `rejected`. It lists the works that this suspended or restored |
| `POST /works/:id/reopen`* | Sends a rejected work back to be read again, and answers `{id, status}` |
| `GET /works/:id/lookalikes` | Lists the works that are in an open pair with it |
| `POST /works/:id/merge`* | Merges it with the work whose id is `{duplicate}` |
| `GET /duplicates?status=` | Lists each open pair once, as `{a, b}` with the lower id first. A status keeps those in which either work has it |
| `POST /duplicates`* | Carries out her answers about 1 to 200 pairs, `{rulings: [{a, b, same}]}`, in order, and counts those `merged` |
| `DELETE /works/:id/apart/:other`* | Withdraws all that keeps the two apart |
| `GET /works/:id` | Shows its status, trail, spellings, citations and judgments, and the works that it's `apart_from` |
| `GET /works?status=` | Lists the works that are `accepted`, `rejected`, `waiting` or `suspended`, or all of them |
| `GET /reading-list` | Lists the accepted papers, each with a shortest trail |
| `GET /progress?window=` | Gives the counts, and how many of the last 50 (or `window`) works decided are accepted |

A reference is `{title?, authors?, year?, doi?}`, with at least a title or a DOI. It may have any
number of authors, and the first 100 are kept. A list takes a `limit` of up to 200. Pass its `next`
as `from` for the following page, or `skip` for the queue and lookalikes. A write may carry an
`idempotency-key` header, which makes it safe to retry.

A request in which a reference has another paper's DOI gets 409 `doi_conflict`. Its `field` names
the first such DOI, as in `citations[1].doi`, and its message gives the known work's title. Nothing
is saved, not even a judgment, and the claim stays, so correct the reference and send it all again.

**Sending back.** A rejected work that's sent back is unread again, and leaves the scores and the
recent rate until it's next decided. It keeps its judgments and citations, and goes only to readers
who haven't judged it. The 409 errors are `not_rejected` and, for a starting paper that was
reversed, `starting_paper`.

**Duplicates.** An answer with `same: true` merges two works, and one with `same: false` keeps them
apart, through any later merges. The first answer that fails refuses the whole request, and `field`
names it, as in `rulings[3]`. An unknown id gets 404. The 409 errors are `kept_apart`, `same_work`,
`decisions_differ` if one is accepted and the other rejected, and `pairs_apart` past 200,000 pairs.
A single merge of two works that are apart gets `kept_apart` too.

For a reader, a work is a **likely repeat** if it's in an open pair with one that's decided, that
anyone has claimed, or that they have judged. It keeps its place in the queue, but they're only
handed it when there's nothing else. A claim's reply has the ten lowest ids that are in an open pair
with its work, as `lookalikes`.

**Ranking.** Works with doubts come first. Otherwise a work scores, for each accepted paper that cites
it and has a trail, 1000 × (accepted + 1) / (decided + 2), counted over that paper's references. So
papers whose references keep being accepted draw the readers. Ties go to the shorter trail, and
then the earlier find.

## Its limits
Two references mean one work if they have the same DOI, or else the same title, first author's
surname and year. NOTES.md says what's ignored in comparing them.

**Different papers can be taken for one,** and no merge can be undone.
- Only a surname's last word counts. So without DOIs, "Annual Report", 2019, is one work for the
  World Health Organization and the International Labour Organization, as is "Editorial" for Li, X.
  and Li, Y. Names that end in "и др.", "& al." or "Júnior" can be taken for one in the same way.
- Titles that differ only in a symbol, such as "<5 years" and ">5 years", can be taken for one.
- A wrong DOI is still trusted if the two papers have the same first author and year, if their
  titles are alike, or if either has no title. A DOI that has no title yet takes the first that's
  cited with it.

**One paper can be entered twice.** It then counts twice, and one assistant may judge both entries.
The researcher finds most of them in the list of open pairs, and merges them.
- Without a shared DOI, a typo, a lost subtitle, a translation, or a missing or different author or
  year makes another work. So does any markup but the plain tags `i`, `b`, `em`, `strong`, `sub`,
  `sup` and `scp`. BibTeX's commands are only read in an author's name.
- A first article can make two entries, as in "The A/B test" and "A/B test", or "A-beta" and
  "Abeta". So can ™, ℠ and some emoji, and the mathematical and Greek deltas, ∆ and Δ.
- A name with no comma may be misread, so "Wei LI" is read as Wei, and "Berg JAMM" as Jamm.
- Capitals before a comma may be misread too. "Le ROY, Jean A." is read as Le, "Berg JA, Okafor" as
  Ja, and "De AK, Okafor M" as Ak. Two authors who are misread alike are taken for one.
- Different DOIs, such as a preprint's and the journal's, are different works.
- A reference never merges two decided works, or a decided one with an unread one that has two
  readers' doubts. Nor does it merge works that are kept apart, or duplicates that were saved under
  earlier rules of matching. Two of those that share only a DOI aren't an open pair.

**A mistyped DOI can't be corrected.** The paper that really has it can be entered without it.

**A work that's sent back may not get a fresh reading.** A reference may decide it before anyone
reads it, by merging it with a decided work. If every assistant has judged it, it waits for a new
one or for the researcher, and `stage=researcher` needn't list it. Its old citations count again
once it's accepted, even if they were wrong.

**The researcher can't see who holds a claim.** The queue only says that a work `is_claimed`.

**A few large requests run out of time.** They get 422, save nothing, and can be sent in parts.
- A title that's unlike its DOI's work is compared with each of that work's spellings. That's too
  slow for 1,000 such titles and one work with 1,000 long spellings.
- A request's answers about pairs have 10 s, while other writes wait. Each merge moves the citations
  and pairs of the work with the higher id. Moving all 200,000 of either takes about 5 s, so a chain
  of merges that moves them again and again is too slow.

Finding open pairs compares every two titles under one first author's surname. That's quick for
1,000 works under each, but with all 50,000 under one, a page can take 5 s or more. A claim there
compares each likely repeat that it passes over with the works that are decided, claimed or judged,
and would get 422 if that took 2 s. A work can still be claimed by its id.

## What's proved, and what's only tested
`stet prove` checks the proofs, and `stet test --scripts` runs the tests. The proofs trust the store
library, and many assume that the data began empty under this version. Some hold of every route.
The others hold of one step, and it's only tested that a request takes the right steps with the
right values, and saves or sends their answers.

**The promises in SPEC.md**
- *A reversal suspends exactly the unread works with no trail left, even in loops.* It's proved of
  the steps that read the stored works and citations, give each work its status, and list those that
  lost their trail. That the reversal changes the decision is only tested.
- *No assistant judges the same work twice.* It's proved of every route, under any id that the work
  has had. One reader can still judge two entries that are merged later.
- *The four counts add up to the distinct works found.* The step that counts is proved to give each
  count exactly, and they add up to the works stored. Which references mean one work is only tested.
- *The queue, the trails and the rate.* The steps are proved to queue just the waiting works, to
  find only real trails, and to count the accepted works among the last to be decided. The ranking,
  that a trail is a shortest one, and the order of decisions are only tested.
- *Uncertain calls go to a second reader.* It's proved that a work's stage follows its record of
  doubts. That this record always matches its `unsure` judgments is only tested, and each rule here
  about doubts relies on that.

**Also proved of every route** (src/rules.stet and src/soundness.stet)
- Only its team changes a project's works. Only the researcher changes its title and criteria, adds
  to the team, or removes someone else from it.
- No judgment is changed or removed, and every citation, spelling and merged id leads to a work.
- Only the researcher changes a decision, sends a work back, or decides a work that has two readers'
  doubts. An assistant's reference can still decide any other unread work by merging it.
- No running claim passes from one reader to another, unless the first has judged the work.
- Works that are kept apart never become one, until the researcher withdraws that.

**Also proved of single steps**
- Only `POST /join` makes an account, and only after the check of the join code, which is exact.
  Reading the code, and keeping it out of replies and the log, are only tested.
- A reader may claim a work exactly when it's waiting, they haven't judged it, it has fewer than two
  readers' doubts, and nobody else holds it. While their claim runs too, their verdict is recorded.
- Nobody is sent away while there's an unclaimed work that they may claim, and likely repeats are
  handed out last. Finding the likely repeats is only tested.
- The researcher's note is saved with her decision, even if the work has that decision already.
- Sending a work back restores its doubts, and changes no judgment, citation, trail or other work.
- A merge keeps the decision, readers and doubts of both entries, and all their citations but those
  between the two. An answer about a pair leaves it merged or apart, as she said.

**The server checks as it runs** that the quotas are kept, and that a new project, work or judgment
doesn't take an id that's in use. Neither is proved.

**Take everything else as only tested.** That includes conflicts and lookalikes, saving claims,
readers' notes and citations, when a claim ends, that a refused request changes nothing, that
outsiders see nothing, and what survives races, crashes and disk faults. The server is compared with
a plain model (src/model.tests) over random steps and many small cases. The scripts in test/ run the
built server with 50,000 works and 200,000 citations or pairs, where a report or a claim has taken
under half a second.
