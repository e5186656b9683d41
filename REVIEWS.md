# Reviews

## 2027-01-09, a second look, at 387be0b

I looked where the review below didn't, and found three bugs in reading a first author's surname.
Each can take two papers for one, which can't be undone, and can also enter one paper twice. Both
break rule 4 in NOTES.md. README.md warns only of names that have no comma, and all of these have
one. The code hasn't changed since the review below, so its three bugs are still open.

### Bugs, worst first
Unless it says otherwise, each example is two references in one request's `citations`, both
"Editorial", 2001, with no DOI. Where the program made one work, `written_as` showed only the first
author, so nothing was left of the second paper. Where it made two, they were an open pair, and one
assistant could reject 2 and accept 3.

**1. A short surname in capitals is misread after "de" or "van".**
- Input: "de WIT, J." and "de VOS, M.", or "DE SÁ, J." and "DE RÉ, M.", or "van DAM, J." and
  "van WYK, J.".
- Right answer: two works. NOTES.md says that the surname comes before the comma, and that its last
  word counts. The program made one.
- The other way round, "DE SÁ, J." and "de Sá, J." should be one work, and were two. So were
  "de WIT, J." and "de Wit, J.".
- It also lets a wrong DOI hide a paper. Bo rejects "Dreams of mice" (2), by "de WIT, J.", 2001, DOI
  10.1000/182. "Shift work in nurses", by "de VOS, M.", 2001, is then cited with that DOI. That
  should get 409 `doi_conflict`, as it does with "de Wit" and "de Vos". It got 200 and meant the
  rejected work 2, and so did citing it again without the DOI.

**2. Some of BibTeX's accents cut a surname short.**
- Input: `Pe{\~n}a, J.` and `Acu{\~n}a, M.`, with the backslash doubled in JSON.
- Right answer: two works, since Peña and Acuña are different surnames. The program made one. These
  two names also let the wrong DOI through, as in bug 1.
- The other way round, `Mu{\~n}oz, J.` and "Muñoz, J." should be one work, as `M{\"u}ller, J.` and
  "Müller, J." are. They were two, and so were `Gon{\c{c}}alves, J.` and "Gonçalves, J.".

**3. With a Chinese keyboard's comma, the given name is taken for the surname.**
- Input: "王，伟" and "李，伟", or "Berg，Jan" and "Okafor，Jan". The comma is U+FF0C.
- Right answer: two works, as with a plain comma. NOTES.md says that the surname comes before any
  comma. The program made one.
- The other way round, "Berg，Jan" and "Berg, Jan" should be one work, and were two.

### More inputs for the earlier bugs
- Bug 1, on DOIs: `https://doi.org/10.1000/182?q=a%20b` gets 400 "isn't a DOI", which refuses the
  whole bibliography, though a link's query isn't part of its DOI. And `10.1000/a−b`, whose dash is
  a minus sign (U+2212), is another work than `10.1000/a-b`.
- Bug 2, on a title's first "A": "The A/B test" and "A/B test" are two works, though the first
  article shouldn't count. So are "The a priori method" and "A priori method".

### For the owner to decide
I saw each of these. README.md or NOTES.md allows them, or says nothing.
1. **A mistyped DOI that's new to the project can never be corrected.** "Owls" is entered with
   10.1000/183, for 10.1000/182. The paper that really has /183 then gets 409 `doi_conflict`, and
   that DOI alone means "Owls". Citing "Owls" with the right DOI makes a second work, and after Ann
   merges them it's still shown with the wrong one. Rejecting it doesn't free the DOI. Should she be
   able to edit a reference?
2. **A short title lets a wrong DOI through, even in the middle of a word.** Bo rejects "Sleep", by
   Berg, 2001. "Sleepwalking in nurses", by Okafor, 2010, is cited with its DOI, and is taken for
   it. Without a DOI it then always means the rejected work, even after the right DOI has given it
   an entry of its own. README.md allows any title that begins with the other, while NOTES.md says
   "a subtitle".
3. **Only "et al." and a few other endings are left out of a name.** Two papers with one title and
   year are one work for "Иванов и др." and "Петров и др.", for "Berg & al." and "Okafor & al.", and
   for "Silva Júnior, J." and "Santos Júnior, J.". Should more endings be ignored?
4. **A symbol can be all that tells two papers apart.** With one author and year, "Sleep in children
   <5 years" and "Sleep in children >5 years" are one work. "∆FosB and sleep", with the mathematical
   delta, is one work with "FosB and sleep", and not with "ΔFosB and sleep", with the Greek one.
5. **A full memory stops more than new references,** which is all that NOTES.md names. Once one
   account had filled it, another team's plain rejection and its researcher's reversal got 507 too.

### What else I tried, and found right
- Data from three earlier builds (07158dc, 1be607f and 26b2bc3), with 40 random projects each. Their
  works, trails, queues, claims and rates were the same under this build, and 3,600 further steps on
  them gave no panic and no wrong stage.
- A full memory, a limit on the files' size, and a simulated full disk. Writes got 507, reads went
  on, and a restart had exactly the works that had been acknowledged.
- Claims and sessions running out, on a simulated clock, with a renewal, a kill and a clock set
  back.
- Eight assistants claiming, judging and citing the same 300 papers at once, and then a kill. All
  495 judgments and their citations were kept, and no DOI was on two works.
- 49,990 works of which 48,819 were decided, a request at a time. Each report, claim, reversal and
  sending back took under 0.2 s, a page of pairs up to 1.5 s, and a restart 1.3 s. With 49,000 works
  under one surname a page of pairs took 5 to 8 s, as README.md warns.
- About 230 pairs of titles, authors and DOIs, in several scripts. Also misspelled, doubled and null
  fields, odd join codes, cursors after a restart or from another list, and correcting a conflict
  under the same idempotency key.

I didn't check again what README.md calls proved.

## 2027-01-09, at 9b7f461

I found three bugs, each of which enters one paper twice. I found none in sending a work back.

### Bugs, worst first
Each example is two references in one request's `citations`. In each, the program made works 2 and
3. One assistant could then reject 2 and accept 3, and the paper was counted as both. SPEC.md rules
that out, as do rules 2 and 4 in NOTES.md.

**1. Some links to a DOI are taken for another DOI.**
- Input: `{"doi": "10.1000/182"}` and `{"doi": "https://doi.org/10.1000/182?_ga=2.1"}`. The same
  happens with the endings `#:~:text=sleep` (a browser's link to a highlight), `#.YAbc` and `#1`,
  and when both references also have the same title, author and year.
- Right answer: one work, as it is with `?via=ihub`. NOTES.md says that a link's query or fragment
  isn't part of its DOI.
- It also happens with `10.1000/a-b` and `https://doi.org/10.1000/a%E2%80%93b`, which has a
  percent-encoded en dash, or `https://doi.org/10.1000/a-b%E2%80%8B`, which has an invisible
  character. NOTES.md says that DOIs match whatever their link, dashes and invisible characters.
- Without titles the two aren't an open pair, so nothing shows the researcher that they're one.

**2. Punctuation or a space after a title's first "A" makes another work.**
- Input: "A2A receptors and sleep" and "A(2A) receptors and sleep", as PubMed writes subscripts,
  both by "Berg, J." in 2001. The same happens with "Abeta and sleep" and "A-beta and sleep", and
  with "A1 receptors" and "A 1 receptors".
- Right answer: one work. NOTES.md says that titles match whatever their punctuation and spacing.
- With that author, the two are listed as an open pair.

**3. A trademark sign in a title makes another work.**
- Input: "Fitbit™ and sleep" and "Fitbit and sleep", both by "Berg, J." in 2001. The same happens
  with "℠", and with the emoji in "Sleep ❤️ me".
- Right answer: one work, as it is with "Fitbit®". NOTES.md says that of the symbols only `+`, `#`
  and `&` count.
- With that author, the two Fitbit titles are listed as an open pair.

### For the owner to decide
I saw each of these. README.md or NOTES.md allows all but the last two.
1. **An assistant's citation can undo a sending back, and nobody is told.** Bo rejects "Owls" (2),
   and Cy rejects an entry that's only its DOI (3). Ann sends 2 back. Bo then cites "Owls" with that
   DOI, and 2 is rejected again and out of the queue, with no fresh reading. Should that merge wait
   for the researcher?
2. **A wrong DOI can put a paper that nobody accepted on the reading list.** An entry that's only a
   DOI is accepted. "Owls", which was rejected and sent back, is then cited with that DOI by
   mistake. The two merge for good, and "Owls" is accepted.
3. **A work that's sent back may have nobody to read it.** If Bo is the only assistant and rejected
   it, it stays in the queue as a `first_reading`, Bo gets 204, and `stage=researcher` doesn't list
   it. Neither the reply nor the queue says that it's waiting for her.
4. **A second paper can vanish into the first.** "Annual Report", 2019, is one work for the World
   Health Organization and the International Labour Organization, and `written_as` shows only the
   first. Two papers with one first author and year are also one if the second is given the first's
   DOI. No merge can be undone.
5. **A wrong bibliography comes back with its paper.** Bo accepts 2 with the wrong citations, and
   Ann rejects it and sends it back. When Cy accepts it with the right ones, both lists are in the
   queue. Citations can't be removed, so she has to reject the wrong works one at a time.
6. **A note can be dropped without warning.** Bo rejects 2. Ann sends `PUT /works/2/decision` with
   `rejected` and the note "retracted". She gets 200, and the note isn't saved.
7. **The researcher can't see who holds a claim.** One assistant can claim every work for 24 hours,
   so that the others get 204. She can release each claim, but the queue shows only `is_claimed`.

### What else I tried, and found right
- 9,100 random steps of judging, reversing, sending back, merging and keeping apart, against a check
  of my own on statuses, trails, stages, scores, the rate and the counts. No judgment, citation or
  pair was lost, and no refused request changed a work.
- About 150 pairs of titles, authors and DOIs in different styles, 6,000 references of random odd
  text, and extreme ids, cursors and windows. There was no panic.
- Sending back works that the build before this ticket saved, merged and doubted ones among them.
- A stranger, an outsider and an assistant on 19 of a project's routes, wrong join codes, and
  idempotency keys that were repeated after a restart or after leaving the team.
- Sending back three times at once while three readers claim, a kill during writes, and a data
  folder behind a link. The server refuses to start on a log that's cut short, or on a folder that's
  in use.
- 50,000 works and 199,000 citations, where each report, reversal and sending back took under 0.2 s,
  and 12 callers at once all got their answers. Also a trail of 3,000 papers.

I didn't try a full disk, a full memory, or waiting for a claim to run out.
