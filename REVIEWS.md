# Reviews

## 2027-01-09, at 9b7f461

I found three bugs, each of which enters one paper twice. I found none in sending a work back.

### Bugs, worst first
Each example is two references in one request's `citations`. In each, the program made works 2 and
3. One assistant could then reject 2 and accept 3, and the paper was counted as both. SPEC.md rules
that out, as do rules 2 and 4 in NOTES.md.

**1. Some links to a DOI are taken for another DOI.**
- Input: `{"doi": "10.1000/182"}` and `{"doi": "https://doi.org/10.1000/182?_ga=2.1"}`. The same
  happens with the endings `#:~:text=sleep` (a browser's link to a highlight), `#.YAbc` and `#1`,
  and when both references also have the same title, author and year.
- Right answer: one work, as it is with `?via=ihub`. NOTES.md says that a link's query or fragment
  isn't part of its DOI.
- It also happens with `10.1000/a-b` and `https://doi.org/10.1000/a%E2%80%93b`, which has a
  percent-encoded en dash, or `https://doi.org/10.1000/a-b%E2%80%8B`, which has an invisible
  character. NOTES.md says that DOIs match whatever their link, dashes and invisible characters.
- Without titles the two aren't an open pair, so nothing shows the researcher that they're one.

**2. Punctuation or a space after a title's first "A" makes another work.**
- Input: "A2A receptors and sleep" and "A(2A) receptors and sleep", as PubMed writes subscripts,
  both by "Berg, J." in 2001. The same happens with "Abeta and sleep" and "A-beta and sleep", and
  with "A1 receptors" and "A 1 receptors".
- Right answer: one work. NOTES.md says that titles match whatever their punctuation and spacing.
- With that author, the two are listed as an open pair.

**3. A trademark sign in a title makes another work.**
- Input: "Fitbit™ and sleep" and "Fitbit and sleep", both by "Berg, J." in 2001. The same happens
  with "℠", and with the emoji in "Sleep ❤️ me".
- Right answer: one work, as it is with "Fitbit®". NOTES.md says that of the symbols only `+`, `#`
  and `&` count.
- With that author, the two Fitbit titles are listed as an open pair.

### For the owner to decide
I saw each of these. README.md or NOTES.md allows all but the last two.
1. **An assistant's citation can undo a sending back, and nobody is told.** Bo rejects "Owls" (2),
   and Cy rejects an entry that's only its DOI (3). Ann sends 2 back. Bo then cites "Owls" with that
   DOI, and 2 is rejected again and out of the queue, with no fresh reading. Should that merge wait
   for the researcher?
2. **A wrong DOI can put a paper that nobody accepted on the reading list.** An entry that's only a
   DOI is accepted. "Owls", which was rejected and sent back, is then cited with that DOI by
   mistake. The two merge for good, and "Owls" is accepted.
3. **A work that's sent back may have nobody to read it.** If Bo is the only assistant and rejected
   it, it stays in the queue as a `first_reading`, Bo gets 204, and `stage=researcher` doesn't list
   it. Neither the reply nor the queue says that it's waiting for her.
4. **A second paper can vanish into the first.** "Annual Report", 2019, is one work for the World
   Health Organization and the International Labour Organization, and `written_as` shows only the
   first. Two papers with one first author and year are also one if the second is given the first's
   DOI. No merge can be undone.
5. **A wrong bibliography comes back with its paper.** Bo accepts 2 with the wrong citations, and
   Ann rejects it and sends it back. When Cy accepts it with the right ones, both lists are in the
   queue. Citations can't be removed, so she has to reject the wrong works one at a time.
6. **A note can be dropped without warning.** Bo rejects 2. Ann sends `PUT /works/2/decision` with
   `rejected` and the note "retracted". She gets 200, and the note isn't saved.
7. **The researcher can't see who holds a claim.** One assistant can claim every work for 24 hours,
   so that the others get 204. She can release each claim, but the queue shows only `is_claimed`.

### What else I tried, and found right
- 9,100 random steps of judging, reversing, sending back, merging and keeping apart, against a check
  of my own on statuses, trails, stages, scores, the rate and the counts. No judgment, citation or
  pair was lost, and no refused request changed a work.
- About 150 pairs of titles, authors and DOIs in different styles, 6,000 references of random odd
  text, and extreme ids, cursors and windows. There was no panic.
- Sending back works that the build before this ticket saved, merged and doubted ones among them.
- A stranger, an outsider and an assistant on 19 of a project's routes, wrong join codes, and
  idempotency keys that were repeated after a restart or after leaving the team.
- Sending back three times at once while three readers claim, a kill during writes, and a data
  folder behind a link. The server refuses to start on a log that's cut short, or on a folder that's
  in use.
- 50,000 works and 199,000 citations, where each report, reversal and sending back took under 0.2 s,
  and 12 callers at once all got their answers. Also a trail of 3,000 papers.

I didn't try a full disk, a full memory, or waiting for a claim to run out.
