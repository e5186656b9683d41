# Notes

## Rules that must always hold
1. An unread work is suspended exactly when no trail leads to it from a starting paper, even when
   citations form loops. A trail is a chain of citations in which every citing paper is accepted.
2. No assistant judges the same work twice.
3. The accepted, rejected, waiting and suspended counts add up to the distinct works found.
4. One work is one entry, however its references are written, and different works stay apart.
   README.md gives the limits of that matching.
5. Nobody is handed a work that someone else has claimed, or that's decided or suspended.
6. No judgment is lost, and only the researcher changes a decision.
7. Only a project's team can see it or change it.
8. A refused request changes nothing.
9. Only the researcher decides a work that two readers were unsure of.
10. While `JOIN_CODE` is set, nobody gets an account without it. It's never in a reply or the log.
11. Two works that the researcher has kept apart never become one, by any request or chain of
    merges, until she withdraws that.
12. Nobody is sent away while there's an unclaimed work that they could read.
13. Only the researcher sends a rejected work back.
14. Sending a work back loses no judgment, and changes no other work's status.
15. A surname is the same whether its accents are typed or in BibTeX, and whichever comma
    follows it: the plain, full-width, ideographic or Arabic one, in any width.
16. A link's query or fragment never changes which work it means.
17. If the researcher's decision gets 200, its note is saved.
18. A work keeps the title, author and year that it's shown with, just as if it had been entered
    with all three. A reference that means another work by its DOI never takes them away.

## Other rules
- Anything that's neither accepted nor rejected is unread, even if someone has claimed it or was
  unsure of it, or it was sent back. So it counts as waiting, and can be suspended.
- An unread work's stage goes by how many different readers were ever unsure of it, under any id
  that it has had. With two or more it waits for the researcher to decide it. An acceptance or a
  rejection isn't a doubt, and doesn't cancel its reader's doubt of an entry that's merged with it.
- Any rejected work but a starting paper can be sent back, each time that it's rejected. It keeps
  its judgments and citations, and gains no judgment. An assistant who tries gets 403, even for an
  unknown id.
- Whoever has judged a work can't claim it after it's sent back (rule 2). If that's every assistant,
  it waits for a new one, or for the researcher. A decision that she made without a claim doesn't
  stop her from claiming it.
- Only the researcher reverses an acceptance, and the work is then rejected. She may reverse a
  starting paper too, which then begins no trail.
- If her decision is the one that the work already has, a note that isn't empty is added as a ruling
  each time, and counts toward the limit on judgments. Nothing else changes. With no note nothing is
  added, and nor is anything when she makes an accepted work a starting paper.
- An accepted paper that loses its trail stays accepted and on the reading list, with no trail. Its
  citations give no trail and no rank to other works until it has one again.
- Only the same DOI, or the same title, first author's surname and year, merges by itself. No merge
  can be undone.
- Titles match whatever their case, accents, punctuation, spacing and first article. Of the symbols
  only `+`, `#` and `&` count. The plain opening and closing tags `i`, `b`, `em`, `strong`, `sub`,
  `sup` and `scp` are ignored in either case, unless the title has nothing else. Other markup is
  read as letters, and "10,000" isn't "10000". A missing author or year matches only a missing one.
  There are exceptions. Only one first "a", "an" or "the" is dropped, even if it's no article, so
  "The A/B test" isn't "A/B test". The signs ™ and ℠ and some emoji count, and so does a Greek delta
  but not a mathematical one.
- Two titles are alike if either begins with the other, even in the middle of a word, or if they're
  within two typos.
- An author's surname comes before any comma, and isn't initials, "Jr.", "3rd", "et al." or anything
  in brackets. Only its last word counts. Without a comma, "Wei LI" is read as Wei, and "Berg JAMM"
  as Jamm.
- Two or three letters that look like initials are the surname if they follow a particle in lower
  case (da, de, del, den, der, dos, la, ten, ter, van or von), or if a comma and a name follow them.
  A name that ends in initials, such as "Okafor M", only counts if they follow a particle, in either
  case. "Jr.", "et al.", "editor", "II", "MD", "PhD" and numbers aren't names.
- In an author's name, BibTeX's standard accents and special letters, and `\dh`, `\dj`, `\ng` and
  `\th`, count as the letters that they stand for, with or without braces. A space after a special
  letter is dropped, as in `S\o rensen`, but not between a small letter and a capital, as in
  `Wei\ss JA`, or before a number, "et al." or "and". A bare `~` is a space.
- DOIs match whatever their case, label, link, dashes, invisible characters and backslashes, and any
  closing `.`, `,`, `;`, `/` or `)` that has no `(` to pair with. A link may have encoded any of
  those, and a minus sign is a dash. One with a stray mark before its first slash, such as
  `10.1000\/182`, isn't a DOI, and gets 400.
- A doi.org link's query or fragment is never part of its DOI, so `https://doi.org/10.1000/?a` gets
  400. A `#` begins no fragment if it's last but for those closing marks, or comes just before `?`
  or `#`. Invisible characters and backslashes after it don't count. A DOI that isn't in a link
  keeps its `?` and `#`.
- A DOI or its link can have 300 bytes, not counting a query or fragment. A link that's longer with
  those is saved and shown without them.
- A reference conflicts if its DOI belongs to a titled work, its own title is like neither that
  work's nor any of its spellings, and it doesn't share both the first author's surname and the year
  with the work as it's shown. A missing part is never shared. Works entered earlier in the same
  request count. Any other DOI is trusted.
- A work's spellings are those in its `written_as`: the references that brought a DOI, or a title,
  author and year, that the project hadn't seen. What another work is shown with has been seen.
- Two references with different DOIs are different works, until the researcher merges them. One with
  their shared title and no DOI means the work that was first entered under that title.
- A reference with one work's DOI and another's title, author and year merges the two, if the second
  has no DOI and at least one is undecided. If one is decided and both have titles, those have to
  be alike too. Whoever sends it, it never merges a decided work with an undecided one that two
  readers were unsure of, or two works that are kept apart. Where it doesn't merge them, it means
  the work with the DOI, and fills in that one's missing parts.
- Saved works are matched by today's rules, which merge and split none of them. Duplicates that were
  saved under earlier rules stay apart until the researcher merges them. Meanwhile their shared
  title or DOI means the one that had it first.
- Two works are lookalikes if, as they're shown, they have the same title, or the same first
  author's surname and titles that are alike. They're an open pair unless the researcher has kept
  them apart. Until she merges duplicates they count twice.
- The list of open pairs goes on from the ids that its last pair had when it was shown. So a pair
  that a merge moves before that place is only seen by starting again. As in the other lists, a
  `from` that isn't a `next` gets the first page.
- The researcher may rule on any two works, even if they don't look alike. An id in a ruling means
  the work that it leads to after the rulings before it.
- What was apart from either entry is apart from the merged work. Pairs that a merge makes the same
  are then one pair, which counts once and is withdrawn at once.
- For a reader, a work is a likely repeat if it's in an open pair with one that's decided, that they
  have judged, or that anyone has a running claim on, even they themselves or on a suspended work.
  It's handed out after everything else, even if it's a second reading, but can be claimed by its
  id. So one assistant may still judge both entries for a paper.
- An accepted work can't be merged with a rejected one. The researcher makes them agree first.
- A merged work keeps the lower id, and the other id still leads to it. It keeps the judgments of
  both, so it may show two by an assistant who read both before anyone knew that they were one.
  A claim carries over if its holder could still judge the merged work, and if both could, the claim
  on the lower id stands.
- A work is shown as it was first written, with any missing parts filled in from later references.
  A reference matches it as it's shown or once was, or by any of its spellings.
- A title, author and year mean the work that had them first. But if that work isn't shown with
  them, they pass to one that is and that has no DOI. They never pass to a work that has a DOI.
- Keeping a title, author and year for a work that wasn't spelled so may count as one spelling
  toward the limit, even in a merge. It isn't listed in `written_as`.
- A citation counts once however often it's entered, and a paper's citation of itself is ignored.
  A citation can't be removed. The researcher rejects a work that was entered by mistake.
- Starting papers count as accepted, and are left out of the recent rate. Making a known work a
  starting paper accepts it. One that's reversed and then accepted again is still a starting paper.
- The recent rate orders works by their first decision, and counts those that are accepted now.
  Sending a work back takes it out of the rate and the scores, and its next decision counts as its
  first. If it's merged with a decided work meanwhile, it takes that one's place in the rate.
- A claim on a work that's suspended stays until it runs out, but the work can't be judged
  meanwhile.
- A reader may hold several claims. The researcher may release anyone's, and removing an assistant
  releases theirs and keeps their judgments.
- A researcher may add any account to her team by its name, unasked, and again after it leaves.
- The researcher may claim and judge as an assistant does, and so be the second reader.
- A missing or wrong code gets 403 `wrong_code`, before the name and password are looked at. Wrong
  codes aren't counted or slowed. Changing `JOIN_CODE` ends no account or session.
- The quotas count rows and not bytes, so anyone who has an account can fill the server's memory.
  Any write that adds data then gets 507 in every team, even a judgment or a reversal.
- Accounts and projects can't be deleted. A session ends 30 days after its login.
- A researcher can have 100 projects. A project can have 100 members, 50,000 works, and 200,000 each
  of citations, spellings, judgments and pairs kept apart. A request can have 1,000 references, in
  2 MB, or 200 rulings. The ruling that would keep one pair too many apart gets 409 `pairs_apart`.
- A work's title can have 500 characters, a project's 200, the criteria 10,000 and a note 4,000. A
  reference that takes over 8 KB once its ligatures are expanded gets 413.
- A reference can have any number of authors, of whom the first 100 are kept. Each needs 1 to 200
  characters, even one that isn't kept.
