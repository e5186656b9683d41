# Notes
README.md explains the words that these rules use, and gives the rules that aren't here.

## Rules that must always hold
The points under a rule give its details.

1. An unread work is suspended exactly when no trail leads to it, even when citations form loops.
2. No assistant judges the same work twice.
3. The accepted, rejected, waiting and suspended counts add up to the distinct works found.
4. One work is one entry, however its references are written, and different works stay apart.
   README.md gives the limits of that matching.
5. Nobody is handed a work that someone else has claimed, or that's decided or suspended.
6. No judgment is lost, and only the researcher changes a decision.
7. Only a project's team can see it or change it.
8. A refused request changes nothing.
9. Only the researcher decides a work that two readers were unsure of.
10. While `JOIN_CODE` is set, nobody gets an account without it. It's never in a reply or the log.
11. Two works that the researcher has kept apart never become one, by any request or chain of
    merges, until she withdraws that.
12. Nobody is sent away while there's an unclaimed work that they could read.
13. Only the researcher sends a rejected work back. That loses no judgment, and changes no other
    work's status.
    - She may do so each time that it's rejected, and it adds no judgment. An assistant who tries
      gets 403, even for an unknown id.
14. A surname is the same whether its accents are typed or in BibTeX, and whichever comma follows
    it: the plain, full-width, ideographic or Arabic one, in any width.
    - It comes before any comma, and isn't initials, "Jr.", "3rd", "et al." or anything in brackets.
    - Two or three letters that look like initials are the surname if they follow a particle in
      lower case (da, de, del, den, der, dos, la, ten, ter, van or von), or if a comma and a name
      follow them. A name that ends in initials, such as "Okafor M", only counts if they follow a
      particle, in either case. "Jr.", "et al.", "editor", "II", "MD", "PhD" and numbers aren't
      names.
    - BibTeX's standard accents and special letters, and `\dh`, `\dj`, `\ng` and `\th`, are read
      with or without braces. A space after a special letter is dropped, as in `S\o rensen`, but not
      between a small letter and a capital, as in `Wei\ss JA`, or before a number, "et al." or
      "and". A bare `~` is a space.
15. A doi.org link's query or fragment never changes which work it means.
    - `https://doi.org/10.1000/?a` therefore has no DOI, and gets 400.
    - A `#` begins no fragment if it's last but for a DOI's closing marks (below), or comes just
      before `?` or `#`. Invisible characters and backslashes after it don't count. Outside a link,
      a `?` or a `#` is part of the DOI.
    - A DOI or its link can have 300 bytes, not counting a query or fragment. A link that's longer
      with those is saved and shown without them.
16. If the researcher's decision gets 200, its note is saved.
    - If the work has that decision already, a note that isn't empty is added as a ruling each time,
      and counts toward the quota on judgments. Nothing else changes. No ruling is added without a
      note, or when she makes an accepted work a starting paper.
17. A work keeps the title, author and year that it's shown with, just as if it had been entered
    with all three. A reference that means another work by its DOI never takes them away.
    - It's shown as it was first written, with any missing parts filled in from later references. A
      reference matches it as it's shown or once was, or by any of its spellings.
    - A title, author and year mean the work that had them first. But if that work isn't shown with
      them, they pass to one that is and that has no DOI. They never pass to a work that has a DOI.
    - Keeping them for a work that wasn't spelled so may count as one spelling toward the quota,
      even in a merge. It isn't listed in `written_as`.

## Other rules

### Matching references
- Titles match whatever their case, accents, punctuation, spacing and first article, and of the
  symbols only `+`, `#` and `&` count. But a first article can still make two entries, as in "The
  A/B test" and "A/B test", and so can ™, ℠, some emoji, and the mathematical and Greek deltas.
  "10,000" isn't "10000" either. The plain tags that README.md lists are ignored in either case,
  unless the title has nothing else, and other markup is read as letters.
- A missing author or year matches only a missing one.
- DOIs match whatever their case, label, link, dashes, invisible characters and backslashes, and any
  closing `.`, `,`, `;`, `/` or `)` that has no `(` to pair with. A link may have encoded any of
  those, and a minus sign is a dash. One with a stray mark before its first slash, such as
  `10.1000\/182`, isn't a DOI, and gets 400.
- A reference conflicts if its DOI belongs to a titled work, its own title is like neither that
  work's nor any of its spellings, and it doesn't share both the first author's surname and the
  year with the work as it's shown. A missing part is never shared. Works entered earlier in the
  same request count.
- A work's spellings, in `written_as`, are the references that brought a DOI, or a title, author and
  year, that the project hadn't seen. What another work is shown with has been seen.
- A reference with one work's DOI and another's title, author and year merges the two if the second
  has no DOI, except as README.md says. If one is decided and both have titles, those have to be
  alike too. Where it doesn't merge them, it means the work with the DOI, and fills in that one's
  missing parts.
- Saved works are matched by today's rules, which merge and split none of them. Where two have come
  to share a title or a DOI, it means the one that had it first.

### Duplicates and merges
- The researcher may merge or keep apart any two works, even if they don't look alike. An id in an
  answer means the work that it leads to after the answers before it.
- Pairs kept apart that a merge makes the same are then one pair, which counts once and is withdrawn
  at once.
- The list of open pairs goes on from the ids that its last pair had when it was shown. So a pair
  that a merge moves before that place is only seen by starting again.
- A merged work keeps the lower id, and the other id leads to it. It keeps the judgments of both, so
  it may show two by one assistant. A reader's doubt of either entry stands, even if they accepted
  or rejected the other. A claim carries over if its holder could still judge the merged work, and
  if both could, the claim on the lower id stands.

### Claims and decisions
- A reader may hold several claims. The researcher may release anyone's, and removing an assistant
  releases theirs and keeps their judgments.
- A claim on a suspended work stays until it runs out, but the work can't be judged meanwhile.
- Any running claim makes likely repeats, even the reader's own or one on a suspended work. A likely
  repeat is handed out last even if it's a second reading, but can be claimed by its id.
- The researcher may claim and judge as an assistant does, and so be the second reader. Her own
  ruling on a work doesn't stop her from claiming it once it's sent back.
- Reversing an acceptance rejects the work. A starting paper that's reversed begins no trail, and is
  a starting paper again once it's accepted.
- An accepted paper that loses its trail stays accepted and on the reading list, with no trail. Its
  citations give no trail and no rank to other works until it has one again.
- A citation counts once however often it's entered, and a paper's citation of itself is ignored.
  A citation can't be removed. The researcher rejects a work that was entered by mistake.
- Starting papers count as accepted, and are left out of the recent rate. Making a known work a
  starting paper accepts it.
- The recent rate orders works by their first decision, and counts those that are accepted now.
  After a work is sent back, its next decision counts as its first. If it's merged with a decided
  work meanwhile, it takes that one's place in the rate.

### Accounts and limits
- A researcher may add any account to her team by its name, unasked, and again after it leaves.
- A missing or wrong join code gets 403 `wrong_code`, before the name and password are looked at.
  Wrong codes aren't counted or slowed. Changing `JOIN_CODE` ends no account or session.
- Accounts and projects can't be deleted. A session ends 30 days after its login.
- In any list, a `from` that isn't a `next` gets the first page.
- A researcher can have 100 projects. A project can have 100 members, 50,000 works, and 200,000 each
  of citations, spellings, judgments and pairs kept apart.
- The quotas count rows and not bytes, so they don't stop the memory from filling. Every team's
  writes that add data then get 507, including judgments and reversals.
- A request can have 1,000 references, in 2 MB. A work's title can have 500 characters, a project's
  200, the criteria 10,000 and a note 4,000. Each author needs 1 to 200, even one that isn't kept. A
  reference that takes over 8 KB once its ligatures are expanded gets 413.
