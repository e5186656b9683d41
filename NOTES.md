# Notes

## Open questions
SPEC.md is silent on these. Each says what the service does today.
- **What becomes of an accepted paper that loses its trail?** It stays accepted and on the reading
  list, with no trail. Its citations give no trail and no rank to other works until it has one again.
- **Is a work "unread" once someone was unsure of it, or has claimed it?** Yes. Anything that's
  neither accepted nor rejected is unread, so it counts as waiting and can be suspended.
- **Who reverses an acceptance, and to what?** Only the researcher, and the work is then rejected.
  She may reverse a starting paper too, which then begins no trail.
- **What if the second reader is unsure too?** The work waits for the researcher to decide it.
- **How alike must two references be?** A wrong merge hides a paper, and can't be undone. So only
  the same DOI, or the same title, first author and year, merges by itself. A DOI is trusted, even
  when the titles differ.

## Rules that must always hold
1. An unread work is suspended exactly when no trail leads to it from a starting paper, even when
   citations form loops. A trail is a chain of citations in which every citing paper is accepted.
2. No assistant judges the same work twice.
3. The accepted, rejected, waiting and suspended counts add up to the distinct works found.
4. One work is one entry, however its references are written, and different works stay apart.
5. Nobody is handed a work that someone else has claimed, or that's decided or suspended.
6. No judgment is lost, and only the researcher changes a decision.
7. Only a project's team can see it or change it.
