# Notes

## Open questions about the spec

- **Does doubt about the species make the genus doubtful?** Many workers would take
  `Triceratops cf. horridus` as a sure *Triceratops*. The spec says that a doubtful identification
  *never* extends a certain range, so a mark of doubt anywhere in a name makes the find doubtful.
- **How long is a certain range?** It's taken to be the time that the genus must have lived through,
  wherever in its stated age each site really lies. So a genus that's known from one stage has a
  certain first and last appearance, but no certain range. The other reading, from the start of the
  oldest sure site's age to the end of the youngest's, would let one vaguely dated site stretch it.
- **What becomes of a species whose renamings go round in a circle?** No genus can be chosen for it,
  so its finds are reported and left out. A species that's renamed to itself is such a circle.
- **The spec gives no formats.** Those in README.md are this program's own.

## Rules that must always hold

1. A doubtful identification never extends a certain range.
2. A site dated only to a broad interval is never assigned to one of its subdivisions.
3. A renamed species counts under one genus, which is that of its latest name.
4. Every circular renaming is reported.
5. A genus's possible range takes in every one of its finds, and all of its certain range.
6. Each first and last appearance comes with the records that establish it.
7. No find is lost without a message, or given the age of another site.
