# Reviews

## 2027-01-09, at 09d7e0e

**No bug found** in any range, record, count, message or exit code.

### What was tried

- 2,500 random archives against a model written for this review, with overlapping and tied ages, ranges,
  both kinds of renaming, circles, `--taxa`, `--within` and `--majority`. The ranges, records, counts,
  rejected lines and exit codes all agreed.
- About 100 odd names, and headers that are damaged, commented out or imitated by remarks.
- Tables with byte order marks, stray quotes, repeated columns, short rows and odd or enormous dates.
- Files that are empty, cut short, joined, linked, named twice, in Latin-1 or in UTF-16; the output piped
  back in; closed and full streams; misused options; and formulas in CSV cells.
- A million finds that all tie, that are all refused, and that have a million genera among 1,800
  intervals; and 20,000 files. The slowest took 18 seconds.

### For the owner to decide

Each of these follows from README.md or NOTES.md, but could hurt a user. They were all seen, with no
message and exit code 0 unless one is given. The likeliest to matter come first.

1. **`--majority` leaves out some sites that the usual majority rule counts.** These are the open
   questions in NOTES.md. `Campanian to Maastrichtian` counts in neither stage, though 65% of it is
   Campanian, and `Edmontonian to Maastrichtian` isn't in the Maastrichtian, with 81%. It hits single
   regional ages too: one of 72.2 to 66 isn't in the Maastrichtian (72.1 to 66), with 98%, while one of
   72.2 to 66.1 is. Should a stage be a subdivision of a range, or of an age from another scale?
2. **Doubt that isn't one of the marks extends a certain range.** With `Aus bus` in the Santonian, a
   Danian `Aus bus  # reworked?` or `Aus agg` gives a certain range of 83.6 to 66. `Aus absent` is a sure
   species, even with `--taxa`. `site A | Campanian | Maastrichtian?` is dated to the Campanian alone.
   Should a `?` in a remark or a note get a warning?
3. **Finds can take the age of the site above.** Below a Campanian site, `Cus dus` stays Campanian after
   an indented `Danian`, or after `# Pit 5: Danian`, `#Pit 5 | Danian?` or `# site B`. It also does after
   an indented `Pit 5: Danain`, though that line is reported.
4. **A header's notes can swallow the next header.** If a.txt ends with `site A | Campanian | barren` and
   no line end, and b.txt starts with `site B | Danian`, then piping in `cat a.txt b.txt` dates B's finds
   to the Campanian. Naming both files gives the Danian. Likewise, a find is lost if only a form feed or
   U+0085 parts it from a note or a remark.
5. **A genus's finds can count under no genus.** Without `--taxa`, a Danian `Aus indet.` adds nothing to
   the range of *Aus*. With it, the same goes for `Aus sp.` if the rank is `ichnogenus` or `genus.`.
6. **Without `--taxa`, things that aren't genera are counted,** such as `No fossils`, `Unknown`,
   `Indet sp.`, `Ausoidea`, and `Tyrannos` at the end of a file that's cut short. `Schl?teria`, whose
   letter was lost in a change of encoding, gives the genus *Schl*.
7. **An interval can be listed under a name that a header can't give.** With both `Bed` and `Bed #3` in
   the table, `site A | Bed #3` gets the dates of `Bed`.
8. **Tied records take a lot of memory.** A million finds from one stage take 3.8 GB and 8 seconds, since
   each is listed under all four appearances. Every row is also padded to the longest site's name, so
   with 100,000 such finds, one name of 2,000 characters makes about 800 MB of output.

Two lines of NOTES.md say a little more than the program does, with little at stake:

- A `?` at the start of a cell does get its CSV row quoted in `? Aus bus` and `??Aus`. The cells are right.
- Intervals' names ignore the amount of space between words, but not whether there is any. `MN4` is
  refused for `MN 4`, and `A - B` is read as a range even if `A-B` is listed.
