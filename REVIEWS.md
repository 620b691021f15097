# Reviews

## 2027-01-09, at 09d7e0e

**No bug found** in any range, record, count, message or exit code.

### What was tried

- 2,500 random archives against a model written for this review, with overlapping and tied ages, ranges,
  both kinds of renaming, circles, `--taxa`, `--within` and `--majority`. The ranges, records, counts,
  rejected lines and exit codes all agreed.
- About 100 odd names, and headers that are damaged, commented out or imitated by remarks.
- Tables with byte order marks, stray quotes, repeated columns, short rows and odd or enormous dates.
- Files that are empty, cut short, joined, linked, named twice, in Latin-1 or in UTF-16; the output piped
  back in; closed and full streams; misused options; and formulas in CSV cells.
- A million finds that all tie, that are all refused, and that have a million genera among 1,800
  intervals; and 20,000 files. The slowest took 18 seconds.

### For the owner to decide

Each of these follows from README.md or NOTES.md, but could hurt a user. They were all seen, with no
message and exit code 0 unless one is given. The likeliest to matter come first.

1. **`--majority` leaves out some sites that the usual majority rule counts.** These are the open
   questions in NOTES.md. `Campanian to Maastrichtian` counts in neither stage, though 65% of it is
   Campanian, and `Edmontonian to Maastrichtian` isn't in the Maastrichtian, with 81%. It hits single
   regional ages too: one of 72.2 to 66 isn't in the Maastrichtian (72.1 to 66), with 98%, while one of
   72.2 to 66.1 is. Should a stage be a subdivision of a range, or of an age from another scale?
2. **Doubt that isn't one of the marks extends a certain range.** With `Aus bus` in the Santonian, a
   Danian `Aus bus  # reworked?` or `Aus agg` gives a certain range of 83.6 to 66. `Aus absent` is a sure
   species, even with `--taxa`. `site A | Campanian | Maastrichtian?` is dated to the Campanian alone.
   Should a `?` in a remark or a note get a warning?
3. **Finds can take the age of the site above.** Below a Campanian site, `Cus dus` stays Campanian after
   an indented `Danian`, or after `# Pit 5: Danian`, `#Pit 5 | Danian?` or `# site B`. It also does after
   an indented `Pit 5: Danain`, though that line is reported.
4. **A header's notes can swallow the next header.** If a.txt ends with `site A | Campanian | barren` and
   no line end, and b.txt starts with `site B | Danian`, then piping in `cat a.txt b.txt` dates B's finds
   to the Campanian. Naming both files gives the Danian. Likewise, a find is lost if only a form feed or
   U+0085 parts it from a note or a remark.
5. **A genus's finds can count under no genus.** Without `--taxa`, a Danian `Aus indet.` adds nothing to
   the range of *Aus*. With it, the same goes for `Aus sp.` if the rank is `ichnogenus` or `genus.`.
6. **Without `--taxa`, things that aren't genera are counted,** such as `No fossils`, `Unknown`,
   `Indet sp.`, `Ausoidea`, and `Tyrannos` at the end of a file that's cut short. `Schl?teria`, whose
   letter was lost in a change of encoding, gives the genus *Schl*.
7. **An interval can be listed under a name that a header can't give.** With both `Bed` and `Bed #3` in
   the table, `site A | Bed #3` gets the dates of `Bed`.
8. **Tied records take a lot of memory.** A million finds from one stage take 3.8 GB and 8 seconds, since
   each is listed under all four appearances. Every row is also padded to the longest site's name, so
   with 100,000 such finds, one name of 2,000 characters makes about 800 MB of output.

Two lines of NOTES.md say a little more than the program does, with little at stake:

- A `?` at the start of a cell does get its CSV row quoted in `? Aus bus` and `??Aus`. The cells are right.
- Intervals' names ignore the amount of space between words, but not whether there is any. `MN4` is
  refused for `MN 4`, and `A - B` is read as a range even if `A-B` is listed.

## 2027-01-09, a second review, at 73265f9

**No bug found** in any range, record, count or exit code. Two messages about faulty tables are slightly
off. This review looked where the one above didn't, and its eight gaps still stand.

### What was tried

- The circles' messages and the table of finds, against a model written for this review: all 4,096 tables
  of renamings for three genera and one epithet, and 1,500 with long chains and shuffled, repeated rows.
  Each circle was printed once, at the right row, with the right names, and cut short at the right place.
- 30,000 runs with damaged bytes in the submission, and in one of the tables in half of them. None
  crashed, printed a control character or ragged CSV, or had an exit code that didn't fit its output.
- Pipes and named pipes that stall for two minutes, non-blocking streams, a terminal, signals while
  reading and writing, a limit on file size, and files with odd or non-UTF-8 names.
- Intervals' names with dashes, digits and other scripts, as the ends of ranges; wide characters in the
  aligned tables; decimal commas; and stray line ends in tables.
- 4.4 GB of input, 4.8 GB of output, lines of 20 MB, 200,000 columns, 600,000 renamings, and a million
  finds of few or many genera among up to 10,000 intervals.

### Two slips in messages

In both, the table is rightly refused with exit code 2, and nothing is lost.

1. **A CR in an unquoted cell isn't reported as a row that's not on one line.** NOTES.md calls it a line
   break, to be reported ahead of any other mistake. So the intervals
   `name,start_ma,end_ma\nA,3\nB\rC,2,1\n` should be refused at line 3, but are refused at line 2, for
   its number of cells. Where the CR is the only mistake, the line is right, but the message is `a CR
   isn't followed by an LF`. The ticket in 4a684d9 asked for the words `one line`, which a quoted CR gets.
2. **A missing column is always reported at line 1.** Blank lines may come before the headings, so
   `\n\nname,start\n` should be refused at line 3, where they are.

### For the owner to decide

These were seen with no message and exit code 0, unless one is given.

1. **A capitalized word in parentheses passes for a subgenus, even with `--taxa`.** With `Aus bus` in the
   Santonian, a Danian `Aus (Reworked)`, `Aus (Misidentified) bus` or `Aus (Maastrichtian)` is a sure
   Danian find, and gives a certain range of 83.6 to 66. This adds to gap 2 above.
2. **Boundaries that differ only by rounding can remove a certain range.** If the Maastrichtian ends at 66
   and the Danian starts at 66.04, a genus that's sure in both has no certain range. Without `--majority`,
   a Lancian site (69 to 65.99) doesn't count in that Maastrichtian. Should such near misses get a warning?
3. **The counts are slow for a great many sites of few genera, if there are many intervals.** A million
   sites, each with one of three genera, take 35 seconds among 1,800 intervals and nearly four minutes
   among 10,000, though `--table ranges` takes about one second. A likelier archive, with a million finds
   of tens of thousands of genera at 125,000 sites, takes 5 and 21 seconds.
4. **A line of nothing but spaces in a table stops the run,** with exit code 2 and `a row has a different
   number of cells than the header`. An empty line, or a row of blank cells, is passed over.
5. **Some ordinary ways of writing a mark are refused,** with a message and exit code 1: `Aus bus (s.l.)`,
   `Aus (s.s.)`, `„Aus“ bus`, `«Aus»` and `Aus (Cus) cf. A. (C.) bus`. README.md lists `s.l.` and quotes
   without saying which forms are read.
