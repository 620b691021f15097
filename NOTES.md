# Notes

## Rules that must always hold

1. A doubtful identification never extends a certain range.
2. A site dated only to a broad interval is never assigned to one of its subdivisions, even with
   `--majority`, and however much of its age that holds. An age that's written as a range is a broad
   interval.
3. Whichever kinds of row apply, a species counts under one genus, which is that of its latest name,
   and never a sunk one.
4. Every circular renaming is reported, whichever kinds of row it's made of.
5. A genus's possible range takes in every one of its finds, and all of its certain range.
6. Each first and last appearance comes with the records that establish it.
7. Nothing is lost without a message, and no find is misdated. An accepted table has all its rows, and
   no line end of any kind hides a row, a header or a find. A find that `--within` passes over isn't lost.
   No find gets the age of another site, of a header that gives two ages, or of a header that's parted
   from it by a line at the margin, other than a blank or a remark. No interval is accepted under a name
   that a header would read as another's.
8. With `--taxa`, only listed genera are ever counted.
9. `--within` keeps all of a genus's finds or none, so it never changes a range or its records.
10. `--majority` never changes a range or its records, and never lowers a `certain` or a `range_through`
    count. With or without it, one find is never counted as found in two intervals that share no time.

## Other rules

### Names

- A mark of doubt anywhere in a name makes the find doubtful, so `Triceratops cf. horridus` isn't a sure
  *Triceratops*.
- A name that isn't understood in full is refused, since the rest might be a hedge. That includes
  authors, subspecies, `T. rex`, letters outside A to Z, `Aus sp. bus` with no mark of doubt, and any
  hedge that's joined on by a hyphen, as in `Aus cf-bus` or `Aus bus-like`.
- An unknown hedge in the place of an epithet, as in `Aus hopefully`, gives a sure species, even with
  `--taxa`.
- Without `--taxa`, a bare name is a genus unless it ends in -idae, -inae or -aceae. So `Theropoda`, a
  misspelling or `Bone fragments` gives a genus, and `Ausidae bus` can't be read.

### Renamings and taxa

- Renamings match the genus and the epithet exactly, ignoring a find's subgenus. They move doubtful
  finds too. `Aus sp.` stays in *Aus* unless that genus is sunk, even when every named species has been
  moved out.
- A name that ends in -idae, -inae or -aceae can never be on either side of a renaming.
- A word that's taken for a hedge in a find, such as `Probably` or `Cf`, is a bad name in the table of
  taxa and in a genus's row. A species's row refuses `Probably` too, but not a word that's a mark, so
  it takes `Cf bus` and `Aus aff` for species.
- A species or a genus with two different new names is a mistake in the table, and stops the run. A row
  may be repeated.
- A find whose renamings are in a circle, or lead into one, is reported and left out. A name that's
  renamed to itself is a circle, and a circle is reported even if no find uses it.
- Circles of genera are reported ahead of circles of species. A circle of species is reported at a
  species's own row. Where genus rows take it through more than ten names in a row, the message gives the
  first ten and then `...`.
- With `--taxa`, a genus's row also moves a name that's listed as a group, and may move a genus into a
  group. Its species are then groups with epithets, and are left out.
- A find is only looked up if it has a site and its renamings end, so it gets just one message.

### Headers and sites

- A line that starts with the word `site`, or has a `|` before any `#`, is a header. After a header
  that's faulty or commented out, each find is reported and left out until the next good header.
- These may have been meant as headers, so they count as faulty or commented-out ones:
  - an indented line that's unreadable, and has a `|` or names an interval, as `Pit 5: Danian` does
  - a line that's only a remark, starts with the word `site`, and has a `|` or names an interval
  - a line whose remark has a `|` and then an age, as in `Quarry #B | Campanian`
  - a line that isn't indented, and whose `#` is followed at once by a digit and later by a `|` or an
    interval's name, as in `Quarry #3 | Jurassic`
- A line at the margin that would otherwise be read as a name is told to be indented wherever it is,
  even below a faulty header or before any header. A byte order mark isn't an indent, and is passed over.
- In a header, a `#` before the first `|` is part of the site's name.
- A header gets one message. If its keyword, its name or its own age is faulty, that's reported, and not
  a second age. A second age is refused even if it's the same as the first.
- A site ends with its file. Sites may share a name, and each keeps its own age.

### Intervals and ages

- Intervals' names ignore case and the amount of spacing, but not whether there is any. `MN4` isn't
  `MN 4`, and `A - B` is a range even if `A-B` is listed.
- Dates are from 0 up, with at most six decimals.
- An age with a qualifier, such as `late Campanian` or `Campanian?`, is refused unless the table lists it.
- A range of intervals may be in either order, and takes in both and all the time between them.
- Dates are compared exactly. If the Maastrichtian ends at 66 and the Danian starts at 66.04, they
  overlap, so a sure find in each gives no certain range.
- Two intervals with the same dates are the same stretch of time, and have the same counts.
- An interval that starts or ends with a site's age, and is shorter, is still a subdivision of it.

### Mistakes in tables

- The first row that isn't on one line, whether for a line end or for a quote that isn't closed, is
  reported ahead of any other mistake in its table. A table that isn't UTF-8 is refused before that.
- An empty line or a row of blank cells is passed over, but a line of nothing but spaces is a mistake.
- A missing column is reported at line 1, even if blank lines come before the headings.
- In the table of taxa, a mistake within a row or a repeated name is reported first, then a bad parent,
  and then a group that's its own ancestor.

### Results

- Finds just on each side of a boundary give a certain range of no length, such as 66 to 66.
- `--majority` can lower a `doubtful` count, when it makes a genus certain in that interval.
- In CSV output, a cell that a spreadsheet would run as a formula gets a `'` in front, and other signs
  may get a whole row put in quotes. A `?` at the start of a cell doesn't get its row quoted by itself,
  but `? Aus bus` and `??Aus` do.
- CSV and the aligned tables both show a text direction override, embedding or isolate as U+FFFD, and
  leave out the invisible marks U+200E, U+200F and U+061C.

### The command line

- An option that takes a value is refused if it's given twice, so several tables of renamings have to be
  merged first. `--csv` and `--majority` may be repeated.
- A file that's named twice is read twice. That doubles its finds and its records, but changes no range
  and no count of genera.
- `--within` matches its NAME exactly, and doesn't rename it.
