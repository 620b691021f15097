# Fossil Range Table Builder

This command works out when each genus in a fossil archive lived. It reads contributors' lists of sites
and finds, in which names may be doubtful and ages may be broad. It prints each genus's certain and
possible range in time, the records behind its first and last appearances, and a count of the genera in
each geological interval.

## A first run

You need a table of intervals, with their dates in millions of years ago. This is
`example/intervals.csv`:

    name,start_ma,end_ma
    Late Cretaceous,100.5,66
    Santonian,86.3,83.6
    Campanian,83.6,72.1
    Maastrichtian,72.1,66
    Danian,66,61.6

You also need a submission, which has a header for each site and then an indented line for each find.
This is `example/pits.txt`, where `cf.` marks a find as doubtful:

    site North Pit | Campanian
      Aus bus
      cf. Cus
    site South Pit | Danian
      Aus sp.

Build the command, and run it on the two:

    stet release -o out/fossil-ranges
    out/fossil-ranges -i example/intervals.csv example/pits.txt

It prints three tables:

    Ranges (in millions of years ago)
    genus  certain_first  certain_last  certain_from  certain_to  possible_from  possible_to  finds  doubtful
    Aus    Campanian      Danian                72.1          66           83.6         61.6      2         0
    Cus    -              -                        -           -           83.6         72.1      1         1

    First and last appearances
    genus  appearance      age        from    to  site       written  source
    Aus    certain first   Campanian  83.6  72.1  North Pit  Aus bus  example/pits.txt:2
    Aus    certain last    Danian       66  61.6  South Pit  Aus sp.  example/pits.txt:5
    Aus    possible first  Campanian  83.6  72.1  North Pit  Aus bus  example/pits.txt:2
    Aus    possible last   Danian       66  61.6  South Pit  Aus sp.  example/pits.txt:5
    Cus    possible first  Campanian  83.6  72.1  North Pit  cf. Cus  example/pits.txt:3
    Cus    possible last   Campanian  83.6  72.1  North Pit  cf. Cus  example/pits.txt:3

    Genera per interval
    interval          from    to  certain  doubtful  range_through
    Late Cretaceous  100.5    66        1         1              1
    Santonian         86.3  83.6        0         0              0
    Campanian         83.6  72.1        1         1              1
    Maastrichtian     72.1    66        0         0              1
    Danian              66  61.6        1         0              1

*Aus* was found in the Campanian and in the Danian, so it was certainly alive from 72.1 to 66 million
years ago, and ranges through the Maastrichtian. The only find of *Cus* is doubtful, so nothing about it
is certain.

## What the tables mean

A site could lie anywhere within its age, and the tables allow for that.

- The **certain range** is the time that the genus must have lived through. It runs from the *end* of its
  certain first appearance to the *start* of its certain last, and only sure finds count. There is none if
  those finds could all be of one age, as with a genus known from a single stage.
- The **possible range** runs from the earliest start to the latest end of any find, sure or not.
- The **appearances** are the finds that give the ends of those ranges, each with its file and line. When
  finds tie, the more closely dated one wins, and all that have its dates are listed.
- In the **counts**, `certain` is the genera with a sure find dated wholly within the interval, and
  `doubtful` is those with only doubtful ones there. `range_through` is the certain ones, and any others
  whose certain range reaches into it.

Lines that can't be used and circular renamings are reported on standard error, by file and line. The
tables are still printed from the rest, and the exit code is 1. It's 2, with no tables, for a bad option,
a file that can't be read or a mistake in a CSV table. It's 3 if the output couldn't be written.

## Options

You can name any number of submissions. If you name none, the command reads standard input.

| Option | What it does |
|-|-|
| `-i FILE` | It gives the table of intervals, which every run needs. |
| `-r FILE` | It gives a table of renamed species and sunk genera. |
| `--taxa FILE` | It gives a table that says which names are genera, and which groups they belong to. |
| `--within NAME` | It makes the tables for just one group of the taxa. |
| `--majority` | It counts a site where most of its age lies. |
| `--table NAME` | It prints just one of `ranges`, `appearances`, `counts` or `finds`. The last shows how each find was resolved. |
| `--csv` | It prints that one table as CSV. |

Here are two runs on a larger example. [test/example.out](test/example.out) is what the first prints.

    out/fossil-ranges -i example/intervals.csv -r example/renamings.csv example/finds.txt
    out/fossil-ranges -i example/intervals.csv --table finds --csv < example/finds.txt

With `--majority`, the counts take a find to be dated within each interval that holds more than half of
its site's age, measured in time. Exactly half isn't enough, and a range is measured as a whole, from
its start to its end. So an Edmontonian site (73.5 to 69) counts in the Maastrichtian (72.1 to 66) too.
It goes with any other option, and changes only the numbers in the counts.

**Even with `--majority`, a site never counts in a subdivision of its own age,** which is any shorter
interval that lies wholly inside it. A Campanian site (83.6 to 72.1) doesn't count in the Judithian (79.6
to 73.5). An age that's written as a range is a broad interval too, so a site that's dated `Campanian to
Maastrichtian` counts in neither stage.

`--within NAME` needs `--taxa`, and NAME has to be a group there. All four tables are then made from the
finds whose name, after the renamings, is that group or lies below it. The others are passed over in
silence. Every interval is still listed, and the messages and the exit code are the same as without it.

## Writing a submission

    site Badland 4 | Campanian - Maastrichtian | any notes
      cf. Tyrannosaurus
      Manospondylus gigas  # two vertebrae

A header gives the site's name, its age and any notes, with a `|` between them. An age is an interval's
name, or two joined by a dash or `to`. A `#` begins a remark, which may have a line to itself. A find has
to be indented, by white space of any kind, while headers and remarks may be indented or not.

A find is written as one of these:

| Written | Means |
|-|-|
| `Aus bus`, `Aus (Cus) bus`, `Aus bus n. sp.`, `Aus bus s.s.` | a species |
| `Aus`, `Aus sp.`, `Aus spp.`, `Aus sp. A`, `Aus sp. indet.` | a genus |
| `Theropoda indet.`, `Ceratopsidae` | a higher group, which counts under no genus |
| any of those with `?`, quotes, `cf.`, `aff.`, `nr.`, `ex gr.`, `s.l.` or `sensu lato` | the same, but doubtful |

Only those marks make a find doubtful. Other common hedges, such as `probably`, get the name refused.
Without `--taxa`, any name that's followed by `indet.` is taken for a higher group, and isn't renamed, so
write `Aus sp.` for a genus.

**Remarks and notes never cast doubt or change an age.** `Aus bus  # ?` is a sure find, and
`site A | Campanian | or Maastrichtian` is dated to the Campanian alone, with no message. Put the doubt
in the name, as in `Aus bus?`, and the whole range in the age, as in `Campanian to Maastrichtian`.

## Writing the tables

Each table is a CSV file whose first row names its columns.

**The intervals** have the columns `name,start_ma,end_ma`. An interval is a subdivision of any longer one
whose dates contain it.

**The renamings** have the columns `old_name,new_name`, which are both species or both genera. A row such
as `Anatosaurus,Edmontosaurus` sinks a genus, and each of its finds keeps its epithet and its doubt.
Chains are followed to their end, and at each step a species's own row wins over its genus's.

**The taxa** have the columns `name,rank,parent`. A name is one capitalized word, and is listed once. The
rank `genus`, in any case, makes a genus, which can't end in -idae, -inae or -aceae. The parent is blank or
a listed group, and no group may be its own ancestor.

With `--taxa`, that table says what's a genus and what's a group. Each find is looked up after the
renamings, so old names needn't be listed. Subgenera aren't looked up. A find that's left out is reported,
and doesn't end its site.

| Written | If Aus is a genus | If Aus is a group | If it's unlisted |
|-|-|-|-|
| `Aus bus` | counts under Aus | left out | left out |
| `Aus`, `Aus sp.`, `Aus indet.` | counts under Aus | kept, under no genus | left out |
| `Aus gen. et sp. indet.`, which is never renamed | left out | kept, under no genus | left out |

## What's proved, and what's only tested

The proofs cover the steps in the middle, from lines and rows that have been read to ranges, records and
counts. **What comes before and after those steps is only tested,** for every rule below.

- **Reading is only tested.** That means splitting files into lines and tables into rows, telling which
  taxon a name stands for, and telling which dates a header gives its site. It includes the rules that no
  row of a table is lost, that no line end hides a find or a header, and that no interval has a name that a
  header would read as another's. That an interval starts before it ends is checked as it's read.
- **Joining the steps is only tested.** The tests check that each option takes effect, that every file is
  read with the same tables, and that the finds of all the files reach the results.
- **Printing is only tested.** That covers putting each result in the right cell, the order of the rows,
  the numbers of finds in the table of ranges, replacing control characters, the messages and the exit
  codes.
- It's also only tested that the command ends, and doesn't crash.

Each of these rules is proved, except where it says that a part is only tested.

- **Doubt.** A name with one of the marks above is never read as sure, and its find stays doubtful.
  Doubtful finds never change a certain range, and are never cited for a certain appearance. Picking out
  the marks that are words, such as `cf.`, is only tested. It's also only tested that a good name is
  accepted, that an unmarked one is sure, and that other hedges are refused.
- **Broad ages.** Finds that are dated only to a broad interval change no count of its subdivisions, with
  or without `--majority`.
- **Ranges.** A certain range is exactly the time that lies between sure finds. A possible range is the
  shortest that takes in every find, and it contains the certain one.
- **Records.** Each end of a range has records, whose ages give that end. No find that could be cited
  reaches further, or as far with a closer dating, and all that tie are listed.
- **Counts.** Each genus is listed once, with all its own finds and no others. Each interval's three counts
  are as described above, with or without `--majority`.
- **Renamings.** Every row of an accepted table is obeyed. A species or a genus takes the name that its
  rows finally lead to, with a species's own row winning at each step. No find counts under a replaced
  species or a sunk genus. A species's old and new names count under the same genus, and no other. It's
  only tested which tables are refused, and which finds are taken for higher groups and so aren't renamed.
- **Circles.** Every circle of renamings is found once, and nothing else is taken for one. A species or a
  genus is left without a name just when its rows lead into a circle. It's only tested that each circle
  that's found is printed, with the right names.
- **No find is lost.** Each line that isn't blank, just a remark or a good header is either kept as one
  find or rejected once. A name that was read, and has a site, is only rejected for a circle or by the
  table of taxa.
- **No find is misplaced.** A find has the site of the nearest header above it, and is left out if that
  header is known to be faulty or commented out. Every find is indented, and only blanks and remarks stand
  at the margin between it and its header. It's only tested which headers are good, and which remarks and
  indented lines are taken for headers. Some are missed, as the limits below say.
- **One age.** A header that dates a find has no age by itself after any `|` but its first. It's only
  tested which texts are ages, and that a header with other notes is accepted.
- **Taxa.** In an accepted table, each name has its row's rank and parent, every parent is a listed group,
  and nothing else is listed. No rank with the letters `genus` in it makes a group. Every find that's kept
  is of a listed genus or group, and only listed genera are counted. It's only tested that a group can't be
  its own ancestor, which other tables are refused, and that `Aus indet.` is read as `Aus sp.` is.
- **`--within`.** Any listed group is accepted, and no other name. Just the finds of that group and of the
  names below it are kept, and a genus keeps all its finds or none. It's only tested that the messages
  don't change.
- **`--majority`.** One find never makes its genus `certain` or `doubtful` in two intervals that share no
  time. Counting by majority never lowers a `certain` or a `range_through` count, and changes no other
  table. It's only tested that the option doesn't change which finds are read, the messages or the exit
  code.

The tests compare the whole command with a plain model, on generated archives that have faulty headers,
bad names, circles, sunk genera, taxa, a chosen group and several files, with and without `--majority`.
They try each mark of doubt and each other known hedge all through 18 forms of name, headers with one or
two common slips or with any notes and remarks, files that are joined with no line end between them, and
tables with stray quotes and line breaks in any row and column. They try each character up to U+FFFF as a
line end, and each below U+2100 in an interval's name. They also check that CSV and the aligned tables
show any text alike.

To check it all yourself, run `stet prove --thorough` and `stet test --thorough --scripts`.

## Limits and rare cases

[NOTES.md](NOTES.md) has the smaller rules that aren't given here.

### Names

**Only some forms of a mark are read.** `Aus bus s.l.` and `Aus bus (?)` are doubtful finds, and so is a
name in straight quotes, in `“ ”` or in `‘ ’`. But `Aus bus (s.l.)`, `„Aus“` and `«Aus»` are refused.

**A capitalized word in parentheses after the genus is taken for a subgenus,** unless it's a known hedge.
So `Aus (Probably)` is refused, but `Aus (Reworked)` is a sure find.

### Headers

**A line at the margin is a faulty header,** unless it's blank, just a remark or a good header. It's
reported and left out, and so is each find below it until the next good header. The rule has a limit: an
indented line that reads as a name is a find, even `Danian`, and `# Pit 5: Danian` is a remark, whatever
was meant. The finds below those stay with the site above.

**A header gives just one age.** It's faulty if the text after any `|` but its first, up to the next `|`
or `#` or the line's end, is an age by itself. That holds in its remark too. So
`site A | Campanian | Montana | Danian` is refused, and so is `site A | Campanian # barrensite B | Danian`,
which comes of joining a file that has no final line end to another. A note such as `near the Campanian`
is fine. The rule has a limit: a swallowed header whose age is misspelt goes unnoticed, and its finds
get the age of the header that swallowed it.

### Tables and line ends

An interval's name can't have a `#` or a `|` in it, since a header couldn't give it, but other columns may.

A rank that has the letters `genus` in it but isn't just that word, such as `ichnogenus`, `subgenus` or
`genus.`, is a mistake. The rule has a limit: any other rank, even `gneus`, makes a group.

**In every table, a row has to be on one line.** A cell may be quoted, as in `"Smith, 1900"`, but one
that runs over a line break is a mistake in the table, even in a column that isn't read. So write a
ditto mark as `""""`.

A submission's lines may end with LF, CR LF, CR, a vertical tab, a form feed, U+0085, U+2028 or U+2029,
and each counts in line numbers. A table's end with LF or CR LF. Any of the others, quoted or not, is a
line break within a row, and stops the run.

A control character in a cell of the output is shown as U+FFFD, in CSV as in the aligned tables.

### Time and memory

The tests run the command on a million finds, which takes about 3 seconds and 650 MB with or without
`--majority`, and on a million with 50,000 taxa and 20,000 renamings in long chains, which takes about as
long. Tied records need more, since all are listed: a million finds from a single stage take about 8
seconds and 4 GB.

The counts take time for each interval and each different age of each genus. A million sites of three
genera, dated among 20 of 1,800 intervals, take about a second, as the ranges do. If nearly every find
has its own genus or its own range of ages, they take 4 to 7 seconds.
