# Fossil Range Table Builder

Reads lists of fossil sites and finds, and works out each genus's certain and possible range in
time. It prints the ranges, the records behind each first and last appearance, and a count of the
genera in each interval.

    stet release -o out/fossil-ranges
    out/fossil-ranges -i example/intervals.csv -r example/renamings.csv example/finds.txt
    out/fossil-ranges -i example/intervals.csv --table finds --csv < example/finds.txt

[test/example.out](test/example.out) is what the first run prints. You can name any number of
submissions. `--table` prints just one of `ranges`, `appearances`, `counts` or `finds`, which shows
how each find was resolved, and `--csv` prints that table as CSV. `--within NAME` makes the tables for
just one group of the taxa, and `--majority` counts a site where most of its age lies.

## What it reads

- **Intervals** (`-i`): CSV with the columns `name,start_ma,end_ma`, in millions of years ago. An
  interval is a subdivision of any longer one whose dates contain it.
- **Renamings** (`-r`, optional): CSV with the columns `old_name,new_name`, both species or both
  genera. A row such as `Anatosaurus,Edmontosaurus` sinks a genus, and each of its finds keeps its
  epithet and its doubt. Chains are followed to their end, and at each step a species's own row wins
  over its genus's.
- **Taxa** (`--taxa`, optional): CSV with the columns `name,rank,parent`. A name is one capitalized word,
  listed once. The rank `genus`, in any case, makes a genus, which can't end in -idae, -inae or -aceae.
  Any other rank makes a group. The parent is blank or a listed group, and no group may be its own
  ancestor.
- **Submissions**: a header for each site, and then an indented line for each find. `#` begins a
  comment.

      site Badland 4 | Campanian - Maastrichtian | any notes
        cf. Tyrannosaurus
        Manospondylus gigas  # two vertebrae

In every table, **a row has to be on one line.** A cell may be quoted, as in `"Smith, 1900"`, but one
that runs over a line break is a mistake in the table, even in a column that isn't read. So write a
ditto mark as `""""`.

**A find has to be indented,** by white space of any kind. Headers and comments may be indented or not.
A line at the margin that isn't blank, a comment or a good header is a faulty header. It's reported and
left out, and so is each find below it until the next good header. The rule has a limit: an indented
line that reads as a name is a find, even `Danian`, and `# Pit 5: Danian` is a remark, whatever was
meant. The finds below those stay with the site above.

An age is an interval's name, or two joined by a dash or `to`. A find is written as one of these:

| Written | Means |
|-|-|
| `Aus bus`, `Aus (Cus) bus`, `Aus bus n. sp.`, `Aus bus s.s.` | a species |
| `Aus`, `Aus sp.`, `Aus spp.`, `Aus sp. A`, `Aus sp. indet.` | a genus |
| `Theropoda indet.`, `Ceratopsidae` | a higher group, which counts under no genus |
| any of those with `?`, quotes, `cf.`, `aff.`, `nr.`, `ex gr.`, `s.l.` or `sensu lato` | the same, but doubtful |

Only those marks make a find doubtful. Other common hedges, such as `probably`, get the name refused.
Without `--taxa`, any name that's followed by `indet.` is taken for a higher group, and isn't renamed, so
write `Aus sp.` for a genus.

**With `--taxa`, the table says what's a genus and what's a group.** Each find is looked up after the
renamings, so old names needn't be listed. Subgenera aren't looked up.

| Written | If Aus is a genus | If Aus is a group | If it's unlisted |
|-|-|-|-|
| `Aus bus` | counts under Aus | left out | left out |
| `Aus`, `Aus sp.`, `Aus indet.` | counts under Aus | kept, under no genus | left out |
| `Aus gen. et sp. indet.`, which is never renamed | left out | kept, under no genus | left out |

A find that's left out is reported, and doesn't end its site.

**Remarks and notes never cast doubt or change an age.** `Aus bus  # ?` is a sure find, and
`site A | Campanian | or Maastrichtian` is dated to the Campanian alone, with no message. Put the doubt
in the name, as in `Aus bus?`, and the whole range in the age, as in `Campanian to Maastrichtian`.

## What it writes

A site could lie anywhere within its age, so:

- The **certain range** is the time that the genus must have lived through. It runs from the *end*
  of its certain first appearance to the *start* of its certain last, and only sure finds count.
  There is none if those finds could all be of one age, as with a genus known from a single stage.
- The **possible range** runs from the earliest start to the latest end of any find, sure or not.
- In the **counts**, `certain` is the genera with a sure find dated wholly within the interval, and
  `doubtful` those with only doubtful ones there. `range_through` is the certain ones and any others
  whose certain range reaches into it.

With `--majority`, the counts take a find to be dated within each interval that holds more than half of
its site's age, measured in time. Exactly half isn't enough, and a range is measured as a whole, from
its start to its end. So an Edmontonian site (73.5 to 69) counts in the Maastrichtian (72.1 to 66) too.
It goes with any other option, and changes only the numbers in the counts.

**Even with `--majority`, a site never counts in a subdivision of its own age,** which is any shorter
interval that lies wholly inside it. A Campanian site (83.6 to 72.1) doesn't count in the Judithian (79.6
to 73.5), and one dated `Campanian to Maastrichtian` counts in neither stage.

`--within NAME` needs `--taxa`, and NAME has to be a group there. All four tables are then made from the
finds whose name, after the renamings, is that group or lies below it. The others are passed over in
silence. Every interval is still listed, and the messages and the exit code are the same as without it.

A control character in a cell is shown as U+FFFD, in CSV as in the aligned tables.

Lines that can't be used and circular renamings are reported on standard error, by file and line.
The tables are still printed from the rest, and the exit code is 1. It's 2, with no tables, for a bad
option, a file that can't be read or a mistake in a CSV table, and 3 if the output couldn't be written.

## What's proved, and what's tested

The proofs cover some of the steps between splitting up the input and laying out the tables, as listed
below. They take the genus in a name and the dates of a site as given. Reading those is only tested,
and so is that the command ends and doesn't crash.

| Rule | Proved | Only tested |
|-|-|-|
| Doubt | A name with `?` or a quote is never read as sure, and nor is one whose words include another mark listed above. Its find keeps that doubt. Adding or removing doubtful finds never changes a certain range, and none is cited for a certain appearance. | Splitting a name into words and comparing them. Which taxon it names, that a good name is accepted, that an unmarked one is sure, and that other hedges are refused. |
| Broad ages | Adding or removing a genus's finds from a broad interval changes no count of its subdivisions, with or without `--majority`. | Reading the table of intervals, and working out a header's age from it. |
| Renamings | If the table is accepted, every row is obeyed. A find takes the name that its rows lead to, with a species's own row winning at each step. That's never a name that was replaced, and it never counts under a sunk genus. Finds under a species's old and new names are held by the same genus and by no other, whichever files they're in. | Reading the CSV and its names, which tables are refused, and that every file is read with the same table. |
| Circles | Every circle of genera is found once, with its members in order. So is every circle that has a species's row, with those of its members that have one. Nothing else is found. A species or a genus is left without a name just when its rows lead into one. | Printing the circles that were found, and the names that genus rows add between their members. |
| Taxa | If the table is accepted, each name has its row's rank and parent, every parent is a listed group, and nothing else is listed. With it, every find is of a listed genus or group, and only listed genera are counted. | Reading the CSV and its names, and which other tables are refused, such as one in which a group is its own ancestor. That `Aus indet.` is read as `Aus sp.` is. |
| One group | A name is accepted just when it's a listed group. The finds that are kept are just those of that group and of names below it. A genus keeps all its finds, in their order, or none. | That the tables are made from those finds, and that the messages don't change. |
| No find is lost or misplaced | Each line that's read as a name gives either one find or one rejection, and each faulty line gives a rejection. A find has the site of the nearest header above it, with no faulty or commented-out header between. A name in such a place is only left out for a circle, or as the table of taxa requires. Every find is indented, and only blanks and comments stand at the margin between it and its header. | Splitting a file into lines, which headers are good, and which comments and indented lines count as headers. The reasons for rejections, printing them, and putting several files together. |
| No row of a table is lost | | That an accepted table gives every row, and that a row on several lines is refused. |
| Ranges | A certain range is exactly the time that lies between sure finds. A possible range is the shortest that takes in every find, and it contains the certain one. | |
| Records | Each end of a range has records, whose ages give that end. No find that could be cited reaches further, or as far with a closer dating, and all that tie are listed. | |
| Counts | Each genus is listed once, with just its own finds, each as often as it was given. Each count of those genera is as described above, with or without `--majority`. | The order of the genera and the intervals. |
| Majority | One find never makes its genus `certain` or `doubtful` in two intervals that share no time. Counting by majority never lowers a `certain` or a `range_through` count. From the same finds, it gives the same cells in the ranges, the appearances and the table of finds. | That the option selects that way of counting, and leaves the finds, the messages and the exit code as they were. |

Putting those results in the right cells, replacing control characters, the options and the exit codes
are only tested too. That an age starts before it ends is checked as it's read.

The whole command is compared with a plain model, on generated archives that have faulty headers, bad
names, circles, sunk genera, taxa, a chosen group and several files, with and without `--majority`. Each
mark of doubt and each other known hedge is tried all through 18 forms of name, and headers are tried
with every one or two of a list of slips. Tables are generated with stray quotes and line breaks in any
row and column, and CSV cells are compared with the aligned tables' on generated text. The command is
also run on a million finds, which takes about 3 seconds and 650 MB with or without `--majority`, and on
a million with 50,000 taxa and 20,000 renamings in long chains, which takes about as long.
