# Fossil Range Table Builder

Reads lists of fossil sites and finds, and works out each genus's certain and possible range in
time. It prints the ranges, the records behind each first and last appearance, and a count of the
genera in each interval.

    stet release -o out/fossil-ranges
    out/fossil-ranges -i example/intervals.csv -r example/renamings.csv example/finds.txt
    out/fossil-ranges -i example/intervals.csv --table finds --csv < example/finds.txt

[test/example.out](test/example.out) is what the first run prints. You can name any number of
submissions. `--table` prints just one of `ranges`, `appearances`, `counts` or `finds`, which shows
how each find was resolved, and `--csv` prints that table as CSV.

## What it reads

- **Intervals** (`-i`): CSV with the columns `name,start_ma,end_ma`, in millions of years ago. An
  interval is a subdivision of any longer one whose dates contain it.
- **Renamings** (`-r`, optional): CSV with the columns `old_name,new_name`, each a genus and a
  species. Chains are followed to their end.
- **Submissions**: a header for each site, and then a line for each find. `#` begins a comment.

      site Badland 4 | Campanian - Maastrichtian | any notes
        cf. Tyrannosaurus
        Manospondylus gigas  # two vertebrae

An age is an interval's name, or two joined by a dash or `to`. A find is written as one of these:

| Written | Means |
|-|-|
| `Aus bus`, `Aus (Cus) bus`, `Aus bus n. sp.`, `Aus bus s.s.` | a species |
| `Aus`, `Aus sp.`, `Aus spp.`, `Aus sp. A`, `Aus sp. indet.` | a genus |
| `Theropoda indet.`, `Ceratopsidae` | a higher group, which counts under no genus |
| any of those with `?`, quotes, `cf.`, `aff.`, `nr.`, `ex gr.`, `s.l.` or `sensu lato` | the same, but doubtful |

## What it writes

A site could lie anywhere within its age, so:

- The **certain range** is the time that the genus must have lived through. It runs from the *end*
  of its certain first appearance to the *start* of its certain last, and only sure finds count.
  There is none if those finds could all be of one age, as with a genus known from a single stage.
- The **possible range** runs from the earliest start to the latest end of any find, sure or not.
- In the **counts**, `certain` is the genera with a sure find dated wholly within the interval, and
  `doubtful` those with only doubtful ones there. `range_through` is the certain ones and any others
  whose certain range reaches into it.

Lines that can't be used and circular renamings are reported on standard error, by file and line.
The tables are still printed from the rest, and the exit code is 1. It's 2, with no tables, for a bad
option, a file that can't be read or a mistake in a CSV table, and 3 if the output couldn't be written.

## What's proved, and what's tested

Proved, for any finds once they've been read:

- Adding or removing doubtful finds never changes a certain range, and none is ever cited for a
  certain appearance.
- A certain range is exactly the time that lies between sure finds. A possible range is the shortest
  that takes in every find, and it contains the certain one.
- Each count is as described above, so sites dated to a broad interval count in none of its
  subdivisions.
- Each find that has a genus is grouped under that genus, and under no other.
- In the table of renamings, a species's old and new names lead to the same name, or both to none,
  and never to a name that was replaced. A species that isn't renamed keeps its name.

Only tested: reading the files, names and ages (so also recognizing a mark of doubt), applying the
renamings to finds, finding circles, choosing which records to cite, and printing. The whole command
is compared with a plain model on generated submissions, and run on a million finds, which takes
about 3 seconds and 600 MB.
