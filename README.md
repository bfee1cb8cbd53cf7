# Citable study extracts

`extracts` keeps a table of trial data in a folder. Each correction is a numbered commit. Citing an
extract records its filter, columns, commit and SHA-256. A merge then discards every old row and
field that no citation can see, and each citation still returns what was published.

Build it with `stet build -o tmp/extracts`, and put that file on your PATH.

## A study, from start to finish
```sh
extracts lab init --key participant,trial --fields condition,rt_ms,note
extracts lab commit - <<'END'
participant,trial,condition,rt_ms,note
P1,1,drug,412,
P1,2,drug,655,sneezed
P2,1,placebo,480,arrived late
END
extracts lab cite smith2027 --where 'rt_ms<500' --columns participant,rt_ms

extracts lab commit - <<'END'
participant,trial,rt_ms
P1,1,421
P2,1,840
END
extracts lab merge
extracts lab rerun smith2027 | sha256sum  # the checksum that cite printed
extracts lab compare smith2027
extracts lab space

extracts lab add-column excluded --default no
extracts lab rename-column rt_ms latency
extracts lab drop-column note
extracts lab rerun smith2027  # still has participant,rt_ms

extracts lab withdraw P2  # smith2027: 1 row removed, 1 left
extracts lab verify
```

## Commands
Each is `extracts STORE COMMAND`. A FILE is CSV with a header, or `-` for standard input.

| Command | What it does |
|-|-|
| `init --key A,B --fields C,D` | Creates a store. The key identifies a row, and its first column is the participant. |
| `commit FILE` | Adds and corrects rows. A correction needs only the key and the columns that change. |
| `delete FILE` | Deletes the rows with those keys. Citations keep them. |
| `add-column NAME [--default VALUE]` | Adds a field, after the others. Today's rows get VALUE, or else an empty cell. With `--default`, even an empty one, a new row may leave it out. |
| `rename-column OLD NEW` | Renames any column. It keeps its place, cells and default. |
| `drop-column NAME` | Takes a field out of today's data, unless it's the only one. The next merge discards its cells, except those that a citation can see. |
| `query [--where …] [--columns …] [--at COMMIT]` | Prints rows as CSV, from any commit since the last merge. |
| `cite NAME` | Records a query, with the same options. |
| `citations`, `status` | List what's recorded of each citation, and of the store. |
| `rerun NAME` | Prints a citation's rows. Standard error says whether any were withdrawn. |
| `verify` | Reruns every citation, and says the same of each. |
| `compare NAME` | Prints how today's answer differs: `was` and `now` for a corrected row, `added`, `deleted`, or `excluded` for one that no longer meets the filter. |
| `space` | Shows the bytes that each citation holds alone, which retracting it would let a merge free. What two share counts for neither. |
| `retract NAME` | Gives up a citation for good. |
| `merge` | Discards all history that no citation can see. |
| `withdraw PARTICIPANT` | Erases their rows at once, from every commit and citation. Ends by naming any id that differs only in case. |

A row has to meet every `--where`. `=` and `!=` compare text. `<`, `<=`, `>` and `>=` compare exact
numbers, and a cell such as `NA` meets none of them.

`=` and `!=` also take a list, with bars between its values. A cell meets `=` if it's any of them,
and `!=` if it's none. **Quote the condition,** or the shell will take a bar for a pipe.
```sh
extracts lab cite jones2027 --where 'condition=drug|placebo' --where 'latency!=NA|'
```
Each value loses the spaces at its ends, and may be repeated or empty, so `!=NA|` leaves out empty
cells too. `\|` is a bar inside a value, and any other backslash is just a backslash. A condition is
printed as in `where: condition = drug | placebo`, and what follows `where:` can be given back to
`--where`. A citation from before lists keeps its rows even if its value has a bar, but a script
that asks for such a value now needs `\|`.

A commit is refused if a new row's participant is exactly the name of that column, as the second
header in `cat a.csv b.csv` is. Commit such files one at a time. A header that has another column's
name in the participant's place isn't noticed.

Ids are exact, so `withdraw P2` neither erases nor bars `p2`. But every withdrawal, even a repeated
one, ends with a line such as `p2 differs only in case, and still has 2 rows` for each such id, in
key order. The count is what withdrawing that id would erase, including deleted rows that are still
stored. Only the case of A to Z is compared. **Other lookalikes aren't noticed,** such as `P02` for
`P2`, `É` for `é`, or two encodings of `é`.

The exit code is 1 if a request is refused, 2 for a wrong command line, and 3 if the store is
damaged or can't be read or written. Giving `--key`, `--fields`, `--columns`, `--at` or `--default`
twice is a wrong command line, even with the same value.

## When columns change
Adding, renaming or dropping a column is a numbered commit. `status`, `commit` and `delete` go by
today's columns. A query or a citation goes by those of its own commit, so `query --at 1` prints
what it always did. A name that's been freed can be used again, and adding it makes a different
column, with none of the old cells.

`compare` follows each column through its renamings, and prints the citation's own names. It leaves
out a chosen column that's been dropped, and ends standard error with a line such as `note has been
dropped, and isn't compared`. If the citation's filter uses a dropped column, `compare` is refused,
but `rerun` and `verify` still work.

`space` counts the dropped cells that citations can see as kept for citations. **A dropped column's
names and default stay in the manifest,** so don't put anything private in them.

## Two warnings
- **A store is for one machine.** On a network drive, its lock may not keep out another machine's
  commands, and two changes at once can lose data.
- **A published checksum can confirm a guess at withdrawn rows.** It outlasts a withdrawal, in the
  paper and in the store. Anyone who has the remaining rows can try values until it matches, and so
  recover a lone reaction time, say.

## How it's stored
A commit writes one sorted segment file, and then replaces the manifest, which has the citations and
a CRC for each block of each segment. A merge or a withdrawal rewrites all the segments as one, so it
needs room for a second copy. Each version records when it ended as well as when it began, which is
why dropping a newer one can't uncover it. src/retention.stet decides what a merge keeps.

A change of columns rewrites no row, and its segment is empty. An added column's value takes no
space in a row until that row is corrected, and a dropped column leaves at most one byte in each
row.

Back up the whole folder, with its empty files, and restore it into an empty one. This version opens
every older store. But once it has created or changed one, versions from before `add-column` call
its manifest damaged, and touch nothing. So do those from before lists, if any citation has a
`--where`.

Before a `commit`, `delete`, `merge`, `withdraw` or change of columns reports success, it leaves a
receipt, an empty file such as 000002.segment.done. If a manifest from before that change is put
back, every command that opens the store exits with 3 and removes nothing. Putting the latest one
back restores everything. An older manifest can go unnoticed in two cases:
- It lacks only `cite` and `retract` commands. They're then undone, and the next merge discards what
  only a lost citation held.
- It lacks just one segment, the newest, and that has no receipt, because an earlier version of
  `extracts` wrote it or its command was interrupted. The next change then removes that segment. Any
  change by this version on the latest manifest supplies the missing receipt.

With a million rows, a commit of them all takes about a second, and a merge with 20 citations about
two. Scans stream from the disk. What's printed is held in memory, and so is a commit's input, at
about 25 times the size of its CSV.

## What's proved, checked and tested
The proofs cover the rules, and not the code that feeds them or uses their answers. For every rule
below, it's only tested that:
- a command reads its arguments and CSV rightly, and gives the rule the right rows, citations and
  columns
- the files give back what was saved: the manifest, and each row once, in key order, with its
  versions in order, none later than the latest commit, and only the newest still current
- the answer is printed rightly

### Proved, of each row
- **Queries.** A row is picked exactly when the version that was current at the query's commit meets
  every condition. Its cells are that version's, in the chosen order. In a column that was added
  since that version, it has the default, or else an empty cell. Which of two keys comes first is
  proved too. Reading and ordering decimal numbers are only tested.
- **Lists.** A cell meets `=` exactly when it's one of the values, and `!=` exactly when it's none,
  so it meets just one of the two. A condition's values, as they're printed, read back as the same
  values in the same order. Reading and printing its column and operator are only tested, and so is
  opening a citation from before lists.
- **Commits.** Correcting or deleting a row changes no answer at an earlier commit. From that commit
  on, a query sees what it wrote and nothing older. That `commit` and `delete` write the right rows,
  cells and commit number is only tested.
- **Merges.** What a merge keeps gives each citation the same row and fields, or still no row. The
  same goes for any query at the latest commit. No query, cited or not, gains a row. An old version
  is kept only if a citation returns it. An old or dropped cell is kept only if a citation that
  returns its version chose that column or filters by it.
- **Erasing** a participant leaves no query a row of theirs, and changes nobody else's.
- **Comparisons.** Each row in the citation or in today's answer is called unchanged, corrected,
  added, excluded or deleted exactly when it is, going by the columns that are compared.
- **Space.** Each citation is charged the size of what a merge would keep of the row, less the size
  of what it would keep without that citation. That those sizes are the bytes in the files is only
  tested.

### Proved, of the commands
- **Withdrawals.** For every citation, a withdrawal counts just the rows that are the participant's,
  and adds that to the citation's total of removed rows. It finds exactly the other ids that differ
  only in the case of A to Z, each with its number of rows. Their order, and that a repeated
  withdrawal looks for them too, are only tested.
- **Notices.** A withdrawal's report has a line with the name and the count for each citation that
  lost rows, and `rerun`'s notice gives the citation's total. That `verify`, `compare`, `citations`
  and `space` give the total too is only tested.
- **Citations last.** No command alters a citation's name, query or published checksum, or drops one
  without retracting it. The checksum that a rerun has to match changes only when somebody
  withdraws. No withdrawal or retraction is forgotten, and the earliest readable commit never moves
  back. Refusing a used name, a withdrawn participant's rows, or a commit that's been merged away is
  only tested.
- **Earlier columns last.** No command changes an earlier commit's columns, their names, or the
  value that an added column gave the rows that were already there. None brings back a dropped
  column, and an added one never takes over another's cells. The order of the columns, that a
  renaming or a drop takes effect, and which are refused, are only tested.
- **Dropped columns.** A merge's list of dropped fields has just those that today's table lacks.
  `compare` leaves out just the dropped columns, and a drop stops it exactly when the filter uses
  that column. Its notices are only tested.

### Checked on every run
Each block that's read has to match its CRC. `rerun` and `compare` succeed only if the citation
matches its checksum. A merge or a withdrawal reruns every citation from the new file before the old
ones go, and a withdrawal first checks every one against its old checksum. It's proved that neither
leaves a citation out.

### Only tested
The file format, CSV, which files and ids are refused, which files are cleaned up, their
permissions, that erased values leave the files, and that an older manifest or a repeated option is
refused.
- Generated studies of up to 27 rows run against a model that copies everything, with blocks as
  small as one row, lists, and columns that are added, renamed and dropped. One more study fills
  blocks of the real size. Scripts check a million rows against awk, run a table of 10,000 fields,
  and cite a list of 18,000 ids.
- Each command that writes is killed, loses power and meets a failing disk at its file operations.
  All but `init` also run beside other commands.
- fixtures/ has four stores that versions of January 2027 wrote: one from before columns could
  change, one whose columns have, one from before lists with bars in its values, and one with lists.
  Their citations have to return the same bytes in every later version, before and after a merge.
  Never write them again to make a test pass.
