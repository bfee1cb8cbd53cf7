# Reviews

## 2027-01-08, at cbfa694
Three bugs, none of them in everyday use. Lists picked the right rows in every case tried.

### What was tried
- 400 random studies of 70 steps against a separate model, with lists, bars, backslashes, line
  breaks, changes of columns, merges and withdrawals. Reruns, comparisons, removed counts and the
  space that a retraction freed all matched, and every printed condition read back.
- Citations with bars and backslashes, made by the version before lists and rerun by this one.
- 117 commands killed partway, 200 run eight at a time, every cut of a small store's files and a
  flipped bit in each byte, older manifests, and a store replaced while it was in use.
- Links, a store inside a store, `query` piped into `commit` and `delete`, a full output device,
  permissions, and odd ids and numbers.
- A million rows, 3,000 segments, 100 citations, and a list of 18,000 ids.

### Bugs, worst first
**1. If the store is replaced during a `cite`, the replacement loses commits or citations.** The
switch has to fall within that command, which takes about 0.3 s here.
```sh
mkdir first; ln -s first lab
extracts lab init --key p --fields v
{ echo p,v; seq -f 'P%.0f,412' 1000000; } | extracts lab commit -
cp -a first newer
printf 'p,v\nP1,421\n' | extracts newer commit -
extracts lab cite z & sleep 0.1; ln -sfn newer lab; wait $!
```
- Right: `cite` either cites the store that it opened, or fails and changes nothing. Commit 2 was
  reported as done, and an older manifest must never destroy it (rule 8 in NOTES.md).
- Seen, three times in three: `cite` exits with 0, newer/manifest is overwritten, and
  newer/000002.segment is deleted. `verify` then exits with 3, even with the right manifest put
  back. If `newer` has an extra citation in place of the extra commit, that citation vanishes and
  `verify` exits with 0.
- Two quick renames of plain folders do the same, with no link. With two `mv` commands, `cite`
  noticed the gap between them and failed safely.

**2. `space` takes minutes when many citations each hold their own version of the rows.** Commit
20,000 rows with eight fields. Then, 100 times over, cite everything and correct one field in every
row, as recomputing a score would. Run `space`, before or after a merge.
- Right: an answer in seconds, as from the other commands. The merged store has only 44 MB.
- Seen: each doubling of the citations takes five or six times as long.

| Citations | `space` | `merge` | `verify` |
|-|-|-|-|
| 25 | 6 s | 0.7 s | 0.7 s |
| 50 | 35 s | 1.1 s | 1.6 s |
| 100 | 180 s | 4.0 s | 3.3 s |

**3. A participant with one of U+10FE80 to U+10FEFF inside their id can't be withdrawn.** These are
private-use characters, so it's unlikely, but `commit` accepts the id and `--where` finds it.
```sh
id=$(printf 'P\364\217\272\2001')
extracts lab init --key p --fields v
printf 'p,v\n%s,secret\n' "$id" | extracts lab commit -
extracts lab withdraw "$id"
extracts lab withdraw "$id" --even-if-absent
extracts lab query --where "p=$id"
```
- Right: the first `withdraw` erases the row. Once one succeeds, no file holds it (rule 4).
- Seen: the first is refused, saying that no rows are stored and suggesting `--even-if-absent`. The
  second exits with 0 and "has withdrawn: 0 rows erased". The query still prints the row, and
  `commit` still accepts new rows with that id.

### Gaps for the owner to decide
Each was tried. Most are named in README.md or NOTES.md.
- **A listed value that matches nothing goes unnoticed.** One typo among twelve named participants
  gives a citation of eleven, and uses up its name. With `!=`, a byte-order mark before the first id
  leaves that participant in, and the printed condition looks right. Should `cite` warn?
- **An id that isn't UTF-8 is taken for another id.** With `Zoë1` in Latin-1, `p!=Zoë1` keeps her
  rows, and `withdraw --even-if-absent` succeeds and erases none. `--default` refuses such bytes.
  Should these too?
- **A filter outlasts a withdrawal.** `citations` still lists the withdrawn id, and any cell of
  theirs that a filter quotes, such as a private note. Lists of named people make this common.
  Should README.md warn of it?
- **A manifest from just before a `cite` is accepted.** That citation is lost without a word, and
  `merge` then goes ahead. Should a citation leave a receipt too?
- **A header with the participant column's old name becomes a row.** After `rename-column
  participant id`, a new export joined to an old one adds a participant called `participant`.
- **A very long list can be cited, but not given back as printed** (rule 14). 18,000 ids took 115 KB
  as typed and 151 KB as printed, which is more than Linux allows in one argument.
- **README.md's two seconds for a merge depend on what's cited.** With 20 citations that each have
  nearly all of a million rows and ten columns, `merge` took 11 to 17 s, and `withdraw` 37 s.

## 2027-01-08, at 791e66d
Three more bugs: a long wait, far too much memory, and a path that's refused. No wrong answer or
lost data was found. The program hasn't changed since the review above, so its bugs still stand.

### What was tried
- 800 comparisons over 20,000 odd numbers, against Python's decimals. 300 tables with odd characters
  in their cells, keys and column names, read back by another CSV parser and committed again.
- 240 random studies that were begun by an earlier version (55708da, 51fa0c9 or 50821ad) and finished
  by this one. Each gave the same answers as when this version ran all of it.
- Malformed CSV, named pipes, closed standard streams, arguments that look like options, odd paths to
  the store, copies made of links, a limit on file size, and four `init` commands racing a `commit`.
- A citation of 4.4 GB, a cell of 2.2 GB, the peak memory of commits and scans, and withdrawals
  among a stream of readers.

### Bugs, worst first
**1. A withdrawal waits for minutes behind queries that started after it.** Here a script exports
each participant's rows, three at a time. No query takes more than about 0.2 s.
```sh
extracts lab init --key p --fields v
{ echo p,v; seq -f 'P%.0f,412' 1000000; } | extracts lab commit -
export_each() { for p in $(seq $1 $2); do extracts lab query --where p=P$p > /dev/null; done; }
export_each 1 600 & export_each 601 1200 & export_each 1201 1800 &
sleep 1; time extracts lab withdraw P5
```
- Right: about a second. It takes 0.5 s alone, and only has to wait for the queries under way.
- Seen: 112, 105 and 105 s, which each time was until the export ended. Meanwhile, new queries keep
  starting on a store that still has P5's rows. With two loops of 1,000, it took 4, 63 and 182 s.
- After 10 s it prints advice that doesn't fit, about WASI and removing a `.saving~` file.

**2. Correcting one column of a wide table takes 2,000 times the CSV's size in memory.**
```sh
fields=$(seq -s, -f q%g 300); row=$(yes 3 | head -n 300 | paste -sd,)
extracts lab init --key p --fields "$fields"
for batch in $(seq 20); do
  { echo "p,$fields"; seq -f "P$batch-%.0f,$row" 20000; } | extracts lab commit -
done
extracts lab query --columns p > keys.csv
sed '1s/$/,q1/; 2,$s/$/,4/' keys.csv > fix.csv
extracts lab commit fix.csv
extracts lab delete keys.csv
```
- Right: about 110 MB for the 4.4 MB of fix.csv. README.md says that scans stream, and that a
  commit's input takes "about 25 times the size of its CSV".
- Seen: a peak of 9.4 GB, on a store of 240 MB that was built with 0.5 GB. So a laptop could load
  this table, and then be unable to recompute a score in it. Half the rows take half as much.
- The `delete` takes 4.7 GB, for a 3.6 MB file that has nothing but keys.
- With a million rows and ten columns, a whole commit takes 39 times its CSV's size, and a correction
  of one column takes 100 times.

**3. A sound store can't be opened as `lab/.`.** Run `extracts lab/. verify`.
- Right: the same answer as for `lab`, `lab/./`, `.` or `..`, which all work.
- Seen: exit 3, as for a damaged store, with "the path or the operation is invalid". `init` fails
  that way too. No data is lost.

### Gaps for the owner to decide
Each was tried, and none is in the list above.
- **Damage to history that nobody needs blocks a withdrawal.** With one bad byte in a segment that
  has only an old, uncited version, `query`, `rerun`, `merge` and `withdraw` all exit with 3, and
  only a backup helps. Yet `status` and `commit` still succeed, so new rows go into a store that
  can't be read. Should there be a way to salvage one?
- **A CSV that's cut short in its last cell is committed.** `P2,480` cut to `P2,4` counts as a
  correction, and the later rows are missed. Should a file with no final line break get a warning?
- **An earlier commit doesn't say that it has lost rows.** After `withdraw P2`, `query --at 1` leaves
  out P2 with no notice, and a new citation of commit 1 is "exactly as published". So a paper that's
  analyzed before a withdrawal, and cited after it, has other rows than its citation.
- **A store whose files are links to another folder can't be read.** Every command exits with 3, and
  tells the user to edit package.stet. NOTES.md's "only the link goes" holds for a link within the
  store's folder. There, `withdraw` succeeds, and the rows stay in the link's target.
- **An id with a NUL byte inside it can be committed, but never withdrawn,** since no argument can
  hold one. Should `commit` refuse it?
- **A scan's memory grows with the commits since the last merge.** After 2,000 commits of 2,000 rows
  (179 MB), a query of one row takes 1.4 GB, and so does the merge that brings it down to 13 MB.
  README.md only says that scans stream from the disk.
