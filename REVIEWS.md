# Reviews

## 2027-01-08, at cbfa694
Three bugs, none of them in everyday use. Lists picked the right rows in every case tried.

### What was tried
- 400 random studies of 70 steps against a separate model, with lists, bars, backslashes, line
  breaks, changes of columns, merges and withdrawals. Reruns, comparisons, removed counts and the
  space that a retraction freed all matched, and every printed condition read back.
- Citations with bars and backslashes, made by the version before lists and rerun by this one.
- 117 commands killed partway, 200 run eight at a time, every cut of a small store's files and a
  flipped bit in each byte, older manifests, and a store replaced while it was in use.
- Links, a store inside a store, `query` piped into `commit` and `delete`, a full output device,
  permissions, and odd ids and numbers.
- A million rows, 3,000 segments, 100 citations, and a list of 18,000 ids.

### Bugs, worst first
**1. If the store is replaced during a `cite`, the replacement loses commits or citations.** The
switch has to fall within that command, which takes about 0.3 s here.
```sh
mkdir first; ln -s first lab
extracts lab init --key p --fields v
{ echo p,v; seq -f 'P%.0f,412' 1000000; } | extracts lab commit -
cp -a first newer
printf 'p,v\nP1,421\n' | extracts newer commit -
extracts lab cite z & sleep 0.1; ln -sfn newer lab; wait $!
```
- Right: `cite` either cites the store that it opened, or fails and changes nothing. Commit 2 was
  reported as done, and an older manifest must never destroy it (rule 8 in NOTES.md).
- Seen, three times in three: `cite` exits with 0, newer/manifest is overwritten, and
  newer/000002.segment is deleted. `verify` then exits with 3, even with the right manifest put
  back. If `newer` has an extra citation in place of the extra commit, that citation vanishes and
  `verify` exits with 0.
- Two quick renames of plain folders do the same, with no link. With two `mv` commands, `cite`
  noticed the gap between them and failed safely.

**2. `space` takes minutes when many citations each hold their own version of the rows.** Commit
20,000 rows with eight fields. Then, 100 times over, cite everything and correct one field in every
row, as recomputing a score would. Run `space`, before or after a merge.
- Right: an answer in seconds, as from the other commands. The merged store has only 44 MB.
- Seen: each doubling of the citations takes five or six times as long.

| Citations | `space` | `merge` | `verify` |
|-|-|-|-|
| 25 | 6 s | 0.7 s | 0.7 s |
| 50 | 35 s | 1.1 s | 1.6 s |
| 100 | 180 s | 4.0 s | 3.3 s |

**3. A participant with one of U+10FE80 to U+10FEFF inside their id can't be withdrawn.** These are
private-use characters, so it's unlikely, but `commit` accepts the id and `--where` finds it.
```sh
id=$(printf 'P\364\217\272\2001')
extracts lab init --key p --fields v
printf 'p,v\n%s,secret\n' "$id" | extracts lab commit -
extracts lab withdraw "$id"
extracts lab withdraw "$id" --even-if-absent
extracts lab query --where "p=$id"
```
- Right: the first `withdraw` erases the row. Once one succeeds, no file holds it (rule 4).
- Seen: the first is refused, saying that no rows are stored and suggesting `--even-if-absent`. The
  second exits with 0 and "has withdrawn: 0 rows erased". The query still prints the row, and
  `commit` still accepts new rows with that id.

### Gaps for the owner to decide
Each was tried. Most are named in README.md or NOTES.md.
- **A listed value that matches nothing goes unnoticed.** One typo among twelve named participants
  gives a citation of eleven, and uses up its name. With `!=`, a byte-order mark before the first id
  leaves that participant in, and the printed condition looks right. Should `cite` warn?
- **An id that isn't UTF-8 is taken for another id.** With `Zoë1` in Latin-1, `p!=Zoë1` keeps her
  rows, and `withdraw --even-if-absent` succeeds and erases none. `--default` refuses such bytes.
  Should these too?
- **A filter outlasts a withdrawal.** `citations` still lists the withdrawn id, and any cell of
  theirs that a filter quotes, such as a private note. Lists of named people make this common.
  Should README.md warn of it?
- **A manifest from just before a `cite` is accepted.** That citation is lost without a word, and
  `merge` then goes ahead. Should a citation leave a receipt too?
- **A header with the participant column's old name becomes a row.** After `rename-column
  participant id`, a new export joined to an old one adds a participant called `participant`.
- **A very long list can be cited, but not given back as printed** (rule 14). 18,000 ids took 115 KB
  as typed and 151 KB as printed, which is more than Linux allows in one argument.
- **README.md's two seconds for a merge depend on what's cited.** With 20 citations that each have
  nearly all of a million rows and ten columns, `merge` took 11 to 17 s, and `withdraw` 37 s.
