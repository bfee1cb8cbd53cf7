# Notes

## Open questions about the spec
- How should a value with a line break inside it be printed after `where:`? A condition goes on one
  line, but it also has to read back, and only a bar has an escape. For now the line break is
  printed as it is, so such a condition takes more than one line, and rule 14 holds of all of them
  together.

## Rules that must always hold
1. A citation returns exactly its original rows and fields, whatever is corrected, deleted or merged
   later, and whichever later version of the program reruns it. Only a withdrawal takes rows from
   it: that beats the spec's "exactly its original rows".
2. Dropping a newer version never lets an older one slip into a citation, or into today's data.
3. A merge leaves today's data as it is, and keeps no old row or field that no citation can see.
4. Once a withdrawal has succeeded, no file holds that participant's rows, nobody else's are lost,
   and every affected citation says how many rows were removed.
5. The space that a citation is said to hold alone is what giving it up would free.
6. A command happens completely or not at all, even if the power fails or another runs beside it.
7. Damaged data is reported, and is never printed as a result.
8. Putting back an older manifest never destroys a commit that this version reported as done.
9. Old stores still open and take every command, and an interrupted change needs no repair by hand.
10. A withdrawal erases only the exact id given, and names every stored id that differs from it only
    in the case of A to Z.
11. No change of columns, before or after a merge, alters a byte that a citation returns, or any
    answer at an earlier commit that's still readable.
12. A dropped column's cells never come back into today's data, under any name. After a merge, no
    file holds one that no citation can see.
13. Given the same column and values, every row meets exactly one of `=` and `!=`.
14. A condition as it's printed after `where:`, given back to `--where` at that commit, picks the
    same rows.

## Other rules that a user would notice
- A store has one table, and the key's columns can be renamed but never added to or dropped. Every
  cell is text.
- `add-column`, `rename-column` and `drop-column` take a name exactly as given, so a new one with a
  space at either end is refused. Renaming a column to its own name is refused too.
- A row that's deleted and added again is new, so it gets the default of a column that it leaves
  out. An empty cell in a file is empty, and doesn't stand for the default.
- Until the next merge, a dropped column can still be queried and cited at a commit that had it.
- If the participant's column is renamed to somebody's id, their new rows are refused as a repeated
  header, until it's renamed again.
- `compare` calls the whole key by its names at the citation's commit. If several of a filter's
  columns have been dropped, it names the first.
- A key can't be corrected. To move a row to another participant, delete it and add it again. The
  old one still belongs to the first participant, in any citation that has it.
- Keys are compared exactly, so `p1` isn't `P1`. A key's cell can't be empty, or have a space at
  either end. A new row's participant can't have an invisible character there either, such as a
  byte-order mark.
- Rows come in key order, with shorter cells first, so trial 2 is before trial 10. Length is in
  bytes, so `P10` is before `Pé`.
- A filter takes a cell as it's stored, so " 412" isn't a number, though `+412` and `4.12e2` are.
  An exponent beyond ±2^56 counts as that limit, which is the one case where numbers aren't exact.
- Each of a filter's values loses the spaces, tabs and line breaks at its ends, so `note=late `
  finds "late" and not "late ". Any quotes in it, or an `and`, are part of the value.
- A citation from before lists, whose value has a bar, still means that one value. It's printed with
  `\|`.
- A backslash can't be escaped, so `a\\|b` is the one value `a\|b`. A value that ends in a backslash
  needs a space before the next bar. A bar in a column's name needs no backslash.
- A condition on a column whose name starts with a dash has to be joined on, as in `--where='-x = 1'`.
- A condition that's valid UTF-8 is taken as typed. So it spells a column as `status` prints it,
  which differs from what `init` was given only for bad UTF-8, or U+10FE80 to U+10FEFF.
- One bad line refuses a whole file: a repeated key, a new row that lacks a column with no default,
  a row of a withdrawn participant, or a row to delete that isn't there.
- A header or a padded id that an old store has as a row can still be corrected, deleted or
  withdrawn. Once it's deleted, it can't be added again.
- A file that changes nothing makes no commit. Nor do citing, merging, retracting and withdrawing.
- A citation's name is one word, and is never used twice, even after `retract`.
- In the rows that it returns, a citation also keeps the key and its filter's columns, whether or
  not it chose them, and even once they're dropped, since a rerun applies the filter again.
- A column may be named `change`. `compare` then prints two columns of that name, its own first.
- Withdrawing a participant who has no stored rows is refused as a likely typo, unless
  `--even-if-absent` is given, and even then if no new row could have that id. Withdrawing one again
  succeeds, but reads every row to find lookalikes, so it reports a damaged segment.
- A withdrawn participant's id is kept, so that an old export can't bring their rows back. A
  citation's filter that names them also stays as it was written.
- After a withdrawal, a citation keeps its published checksum, and is checked against a second one,
  of the rows that remain.
- A withdrawal that was interrupted may leave old files, until it or any other change is run again.
- A withdrawal removes the store's files. It can't reach backups, the lab's CSV files, a mention in
  someone else's row, or blocks that the disk has freed. If a segment has been replaced by a link,
  only the link goes.
- A citation made after a withdrawal never had those rows, even if it's of an earlier commit.
- A citation that fails its checksum blocks merges and withdrawals, until the store is restored or
  the citation is retracted.
- `init` refuses any folder that isn't empty with exit 1, even a store whose manifest is outdated.
- A new file gets the manifest's permissions, so a store that's made private or shared stays so.
- Commands wait for each other, except that several can read at once.
- CSV is printed exactly as stored, with no guard against a spreadsheet's formulas, since the
  checksum covers it.
