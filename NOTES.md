# Notes

## Open questions about the spec
- **A withdrawal contradicts "exactly its original rows". Which wins?** The withdrawal. The
  participant's rows are erased from citations too. A citation keeps its published checksum, and is
  checked from then on against a second one, of the rows that remain.
- **May a withdrawn participant's id be kept?** It is, so that an old export can't bring their rows
  back. A citation's filter that names them also stays as it was written.
- **Is a filter's column "visible" to a citation that doesn't choose it?** Yes, in the rows that the
  citation returns, since a rerun applies the filter again. So are the key's columns.
- **Can a citation be given up?** The spec asks what each holds alone, which only matters if it can.
  So there's `retract`, and the name can never be used again.

## Rules that must always hold
1. A citation returns exactly its original rows and fields, whatever is corrected, deleted or merged
   later. Only a withdrawal takes rows from it.
2. Dropping a newer version never lets an older one slip into a citation, or into today's data.
3. A merge leaves today's data as it is, and keeps no old row or field that no citation can see.
4. Once a withdrawal has succeeded, no file holds that participant's rows, nobody else's are lost,
   and every affected citation says how many rows were removed.
5. The space that a citation is said to hold alone is what giving it up would free.
6. A command happens completely or not at all, even if the power fails or another runs beside it.
7. Damaged data is reported, and is never printed as a result.
