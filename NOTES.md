# Notes

## Rules that must always hold
1. Each label's volume is its exact number of cubes, after any edit or kill.
2. A cut changes only the label that I chose, and all of that label, even when the labels that were
   merged into it haven't been folded yet.
3. A label's number isn't given out again while any block's palette mentions it.
4. An edit happens completely or not at all, even if it's killed, and one that has succeeded is
   never lost. That includes a renumber, and an import along with its new labels.
5. Folding never changes what a slice or a volume shows.
6. A damaged file is reported, and is never shown to me as if it were my fossil.
7. Importing an export straight back to its place changes no cube's label and adds no label.
8. Two different values in a file never become one label. Where the file gives one name to several
   values, none of them goes to an existing label with another number.
9. A renumber changes one label's number. Every label keeps its name, its cubes and its volume.
10. An edit changes only the store in which it began.
11. Reads that keep arriving and finishing can't keep an edit waiting for good.

## Other rules that a user would notice
These are the ones that neither SPEC.md nor README.md gives.

### Stores and labels
- A store is only created in a folder that's empty or missing.
- A side of the grid is at most 1,000,000 cubes, so that every volume fits in 64 bits.
- A name can't be blank or have control characters.
- A label with no cubes stays until it's merged.
- Rock can be painted and cut, but not merged into another label.
- A command that names a merged label is refused, since its number may soon mean something else.
- An alias's number is freed by the first paint, cut, fold, import or renumber that ends with no
  palette mentioning it.

### Edits
- A box has to lie inside the grid. A ball's center has to, and the rest of it is clipped.
- A cut that would leave either side empty is refused. Cubes that lie exactly on its plane keep the
  old label.
- A renumber checks NUMBER's range, then LABEL, and then whether NUMBER is taken. LABEL may be above
  65535, as a new label's number may.
- No edit is refused for its size. One that spans more blocks than memory can list is ended by the
  system, and leaves the store as it was.
- Room that blocks give up is reused by later edits. The file of blocks only shrinks from its end.

### Several commands at once
- A command begins when it opens the store's folder, before it waits its turn. If the folder is then
  moved, or a link to it is repointed, a store whose own files are links may make it exit with 3.
- Only a slice or an export prints before it has let go of the store, so `blocks` keeps its list in
  memory.
- The reads that pass a waiting edit are a first round. Those that pass when only that round is left
  are a second, and so on. The first two rounds wait 30 s, and then the wait doubles each time, to
  keep rule 11. However long a pipe stays stalled, it adds just one round.

### Failures and damage
- An edit that reached the journal has succeeded. If the disk then fails, it warns and exits with 0,
  reads see the edit, and the next edit finishes applying it.
- An edit that was killed, or that exited with 3, may have happened. If it only couldn't write its
  output, it has. Any command whose output goes to a closed pipe exits quietly with 141.
- Damage is reported by the commands that read the damaged part, and nothing repairs it. A damaged
  block can't even be painted or imported over. A slice, or an export to standard output or a pipe,
  may have printed its earlier rows by then.
- Every command checks the labels against the index's checksum, so even `add` and `merge`, which
  read no block, report a damaged index, or labels from an older backup. That takes about 10 ms for
  each million stored blocks.
- Labels from before a merge, an `add` or a renumber can't be told from the current ones if no block
  has changed since, so the store then reads as it was at that time. The same goes for an old
  journal that comes back before any block has changed again, or along with its own labels.
- A journal that's beside labels from neither just before nor just after its edit is reported, and
  no file is changed. If the labels are lost or damaged, the journal is trusted, and replaces them.
- While the file of blocks is lost or too short, no paint, cut, fold, import or renumber is made,
  and no journal is applied. The blocks that are still there can be read.

### NRRD files
- An export is refused below the store's folder too, and through a link that leads there.
- An import rewrites each block that its grid reaches, and so folds it, even with `--overlay`.
- An import checks the header, then that the grid fits, then the data, and then matches the names.
  The first problem decides the exit code. A pipe exits with 3, without waiting its turn. A file
  that changes while it's read exits with 3 too, though one that's still growing may exit with 2.
- A header's field names, types, encodings and endians may be in any case. `datafile`, `lineskip`
  and `byteskip` count as the fields with a space. `endian` is ignored where it isn't needed.
- A segment's name is all that follows `:=`, spaces included, and names have to match exactly.
- Every Segment name and value is checked, even if the value doesn't occur, and neither line may be
  repeated. A segment that lacks one of the two, or whose value is 0, names nothing. A file that
  gives two names to one value is malformed, even if that value is 0.
