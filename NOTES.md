# Notes

## Open questions about the spec
- **May a read ever wait more than 30 s for an edit that hasn't begun?** That limit clashes with rule
  14. If reads keep arriving, and each goes ahead after 30 s, they can overlap for ever. I kept rule
  14, so the wait grows once two rounds of reads have passed an edit, as described below. The only
  way to keep both would be for such a read to give up, with exit code 3.

## Rules that must always hold
1. Each label's volume is its exact number of cubes, after any edit or kill.
2. A cut changes only the label that I chose, and all of that label, even when the labels that were
   merged into it haven't been folded yet.
3. A label's number isn't given out again while any block's palette mentions it.
4. An edit happens completely or not at all, and one that has succeeded is never lost.
5. Folding never changes what a slice or a volume shows.
6. A damaged file is reported, and is never shown to me as if it were my fossil.
7. Importing an export straight back to its place changes no cube's label and adds no label.
8. An import happens completely, new labels included, or not at all, even if it's killed.
9. Two different values in a file never become one label.
10. A renumber changes one label's number. Every label keeps its name, its cubes and its volume.
11. A renumber happens completely or not at all, even if it's killed.
12. An edit changes only the store in which it began.
13. Where a file gives one name to several values, none of them goes to an existing label with
    another number.
14. Reads that keep arriving and finishing can't keep an edit waiting for good.

## Other rules that a user would notice
- A side of the grid is at most 1,000,000 cubes, so that every volume fits in 64 bits.
- A store is only created in a folder that's empty or missing.
- Only rock is special. Feather traces and bones are labels that the user names.
- An alias is folded by `fold`, and in any block that another edit rewrites. Nothing runs in the
  background. An import rewrites each block that its grid reaches, even with `--overlay`.
- A new label gets the lowest free number. An alias's number is freed by the first paint, cut, fold,
  import or renumber that ends with no palette mentioning it.
- A command that names a merged label is refused, since its number may soon mean something else.
- A renumber may take an alias's number. To keep rule 3, it rewrites every block that mentions that
  number or the old one, all in one edit. The label's own aliases follow it to its new number.
- Giving a label the number that it has only reads the store, so it folds and frees nothing.
- A renumber checks NUMBER's range, then LABEL, and then whether NUMBER is taken. LABEL may be above
  65535, as new labels' numbers still may.
- Rock can be painted and cut, but not merged into another label.
- A label with no cubes stays until it's merged. Two labels may have the same name. A name can't be
  blank or have control characters.
- A cut that would leave either side empty is refused. Cubes that lie exactly on its plane keep the
  old label.
- A merge reads no block, but takes the index's checksum, which adds about 10 ms for each million
  stored blocks.
- No edit is refused for its size. One that spans more blocks than memory can list is ended by the
  system, and leaves the store as it was.
- A box has to lie inside the grid. A ball's center has to, and the rest of it is clipped.
- A command begins when it opens the store's folder, before it waits its turn. It finishes there even
  if the folder is moved or a link to it is repointed, though it may exit with 3 if the store's own
  files are links.
- Commands on one store wait their turn, and an edit waits for a slice or an export to finish. No
  other command prints until it has let go of the store, so `blocks` keeps its list in memory.
- A read lets the edits that were already waiting go first, and passes them after 30 s. The reads
  that pass are a first round. Those that pass when only that round is left are a second, and so on.
  From the third round, the wait doubles each time: 60 s, 120 s and so on. However long a pipe stays
  stalled, it adds just one round.
- An edit that reached the journal has succeeded. If the disk then fails, it warns and exits with 0,
  reads see the edit, and the next edit finishes applying it.
- An edit that was killed, or that exited with 3, may have happened, but only as a whole.
- A command whose output can't be written exits with 3, or quietly with 141 if a pipe was closed. An
  edit has been made by then.
- Room that blocks give up is reused by later edits. The file of blocks only shrinks from its end.
- Damage is reported by the commands that read the damaged part, and nothing repairs it. A damaged
  block can't even be painted or imported over. A slice, or an export to standard output or a pipe,
  may have printed its earlier rows by then.
- Every command checks the labels against the index's checksum, so even `add` and `merge` report a
  damaged index, or labels from an older backup.
- Labels from before a merge, an `add` or a renumber can't be told from the current ones if no block
  has changed since, so the store then reads as it was at that time. The same goes for an old
  journal that comes back before any block has changed again, or along with its own labels.
- A journal that's beside labels from neither just before nor just after its edit is reported, and
  no file is changed. If the labels are lost or damaged, the journal is trusted, and replaces them.
- While the file of blocks is lost or too short, no paint, cut, fold, import or renumber is made,
  and no journal is applied. The blocks that are still there can be read.
- An export is also refused below the store's folder, and through a link that leads there.
- An import checks the header, then that the grid fits, then the data, and then matches the names.
  The first problem decides the exit code. A pipe exits with 3, without waiting its turn. A file
  that changes while it's read exits with 3 too, though one that's still growing may exit with 2.
- A header's field names, types, encodings and endians may be in any case. `datafile`, `lineskip`
  and `byteskip` count as the fields with a space. `endian` is ignored where it isn't needed.
- A segment's name is all that follows `:=`, spaces included, and names have to match exactly.
- Every Segment name and value is checked, even if the value doesn't occur, and neither line may be
  repeated. A segment that lacks one of the two, or whose value is 0, names nothing. A file that
  gives two names to one value is malformed, even if that value is 0.
