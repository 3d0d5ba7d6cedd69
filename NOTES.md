# Notes

## Open questions about the spec
- The spec doesn't say what becomes of the two sides of a cut. Here one side keeps the label, and
  the other gets a new one. Cubes that lie exactly on the plane keep the old label.
- It doesn't say when "later" is. Here an alias is folded by the `fold` command, and in any block
  that another edit rewrites. Nothing runs in the background.
- It names three kinds of mark: rock, feather trace and bone. Here only rock is special. It's label
  0, and every cube starts as rock. Feather traces and bones are labels that the user names.
- It doesn't say what a partly restored backup should do. A file of labels from before a merge or an
  `add` can't be told from the current one if no block has changed since, so the store then reads as
  it was at that time. Noticing that would make each merge write a second file. The same goes for
  an old journal that comes back before any block has changed again, or along with its own labels.
- It doesn't say how instant a merge has to be. Here it reads no block, but takes the index's
  checksum, which adds about 10 ms for each million stored blocks. Avoiding that would need a new
  format for the index.
- It doesn't limit the size of one edit. Here none is refused, so one that spans more blocks than
  memory can list is ended by the system, and leaves the store as it was. A limit would refuse a
  mistyped range at once, but also a large edit on a large machine.
- It doesn't say whether a damaged store can be salvaged. Here a damaged block can't even be painted
  over, since its old cubes have to be taken from the volumes. A command could drop it and recount.

## Rules that must always hold
1. Each label's volume is its exact number of cubes, after any edit or kill.
2. A cut changes only the label that I chose, and all of that label, even when the labels that were
   merged into it haven't been folded yet.
3. A label's number isn't given out again while any block's palette mentions it.
4. An edit happens completely or not at all, and one that has succeeded is never lost.
5. Folding never changes what a slice or a volume shows.
6. A damaged file is reported, and is never shown to me as if it were my fossil.

## Other rules that a user would notice
- A side of the grid is at most 1,000,000 cubes, so that every volume fits in 64 bits.
- A store is only created in a folder that's empty or missing.
- A new label gets the lowest free number. An alias's number is freed by the first paint, cut or fold
  that ends with no palette mentioning it.
- A command that names a merged label is refused, since its number may soon mean something else.
- Rock can be painted and cut, but not merged into another label.
- A label with no cubes stays until it's merged. Two labels may have the same name. A name can't be
  blank or have control characters.
- A cut that would leave either side empty is refused.
- A box has to lie inside the grid. A ball's center has to, and the rest of it is clipped.
- Commands on one store wait their turn, and an edit waits for a slice that's still being printed.
- An edit that reached the journal has succeeded. If the disk then fails, it warns and exits with 0,
  reads see the edit, and the next edit finishes applying it.
- An edit that was killed, or that exited with 3, may have happened, but only as a whole.
- A command whose output can't be written exits with 3, or quietly with 141 if a pipe was closed. An
  edit has been made by then.
- Room that blocks give up is reused by later edits. The file of blocks only shrinks from its end.
- Damage is reported by the commands that read the damaged part, and nothing repairs it. A slice may
  have printed its earlier rows by then.
- Every command checks the labels against the index's checksum, so even `add` and `merge` report a
  damaged index, or labels from an older backup.
- A journal that's beside labels from neither just before nor just after its edit is reported, and
  no file is changed. If the labels are lost or damaged, the journal is trusted, and replaces them.
- While the file of blocks is lost or too short, no paint, cut or fold is made, and no journal is
  applied. The blocks that are still there can be read.
