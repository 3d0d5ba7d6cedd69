# Labeled Fossil Volume

`fossil` keeps a label for every cube of a three-dimensional scan. Each block of cubes is packed
with its own palette. A merge only records an alias, which is folded into the blocks later. A cut,
a paint, a fold, an import or a renumber rewrites blocks under a journal, so a kill or a power cut
leaves all of it or none.

Build it with `stet build -o out/fossil`, and put out/ on your PATH.

## An example

```sh
fossil scan create 32 12 5 --block 8
fossil scan add skull spine leg feathers    # prints their numbers: 1 2 3 4
fossil scan paint 1 ball 26 2 2 2
fossil scan strokes <<END
1 box 28-31 2-3 2
4 box 14-22 0-3 2
4 box 0-5 2-6 2
2 box 1-24 4 2
2 ball 17 5 2 2
3 box 16 8-10 1-3
3 box 16-19 11 1-3
END
fossil scan merge 3 2
fossil scan cut 2 tail --through 12,0,0 --toward -1,0,0    # prints its number: 5
fossil scan slice z 2
fossil scan volumes
```

The last two commands print:

```text
. . . . . . . . . . . . . . 4 4 4 4 4 4 4 4 4 . . . 1 . . . . .
. . . . . . . . . . . . . . 4 4 4 4 4 4 4 4 4 . . 1 1 1 . . . .
4 4 4 4 4 4 . . . . . . . . 4 4 4 4 4 4 4 4 4 . 1 1 1 1 1 1 1 1
4 4 4 4 4 4 . . . . . . . . 4 4 4 2 4 4 4 4 4 . . 1 1 1 1 1 1 1
4 5 5 5 5 5 5 5 5 5 5 5 2 2 2 2 2 2 2 2 2 2 2 2 2 . 1 . . . . .
4 4 4 4 4 4 . . . . . . . . . 2 2 2 2 2 . . . . . . . . . . . .
4 4 4 4 4 4 . . . . . . . . . . 2 2 2 . . . . . . . . . . . . .
. . . . . . . . . . . . . . . . . 2 . . . . . . . . . . . . . .
. . . . . . . . . . . . . . . . 2 . . . . . . . . . . . . . . .
. . . . . . . . . . . . . . . . 2 . . . . . . . . . . . . . . .
. . . . . . . . . . . . . . . . 2 . . . . . . . . . . . . . . .
. . . . . . . . . . . . . . . . 2 2 2 2 . . . . . . . . . . . .
0	1745	rock
1	40	skull
2	64	spine
3	-	merged into 2
4	60	feathers
5	11	tail
```

## Commands
Each one follows `fossil STORE`, where STORE is a folder. Coordinates start at 0, and a range such
as `3-9` includes both ends. Label 0 is rock, which a slice shows as a dot.

| Command | What it does |
|-|-|
| `create X Y Z [--block SIDE]` | Makes a store that's all rock. Blocks are 32 cubes on a side, unless you choose fewer. |
| `add NAME...` | Adds labels, and prints their numbers. |
| `paint LABEL box X Y Z` | Labels a box. Each side is a coordinate or a range. |
| `paint LABEL ball X Y Z RADIUS` | Labels the cubes within a radius of a center. |
| `strokes` | Paints each line of standard input in order, all as one edit. |
| `merge SOURCE TARGET` | Gives the source's cubes to the target. Merging into 0 erases a label. |
| `renumber LABEL NUMBER` | Gives a label other than rock any number up to 65535 that no other live label has, even a merged label's. Its old number is free at once. |
| `cut LABEL NAME --through X,Y,Z --toward X,Y,Z` | Gives a new label to the part of LABEL that a plane faces. The plane goes through a point, at right angles to a direction. |
| `fold [--limit BLOCKS]` | Rewrites the blocks that still mention a merged label, which frees its number. |
| `slice AXIS AT [--columns RANGE] [--rows RANGE]` | Prints one layer. Across z it has x by y, across y it has x by z, and across x it has y by z. |
| `volumes` | Prints each label's number, volume and name, and each alias that isn't folded yet. |
| `blocks [LABEL]` | Prints each stored block's number, place, entry width and palette, as `number:cubes`. |
| `check` | Counts every cube, and compares with the volumes and the index. |
| `export FILE [--box X,Y,Z] [--encoding gzip\|raw\|text]` | Writes the grid, or a box such as `0-99,0-49,7`, as an NRRD file. `-` means standard output. |
| `import FILE [--at X,Y,Z] [--overlay]` | Puts an NRRD file's grid in the store, and prints each value, its label and its name. Value 0 paints rock, or with `--overlay` leaves the cube alone. |

It exits with 1 if it refuses a command, 2 if the command, a stroke or an NRRD file is malformed,
and 3 if the store is damaged or a file can't be read or written.

## NRRD files
An export has each cube's live label, and names the labels in `Segment` lines. It's compressed by
gzip unless you choose otherwise. It replaces FILE whole or not at all, and can't go in the store's
folder.

An import reads NRRD0001 to NRRD0005 with three dimensions, integers of 8, 16 or 32 bits, either
endian and those three encodings. The data has to follow the header, in a regular file and not a
pipe. **Spacing and orientation aren't kept,** and neither are colors or any other fields.

A backslash in a name is written and read as it is, and not as one of NRRD's escapes, so another
tool may show such a name differently.

Numbers can change their meaning, so each nonzero value that occurs is matched by its name. That's
the one in its `Segment` lines, or else one like `value 7`. Leaving rock aside:
- If no label had the name, the value gets a new label of its own.
- If just one label has it, and no other value that occurs does, the value goes to that label.
- Otherwise it goes to the label with both its name and its number, or the import is refused.

Both commands hold one layer of blocks at a time, packed. A grid of 2000 x 1500 x 400 with 300
labels took about 10 s and 75 MB to import, or 40 s as text, and 5 s and 30 MB to export. With a
random label in each cube, that was 32 s and 11 s, in about 600 MB, most of it the store's index.

## How it's stored
A store has the files `labels`, `index` and `blocks`, and a `journal` while an edit is being
applied. src/files.stet and src/journal.stet describe them. A block that's all rock isn't stored.

Back up the whole folder while no edit is running, and restore it to an empty one. If you copy a
backup over a store, remove any `journal` that the backup didn't have.

On a grid of 2048 cubes a side, with 1,000 labels and 200,000 stored blocks, a merge took under
10 ms, a small paint or a slice about 0.2 s, and a cut or a fold of 140,000 blocks about 10 s, in
under 200 MB of memory. Memory grows with the number of blocks that are stored or that an edit
spans. A cut of rock spans the box around the side that the plane faces. `strokes` also needs about
64 bytes for each block that each stroke spans.

A renumber rewrites each block that mentions the old number or the new one, as a fold does. That
took about 24 s and 50 MB for 143,000 blocks that each had two labels. The file of labels keeps 3
bytes for each number up to the highest that was ever used, so 65535 adds a few ms to a command.

## What's proved
The proofs are about what a command does with the labels, the index and the blocks that it has
read. They stop at the disk: that a command reads back what the last one saved, even after a kill,
is only tested. They also don't say that a valid paint, cut, fold, import or renumber is accepted.
That's tested too.

- **Volumes.** A new store's volumes are exact. If they're exact for the whole scan, they still are
  after a label is added, two are merged, a block is replaced or aliases are freed. Exact means that
  they equal a count of every cube's entry, aliases included. Whatever was read, the volumes that
  are saved add up to the grid's cubes.
- **Blocks.** Each cube reads back with the label that it was packed with, at every width. Every
  block that an edit stores has a palette that counts its entries exactly. Each cube of the grid is
  in just one block, at a position of its own. A block that's read is rock if the index doesn't have
  it, and otherwise comes from a read that's given the index's checksum for it.
- **The index.** If it lists each stored block under just the numbers in its palette, it still does
  after a block is replaced. No edit commits an index in which two blocks share a byte.
- **Merges.** A merge gives the source's cubes and volume to the target, and changes no other
  label's. An alias always leads straight to a live label.
- **Cuts.** In each block that a cut reads, just the chosen label's cubes that the plane faces get
  the new label, including those that are stored under an alias. It skips no block that the index
  lists for the label or its aliases and that the plane faces any of. For rock, that's every block
  that the plane faces any of. Refusing a cut that leaves one side empty is only tested.
- **Painting.** In each block that's read, a cube gets the label of the last stroke that has it,
  or else keeps its own. No block is skipped in which a cube would change. The test of whether a box
  or a ball has a cube is shared with the claim, and is only tested.
- **Folding** leaves every cube of a block with the label that it had, and so every volume too. A
  fold that says that none is left has read each block that the index lists for an alias, and left
  no alias in it.
- **Renumbering.** It only succeeds for a live label other than rock, and a number that no other
  live label has. The label then has that number, and its aliases follow it. Every other label keeps
  its number, and all keep their names. They keep their volumes too, if the palettes that are read
  count their entries exactly. No block is skipped that the index lists for either number. In each,
  every cube keeps its label, even one that was stored under the new number as an alias, and the old
  number is gone from the palette. That the old number is then free is only tested, and so is that
  asking for a label's own number changes nothing.
- **An import's names.** Given the values that occur and their names, each gets a live label with its
  name, which is new just if no label had that name. A label that's there is chosen, or the name is
  refused, by just the rules above. Two values never get one label, and none gets rock. If each
  value is a label under its own name, as in an export, it keeps that label and none is added.
- **An import's cubes.** Once a layer of blocks has been read from the file, no block that it reaches
  is skipped. Each of its cubes gets the label at its position there, unless that's rock in an
  overlay, and the other cubes keep theirs. Reading the file into those layers, finding the values
  and names, and writing an export are only tested, and so the whole round trip is too.
- **Label numbers.** A new label gets the lowest free number. If no palette mentions a free number,
  that's still so after each of the changes under Volumes.
- **Files.** Reading a store changes no file. An edit of blocks changes the store only by way of the
  journal, and counts as done just when the journal has been saved durably. The journal isn't
  removed until each of its blocks has been written where its index says, the file of blocks has
  been synced, and its index and labels have been saved under their own names. No edit starts until a
  waiting journal has been applied. An `add` or a merge saves the labels that it changed. That the
  journal holds the edit's own index and labels, and the right size for the file of blocks, is only
  tested. So is that a command holds its lock to the end.

## What's checked as it runs
- Whatever is read has to match its checksum, and the volumes have to add up to the grid's cubes.
- An index that mentions a free number or a block outside the grid is reported as damaged. So is one
  whose blocks overlap, by `check` and by each edit of blocks. The proof that blocks share no
  bytes starts from there.
- A block that's read has to have as many cubes as its place in the grid.
- A file that's imported has to keep its size and time of change until it has been read twice.
- A block is only replaced by one with as many cubes, whose numbers are all in use.
- Only `check` counts the entries of blocks that it reads. The other commands trust the checksum, so
  a block that was forged along with its checksum can mislead them, or stop them with exit code 101.

## What's only tested
- Reading commands and strokes, and all that's printed, including slices and `check`.
- Generated runs of every edit, on grids of up to 7 cubes a side, are compared with a plain list of
  cubes: their refusals, new numbers, volumes, lists of blocks, exports, and slices across each
  axis, with and without a window. Each run ends by importing its own export.
- NRRD files are tested with every type, encoding and endian, and with damage. An export is tested
  to stay out of the store's folder, and to replace its file whole. test/nrrd.py sends large files
  both ways, against Python's gzip, and slow/nrrd.sh does so with 2000 x 1500 x 400 cubes.
- Each kind of edit is tested with kills, power cuts and a failing disk at its file operations, and
  beside a second command. That includes `strokes`, an import, a cut of rock, and a renumber to a
  free number or an alias's. Some are also tried as a store's first edit, or on top of a journal
  that's still waiting. test/kill.py kills the built program too.
- Tests of damage flip bits, truncate and remove files, and forge checksums. They run each command
  with the labels, the index or a journal from another time.
- A small cut of rock takes little memory on a large grid.
- The files of a store that the first version wrote still read the same, which pins the order of
  cubes and bits.
