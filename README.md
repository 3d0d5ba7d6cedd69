# Labeled Fossil Volume

`fossil` keeps a label for every cube of a three-dimensional scan. Each block of cubes is packed
with its own palette. A merge only records an alias, which is folded into the blocks later. A cut,
a paint or a fold rewrites blocks under a journal, so a kill or a power cut leaves all of it or none.

Build it with `stet build -o out/fossil`, and put out/ on your PATH.

## An example

```sh
fossil scan create 32 12 5 --block 8
fossil scan add skull spine leg feathers    # prints their numbers: 1 2 3 4
fossil scan paint 1 ball 26 2 2 2
fossil scan strokes <<END
1 box 28-31 2-3 2
4 box 14-22 0-3 2
4 box 0-5 2-6 2
2 box 1-24 4 2
2 ball 17 5 2 2
3 box 16 8-10 1-3
3 box 16-19 11 1-3
END
fossil scan merge 3 2
fossil scan cut 2 tail --through 12,0,0 --toward -1,0,0    # prints its number: 5
fossil scan slice z 2
fossil scan volumes
```

The last two commands print:

```text
. . . . . . . . . . . . . . 4 4 4 4 4 4 4 4 4 . . . 1 . . . . .
. . . . . . . . . . . . . . 4 4 4 4 4 4 4 4 4 . . 1 1 1 . . . .
4 4 4 4 4 4 . . . . . . . . 4 4 4 4 4 4 4 4 4 . 1 1 1 1 1 1 1 1
4 4 4 4 4 4 . . . . . . . . 4 4 4 2 4 4 4 4 4 . . 1 1 1 1 1 1 1
4 5 5 5 5 5 5 5 5 5 5 5 2 2 2 2 2 2 2 2 2 2 2 2 2 . 1 . . . . .
4 4 4 4 4 4 . . . . . . . . . 2 2 2 2 2 . . . . . . . . . . . .
4 4 4 4 4 4 . . . . . . . . . . 2 2 2 . . . . . . . . . . . . .
. . . . . . . . . . . . . . . . . 2 . . . . . . . . . . . . . .
. . . . . . . . . . . . . . . . 2 . . . . . . . . . . . . . . .
. . . . . . . . . . . . . . . . 2 . . . . . . . . . . . . . . .
. . . . . . . . . . . . . . . . 2 . . . . . . . . . . . . . . .
. . . . . . . . . . . . . . . . 2 2 2 2 . . . . . . . . . . . .
0	1745	rock
1	40	skull
2	64	spine
3	-	merged into 2
4	60	feathers
5	11	tail
```

## Commands
Each one follows `fossil STORE`, where STORE is a folder. Coordinates start at 0, and a range such
as `3-9` includes both ends. Label 0 is rock, which a slice shows as a dot.

| Command | What it does |
|-|-|
| `create X Y Z [--block SIDE]` | Makes a store that's all rock. Blocks are 32 cubes on a side, unless you choose fewer. |
| `add NAME...` | Adds labels, and prints their numbers. |
| `paint LABEL box X Y Z` | Labels a box. Each side is a coordinate or a range. |
| `paint LABEL ball X Y Z RADIUS` | Labels the cubes within a radius of a center. |
| `strokes` | Paints each line of standard input in order, all as one edit. |
| `merge SOURCE TARGET` | Gives the source's cubes to the target. Merging into 0 erases a label. |
| `cut LABEL NAME --through X,Y,Z --toward X,Y,Z` | Gives a new label to the part of LABEL that a plane faces. The plane goes through a point, at right angles to a direction. |
| `fold [--limit BLOCKS]` | Rewrites the blocks that still mention a merged label, which frees its number. |
| `slice AXIS AT [--columns RANGE] [--rows RANGE]` | Prints one layer. Across z it has x by y, across y it has x by z, and across x it has y by z. |
| `volumes` | Prints each label's number, volume and name, and each alias that isn't folded yet. |
| `blocks [LABEL]` | Prints each stored block's number, place, entry width and palette, as `number:cubes`. |
| `check` | Counts every cube, and compares with the volumes and the index. |

It exits with 1 if it refuses a command, 2 if the command or a stroke is malformed, and 3 if a file
is damaged or can't be read or written.

## How it's stored
A store has the files `labels`, `index` and `blocks`, and a `journal` while an edit is being
applied. src/files.stet and src/journal.stet describe them. A block that's all rock isn't stored.

On a grid of 2048 cubes a side, with 1,000 labels and 200,000 stored blocks, a merge took under
10 ms, a small paint or a slice about 0.2 s, and a cut or a fold of 140,000 blocks about 10 s, in
under 200 MB of memory. Memory grows with the number of blocks that are stored or that an edit
spans, and a cut of rock spans the whole grid.

## What's proved
- **Merges.** A merge gives the source's cubes and volume to the target, and changes no other
  label's. An alias always leads straight to a live label.
- **Volumes.** Packing a block counts each label's cubes exactly. Replacing a block changes each
  volume by just the difference between the two palettes' counts, with aliases included. That the
  volumes therefore stay exact across whole commands is only tested.
- **Cuts.** For any label but rock, a cut finds every block that the index lists for it or for its
  aliases. Unpacking a block resolves its aliases. In an unpacked block, the cut moves exactly the
  chosen label's cubes that the plane faces, and no others. The formula for a plane's side, the code
  that joins these steps, and its shortcut for a block that moves whole are only tested.
- **Label numbers.** A new label gets a number that's free, and no number that the index mentions is
  free. Storing a block puts all of its palette in the index, and leaves other blocks' entries alone.
- **The journal** isn't removed until the blocks have been synced and two files have been saved. That
  those are the right files, with the right contents, is only tested.

## What's only tested or checked
- Packing entries into bits is tested against a plain version, at every width.
- Generated runs of commands are compared with a plain list of cubes, for their slices, volumes,
  refusals and new numbers. That's also the test of painting and folding.
- Each kind of edit is tested with kills, power cuts and a failing disk at its file operations, and
  beside a second command. test/kill.py kills the built program too.
- Checksums are checked on every read. Tests flip bits, truncate files and mix in older ones.
