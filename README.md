# Labeled Fossil Volume

`fossil` is a command-line program for researchers who mark up three-dimensional scans of fossils,
such as feathered dinosaurs. A scan is a grid of tiny cubes, and `fossil` records what each cube is:
rock, a feather trace or a particular bone. You can paint those parts or import them from another
tool, merge and cut them, look at slices, measure them and export the result. It keeps only the
markings, and not the scan's images. Each edit is saved whole or not at all, even if the program is
killed or the power fails.

## Words that this page uses
- A **store** is the folder that holds the markings of one scan.
- A **label** is a number and a name for one part of the scan, and every cube has just one. Label 0
  is rock, and you name the others. Two labels may have the same name. A label's **volume** is its
  number of cubes.
- A **block** is a box of neighboring cubes, normally 32 on a side, that's saved as one piece. An
  edit rewrites only the blocks that it reaches.
- A block's **palette** is the list of the label numbers in that block. Each cube is saved as an
  **entry**, which is a position in that list, so a block with few labels takes little room.
- An **alias** is the number of a label that has been merged into another. A merge is instant
  because it leaves the old number in the blocks, and only records which label it now stands for. A
  label that hasn't been merged away is **live**.
- To **fold** a block is to rewrite it with live labels in place of its aliases. That changes no
  slice or volume, but an alias's number can only be used again once no palette has it. The `fold`
  command does this, and so does any other edit, in the blocks that it rewrites. Nothing runs in the
  background.
- The **index** lists the blocks that each number is in. The **journal** is a file that holds a
  whole edit before any block is overwritten, so that an interrupted edit can be finished.

## Getting started
The program needs Linux. Build it from the top of this project, and put it on your PATH:

```sh
stet build -o out/fossil
export PATH="$PWD/out:$PATH"
```

Then try this in an empty folder. It makes a store named `scan`, paints a small dinosaur, merges its
leg into its spine and cuts off its tail.

```sh
fossil scan create 32 12 5 --block 8
fossil scan add skull spine leg feathers    # prints their numbers: 1 2 3 4
fossil scan paint 1 ball 26 2 2 2
fossil scan strokes <<END
1 box 28-31 2-3 2
4 box 14-22 0-3 2
4 box 0-5 2-6 2
2 box 1-24 4 2
2 ball 17 5 2 2
3 box 16 8-10 1-3
3 box 16-19 11 1-3
END
fossil scan merge 3 2
fossil scan cut 2 tail --through 12,0,0 --toward -1,0,0    # prints its number: 5
fossil scan slice z 2
fossil scan volumes
```

The last two commands print:

```text
. . . . . . . . . . . . . . 4 4 4 4 4 4 4 4 4 . . . 1 . . . . .
. . . . . . . . . . . . . . 4 4 4 4 4 4 4 4 4 . . 1 1 1 . . . .
4 4 4 4 4 4 . . . . . . . . 4 4 4 4 4 4 4 4 4 . 1 1 1 1 1 1 1 1
4 4 4 4 4 4 . . . . . . . . 4 4 4 2 4 4 4 4 4 . . 1 1 1 1 1 1 1
4 5 5 5 5 5 5 5 5 5 5 5 2 2 2 2 2 2 2 2 2 2 2 2 2 . 1 . . . . .
4 4 4 4 4 4 . . . . . . . . . 2 2 2 2 2 . . . . . . . . . . . .
4 4 4 4 4 4 . . . . . . . . . . 2 2 2 . . . . . . . . . . . . .
. . . . . . . . . . . . . . . . . 2 . . . . . . . . . . . . . .
. . . . . . . . . . . . . . . . 2 . . . . . . . . . . . . . . .
. . . . . . . . . . . . . . . . 2 . . . . . . . . . . . . . . .
. . . . . . . . . . . . . . . . 2 . . . . . . . . . . . . . . .
. . . . . . . . . . . . . . . . 2 2 2 2 . . . . . . . . . . . .
0	1745	rock
1	40	skull
2	64	spine
3	-	merged into 2
4	60	feathers
5	11	tail
```

Other tools exchange such grids as NRRD files. These commands export the dinosaur to one, and import
that into a second store:

```sh
fossil scan export dinosaur.nrrd
fossil copy create 32 12 5
fossil copy import dinosaur.nrrd
```

The import prints each number that it found in the file, the label that it became, and its name:

```text
1	1	skull
2	2	spine
4	3	feathers
5	4	tail
```

## Commands
Each command follows `fossil STORE`, where STORE is the store's folder. Coordinates start at 0, and
a range such as `3-9` includes both ends. A slice shows rock as a dot.

| Command | What it does |
|-|-|
| `create X Y Z [--block SIDE]` | Makes a store that's all rock. Blocks are 32 cubes on a side, unless you choose fewer. |
| `add NAME...` | Adds labels, and prints their numbers. |
| `paint LABEL box X Y Z` | Labels a box. Each side is a coordinate or a range. |
| `paint LABEL ball X Y Z RADIUS` | Labels the cubes within a radius of a center. |
| `strokes` | Paints each line of standard input in order, all as one edit. Each line is a stroke, which has the same arguments as `paint`. |
| `merge SOURCE TARGET` | Gives the source's cubes to the target. Merging into 0 erases a label. |
| `renumber LABEL NUMBER` | Gives a label other than rock any number up to 65535 that no other live label has, even a merged label's. Its aliases follow it, and its old number is free at once. Asking for the number that it already has changes nothing. |
| `cut LABEL NAME --through X,Y,Z --toward X,Y,Z` | Gives a new label to the part of LABEL that a plane faces. The plane goes through a point, at right angles to a direction. |
| `fold [--limit BLOCKS]` | Rewrites the blocks that still mention a merged label, which frees its number. |
| `slice AXIS AT [--columns RANGE] [--rows RANGE]` | Prints one layer. Across z it has x by y, across y it has x by z, and across x it has y by z. |
| `volumes` | Prints each label's number, volume and name, and each alias that isn't folded yet. |
| `blocks [LABEL]` | Prints each stored block's number, place, entry width and palette, as `number:cubes`. |
| `check` | Counts every cube, and compares with the volumes and the index. |
| `export FILE [--box X,Y,Z] [--encoding gzip\|raw\|text]` | Writes the grid, or a box such as `0-99,0-49,7`, as an NRRD file. `-` means standard output. |
| `import FILE [--at X,Y,Z] [--overlay]` | Puts an NRRD file's grid in the store, and prints each value, its label and its name. Value 0 paints rock, or with `--overlay` leaves the cube alone. |

The program exits with 1 if it refuses a command, 2 if the command, a stroke or an NRRD file is
malformed, and 3 if the store is damaged or a file can't be read or written.

## Several commands at once
Reads run side by side, and an edit waits for those under way. A slice or an export is under way
until it has printed everything, so save its output before you edit in a loop over it. A loop over
`blocks` or `volumes` can edit, and gets the list as it was before.

A read that starts while an edit is waiting lets it go first. If the edit hasn't begun after 30 s,
the read goes ahead. If reads have been passing an edit in relays, that wait grows past 30 s, so
that the edit always gets its turn. NOTES.md says by how much. This needs Linux, whose two kinds of
lock on a folder are independent.

## NRRD files
An NRRD file has a header in text, and then a number for each cube, which is called a **value**.

An export has each cube's live label, and names the labels in `Segment` lines. It's compressed by
gzip unless you choose otherwise. It replaces FILE whole or not at all, and can't go in the store's
folder. **It can overwrite another store's file,** as it would any other.

An import reads NRRD0001 to NRRD0005 with three dimensions, integers of 8, 16 or 32 bits, either
endian and those three encodings. The data has to follow the header, in a regular file and not a
pipe. **Spacing and orientation aren't kept,** and neither are colors or any other fields.
**A text file that's cut short inside its last number is accepted,** so a `300` that has become `30`
is imported as the value 30.

A backslash in a name is written and read as it is, and not as one of NRRD's escapes, so another
tool may show such a name differently.

Numbers can change their meaning, so a value is matched by its name. That's the one in its `Segment`
lines, or else one like `value 7`. A file's values are the nonzero ones that occur or that its
`Segment` lines name. Only those that occur are matched and printed. Leaving rock aside:
- If no label had the name, the value gets a new label of its own.
- If just one label and just one of the file's values have the name, it goes to that label.
- Otherwise it keeps its number, provided that every one of the file's values with that name is the
  number of a live label with that name. If not, the import is refused, and changes nothing.

`add` and `renumber` get past that refusal. If the file has the ribs 2 and 3, renumber the store's
ribs to 2 and 3, after adding any that it lacks. **Matching names and numbers are trusted to mean
the same bones,** so give each rib the number that it has in the file.

**A value with no name is matched as `value N`,** where N is the value. It doesn't go to label N
just because `renumber` gave a label that number.

Both commands hold one layer of blocks at a time, packed. A grid of 2000 x 1500 x 400 with 300
labels took about 10 s and 75 MB to import, or 40 s as text, and 5 s and 30 MB to export. With a
random label in each cube, that was 32 s and 11 s, in about 600 MB, most of it the store's index.

## How it's stored
A store has the files `labels`, `index` and `blocks`, and a `journal` while an edit is being
applied. src/files.stet and src/journal.stet describe them. A block that's all rock isn't stored.

Back up the whole folder while no edit is running, and restore it to an empty one. If you copy a
backup over a store, remove any `journal`, `index` or `blocks` that the backup didn't have.

**A backup can't be made of hard links,** as by `cp -al`. Blocks are rewritten in place, so an edit
of either copy would damage the other. **A store's files can't be links out of its folder,** and a
command that needs such a file exits with 3. STORE itself may be a link.

On a grid of 2048 cubes a side, with 1,000 labels and 200,000 stored blocks, a merge took under
10 ms, a small paint or a slice about 0.2 s, and a cut or a fold of 140,000 blocks about 10 s, in
under 200 MB of memory. Memory grows with the number of blocks that are stored or that an edit
spans. A cut of rock spans the box around the side that the plane faces. `strokes` also needs about
64 bytes for each block that each stroke spans.

A renumber rewrites each block that mentions the old number or the new one, as a fold does. That
took about 24 s and 50 MB for 143,000 blocks that each had two labels. The file of labels keeps 3
bytes for each number up to the highest that was ever used, so 65535 adds a few ms to a command.

## What's proved and what's only tested
A rule that's **proved** has been shown by the compiler to hold for every input. One that's **only
tested** has held in the cases that the tests try. Each subject below lists both kinds.

### Every command
The proofs are about what a command does with the labels, the index and the blocks once it has read
them. So every rule below also rests on these steps, which are **only tested:**
- The arguments and strokes that you type reach the proved code as you meant them.
- A command reads back what the last one saved, even after a kill.
- A valid paint, cut, fold, import or renumber is accepted.
- Each of those five ends by freeing unused aliases, and that step changes no label's name and drops
  no empty label.
- What's printed is right, including slices and the verdict of `check`.

### Volumes and label numbers
- **Proved:** A label's volume is its exact number of cubes, including those stored under an alias.
  That's true of a new store. It stays true when a label is added, two are merged, a block is
  replaced or aliases are freed, and none of those leaves a number free while a palette mentions it.
  A new label gets the lowest free number. The saved volumes always add up to the grid's cubes.

### Blocks and the index
- **Proved:** Each cube of the grid has a place of its own in just one block, and unpacks with the
  label that it was packed with. Every block that an edit stores has exact counts in its palette.
  Replacing a block keeps the index right, so that it lists each stored block under just the numbers
  in its palette. A block that the index doesn't list reads as rock. No edit saves an index in which
  two blocks share a byte.
- **Only tested:** A store that the first version wrote still reads the same.

### Painting
- **Proved:** A cube gets the label of the last stroke that covers it, or else keeps its own. No
  block is skipped in which a cube would change.
- **Only tested:** A box or a ball covers the cubes that it should.

### Merging and folding
- **Proved:** A merge gives the source's cubes and volume to the target, and changes no other
  label's. An alias always leads straight to a live label. Folding leaves every cube with the label
  that it had, and so keeps every volume too. When a fold says that 0 are left, no block that the
  index listed for an alias still mentions one.

### Cutting
- **Proved:** Just the chosen label's cubes that the plane faces get the new label, including those
  stored under an alias. If the index is right, no block with such a cube is skipped, even for rock.
- **Only tested:** A cut that would leave one side empty is refused. A small cut of rock takes
  little memory on a large grid.

### Renumbering
- **Proved:** A renumber only succeeds for a live label other than rock, and a number that no other
  live label has. The label gets that number, and its aliases follow it. The other labels keep their
  numbers, and all keep their names and cubes, even cubes stored under an alias that had the new
  number. They keep their volumes too, if the blocks' palettes had true counts. No block that the
  index listed for the old number still mentions it.
- **Only tested:** The old number is then free. Asking for a label's own number changes nothing, and
  is refused for rock or a label that isn't live.

### Importing and exporting
- **Proved:** Each nonzero value in the data is matched to a label with its name, or refused, by
  just the rules under NRRD files. Two values in one file's data never get the same label, and none
  gets rock. Where the file gives one name to several values, none goes to an existing label with
  another number. If each of the file's values already has a label's number and name, as in a fresh
  export, it keeps that label and none is added. Once a layer of the file's cubes has been read,
  each goes to its place in the store, except that an overlay leaves out rock. All other cubes keep
  their labels.
- **Only tested:** The file's values, names and cubes are read correctly, in every type, encoding
  and endian. An export is written correctly, stays out of the store's folder and replaces its file
  whole. So the round trip from an export to an import is only tested too.

### Saving an edit
- **Proved:** Reading a store changes none of its files. An `add` or a merge saves the labels that
  it changed. Any other edit goes through the journal, and is done just when that's safely on disk.
  No edit starts until a waiting journal has been applied. The journal isn't removed until its
  blocks, index and labels are safely in the store's files.
- **Only tested:** The journal holds the edit's own index and labels, and the right size for the
  file of blocks. So it's only tested that an edit as a whole is all or nothing, despite kills,
  power cuts and a failing disk.

### Several commands or stores
- **Proved:** A command opens the store's folder just once, and makes every change through that open
  folder, apart from an export's file. So an edit can't change a store that's put in STORE's place
  by a move or a link.
- **Only tested:** A command also reads only from that folder, finishes there, and holds its lock to
  the end. Two commands at once act as if one ran after the other. Reads give way to a waiting edit,
  and can't keep it waiting for good. Only a slice or an export holds up an edit when nobody reads
  its output.

### Damaged files
- **Only tested:** A file that's corrupted, cut short, lost or from another time is reported, within
  the limits that NOTES.md gives. That rests on these checks, which the program makes as it runs:
  - Whatever is read has to match its checksum, and the volumes have to add up to the grid's cubes.
  - The index can't mention a free number or a block outside the grid. `check` and each edit of
    blocks also refuse one whose blocks overlap, and the proof that they share no byte starts there.
  - A block that's read has to have as many cubes as its place in the grid. It's only replaced by
    one with as many cubes, whose numbers are all in use.
  - A file that's imported has to keep its size and time of change until it has been read twice.
- Only `check` counts the entries of the blocks that it reads. The other commands trust the
  checksum, so **a block that was forged along with its checksum can mislead them,** or stop them
  with exit code 101.

## Working on the program
`stet prove --thorough` checks the proofs, and `stet test --thorough --scripts` runs the tests.
- Each module in src/ has its claims beside its code, and any tests of its own in a .tests file of
  the same name.
- src/commands/ runs whole commands on a simulated machine, with a file for each subject. There each
  kind of edit meets kills, power cuts, a failing disk, damage, a second command and a switch of
  stores. Generated runs of edits, on grids of up to 7 cubes a side, are compared with the plain
  list of cubes in src/model.tests.
- The scripts in test/ run the built program, with real kills, locks, pipes and large files.
- slow/nrrd.sh sends 2000 x 1500 x 400 cubes both ways. You have to run that one by hand.
