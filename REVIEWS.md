# Reviews

## 2027-01-08, at cbebe7c

### What I tried
These found nothing wrong:
- 391 random runs of 60 steps, with every kind of edit, against a model of my own. The grids had up
  to 40 cubes a side, with odd and repeated names, unfolded aliases and extreme planes.
- 208 kills and full disks, at each write, sync, rename and removal of a renumber, a cut and a fold.
  A small store's files were also cut short, or had a bit flipped, at each byte.
- The largest grid, a million labels, a million blocks, 300,000 strokes, and 2000 x 1500 x 400 cubes
  both ways. The slowest was that import, at 33 s.

The bugs came from links, stores replaced while in use, pipes into the program itself, and odd,
doubled or shortened NRRD files.

### Bugs, worst first
**1. If STORE comes to name another store during an edit, that other store is destroyed.**

```sh
fossil a create 1024 1024 1024; fossil a add skull
fossil b create 8 8 8; fossil b add wing; fossil b paint 1 ball 4 4 4 2
ln -s a current
fossil current paint 1 ball 500 500 500 480 &
until [ -e a/blocks ]; do :; done; ln -sfn b current; wait
fossil b volumes; fossil b slice z 4 --rows 2-6 --columns 0-7
```

- Right: b still has its wing. The paint began in a, so it should end there or fail. By rules 4 and
  6 of NOTES.md, an edit that succeeded is never lost, and damage is never shown as the fossil.
- Seen, 5 times of 5: the paint exits with 0 and no warning, and b's labels and index are gone for
  good. `volumes` lists a's `skull` with 463238613 cubes and no wing, and the slice is all rock. Both
  exit with 0. `check` says that block 397 is damaged.
- It needs no link. I painted a as above, copied it to `backup`, and started `fossil a renumber 1 10`.
  30 ms after `a/journal` appeared, I ran `mv a a.old; mv backup a`. The renumber exited with 0 and
  the restored backup was damaged, 5 times of 5.
- The switch has to come late in the edit, in about its last 70 ms here. Earlier ones did no damage.

**2. Piping an export into an import of the same store can hang.**

```sh
fossil s create 100 100 100
fossil s export - --encoding raw | fossil s import /dev/stdin
```

- Right: the import exits with 3, as NOTES.md says of a pipe.
- Seen: it hung in 11 runs of 20, and exited with 3 in the rest. To make it hang, put `sleep 0.1`
  before the import. After 10 s it says that it's waiting for the lock, and I ended it at 39 s.
  Meanwhile, `fossil s add x` hung too.

**3. A file with two named segments of value 0 is refused.** In a store made by `create 2 1 1`:

```text
NRRD0004
type: uint8
dimension: 3
sizes: 2 1 1
encoding: text
Segment0_LabelValue:=0
Segment0_Name:=air
Segment1_LabelValue:=0
Segment1_Name:=matrix

0 1
```

- Right: it's imported, as it is with just one of them. NOTES.md says that a segment whose value is
  0 names nothing. This is minor, and the NRRD ticket's "a value with two names" could be read
  the other way, in which case NOTES.md should say so.
- Seen: `value 0 has two names`, and exit code 2.

### For the owner to decide
I saw each of these. None breaks a written rule, but each could hurt a user.
- **Two bones with one name become one if they're imported in pieces.** Paint labels 1 and 2, both
  named `rib`, export a box around each, and import both into a new store. Both become label 1,
  though each file's header lists the two ribs. Should that be refused?
- **A loop that edits as it reads `blocks` hangs once the list outgrows the pipe.** With label 1 in
  every cube, `fossil s blocks 1 | while read id x y z rest; do fossil s paint 2 box $x $y $z; done`
  takes 4 s at 256 cubes a side. At 512 it had painted nothing after a minute.
- **A backup made of hard links isn't safe.** After `cp -al s b` and `fossil b renumber 1 10`, s is
  damaged. README.md's advice on backups doesn't warn of it.
- **An export can overwrite another store's file,** as in `fossil s/inner export s/labels`.
- **A text NRRD file that's cut inside its last number is accepted.** `300` cut to `30` gives a new
  label, `value 30`. Requiring a final newline would catch that, but refuse some good files.

These gaps are already in NOTES.md. The owner has settled the last three.
- An old journal that comes back before any block has changed silently undoes later merges and adds.
  If the labels are lost, it undoes later paints too, and `check` says ok.
- Labels from before a merge silently undo it, and `check` says ok.
- One damaged block stops every whole export, and can't be painted over.
- A mistyped range isn't refused. A box of 20,000 cubes a side took 5.7 GB in 4 s, when I ended it.

## 2027-01-08, again, at 7313cee
The code is the same as in the review above, so its three bugs stand. I looked where it didn't.

### What I tried
These found nothing wrong:
- 2,281 kills and I/O errors, one at a time, at the file operations of `create`, `add`, `merge`,
  `strokes`, `import`, `export` and the commands that read. Some began with a journal half applied.
- 12 callers at once, with 1,920 commands on one store, and 8 that created the same store. A link
  that's repointed while an edit waits for the lock, and a pipe that stalls for 70 s at either end.
- 7 billion cubes in a file of blocks of 4.5 GB, imported, exported, imported again and renumbered.
  8 million blocks of one cube, thin boxes along each axis, and the files' growth over 1,500 paints.
- 150 random NRRD files, with mixed types and encodings, gzip in many members, and places that don't
  line up with the blocks. Files that were rewritten, cut, replaced or removed during an import.
- Odd arguments, names and paths, closed standard streams, Ctrl-C and what it leaves behind, and
  exports aimed into the store through chains of links and /dev/fd.

I ran as root, so I didn't try write-protected stores, or ones that several users share.

### Bugs, worst first
None of these loses data or gives a wrong answer.

**4. An edit never gets its turn while reads overlap, even reads that began after it.**

```sh
fossil s create 2000 1500 400; fossil s add skull; fossil s paint 1 ball 1000 750 200 700
for i in 1 2; do (sleep $i; for n in $(seq 30); do fossil s export $i.nrrd; done) & done
sleep 3; time fossil s add jaw
```

- Right: the `add` waits for the two exports that are under way, which take 2 or 3 s. NOTES.md says
  that commands on one store wait their turn.
- Seen, 3 times of 3: it waited 74 to 92 s, until all 60 exports had finished.
- Short reads do it too. Beside three loops of `fossil s slice z 200`, at 0.04 s a slice, I ended
  the `add` after 60 s, when about 5,700 slices had gone ahead of it. Two such loops let it in.

**5. Restoring a backup as README.md says leaves a damaged store, if the backup has no cubes yet.**

```sh
fossil s create 4 4 4; fossil s add skull; cp -a s backup
fossil s paint 1 box 0 0 0
cp -a backup/. s/; fossil s volumes
```

- Right: 64 cubes of rock and an empty skull. README.md allows copying a backup over a store, and
  says only to remove a `journal` that the backup didn't have. There's none here.
- Seen: `the index is damaged` and exit code 3, from `volumes`, `slice`, `check`, `export`, `add`,
  `paint` and `fold`. Removing `s/index` and `s/blocks` mends it, but nothing says so. This is minor.

**6. A file that grows while it's imported is called malformed.** Write the first half of a raw or
gzip file of 512 x 512 x 512 bytes, and import it while appending 16 bytes every 2 ms, as a slow
download would.

- Right: exit code 3. NOTES.md says so of a file that changes while it's read, and it's what I got
  for a file that was rewritten or cut short.
- Seen, 6 times of 6: exit code 2, with `the data has too few values for its sizes` or `the gzip
  data is broken`. So a script would give up on a good file. This is minor.

### For the owner to decide
I saw each of these. The first two follow the NRRD ticket's rules, but could hurt a user.
- **An import can give one bone's cubes to another with the same name.** This needs no second piece,
  unlike the case above. Add `skull`, `rib` and `rib` to a store of 4 x 1 x 1, and paint `2 3 3 3`.
  Export it whole, and export the box `0,0,0`. Importing the whole into a new store gives `1 2 2 2`.
  Importing the box as well gives `2 2 2 2` with exit code 0, and the first rib is empty. Importing
  the whole a second time is refused instead.
- **The lab's numbers don't help with a file that has no Segment lines.** After `renumber 1 10` of a
  skull, such a file's value 10 becomes a new label 1, named `value 10`, and takes the skull's cubes
  wherever the file has them. Should a value without a name go to the label with its number?
- **A store's files can't be links that lead out of its folder,** as when `blocks` is moved to a
  larger disk. Commands that need the file exit with 3, and with advice to change package.stet,
  which a user doesn't have. Neither README.md nor NOTES.md mentions it.
