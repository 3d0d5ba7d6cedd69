# Reviews

## 2027-01-08, at cbebe7c

### What I tried
These found nothing wrong:
- 391 random runs of 60 steps, with every kind of edit, against a model of my own. The grids had up
  to 40 cubes a side, with odd and repeated names, unfolded aliases and extreme planes.
- 208 kills and full disks, at each write, sync, rename and removal of a renumber, a cut and a fold.
  A small store's files were also cut short, or had a bit flipped, at each byte.
- The largest grid, a million labels, a million blocks, 300,000 strokes, and 2000 x 1500 x 400 cubes
  both ways. The slowest was that import, at 33 s.

The bugs came from links, stores replaced while in use, pipes into the program itself, and odd,
doubled or shortened NRRD files.

### Bugs, worst first
**1. If STORE comes to name another store during an edit, that other store is destroyed.**

```sh
fossil a create 1024 1024 1024; fossil a add skull
fossil b create 8 8 8; fossil b add wing; fossil b paint 1 ball 4 4 4 2
ln -s a current
fossil current paint 1 ball 500 500 500 480 &
until [ -e a/blocks ]; do :; done; ln -sfn b current; wait
fossil b volumes; fossil b slice z 4 --rows 2-6 --columns 0-7
```

- Right: b still has its wing. The paint began in a, so it should end there or fail. By rules 4 and
  6 of NOTES.md, an edit that succeeded is never lost, and damage is never shown as the fossil.
- Seen, 5 times of 5: the paint exits with 0 and no warning, and b's labels and index are gone for
  good. `volumes` lists a's `skull` with 463238613 cubes and no wing, and the slice is all rock. Both
  exit with 0. `check` says that block 397 is damaged.
- It needs no link. I painted a as above, copied it to `backup`, and started `fossil a renumber 1 10`.
  30 ms after `a/journal` appeared, I ran `mv a a.old; mv backup a`. The renumber exited with 0 and
  the restored backup was damaged, 5 times of 5.
- The switch has to come late in the edit, in about its last 70 ms here. Earlier ones did no damage.

**2. Piping an export into an import of the same store can hang.**

```sh
fossil s create 100 100 100
fossil s export - --encoding raw | fossil s import /dev/stdin
```

- Right: the import exits with 3, as NOTES.md says of a pipe.
- Seen: it hung in 11 runs of 20, and exited with 3 in the rest. To make it hang, put `sleep 0.1`
  before the import. After 10 s it says that it's waiting for the lock, and I ended it at 39 s.
  Meanwhile, `fossil s add x` hung too.

**3. A file with two named segments of value 0 is refused.** In a store made by `create 2 1 1`:

```text
NRRD0004
type: uint8
dimension: 3
sizes: 2 1 1
encoding: text
Segment0_LabelValue:=0
Segment0_Name:=air
Segment1_LabelValue:=0
Segment1_Name:=matrix

0 1
```

- Right: it's imported, as it is with just one of them. NOTES.md says that a segment whose value is
  0 names nothing. This is minor, and the NRRD ticket's "a value with two names" could be read
  the other way, in which case NOTES.md should say so.
- Seen: `value 0 has two names`, and exit code 2.

### For the owner to decide
I saw each of these. None breaks a written rule, but each could hurt a user.
- **Two bones with one name become one if they're imported in pieces.** Paint labels 1 and 2, both
  named `rib`, export a box around each, and import both into a new store. Both become label 1,
  though each file's header lists the two ribs. Should that be refused?
- **A loop that edits as it reads `blocks` hangs once the list outgrows the pipe.** With label 1 in
  every cube, `fossil s blocks 1 | while read id x y z rest; do fossil s paint 2 box $x $y $z; done`
  takes 4 s at 256 cubes a side. At 512 it had painted nothing after a minute.
- **A backup made of hard links isn't safe.** After `cp -al s b` and `fossil b renumber 1 10`, s is
  damaged. README.md's advice on backups doesn't warn of it.
- **An export can overwrite another store's file,** as in `fossil s/inner export s/labels`.
- **A text NRRD file that's cut inside its last number is accepted.** `300` cut to `30` gives a new
  label, `value 30`. Requiring a final newline would catch that, but refuse some good files.

These gaps are already in NOTES.md. The owner has settled the last three.
- An old journal that comes back before any block has changed silently undoes later merges and adds.
  If the labels are lost, it undoes later paints too, and `check` says ok.
- Labels from before a merge silently undo it, and `check` says ok.
- One damaged block stops every whole export, and can't be painted over.
- A mistyped range isn't refused. A box of 20,000 cubes a side took 5.7 GB in 4 s, when I ended it.
