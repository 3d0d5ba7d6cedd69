import bytes
import system { FakeDisk }
import tasks
import ./block { Block }
import ./catalog { Catalog }
import ./labels { Label, rock }

with Fs, Disk, FileInfo, FileControl = FakeDisk.new()

type Refused {}

// Makes a store that has two blocks of four cubes, and the labels 1 and 2.
fn create_sample() {
  create("scan", Grid { x: 8, y: 1, z: 1, block_side: 4 })
  _ = change_labels("scan", (edit labels) => labels.add(["skull", "jaw"]))
}

fn write_cubes(edit transaction: Transaction, cubes: [Label]) {
  for id in 0..2 {
    transaction.rewrite(id, (_, _) => Block.pack(cubes[4 * id..4 * id + 4]))
  }
}

fn set_cubes(cubes: [Label]) {
  edit_blocks("scan", (edit transaction) => write_cubes(edit transaction, cubes))
}

// Returns the cubes, after checking that the volumes count them.
fn cubes_now() -> List<Label> {
  var cubes = List<Label>()
  read(
    "scan",
    snapshot => for id in 0..2 {
      cubes.append(snapshot.block(id).unpack(snapshot.catalog.labels))
    },
  )

  labels = read_labels("scan")
  for label in 0..3 {
    expect labels.volume(label) == cubes.count(cube => cube == label)
  }

  cubes
}

const first: List<Label> = [1, 1, 1, 1, 0, 2, 2, 0]
const second: List<Label> = [0, 1, 2, 1, 2, 2, 2, 2]

test "blocks read back, and take no room once they're rock again" {
  create_sample()
  set_cubes(first)
  expect cubes_now() == first
  expect io.list_names("scan") == ["blocks", "index", "labels"]

  set_cubes([rock; 8])
  expect cubes_now() == [rock; 8] and io.read("scan/blocks").is_empty()
}

test "an edit that fails halfway leaves nothing behind" {
  create_sample()
  set_cubes(first)
  expect edit_blocks("scan", (edit transaction) => {
    write_cubes(edit transaction, second)
    fail Refused {}
  }) fails Refused {}

  expect cubes_now() == first
  expect io.list_names("scan") == ["blocks", "index", "labels"]
}

test "after a power cut, an edit is all there or not at all" {
  create_sample()
  set_cubes(first)
  Disk.power_loss_after = each(0..30)
  var is_acknowledged = true
  set_cubes(second) catch _ { is_acknowledged = false }
  Disk.restart(each(0..10))

  found = cubes_now()
  expect found == second or (found == first and not is_acknowledged)

  // The next edit applies any journal that was left.
  change_labels("scan", _ => {})
  expect cubes_now() == found and not io.exists("scan/journal")
}

// After a failed sync, a part of a file that was new stays lost even if it's written again. Only
// full-sized blocks grow the file by enough to show that.
test "a journal that's applied again after a disk error survives a power cut" {
  create("scan", Grid { x: 32, y: 32, z: 32, block_side: 32 })
  _ = change_labels("scan", (edit labels) => labels.add(["skull", "jaw"]))
  striped = Block.pack(List.filled_by(32 * 32 * 32, i => u32(i % 3)))

  Fs.failing_changes = [each(0..25)]
  edit_blocks("scan", (edit transaction) => transaction.rewrite(0, (_, _) => striped)) catch _ {}
  Fs.failing_changes = []
  change_labels("scan", _ => {})
  is_saved = read_labels("scan").volume(1) > 0

  Disk.restart(0)
  read("scan", snapshot => {
    expect snapshot.block(0) == if is_saved { striped } else { Block.uniform(rock, 32 * 32 * 32) }
  })
}

// Commits `second`, and then fails to apply it.
fn leave_in_journal() {
  create_sample()
  set_cubes(first)
  edit_blocks("scan", (edit transaction) => {
    write_cubes(edit transaction, second)
    Fs.denied = ["scan/index"]
  })

  Fs.denied = []
  expect io.exists("scan/journal")
}

test "an edit that's still in the journal can be read on a full disk" {
  leave_in_journal()
  Fs.free_bytes = 0
  expect cubes_now() == second
}

test "a damaged journal is reported, and kept" {
  leave_in_journal()
  var contents = io.read("scan/journal")
  contents[each(0..contents.size)] ^= 0x10
  io.save("scan/journal", contents)
  expect cubes_now() fails Damaged
  expect change_labels("scan", _ => {}) fails Damaged
  expect io.read("scan/journal") == contents
}

test "an index whose blocks share bytes isn't edited, even with a good checksum" {
  create_sample()
  set_cubes([1, 1, 0, 0, 1, 1, 0, 0])
  snapshot = Snapshot.load(Folder.open_to_read("scan"))
  good = snapshot.catalog
  var forged = copy good.index
  forged.add(1, [], good.index.locations[0])
  catalog = Catalog.of(good.grid, good.labels, forged) else panic("no number was freed")
  io.save("scan/index", bytes.encode(forged))
  io.save("scan/labels", Head.of(catalog, bytes.encode(forged)).encode())

  expect set_cubes(second) fails Damaged.index
  expect cubes_now() == [1, 1, 0, 0, 1, 1, 0, 0]
}

fn pause(time: Duration) { expect tasks.sleep(time) == :woke }

// Holds the store as an export does. Returns how long it had to wait, and whether it saw label 3.
fn read_for(length: Duration) -> (Duration, Bool) {
  asked = Clock.monotonic()
  reading = start_reading("scan")
  waited = Clock.monotonic() - asked
  pause(length)
  (waited, reading.snapshot.catalog.labels.is_live(3))
}

// Adds label 3, and returns how long that took.
fn add_after(delay: Duration) -> Duration {
  pause(delay)
  asked = Clock.monotonic()
  _ = change_labels("scan", (edit labels) => labels.add(["claw"]))
  Clock.monotonic() - asked
}

fn read_in_loop(delay: Duration) {
  pause(delay)
  for _ in 0..15 { _ = read_for(5s) }
}

test "beside two loops of reads, an edit only waits for those under way" {
  create_sample()
  (_, _, took) = tasks.all(() => read_in_loop(0s), () => read_in_loop(2s), () => add_after(3s))
  expect 4s <= took < 5s
}

// The first read may stall. The others all take as long as each other, and each starts when the one
// before is half done, so they'd always overlap if each waited for the same time.
test "reads that keep arriving and finishing let an edit go" {
  set_time_limit(120s)
  create_sample()
  (stalled, length) = (each(2s, 29s, 35s, 100s), each(2s, 5s, 29s, 31s, 45s, 100s))
  bound = stalled + length * 4 + 1s
  arrivals = List.filled_by(2 * bound.seconds() / length.seconds() + 2, i => 1.5s + length * i / 2)
  (_, took, reads) = tasks.all(
    () => read_for(stalled),
    () => add_after(1s),
    () => tasks.map(arrivals, delay => {
      pause(delay)
      read_for(length)
    }),
  )

  expect stalled <= 1s + took < if stalled <= 30s { stalled + 1s } else { bound }
  for (waited, saw_edit) in reads { expect saw_edit or waited >= 30s }
}

test "a read waits 30 s for an edit behind a stalled pipe, or behind one that passed it" {
  create_sample()
  (_, _, _, (waited, saw_edit)) = tasks.all(
    () => read_for(1m),
    () => add_after(1s),
    () => {
      pause(2s)
      read_for(3m)
    },
    () => {
      pause(each(3s, 45s, 2m))
      read_for(0s)
    },
  )

  expect 30s <= waited < 30.1s and not saw_edit
}

test "a read waits for as long as it takes, once the edit has begun" {
  create_sample()
  (_, _, labels) = tasks.all(
    () => read_for(5s),
    () => {
      pause(1s)
      edit_blocks("scan", (edit transaction) => {
        pause(2m)
        write_cubes(edit transaction, first)
      })
    },
    () => {
      pause(2s)
      read_labels("scan")
    },
  )

  expect labels.volume(1) == 4
}

test "reads run side by side, and change no file" {
  create_sample()
  before = Fs.changes_tried
  expect tasks.map([5s, 5s, 5s], length => read_for(length).0).all(waited => waited < 10ms)
  expect Fs.changes_tried == before
}
