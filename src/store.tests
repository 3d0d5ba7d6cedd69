import system { FakeDisk }

with Fs, Disk, FileInfo, FileControl = FakeDisk.new()

type Refused {}

// Makes a store that has two blocks of four cubes, and the labels 1 and 2.
fn create_sample() {
  create("scan", Grid { x: 8, y: 1, z: 1, block_side: 4 })
  _ = change_labels("scan", (edit labels) => labels.add(["skull", "jaw"]))
}

fn write_cubes(edit transaction: Transaction, cubes: [Label]) {
  for id in 0..2 {
    transaction.rewrite(id, (_, _) => Block.pack(cubes[4 * id..4 * id + 4]))
  }
}

fn set_cubes(cubes: [Label]) {
  edit_blocks("scan", (edit transaction) => write_cubes(edit transaction, cubes))
}

// Returns the cubes, after checking that the volumes count them.
fn cubes_now() -> List<Label> {
  var cubes = List<Label>()
  read(
    "scan",
    snapshot => for id in 0..2 {
      cubes.append(snapshot.block(id).unpack(snapshot.catalog.labels))
    },
  )

  labels = read_labels("scan")
  for label in 0..3 {
    expect labels.volume(label) == cubes.count(cube => cube == label)
  }

  cubes
}

const first: List<Label> = [1, 1, 1, 1, 0, 2, 2, 0]
const second: List<Label> = [0, 1, 2, 1, 2, 2, 2, 2]

test "blocks read back, and take no room once they're rock again" {
  create_sample()
  set_cubes(first)
  expect cubes_now() == first
  expect io.list_names("scan") == ["blocks", "index", "labels"]

  set_cubes([rock; 8])
  expect cubes_now() == [rock; 8] and io.read("scan/blocks").is_empty()
}

test "an edit that fails halfway leaves nothing behind" {
  create_sample()
  set_cubes(first)
  expect edit_blocks("scan", (edit transaction) => {
    write_cubes(edit transaction, second)
    fail Refused {}
  }) fails Refused {}

  expect cubes_now() == first
  expect io.list_names("scan") == ["blocks", "index", "labels"]
}

test "after a power cut, an edit is all there or not at all" {
  create_sample()
  set_cubes(first)
  Disk.power_loss_after = each(0..30)
  var is_acknowledged = true
  set_cubes(second) catch _ { is_acknowledged = false }
  Disk.restart(each(0..10))

  found = cubes_now()
  expect found == second or (found == first and not is_acknowledged)

  // The next edit applies any journal that was left.
  change_labels("scan", _ => {})
  expect cubes_now() == found and not io.exists("scan/journal")
}
