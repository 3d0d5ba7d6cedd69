import io
import system { FakeDisk }
import ./geometry { Grid }
import ./store

with Fs, Disk, FileInfo, FileControl = FakeDisk.new()

// The store has 1 skull, 2 rib and 3 rib. The number 4 is free, and 5 is an alias that was a claw.
// The file names the `absent` values too, but has no cube of them.
fn labels_for(present: [(Value, Name)], absent: [(Value, Name)] = []) -> List<Label> {
  io.remove_tree("scan")
  store.create("scan", Grid { x: 1, y: 1, z: 1, block_side: 1 })
  store.change_labels("scan", (edit labels) => {
    _ = labels.add(["skull", "rib", "rib", "jaw", "claw"])
    labels.merge(4, 1)
  })

  store.edit_blocks("scan", _ => {})
  store.change_labels("scan", (edit labels) => labels.merge(5, 1))
  occurring = Map.of_pairs(present)
  assigned = store.edit_blocks("scan", (edit transaction) => {
    assign(edit transaction, occurring, all_values(occurring, Map.of_pairs(absent)))
  })

  present.map(((value, _)) => assigned[value])
}

test "new names get the lowest free numbers, by rising value, even if they're the same" {
  expect labels_for([(9, "tooth"), (1, "tooth"), (3, "Skull")]) == [7, 4, 6]
}

test "rock's name and an alias's old one don't count" {
  expect labels_for([(1, "rock"), (5, "claw")]) == [4, 6]
}

test "a name that one label and one value have joins them, whatever their numbers" {
  expect labels_for([(each(u32(1), 2, 900), "skull")]) == [1]
}

test "a name that's shared goes by number too" {
  expect labels_for([(3, "rib")]) == [3] and labels_for([(2, "rib"), (3, "rib")]) == [2, 3]
  expect labels_for([(1, "rib")]) fails Ambiguous { value: 1, name: "rib" }
  expect labels_for([(2, "rib"), (4, "rib")]) fails Ambiguous { value: 4, name: "rib" }
  expect labels_for([(1, "skull"), (5, "skull")]) fails Ambiguous { value: 5, name: "skull" }
}

test "a value that's named but doesn't occur still shares its name" {
  expect labels_for([(3, "rib")], absent: [(2, "rib")]) == [3]
  other = each(u32(1), 4, 5)
  expect labels_for([(3, "rib")], absent: [(other, "rib")]) fails Ambiguous { name: "rib", .. }
  expect labels_for([(9, "skull")], absent: [(1, "skull")]) fails Ambiguous { value: 9, .. }
  expect labels_for([(1, "skull")], absent: [(5, "skull")]) fails Ambiguous { value: 5, .. }
}

test "a value that doesn't occur gets no label, and matters neither to other names nor if it's 0" {
  expect labels_for([(9, "tooth")], absent: [(1, "tooth")]) == [4]
  expect labels_for([(9, "skull")], absent: [(0, "skull"), (7, "rib"), (8, "rib")]) == [1]
  expect labels_for([(3, "rib")], absent: [(0, "rib")]) == [3]
}
