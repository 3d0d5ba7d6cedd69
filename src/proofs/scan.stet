// How a change to the labels or to one block changes the count of a whole scan.

part of scan

pub proof fn rock_is_counted(scan: Scan, labels: Labels, cube_count: Int) {
  require scan.is_all_rock(cube_count), labels.volume(rock) == cube_count
  require every label: Label { label == rock or labels.volume(label) == 0 }
  claim scan.is_counted_by(labels)

  prove every label: Label { labels.volume(label) == scan.volume(labels, label) } by {
    prove every block in scan.blocks {
      labels.count_in(block.cubes(), label) == if label == rock { block.cubes().size } else { 0 }
    }
  }
}

// Only the numbers that the scan mentions matter.
pub proof fn same_meanings_count_alike(scan: Scan, was: Labels, now: Labels) {
  require scan.is_counted_by(was)
  require every label: Label { now.volume(label) == was.volume(label) }
  require every number: Label {
    if scan.mentions(number) {
      now.is_taken(number) and now.resolve(number) == was.resolve(number)
    }
  }

  claim scan.is_counted_by(now)

  prove every label: Label { scan.volume(now, label) == scan.volume(was, label) } by {
    prove every block in scan.blocks {
      now.count_in(block.cubes(), label) == was.count_in(block.cubes(), label)
    }
  }
}

pub proof fn merge_is_counted(scan: Scan, was: Labels, now: Labels, source: Label, target: Label) {
  require source != target
  require every stored: Label {
    now.resolve(stored) == if was.resolve(stored) == source { target } else { was.resolve(stored) }
  }

  claim scan.volume(now, source) == 0
  claim scan.volume(now, target) == scan.volume(was, target) + scan.volume(was, source)
  claim every other: Label {
    other == source or other == target or scan.volume(now, other) == scan.volume(was, other)
  }
}

pub proof fn new_block_is_counted(scan: Scan, was: Labels, now: Labels, id: BlockId, after: Block) {
  require scan.is_counted_by(was), same_numbers(now, was), id < scan.blocks.size
  require after.is_exact(), every tally in after.palette { was.is_taken(tally.label) }
  require every label: Label {
    now.volume(label)
      == was.volume(label)
        - share(scan.blocks[id].palette, was, label)
        + share(after.palette, was, label)
  }

  claim scan.with_block(id, after).is_counted_by(now)

  next = scan.with_block(id, after)
  prove every label: Label { now.volume(label) == next.volume(now, label) } by {
    // The two palettes count just the cubes that leave the scan and those that join it.
    share_is_count(scan.blocks[id], was, label)
    share_is_count(after, was, label)
    prove every block in next.blocks {
      now.count_in(block.cubes(), label) == was.count_in(block.cubes(), label)
    }
  }
}

pub proof fn swap_is_counted(scan: Scan, next: Scan, was: Labels, now: Labels, a: Label, b: Label) {
  require scan.is_counted_by(was), next.is_swap_of(scan, a, b), is_swap(was, now, a, b)
  require volumes_follow(was, now, a, b)
  claim next.is_counted_by(now)

  prove every label: Label { now.volume(label) == next.volume(now, label) } by {
    prove every id, block in next.blocks {
      now.count_in(block.cubes(), label)
        == was.count_in(scan.blocks[id].cubes(), swapped(label, a, b))
    }

    prove next.volume(now, label) == scan.volume(was, swapped(label, a, b))
  }

  prove every number: Label {
    if next.mentions(number) { now.is_taken(number) }
  } by {
    prove if next.mentions(number) { scan.mentions(swapped(number, a, b)) }
  }
}

pub proof fn swap_is_listed(scan: Scan, next: Scan, was: Index, now: Index, a: Label, b: Label) {
  require scan.is_listed_by(was), next.is_swap_of(scan, a, b), a != rock, b != rock
  require identical(now.locations, was.locations)
  require every number: Label, id: BlockId {
    now.touches(number, id) == was.touches(swapped(number, a, b), id)
  }

  claim next.is_listed_by(now)
}
