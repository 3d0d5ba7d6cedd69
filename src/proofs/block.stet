// Why a palette that counts each number exactly also counts each label, aliases included.

part of block

pub proof fn share_is_count(block: Block, labels: Labels, label: Label) {
  require block.is_exact()
  claim share(block.palette, labels, label) == labels.count_in(block.cubes(), label)

  share_below(block.palette, block.cubes(), labels, label, 1 << 32)
}

// The same, for the numbers below `end`, which are taken one at a time.
proof fn share_below(palette: [Tally], cubes: [Label], labels: Labels, label: Label, end: Int) {
  require counts_exactly(palette, cubes), 0 <= end <= 1 << 32
  decreases end
  claim palette.sum(tally => if tally.label < end and labels.resolve(tally.label) == label {
    Int(tally.count)
  } else {
    0
  }) == cubes.count(cube => cube < end and labels.resolve(cube) == label)

  if end > 0 {
    share_below(palette, cubes, labels, label, end - 1)
    last = u32(end - 1)

    // The palette's share gains the last number's count, if that stands for the label.
    prove palette.sum(tally => if tally.label < end and labels.resolve(tally.label) == label {
      Int(tally.count)
    } else {
      0
    })
      == palette.sum(tally => if tally.label < end - 1 and labels.resolve(tally.label) == label {
        Int(tally.count)
      } else {
        0
      })
        + if labels.resolve(last) == label {
          palette.sum(tally => if tally.label == last { Int(tally.count) } else { 0 })
        } else {
          0
        }

    // The cubes gain the same number as the palette does.
    prove cubes.count(cube => cube < end and labels.resolve(cube) == label)
      == cubes.count(cube => cube < end - 1 and labels.resolve(cube) == label)
        + if labels.resolve(last) == label { cubes.count(cube => cube == last) } else { 0 }
  }
}

proof fn same_labels_count_alike(a: [Label], b: [Label], labels: Labels, label: Label) {
  require a.size == b.size, every i, cube in a { labels.resolve(cube) == labels.resolve(b[i]) }
  claim labels.count_in(a, label) == labels.count_in(b, label)
}
