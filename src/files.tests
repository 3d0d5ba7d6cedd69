// This is written just as a Head is, but may have any volumes.
data Forged { grid: Grid, labels: Labels, index_checksum: u32? = none }

Forged is Bytes

fn head_with(volume: Int) -> Head {
  grid = Grid { x: 2, y: 3, z: 4, block_side: 2 }
  Head.decode(seal(bytes.encode(Forged { grid, labels: Labels.new(volume) })))
}

test "volumes that don't add up to the grid are damage, even with a good checksum" {
  expect head_with(24).labels.volume(0) == 24
  expect head_with(each(0, 23, 25, Int.max_value())) fails :labels
}
