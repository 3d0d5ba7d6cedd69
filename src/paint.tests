import ./geometry { Span }

type Near = Int where 0 <= it <= 9

test "a ball paints just the cubes within its radius" (x: Near, y: Near, z: Near, radius: Near) {
  side = Span { first: 2, last: 6 }
  block = paint_block(
    Block.uniform(0, 125),
    Labels.new(125),
    Region { x: side, y: side, z: side },
    [Stroke { label: 1, shape: :ball(x, y, z, radius) }],
  )

  for i in 0..125 {
    distance_squared = (2 + i % 5 - x).pow(2) + (2 + i / 5 % 5 - y).pow(2) + (2 + i / 25 - z).pow(2)
    expect (block.stored_at(i) == 1) == (distance_squared <= radius * radius)
  }
}
