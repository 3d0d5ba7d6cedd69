test width_for {
  1     => 0
  2     => 1
  3     => 2
  4     => 2
  5     => 3
  257   => 9
  32768 => 15
}

// A round trip would pass if pack and get shared a mistake, so this goes one bit at a time.
test "pack matches a plain version" (drawn: List<u16>, width: Width) {
  numbers = drawn.map(number => u16(Int(number) % (1 << width)))
  var expected = List.filled(packed_size(numbers.size, width), u8(0))
  for bit in 0..numbers.size * width {
    is_set = (numbers[bit / width] >> (bit % width)) & 1 == 1
    if is_set { expected[bit / 8] |= u8(1) << (bit % 8) }
  }

  expect pack(numbers, width) == expected
  for i, number in numbers { expect get(expected, width, i) == number }
}

test "the largest numbers read back, at every width and alignment" {
  for width in 0..=16 {
    for count in 1..=33 {
      numbers = List.filled_by(count, i => u16(max((1 << width) - 1 - i % 2, 0)))
      packed = pack(numbers, width)
      expect List.filled_by(count, i => get(packed, width, i)) == numbers
    }
  }
}
