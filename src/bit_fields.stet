// Packs numbers of one width into bytes, lowest bit first, with no gaps between them.

part proofs/bit_fields

pub type Width = Int where 0 <= it <= 16

// Returns the fewest bits that can tell `choices` things apart.
pub fn width_for(choices: Int) -> Width {
  require 1 <= choices <= 1 << 16
  claim choices <= 1 << result
  claim result == 0 or choices > 1 << (result - 1)

  u64(choices - 1).bit_width()
}

// These come at the end, and let even the last number be read with one 32-bit load.
pub const spare_bytes = 4

pub fn packed_size(count: Size, width: Width) -> Int { count * width / 8 + spare_bytes }

// What `get` reads. Past the end of the bytes, where `get` panics, this is 0.
pub spec fn number_at(packed: [u8], width: Width, position: Int) -> u16 {
  opaque

  claim width > 0 or result == 0

  bit = position * width
  if bit < 0 or bit / 8 + 4 > packed.size { return 0 }
  u16.wrap((packed.load_le32(bit / 8) >> (bit % 8)) & ((u32(1) << width) - 1))
}

pub fn pack(numbers: [u16], width: Width) -> List<u8> {
  proved require every number in numbers { Int(number) < 1 << width }
  claim result.size == packed_size(numbers.size, width)
  claim every i, number in numbers { number_at(result, width, i) == number }

  var packed = List.filled(packed_size(numbers.size, width), u8(0))
  var pending = u64(0), pending_bits = 0, at = 0
  for i, number in numbers {
    invariant 0 <= at and 0 <= pending_bits < 32 and 8 * at + pending_bits == i * width
    invariant is_stored(packed, 8 * at, numbers, width)
    invariant is_pending(pending, pending_bits, 8 * at, numbers, width)

    proof number_joins(pending, pending_bits, 8 * at, numbers, width, i)
    pending |= u64(number) << pending_bits
    pending_bits += width
    if pending_bits >= 32 {
      spec before = packed
      packed.store_le32(at, u32.wrap(pending))
      proof word_is_stored(before, packed, at, pending, pending_bits, numbers, width)
      proof word_leaves(pending, pending_bits, 8 * at, numbers, width)
      at += 4
      pending >>= 32
      pending_bits -= 32
    }
  }

  spec before = packed
  packed.store_le32(at, u32(pending))
  proof word_is_stored(before, packed, at, pending, pending_bits, numbers, width)
  prove every i, number in numbers { number_at(packed, width, i) == number } by {
    reads_back(packed, numbers, width, i)
  }

  packed
}

pub fn get(packed: [u8], width: Width, position: Size) -> u16 {
  claim result == number_at(packed, width, position)

  bit = position * width
  u16.wrap((packed.load_le32(bit / 8) >> (bit % 8)) & ((u32(1) << width) - 1))
}
