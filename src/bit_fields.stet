// Packs numbers of one width into bytes, lowest bit first, with no gaps between them.

pub type Width = Int where 0 <= it <= 16

// Returns the fewest bits that can tell `choices` things apart.
pub fn width_for(choices: Int) -> Width {
  require 1 <= choices <= 1 << 16
  claim choices <= 1 << result
  claim result == 0 or choices > 1 << (result - 1)

  u64(choices - 1).bit_width()
}

// These come at the end, and let even the last number be read with one 32-bit load.
pub const spare_bytes = 4

pub fn packed_size(count: Size, width: Width) -> Int { count * width / 8 + spare_bytes }

pub fn pack(numbers: [u16], width: Width) -> List<u8> {
  proved require every number in numbers { Int(number) < 1 << width }
  tested claim every i, number in numbers { get(result, width, i) == number }

  var packed = List.filled(packed_size(numbers.size, width), u8(0))
  var pending = u64(0), pending_bits = 0, at = 0
  for number in numbers {
    pending |= u64(number) << pending_bits
    pending_bits += width
    if pending_bits >= 32 {
      packed.store_le32(at, u32.wrap(pending))
      at += 4
      pending >>= 32
      pending_bits -= 32
    }
  }

  packed.store_le32(at, u32(pending))
  packed
}

pub fn get(packed: [u8], width: Width, position: Size) -> u16 {
  bit = position * width
  u16.wrap((packed.load_le32(bit / 8) >> (bit % 8)) & ((u32(1) << width) - 1))
}
