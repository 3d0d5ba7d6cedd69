// Why packed numbers read back. They make one stream of bits, and at each step of `pack` the start
// of that stream is in the bytes, and its next bits are in the pending word.

part of bit_fields

spec fn stream_bit(numbers: [u16], width: Width, bit: Int) -> Bool {
  opaque

  width > 0
    and bit >= 0
    and numbers.get(bit / width) is some(number)
    and has_bit(u64(number), bit % width)
}

spec fn stored_bit(packed: [u8], bit: Int) -> Bool {
  bit >= 0 and packed.get(bit / 8) is some(byte) and has_bit(u64(byte), bit % 8)
}

// The bytes have the first `count` bits of the stream.
spec fn is_stored(packed: [u8], count: Int, numbers: [u16], width: Width) -> Bool {
  every bit in 0..count { stored_bit(packed, bit) == stream_bit(numbers, width, bit) }
}

// The word has `count` bits of the stream from `start` on, and zeros above them.
spec fn is_pending(word: u64, count: Int, start: Int, numbers: [u16], width: Width) -> Bool {
  every k in 0..64 {
    has_bit(word, k) == (k < count and stream_bit(numbers, width, start + k))
  }
}

proof fn number_is_in_stream(numbers: [u16], width: Width, i: Int, k: Int) {
  require 0 <= i < numbers.size, 0 <= k < width
  claim stream_bit(numbers, width, i * width + k) == has_bit(u64(numbers[i]), k)
}

proof fn number_joins(word: u64, count: Int, start: Int, numbers: [u16], width: Width, i: Int) {
  require 0 <= count < 32, 0 <= i < numbers.size, start + count == i * width
  require Int(numbers[i]) < 1 << width, is_pending(word, count, start, numbers, width)
  claim is_pending(word | (u64(numbers[i]) <<% count), count + width, start, numbers, width)

  number = u64(numbers[i])
  prove every k in 0..64 {
    has_bit(word | (number <<% count), k)
      == (k < count + width and stream_bit(numbers, width, start + k))
  } by {
    bit_of_join(word, numbers[i], count, width, k)
  }
}

proof fn bit_of_join(word: u64, number: u16, count: Int, width: Width, k: Int) {
  require 0 <= count < 32, 0 <= k < 64, Int(number) < 1 << width
  claim has_bit(word | (u64(number) <<% count), k)
    == (has_bit(word, k)
      or (count <= k < count + width and has_bit(u64(number), k - count))) by bits
}

proof fn word_leaves(word: u64, count: Int, start: Int, numbers: [u16], width: Width) {
  require 32 <= count < 64, is_pending(word, count, start, numbers, width)
  claim is_pending(word >> 32, count - 32, start + 32, numbers, width)
}

proof fn bit_of_load(packed: [u8], at: Int, k: Int) {
  require 0 <= at, at + 4 <= packed.size, 0 <= k < 32
  claim has_bit(u64(packed.load_le32(at)), k) == stored_bit(packed, 8 * at + k)

  prove (8 * at + k) / 8 == at + k / 8 and (8 * at + k) % 8 == k % 8
  prove has_bit(u64(packed.load_le32(at)), k) == has_bit(u64(packed[at + k / 8]), k % 8)
}

proof fn word_is_stored(
  before: [u8],
  after: [u8],
  at: Int,
  word: u64,
  count: Int,
  numbers: [u16],
  width: Width,
) {
  require 0 <= at, at + 4 <= after.size, before.size == after.size
  require every i in 0..at { after[i] == before[i] }
  require after.load_le32(at) == u32.wrap(word)
  require is_stored(before, 8 * at, numbers, width), is_pending(word, count, 8 * at, numbers, width)
  claim is_stored(after, 8 * at + min(count, 32), numbers, width)

  prove every bit in 0..8 * at + min(count, 32) {
    stored_bit(after, bit) == stream_bit(numbers, width, bit)
  } by {
    if bit >= 8 * at { bit_of_load(after, at, bit - 8 * at) }
  }
}

proof fn reads_back(packed: [u8], numbers: [u16], width: Width, i: Size) {
  require i < numbers.size, Int(numbers[i]) < 1 << width
  require packed.size == numbers.size * width / 8 + spare_bytes
  require is_stored(packed, numbers.size * width, numbers, width)
  claim number_at(packed, width, i) == numbers[i]

  start = i * width
  word = packed.load_le32(start / 8)
  found = u16.wrap((word >> (start % 8)) & ((u32(1) << width) - 1))
  prove every k in 0..64 { has_bit(u64(found), k) == has_bit(u64(numbers[i]), k) } by {
    bit_of_join(0, numbers[i], 0, width, k)  // The number has no bits past its width.
    if k < width {
      bit_of_load(packed, start / 8, start % 8 + k)
      number_is_in_stream(numbers, width, i, k)
    }
  }
}
