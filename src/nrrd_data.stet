// Reads the values that follow an NRRD header, a piece at a time.

import gzip
import io
import streams
import system
import ./nrrd { Header, Malformed, Value, ValueType }

const spaces = ascii_set(" \t\n\r\u{b}\u{c}")
const digits = ascii_set("0123456789")

pub type Values {
  value_type: ValueType,
  is_text: Bool,
  is_big_endian: Bool,
  input: io.Reader,
  decompressor: gzip.Decompressor?,
  buffer: streams.Buffer,
}

pub fn Values.new(header: Header, take input: io.Reader) -> Values {
  Values {
    value_type: header.value_type,
    is_text: header.encoding == :text,
    is_big_endian: header.is_big_endian,
    input,
    // It needs no limit, since reading stops at the first byte too many.
    decompressor: if header.encoding == :gzip {
      gzip.Decompressor.new(:gzip, system.no_limit)
    } else {
      none
    },
    buffer: streams.Buffer.new(),
  }
}

pub fn Values.read(edit self, count: Size) -> List<Value> {
  claim if succeeds { result.size == count }

  if not @is_text { return @read_binary(count) }
  var values = List.filled(count, u32(0))
  for edit value in values { value = @read_word() else fail Malformed.too_few }
  values
}

// Fails unless the data ends here. That's also when gzip's checksum is tested.
pub fn Values.finish(edit self) {
  has_more = if @is_text { @read_word() is not none } else { @fill(1) > 0 }
  if has_more { fail Malformed.too_many }
}

// Returns how many bytes are buffered, which is only less than `size` at the end of the data.
fn Values.fill(edit self, size: Int) -> Int {
  @buffer.fill(size, () => {
    edit decompressor = @decompressor else return @input.next()
    decompressor.next(() => @input.next()) catch gzip.Error { fail Malformed.broken_gzip }
  })
}

fn Values.read_binary(edit self, count: Size) -> List<Value> {
  size = count * @value_type.bytes
  if @fill(size) < size { fail Malformed.too_few }
  raw = @buffer.buffered()[..size]
  values = match (@value_type.bytes, @is_big_endian) {
    (1, _) => List.filled_by(count, i => u32(raw[i]))
    (2, false) => List.filled_by(count, i => u32(raw.load_le16(2 * i)))
    (2, true) => List.filled_by(count, i => u32(raw.load_be16(2 * i)))
    (_, false) => List.filled_by(count, i => raw.load_le32(4 * i))
    (_, true) => List.filled_by(count, i => raw.load_be32(4 * i))
  }

  @buffer.skip(size)

  // A negative value has its top bit set, so it's above the largest of its type.
  largest = @value_type.largest
  if values.any(value => value > largest) { fail Malformed.out_of_range(@value_type) }
  values
}

// Returns none at the end of the data.
fn Values.read_word(edit self) -> Value? {
  loop {
    text = @buffer.buffered()
    start = text.skip(0, spaces)
    first_digit = start + Int(text.get(start) is some('+' | '-'))
    end = text.skip(first_digit, digits)
    if end < text.size {
      if end == first_digit or not spaces.has(text[end]) { fail Malformed.not_integer }
      value = @value_type.parse(text[start..end]) else fail Malformed.out_of_range(@value_type)
      @buffer.skip(end)
      return value
    }

    // The word may go on in the next chunk. If there's none, a space ends it.
    @buffer.skip(start)
    had = @buffer.size()
    if @fill(2 * had + 1) == had {
      if had == 0 { return none }
      @buffer.push(" ")
    }
  }
}
