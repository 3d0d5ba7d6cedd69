import system { FakeDisk }
import ./nrrd { Encoding }

with Fs, Disk, FileInfo, FileControl = FakeDisk.new()

data Format { value_type: ValueType, encoding: Encoding, is_big_endian: Bool = false }

fn Format.read(self, contents: [u8], count: Size) -> List<Value> {
  io.save("data", contents)
  header = Header {
    value_type: @value_type,
    sizes: (1, 1, 1),
    encoding: @encoding,
    is_big_endian: @is_big_endian,
    names: Map(),
  }

  var values = Values.new(header, io.reader("data"))
  var found = values.read(count / 3)
  found.append(values.read(count - count / 3))
  values.finish()
  found
}

fn Format.write(self, numbers: [Int]) -> List<u8> {
  if @encoding == :text {
    return numbers.map(number => "{number}").join(" ").into_bytes()
  }

  raw = numbers.flat_map(number => {
    low_first = List.filled_by(@value_type.bytes, i => u8.wrap(number >> (8 * i)))
    if @is_big_endian { low_first.reversed() } else { low_first }
  })

  if @encoding == :gzip { gzip.compress(raw) } else { raw }
}

const plain_text = Format { value_type: :uint16, encoding: :text }
const compressed = Format { value_type: :uint8, encoding: :gzip }

test "just the values that were written are read" (format: Format, drawn: List<u32>) {
  numbers = drawn.map(number => Int(number & format.value_type.largest))
  contents = format.write(numbers)
  expect format.read(contents, numbers.size).map(value => Int(value)) == numbers
  expect format.read(contents, numbers.size + 1) fails Malformed.too_few
  expect format.read(format.write(numbers + [0]), numbers.size) fails Malformed.too_many
}

test "values may lie across chunks" {
  format = Format { value_type: :uint32, encoding: each(Encoding.all) }
  numbers = List.filled_by(40_000, i => i * i)
  expect format.read(format.write(numbers), numbers.size).map(value => Int(value)) == numbers
}

test "a value can't be negative or too large" {
  format = Format {
    value_type: each(ValueType.all),
    encoding: each(Encoding.all),
    is_big_endian: each(false, true),
  }

  (sign, some(bits)) = format.value_type.name.cut_text("int") else panic("it's an integer type")
  largest = 2.pow((bits.to_int() else panic("it has a width")) - Int(sign == "")) - 1
  expect format.read(format.write([largest]), 1) == [u32(largest)]
  if sign == "" or format.encoding == :text {
    for bad in [-1, largest + 1] {
      expect format.read(format.write([0, bad]), 2) fails Malformed.out_of_range(format.value_type)
    }
  }
}

test "text has integers with any white space between them" {
  expect plain_text.read("\r\n 1\t+2\u{b}003\u{c}-0\r\n\r\n", 4) == [1, 2, 3, 0]
  for word in ["1.0", "x", "-", "1-2", "1,2", "0x1", "1e2", "# 1"] {
    expect plain_text.read(word, 1) fails Malformed.not_integer
  }

  expect plain_text.read("9".repeat(10_000), 1) fails Malformed.out_of_range(:uint16)
}

test "gzip may have several members" {
  expect compressed.read(compressed.write([1]) + compressed.write([2, 3]), 3) == [1, 2, 3]
}

test "gzip can't be cut short, fail its checks or have more after it" {
  contents = compressed.write([1, 2, 3])
  for size in 0..contents.size {
    expect compressed.read(contents[..size], 3) fails Malformed.broken_gzip
  }

  for at in contents.size - 8..contents.size {
    var damaged = copy contents
    damaged[at] ^= 1
    expect compressed.read(damaged, 3) fails Malformed.broken_gzip
  }

  expect compressed.read(concat([contents, "more"]), 3) fails Malformed.broken_gzip
}

test "any bytes are read or refused" (format: Format, contents: List<u8>, count: u8) {
  values = format.read(contents, count) catch Malformed { return }
  expect values.size == count and values.all(value => value <= format.value_type.largest)
}
