// The header of an NRRD file, which is text, and ends at the first blank line.

import io
import ./geometry { Region }
import ./labels { Labels, Name }

// What a file has for a cube. Unlike a label, it only has a meaning within its file.
pub type Value = u32

pub type Encoding = gzip | raw | text

pub table ValueType | bytes: Int | largest: Value {
  int8              | 1          | 0x7f
  uint8             | 1          | 0xff
  int16             | 2          | 0x7fff
  uint16            | 2          | 0xffff
  int32             | 4          | 0x7fff_ffff
  uint32            | 4          | 0xffff_ffff
}

pub type Length = Int where it >= 1

pub data Header {
  value_type: ValueType,
  sizes: (Length, Length, Length),
  encoding: Encoding,
  is_big_endian: Bool,
  names: Map<Value, Name>,
}

pub fn Header.name_of(self, value: Value) -> Name { @names.get(value) else "value {value}" }

pub type Malformed =
  | not_nrrd
  | unfinished_header
  | bad_line(Int)
  | missing(field: Text)
  | repeated(field: Text)
  | unsupported(field: Text, found: Text)
  | data_file
  | bad_name(key: Text)
  | two_names(Value)
  | not_integer
  | out_of_range(ValueType)
  | too_few
  | too_many
  | broken_gzip

pub Malformed is Shown {
  fn text(self) -> LogLine {
    match self {
      :not_nrrd => "the file's first line has to be one of NRRD0001 to NRRD0005"
      :unfinished_header => "the header has to end with a blank line"
      :bad_line(number) => "line {number} of the header isn't a field, a key or a comment"
      :missing(field) => "the header has no {field}"
      :repeated(field) => "the header repeats {field}"
      :unsupported(field, found) => "the header's {field} can't be {found}"
      :data_file => "a separate data file isn't supported"
      :bad_name(key) => "the header's {key} is blank, isn't UTF-8 or has control characters"
      :two_names(value) => "value {value} has two names"
      :not_integer => "the data has a word that isn't an integer"
      :out_of_range(value_type) => "a value is negative, or too large for {value_type.name}"
      :too_few => "the data has too few values for its sizes"
      :too_many => "the data has too many values for its sizes"
      :broken_gzip => "the gzip data is broken"
    }
  }
}

// Returns the smallest type that holds every live label.
pub fn type_for(labels: Labels) -> ValueType {
  claim every label: Value {
    if labels.is_live(label) { label <= result.largest }
  }

  highest = labels.highest_live()
  if highest <= 0xff { :uint8 } else if highest <= 0xffff { :uint16 } else { :uint32 }
}

pub fn header_text(labels: Labels, box: Region, encoding: Encoding) -> Text {
  var text = """
    NRRD0004
    type: {type_for(labels).name}
    dimension: 3
    sizes: {box.x.length()} {box.y.length()} {box.z.length()}
    endian: little
    encoding: {encoding.name}

    """

  var segment = 0
  for label, name in labels.names() {
    text.add("Segment{segment}_LabelValue:={label}\nSegment{segment}_Name:={name}\n")
    segment += 1
  }

  text + "\n"
}

table type_named(spelling: Str) -> ValueType? {
  "signed char" or "int8" or "int8_t" => :int8
  "uchar" or "unsigned char" or "uint8" or "uint8_t" => :uint8
  "short" or "short int" or "signed short" or "signed short int" => :int16
  "int16" or "int16_t"                => :int16
  "ushort" or "unsigned short" or "unsigned short int" => :uint16
  "uint16" or "uint16_t"              => :uint16
  "int" or "signed int" or "int32" or "int32_t" => :int32
  "uint" or "unsigned int" or "uint32" or "uint32_t" => :uint32
  else                                => none
}

table encoding_named(spelling: Str) -> Encoding? {
  "gzip" or "gz"             => :gzip
  "raw"                      => :raw
  "text" or "txt" or "ascii" => :text
  else                       => none
}

table is_big(endian: Str) -> Bool? {
  "big"    => true
  "little" => false
  else     => none
}

fn read_sizes(text: Str) -> (Length, Length, Length)? {
  [x, y, z] = text.words().map(word => Length.of(try word.to_int())) else return none
  (try x, try y, try z)
}

// Leaves the input at the start of the data.
pub fn Header.read(edit input: io.Reader) -> Header {
  lines = Lines.read(edit input)
  _ = lines.needed("dimension", text => if text.to_int() == 3 { some(3) } else { none })
  value_type = lines.needed("type", type_named)
  encoding = lines.needed("encoding", encoding_named)
  Header {
    value_type,
    sizes: lines.needed("sizes", read_sizes),
    encoding,
    is_big_endian: encoding != :text and value_type.bytes > 1 and lines.needed("endian", is_big),
    names: lines.segment_names(value_type),
  }
}

// A header has lines such as `field: text` and `key:=bytes`. Only the segments' keys are kept.
type Lines { fields: Map<Text, List<Text>> = Map(), keys: Map<Text, List<u8>> = Map() }

fn Lines.read(edit input: io.Reader) -> Lines {
  // Another kind of file may be huge, and have no end of line.
  magic = input.read_line("NRRD0004\r\n".size) catch io.Error { reason: :too_large, .. } { none }
  if magic?.strip_prefix("NRRD000") is not some(['1'..='5']) { fail Malformed.not_nrrd }

  var lines = Lines {}, number = 1
  loop {
    line = input.read_line() else fail Malformed.unfinished_header
    number += 1
    if line.is_empty() { return lines }
    if line.starts_with("#") { continue }

    if line.cut_bytes(":=") is (key, some(contents)) and not key.contains(": ") {
      lines.add_key(key.utf8_lossy(), contents)
    } else {
      (field, some(text)) = line.cut(':') else fail Malformed.bad_line(number)
      lines.add_field(field.trim().utf8_lossy().lower_ascii(), text.trim().utf8_lossy())
    }
  }
}

fn Lines.add_field(edit self, field: Str, text: Str) {
  if field is "data file" | "datafile" { fail Malformed.data_file }
  if field is "line skip" | "lineskip" | "byte skip" | "byteskip" and text.to_int() != 0 {
    fail Malformed.unsupported(field, text)
  }

  @fields.get_or_insert(field, []).push(text)
}

fn Lines.add_key(edit self, key: Str, contents: [u8]) {
  if segment_of(key, "_Name") is none and segment_of(key, "_LabelValue") is none { return }
  if @keys.has(key) { fail Malformed.repeated(key) }
  @keys[key] = contents
}

// Returns the digits in a key such as Segment12_Name.
fn segment_of(key: Str, ending: Str) -> Str? {
  digits = try key.strip_prefix("Segment")?.strip_suffix(ending)
  if digits.size > 0 and digits.bytes.all(byte => byte.is_digit()) { digits } else { none }
}

fn Lines.needed<T: Owned>(self, field: Str, parse: fn(Str) -> T?) -> T {
  found = @fields.get(field) else fail Malformed.missing(field)
  [text] = found else fail Malformed.repeated(field)
  parse(text.lower_ascii()) else fail Malformed.unsupported(field, text)
}

fn Lines.segment_names(self, value_type: ValueType) -> Map<Value, Name> {
  var by_segment = Map<Text, Name>(), by_value = Map<Value, Name>()
  for key, contents in @keys {
    segment = segment_of(key, "_Name") else continue
    text = contents.utf8() else fail Malformed.bad_name(key)
    by_segment[segment] = Name.of(text) else fail Malformed.bad_name(key)
  }

  for key, contents in @keys {
    segment = segment_of(key, "_LabelValue") else continue
    value =
      value_type.parse(contents.trim()) else fail Malformed.unsupported(key, contents.utf8_lossy())
    name = by_segment.get(segment) else continue
    if by_value.get_or_insert(value, name) != name { fail Malformed.two_names(value) }
  }

  by_value
}

pub fn ValueType.parse(self, word: [u8]) -> Value? {
  number = try word.to_int()
  if 0 <= number <= @largest { u32(number) } else { none }
}
