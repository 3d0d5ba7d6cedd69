import system { FakeDisk }

with Fs, Disk, FileInfo, FileControl = FakeDisk.new()

test "a type holds labels up to its largest value" {
  (highest, expected) =
    each((0, "uint8"), (255, "uint8"), (256, "uint16"), (65_535, "uint16"), (65_536, "uint32"))
  var labels = Labels.new(1)
  _ = labels.add(List<Name>.filled(highest, "bone"))
  expect type_for(labels).name == expected
}

fn header_of(contents: [u8]) -> Header {
  io.save("a.nrrd", contents)
  var input = io.reader("a.nrrd")
  Header.read(edit input)
}

const sample = "NRRD0004\ntype: short\ndimension: 3\nsizes: 4 3 2\nendian: big\nencoding: raw\n\n"

fn changed(from: Str, to: Str) -> Header { header_of(sample.replace(from, to)) }
fn with_lines(lines: [u8]) -> Header { header_of(concat([sample.trim_end(), "\n", lines, "\n\n"])) }

test "fields come in any order and case, among comments and other fields" {
  text = "NRRD000{each(1..=5)}\n# type: float\nEncoding: GZ\ncontent: type:=x\nsizes:  4\t3 2 \n"
    + "type:=float\nendian: big\nline skip: 0\nbyteskip: 0\ntype: int16\nspace: a\nspace: b\n"
    + "dimension: 3\n\ntype: float\n"
  expect header_of(text.replace("\n", each("\n", "\r\n"))) == Header {
    value_type: :int16,
    sizes: (4, 3, 2),
    encoding: :gzip,
    is_big_endian: true,
    names: Map(),
  }
}

test "each of NRRD's spellings has its type" {
  spellings = each(
    "int8,int8_t,signed char",
    "uint8,uint8_t,uchar,unsigned char",
    "int16,int16_t,short,short int,signed short,signed short int",
    "uint16,uint16_t,ushort,unsigned short,unsigned short int",
    "int32,int32_t,int,signed int",
    "uint32,uint32_t,uint,unsigned int",
  )
    .split(',')
    .list()
  for spelling in spellings {
    expect changed("short", spelling).value_type.name == spellings[0]
  }
}

test "a needed field has to come once" {
  line = sample.lines()[each(1..=5)]
  field = line.cut(':').0
  expect changed("{line}\n", "") fails Malformed.missing(field)
  expect with_lines(line) fails Malformed.repeated(field)
}

test "only wide binary data needs an endian" {
  expect changed("endian: big\nencoding: raw", "encoding: {each("text", "txt", "ascii")}").encoding
    == :text
  expect not header_of(sample.replace("short", "uchar").replace("endian: big\n", "")).is_big_endian
}

test "what isn't supported is refused" {
  for (from, to) in [
    ("short", "float"),
    ("short", "int64"),
    ("short", "char"),
    ("n: 3", "n: 4"),
    ("raw", "bzip2"),
    ("big", "middle"),
    ("4 3 2", "4 3"),
    ("4 3 2", "4 3 2 1"),
    ("4 3 2", "4 0 2"),
    ("4 3 2", "4 x 2"),
  ] {
    expect changed(from, to) fails :unsupported(_, _)
  }

  for line in ["line skip: 1", "lineskip: x", "byte skip: -1", "byteskip: 2"] {
    expect with_lines(line) fails :unsupported(_, _)
  }

  for field in ["data file", "datafile"] {
    expect changed("\n\n", "\n{field}: a.raw\n") fails :data_file
  }
}

test "a header starts with its version, and ends with a blank line" {
  expect changed(
    "NRRD0004",
    each("", "NRRD0000", "NRRD0006", "NRRD00041", "a longer first line"),
  ) fails :not_nrrd
  expect header_of("") fails :not_nrrd
  expect changed("\n\n", "\n") fails :unfinished_header
  expect with_lines("1 2 3") fails :bad_line(7)
}

test "a segment's name is kept just as it's written" {
  name = each(" jaw ", "a: b", "a:=b", `a\nb\\`, "# fémur")
  lines = "Segment12_Name:={name}\nSegment1_LabelValue:=3\nSegment12_NameAutoGenerated:=\n"
    + "Segment12_LabelValue:=7\nSegment2_Name:=loose\nSegmentation_Name:=\n"
    + "Segment3_LabelValue:=7\nSegment3_Name:={name}"
  names = with_lines(lines).names
  expect names.keys() == [7] and names[7] == name
}

test "a segment needs a good name and a value of the file's type" {
  for name in ["", "  ", "a\tb", "\u{1b}[2J"] {
    expect with_lines("Segment0_Name:={name}") fails :bad_name(_)
  }

  expect with_lines(concat(["Segment0_Name:=", [0xe9]])) fails :bad_name(_)
  for value in ["-1", "32768", "1.5", ""] {
    expect with_lines("Segment0_LabelValue:={value}") fails :unsupported(_, _)
  }

  jaw = "Segment0_LabelValue:=7\nSegment0_Name:=jaw\n"
  expect with_lines(jaw + "Segment1_LabelValue:=7\nSegment1_Name:=rib") fails :two_names(7)
  expect with_lines(jaw + "Segment0_Name:=rib") fails :repeated(_)
}
