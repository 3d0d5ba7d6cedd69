// The command `import`, and the way back from an export.

import server/scenarios { run_command, write_file }
import ../nrrd { Encoding }
import ./helpers {
  back_up, damage, expect_failure, fossil, number_in, paint_merged_sample, text_file, wing_file,
  with_machine, with_store,
}

const whole_file = """
  NRRD0005
  # from another tool
  type: unsigned short
  dimension: 3
  space: left-posterior-superior
  sizes: 5 2 2
  space directions: (0.02,0,0) (0,0.02,0) (0,0,0.02)
  encoding: ascii
  Segment0_Color:=0.9 0.8 0.5
  Segment0_LabelValue:=7
  Segment0_Name:=jaw
  Segment0_NameAutoGenerated:=0
  Segment1_Name:=skull
  Segment1_LabelValue:=3
  Segment2_LabelValue:=9
  Segment2_Name:=unused

  7 7 0 3 7
  0 7 3 3 0
  300 300 0 3 0 0 0
  0 0 0

  """

test "files from other tools are imported, and their values matched by name" with scenarios {
  with_machine(() => {
    write_file("whole.nrrd", whole_file)
    write_file("wing.nrrd", wing_file)
    write_file("short.nrrd", text_file("2 2 1", "8 8 8"))

    _ = fossil("create 5 2 2 --block 2")
    expect fossil("import whole.nrrd") == "3\t1\tskull\n7\t2\tjaw\n300\t3\tvalue 300\n"
    _ = fossil("merge 2 1")
    outside = "that's outside the grid, which has x 0-4, y 0-1 and z 0-1"
    expect_failure("import wing.nrrd --at 3,0,1", 1, outside)
    expect fossil("import wing.nrrd --at 1,0,1 --overlay")
      == "1\t4\tfeathers: left wing\n2\t1\tskull\n"
    expect_failure("import short.nrrd", 2, "the data has too few values for its sizes")
    expect fossil("export - --box 1-4,0-1,0-1 --encoding text")
      == "NRRD0004\ntype: uint8\ndimension: 3\nsizes: 4 2 2\nendian: little\nencoding: text\n"
        + "Segment0_LabelValue:=1\nSegment0_Name:=skull\n"
        + "Segment1_LabelValue:=3\nSegment1_Name:=value 300\n"
        + "Segment2_LabelValue:=4\nSegment2_Name:=feathers: left wing\n"
        + "\n1 0 1 1\n1 1 1 0\n3 4 1 0\n1 1 4 0\n"
    expect fossil("volumes")
      == "0\t6\trock\n1\t10\tskull\n2\t-\tmerged into 1\n3\t2\tvalue 300\n4\t2\tfeathers: left wing\n"
  })
}

// Returns Segment lines for the values from 1 up.
fn segments_for(names: [Text]) -> Text {
  var lines = ""
  for i, name in names {
    lines.add("Segment{i}_LabelValue:={i + 1}\nSegment{i}_Name:={name}\n")
  }

  lines
}

test "two ribs that are imported in a box each don't become one" with scenarios {
  with_machine(() => {
    write_file("left.nrrd", text_file("1 1 1", "1", segments_for(["rib", "rib"])))
    write_file("right.nrrd", text_file("3 1 1", "2 2 2", segments_for(["rib", "rib"])))
    _ = fossil("create 4 1 1")
    expect fossil("import left.nrrd") == "1\t1\trib\n"
    shared = "the name rib is shared, and no label has both it and the number 2"
    expect_failure("import right.nrrd --at 1,0,0", 1, shared)

    expect fossil("add rib") == "2\n"
    expect fossil("import right.nrrd --at 1,0,0") == "2\t2\trib\n"
    expect fossil("slice z 0") == "1 2 2 2\n"
  })
}

test "a box with one rib doesn't give its cubes to another" with scenarios {
  with_machine(() => {
    segments = segments_for(["skull", "rib", "rib"])
    write_file("whole.nrrd", text_file("4 1 1", "2 3 3 3", segments))
    write_file("box.nrrd", text_file("1 1 1", "2", segments))
    _ = fossil("create 4 1 1")
    expect fossil("import whole.nrrd") == "2\t1\trib\n3\t2\trib\n"
    before = back_up()
    shared = "the name rib is shared, and no label has both it and the number 3"
    expect_failure("import box.nrrd", 1, shared)
    expect back_up() == before

    _ = fossil("renumber 2 3")
    _ = fossil("renumber 1 2")
    expect fossil("import box.nrrd") == "2\t2\trib\n" and fossil("slice z 0") == "2 3 3 3\n"
  })
}

type Bone = Int where 1 <= it <= 4

// This knows nothing of the rules for matching. Each piece has two cubes, and a row of its own.
test "a scan's bones stay apart and whole" (is_rib: [Bool; 4], pieces: [(Bone, Bone); 4])
    with scenarios {
  with_machine(() => {
    segments = segments_for(is_rib.map(it => if it { "rib" } else { "claw" }))
    _ = fossil("create 2 4 1")
    var placed = List<(Bone, Int)>()
    for row, (left, right) in pieces {
      write_file("in.nrrd", text_file("2 1 1", "{left} {right}", segments))
      before = back_up()
      outcome = run_command("scan import in.nrrd --at 0,{row},0")
      if outcome.exit_code == 0 {
        found = fossil("slice z 0 --rows {row}").words().map(number_in)
        placed.extend([(left, found[0]), (right, found[1])])
      } else {
        expect outcome.exit_code == 1 and row > 0 and back_up() == before
      }
    }

    for (bone, label) in placed {
      expect placed.all(((other, its_label)) => (other == bone) == (its_label == label))
    }
  })
}

test "an import that fails changes no file" with scenarios {
  with_store(() => {
    paint_merged_sample()
    _ = fossil("add jaw")
    before = back_up()
    outside = "that's outside the grid, which has x 0-4, y 0-2 and z 0-1"
    jaw = "Segment0_LabelValue:=2\nSegment0_Name:=jaw\nSegment1_LabelValue:=4\nSegment1_Name:=jaw\n"
    shared = "the name jaw is shared, and no label has both it and the number 2"
    for (contents, exit_code, message) in [
      (text_file("1 4 1", "1 1 1 1"), 1, outside),
      (text_file("1 1 9223372036854775807", "1"), 1, outside),
      (text_file("3 1 1", "1 2 4", jaw), 1, shared),
      (text_file("1 1 2", "1 2 3"), 2, "the data has too many values for its sizes"),
      (text_file("1 1 2", "1 256"), 2, "a value is negative, or too large for uint8"),
      (text_file("1 1", "1"), 2, `the header's sizes can't be "1 1"`),
    ] {
      write_file("in.nrrd", contents)
      expect_failure("import in.nrrd", exit_code, message)
    }

    expect_failure("import lost.nrrd", 3, `"lost.nrrd": no such file or folder`)
    expect run_command("scan import scan").exit_code == 3
    expect run_command("nowhere import scan").exit_code == 1
    expect back_up() == before
  })
}

test "an import frees an alias only after it has numbered its new labels" with scenarios {
  with_store(() => {
    _ = fossil("paint 2 box 0 0 0")
    _ = fossil("merge 2 1")
    write_file("in.nrrd", text_file("1 1 1", "2"))
    expect fossil("import in.nrrd") == "2\t4\tvalue 2\n" and fossil("add claw") == "2\n"
  })
}

test "an export goes straight back, whatever the labels are named" with scenarios {
  with_machine(() => {
    _ = fossil("create 10 1 1 --block 3")
    _ = fossil(`add rib rib rock ' rib ' 'value 1' 'a:=b: c' 'a\nb' '# é' merged`)
    for label in 1..=9 { _ = fossil("paint {label} box {label} 0 0") }
    _ = fossil("merge 9 2")
    before = fossil("export - --encoding text")
    first = each(0, 2, 9)
    _ = fossil("export out.nrrd --box {first}-9,0,0 --encoding {each(Encoding.all).name}")
    _ = fossil("import out.nrrd --at {first},0,0")
    expect fossil("export - --encoding text") == before
  })
}

test "a backslash in a name is written and read as it is" with scenarios {
  with_store(() => {
    name = `a\nb\\c\`
    write_file(
      "in.nrrd",
      text_file("1 1 1", "4", "Segment0_LabelValue:=4\nSegment0_Name:={name}\n"),
    )
    expect fossil("import in.nrrd") == "4\t4\t{name}\n"
    expect fossil("export - --encoding text").contains("Segment3_Name:={name}\n")
  })
}

test "a damaged NRRD file is imported whole or not at all" (position: u16, bit: u8?)
    with scenarios {
  with_store(() => {
    paint_merged_sample()
    _ = fossil("export out.nrrd --encoding {each(Encoding.all).name}")
    damage("out.nrrd", position, bit)
    before = back_up()
    outcome = run_command("scan import out.nrrd")
    if outcome.exit_code == 0 {
      expect fossil("check").starts_with("ok")
    } else {
      expect outcome.exit_code is 1 | 2 and outcome.stdout == "" and back_up() == before
    }
  })
}
