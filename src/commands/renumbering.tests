// The command `renumber`.

import server/scenarios { run_command, write_file }
import ./helpers {
  back_up, expect_failure, fossil, paint_merged_sample, text_file, with_machine, with_store,
}

test "labels get the lab's numbers, and are exported with them" with scenarios {
  with_machine(() => {
    segments = "Segment0_LabelValue:=10\nSegment0_Name:=skull\n"
      + "Segment1_LabelValue:=20\nSegment1_Name:=jaw\n"
      + "Segment2_LabelValue:=300\nSegment2_Name:=feathers\n"
    lab = text_file("5 2 1", "10 10 10 0 300\n10 20 20 300 300", segments)
    write_file("lab.nrrd", lab.replace("uchar", "uint16"))

    _ = fossil("create 5 2 1 --block 2")
    expect fossil("import lab.nrrd") == "10\t1\tskull\n20\t2\tjaw\n300\t3\tfeathers\n"
    expect fossil("renumber 3 300") == "" and fossil("renumber 1 10") == ""
    expect_failure("renumber 2 10", 1, "the number 10 is taken by skull")
    expect run_command("scan renumber 2 65536").exit_code == 2
    expect fossil("volumes") == "0\t1\trock\n2\t2\tjaw\n10\t4\tskull\n300\t3\tfeathers\n"
    expect fossil("export - --encoding text")
      == "NRRD0004\ntype: uint16\ndimension: 3\nsizes: 5 2 1\nendian: little\nencoding: text\n"
        + "Segment0_LabelValue:=2\nSegment0_Name:=jaw\n"
        + "Segment1_LabelValue:=10\nSegment1_Name:=skull\n"
        + "Segment2_LabelValue:=300\nSegment2_Name:=feathers\n"
        + "\n10 10 10 0 300\n10 2 2 300 300\n"
  })
}

test "two labels trade numbers by way of a third, which is then free again" with scenarios {
  with_store(() => {
    paint_merged_sample()
    _ = fossil("renumber 1 65535")
    expect fossil("slice z 0 --rows 1 --columns 2-4") == "65535     3 65535\n"
    _ = fossil("renumber 3 1")
    _ = fossil("renumber 65535 3")
    expect fossil("slice z 0") == "3 3 3 3 3\n3 3 3 1 3\n. . . 3 3\n"
    expect fossil("volumes") == "0\t18\trock\n1\t1\tfeather\n2\t-\tmerged into 3\n3\t11\tskull\n"
    expect fossil("export - --encoding text").contains("type: uint8\n")
    expect fossil("add claw") == "4\n" and fossil("check").starts_with("ok")
  })
}

test "a label that takes an alias's number gets none of the alias's cubes" with scenarios {
  with_store(() => {
    paint_merged_sample()
    _ = fossil("renumber 3 2")
    expect fossil("slice z 0") == "1 1 1 1 1\n1 1 1 2 1\n. . . 1 1\n"
    expect fossil("volumes") == "0\t18\trock\n1\t11\tskull\n2\t1\tfeather\n"
    expect fossil("add claw") == "3\n" and fossil("check").starts_with("ok")
  })
}

test "a label can take its own alias's number, or an erased label's" with scenarios {
  with_store(() => {
    paint_merged_sample()
    _ = fossil("renumber 1 2")
    expect fossil("slice z 0") == "2 2 2 2 2\n2 2 2 3 2\n. . . 2 2\n"
    expect fossil("volumes") == "0\t18\trock\n2\t11\tskull\n3\t1\tfeather\n"

    _ = fossil("merge 2 0")
    _ = fossil("renumber 3 2")
    expect fossil("blocks") == "1\t2-3 0-1 0-1\t1-bit\t0:7 2:1\n"
    expect fossil("volumes") == "0\t29\trock\n2\t1\tfeather\n"
  })
}

test "a renumber that's refused, or that keeps the number, changes no file" with scenarios {
  with_store(() => {
    paint_merged_sample()
    _ = fossil(`add 'left "fémur" \ 2' unused`)
    _ = fossil("merge 5 1")  // Any edit of blocks would free this number.
    before = back_up()
    for (numbers, message) in [
      ("0 9", "rock can't be renumbered"),
      ("0 0", "rock can't be renumbered"),
      ("2 9", "label 2 was merged into label 1"),
      ("2 2", "label 2 was merged into label 1"),
      ("9 9", "there's no label 9"),
      ("65536 1", "there's no label 65536"),
      ("1 0", "the number 0 is taken by rock"),
      ("1 4", `the number 4 is taken by left "fémur" \ 2`),
    ] {
      expect_failure("renumber {numbers}", 1, message)
    }

    for numbers in ["1", "1 -1", "1 65536", "1 7.5", "1 ten", "1 ''", "0 65536"] {
      expect run_command("scan renumber {numbers}").exit_code == 2
    }

    expect fossil("renumber 1 1") == "" and back_up() == before
  })
}
