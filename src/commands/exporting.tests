// The command `export`.

import file_details
import gzip
import system
import server/scenarios { check_all_or_nothing, read_file, run_command, write_file }
import ./helpers {
  back_up, by_hand, contents_of, damage, expect_failure, fossil, paint_merged_sample, with_store,
}

// Exports to a file, and returns its header and its data.
fn exported(options: Str) -> (Text, List<u8>) {
  expect fossil("export out.nrrd {options}") == ""
  contents = contents_of("out.nrrd")
  (header, some(cubes)) = contents.cut_bytes("\n\n") else panic("there's no blank line")
  (header.utf8_lossy(), copy cubes)
}

test "an export has the live labels, in each encoding" with scenarios {
  with_store(() => {
    paint_merged_sample()
    header = "NRRD0004\ntype: uint8\ndimension: 3\nsizes: 3 2 1\nendian: little\nencoding: gzip\n"
      + "Segment0_LabelValue:=1\nSegment0_Name:=skull\n"
      + "Segment1_LabelValue:=3\nSegment1_Name:=feather"
    cubes: List<u8> = [1, 3, 1, 0, 1, 1]

    expect fossil("export - --box 2-4,1-2,0 --encoding text")
      == header.replace("gzip", "text") + "\n\n1 3 1\n0 1 1\n"
    expect exported("--box 2-4,1-2,0 --encoding raw") == (header.replace("gzip", "raw"), cubes)
    (found, compressed) = exported("--box 2-4,1-2,0")
    expect found == header and gzip.decompress(compressed) == cubes
  })
}

test "an export's type goes by its highest live label, used or not" with scenarios {
  with_store(() => {
    _ = fossil("add{" bone".repeat(253)}")
    _ = fossil("paint 255 box 0 0 0")
    (wide, pairs) = exported("--box 0-1,0,0 --encoding raw")
    expect wide.contains("type: uint16\n") and pairs == [255, 0, 0, 0]

    _ = fossil("paint 256 box 1 0 0")
    _ = fossil("merge 256 2")
    (narrow, singles) = exported("--box 0-1,0,0 --encoding raw")
    expect narrow.contains("type: uint8\n") and singles == [255, 2]
  })
}

test "an export that's refused, or that meets damage, leaves its file alone" with scenarios {
  with_store(() => {
    paint_merged_sample()
    write_file("out.nrrd", "old")
    outside = "that's outside the grid, which has x 0-4, y 0-2 and z 0-1"
    for box in ["0-5,0,0", "0,3,0", "0,0,1-2"] {
      expect_failure("export out.nrrd --box {box}", 1, outside)
    }

    for options in ["--box 0,0", "--box 1-0,0,0", "--encoding hex"] {
      expect run_command("scan export out.nrrd {options}").exit_code == 2
    }

    expect_failure("export lost/out.nrrd", 3, `"lost/out.nrrd": no such file or folder`)
    damage("scan/blocks", 0, 0)
    expect_failure("export out.nrrd", 3, "block 0 is damaged")
    expect read_file("out.nrrd") == "old"
  })
}

test "an export stays out of the store's folder, even through a link" with scenarios {
  with_store(() => {
    before = back_up()
    target = each("scan/labels", "scan/journal", "scan/../scan/out.nrrd", "scan")
    by_hand(() => file_details.make_symlink(system.any_path(target), "link"))

    for file in [target, "link"] {
      expect_failure("export {file}", 1, "an export can't go in the store's folder")
    }

    expect back_up() == before and fossil("export scan.nrrd") == ""
  })
}

test "an export replaces its file whole or not at all" with scenarios {
  with_store(() => {
    paint_merged_sample()
    write_file("out.nrrd", "old")
    check_all_or_nothing("scan export out.nrrd")
  })
}
