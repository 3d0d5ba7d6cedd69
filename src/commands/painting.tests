// The commands `paint` and `strokes`.

import server/scenarios { run_command }
import ./helpers { expect_failure, fossil, with_store }

test "painting moves cubes from one label's volume to another's" with scenarios {
  with_store(() => {
    _ = fossil("paint 1 box 0-3 0-2 0")
    _ = fossil("paint 2 ball 0 0 0 1")
    expect fossil("volumes") == "0\t17\trock\n1\t9\tskull\n2\t4\tjaw\n3\t0\tfeather\n"
  })
}

test "paint needs a live label and a shape in the grid" with scenarios {
  with_store(() => {
    _ = fossil("merge 2 1")
    expect_failure("paint 2 box 0 0 0", 1, "label 2 was merged into label 1")
    outside = "that's outside the grid, which has x 0-4, y 0-2 and z 0-1"
    for box in ["0-5 0 0", "0 0-3 0", "0 0 0-2"] { expect_failure("paint 1 box {box}", 1, outside) }
    for at in ["5 0 0", "0 3 0", "0 0 2"] { expect_failure("paint 1 ball {at} 9", 1, outside) }
    expect run_command("scan paint 1 box 3-1 0 0").exit_code == 2
  })
}

test "strokes are painted in order" with scenarios {
  with_store(() => {
    _ = fossil("strokes", input: "1 box 0-4 0-1 0-1\n\n2 ball 2 1 0 1\r\n 0  box 2 1 0")
    expect fossil("slice z 0") == "1 1 2 1 1\n1 2 . 2 1\n. . 2 . .\n"
  })
}

test "cubes can move within a block and leave its palette as it was" with scenarios {
  with_store(() => {
    _ = fossil("paint 1 box 1 0 0")
    before = fossil("blocks")
    _ = fossil("strokes", input: "0 box 1 0 0\n1 box 0 1 0")
    expect fossil("blocks") == before and fossil("slice z 0 --columns 0-1") == ". .\n1 .\n. .\n"
  })
}

test "one bad stroke stops them all" with scenarios {
  with_store(() => {
    bad = each("1 box 0 0", "-1 box 0 0 0", "1 ball 0 0 0 -1", "1 box 0-1000000 0 0", "1")
    message = "line 2 has to be LABEL box X Y Z, or LABEL ball X Y Z RADIUS"
    expect_failure("strokes", 2, message, input: "1 box 0 0 0\n{bad}\n")
    expect_failure("strokes", 1, "there's no label 9", input: "1 box 0 0 0\n9 box 1 1 1\n")
    expect fossil("blocks") == ""
  })
}
