// The command `slice`.

import server/scenarios
import ./helpers { expect_failure, fossil, with_store }

test "slices go across each axis, and show an alias as its target" with scenarios {
  with_store(() => {
    _ = fossil("paint 2 box 1-3 1-2 1")
    _ = fossil("paint 3 box 3-4 2 0-1")
    _ = fossil("merge 2 1")
    expect fossil("slice z 1") == ". . . . .\n. 1 1 1 .\n. 1 1 3 3\n"
    expect fossil("slice y 2") == ". . . 3 3\n. 1 1 3 3\n"
    expect fossil("slice x 3") == ". . 3\n. 1 3\n"
    expect fossil("slice z 1 --columns 3-4 --rows 1-2") == "1 .\n3 3\n"

    outside = "that's outside the grid, which has x 0-4, y 0-2 and z 0-1"
    expect_failure(each("slice z 2", "slice z 0 --rows 1-3", "slice x 0 --columns 3"), 1, outside)
  })
}

test "a slice's columns line up when numbers have two digits" with scenarios {
  with_store(() => {
    _ = fossil("add d e f g h i j")
    _ = fossil("paint 10 box 1 0 0")
    _ = fossil("paint 9 box 2 0 0")
    expect fossil("slice z 0 --rows 0") == " . 10  9  .  .\n"
  })
}
