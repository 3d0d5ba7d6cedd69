// The command `cut`.

import server/scenarios { run_command }
import ./helpers { expect_failure, fossil, paint_merged_sample, with_store }

test "a cut takes a label's unfolded aliases with it, and nothing else" with scenarios {
  with_store(() => {
    paint_merged_sample()
    expect fossil("cut 1 snout --through 1,0,0 --toward 1,0,0") == "4\n"
    expect fossil("slice z 0") == "1 1 4 4 4\n1 1 4 3 4\n. . . 4 4\n"
    expect fossil("volumes") == "0\t18\trock\n1\t4\tskull\n3\t1\tfeather\n4\t7\tsnout\n"
  })
}

test "an alias on the side of a cut that stays keeps its number taken" with scenarios {
  with_store(() => {
    paint_merged_sample()
    expect fossil("cut 1 neck --through 2,0,0 --toward -1,-1,0") == "4\n"
    expect fossil("slice z 0") == "4 4 1 1 1\n4 1 1 3 1\n. . . 1 1\n"
    expect fossil("add claw") == "5\n"
  })
}

test "rock can be cut, even in blocks that were never stored" with scenarios {
  with_store(() => {
    _ = fossil("paint 1 box 0 0 1")
    expect fossil("cut 0 slab --through 0,0,0 --toward 0,0,2147483647") == "4\n"
    expect fossil("slice x 0") == ". . .\n1 4 4\n"
  })
}

test "a cut that would leave either side empty changes nothing" with scenarios {
  with_store(() => {
    paint_merged_sample()
    before = fossil("volumes")
    missing = each("--through 4,0,0 --toward 1,0,0", "--through 0,0,1 --toward 0,0,-1")
    expect_failure("cut 1 snout {missing}", 1, "that plane doesn't split label 1 in two")
    expect_failure("cut 2 snout {missing}", 1, "label 2 was merged into label 1")
    expect run_command("scan cut 1 snout --through 1,1,0 --toward 0,0,0").exit_code == 2
    expect fossil("volumes") == before
  })
}
