// Making a store, and a short session in one. The other tests of whole commands are in commands/,
// with a file for each subject.

import server/scenarios { run_command, write_file }
import ./commands/helpers { expect_failure, fossil, with_machine, with_store }

test "labels are added, merged and listed" with scenarios {
  with_store(() => {
    _ = fossil("merge 2 1")
    expect fossil("volumes") == "0\t30\trock\n1\t0\tskull\n2\t-\tmerged into 1\n3\t0\tfeather\n"
    expect_failure("merge 2 3", 1, "label 2 was merged into label 1")
    expect_failure("merge 4 3", 1, "there's no label 4")
  })
}

test "a store is only made in an empty folder" with scenarios {
  with_machine(() => {
    expect_failure("volumes", 1, "there's no store in that folder")
    write_file("notes", "")
    expect run_command("notes add skull").exit_code == 1
    expect run_command("scan create 0 1 1").exit_code == 2
    _ = fossil("create 1000000 1000000 1000000")
    expect_failure("create 1 1 1", 1, "a new store needs an empty folder")
    expect fossil("volumes") == "0\t1000000000000000000\trock\n"
  })
}

test "strokes are painted, merged, cut, listed by block, folded and sliced" with scenarios {
  with_machine(() => {
    expect fossil("create 6 2 1 --block 2") == ""
    expect fossil("add skull jaw feather") == "1\n2\n3\n"
    lines = "1 box 0-3 0-1 0\n\n2 ball 4 0 0 1\n0 box 3 1 0\n3 box 5 1 0\n"
    expect fossil("strokes", input: lines) == ""
    expect fossil("merge 2 1") == ""
    expect fossil("cut 1 snout --through 4,0,0 --toward 1,1,0") == "4\n"
    expect fossil("blocks")
      == "0\t0-1 0-1 0-0\t0-bit\t1:4\n"
        + "1\t2-3 0-1 0-0\t2-bit\t1:2 2:1 0:1\n"
        + "2\t4-5 0-1 0-0\t2-bit\t1:1 4:2 3:1\n"
    expect fossil("fold") == "folded 1 block, 0 left\n"
    expect fossil("slice z 0") == "1 1 1 1 1 4\n1 1 1 . 4 3\n"
  })
}
