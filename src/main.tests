// Making a store and its labels. The other tests of whole commands are in commands/, by subject.

import server/scenarios { run_command, write_file }
import ./commands/helpers { expect_failure, fossil, with_machine, with_store }

test "labels are added, merged and listed" with scenarios {
  with_store(() => {
    _ = fossil("merge 2 1")
    expect fossil("volumes") == "0\t30\trock\n1\t0\tskull\n2\t-\tmerged into 1\n3\t0\tfeather\n"
    expect_failure("merge 2 3", 1, "label 2 was merged into label 1")
    expect_failure("merge 4 3", 1, "there's no label 4")
  })
}

test "a store is only made in an empty folder" with scenarios {
  with_machine(() => {
    expect_failure("volumes", 1, "there's no store in that folder")
    write_file("notes", "")
    expect run_command("notes add skull").exit_code == 1
    expect run_command("scan create 0 1 1").exit_code == 2
    _ = fossil("create 1000000 1000000 1000000")
    expect_failure("create 1 1 1", 1, "a new store needs an empty folder")
    expect fossil("volumes") == "0\t1000000000000000000\trock\n"
  })
}
