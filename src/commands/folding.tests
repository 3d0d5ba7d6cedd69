// What `merge` leaves in the blocks, and what `fold` does with it.

import server/scenarios { read_file, read_file_bytes }
import ./helpers { fossil, paint_merged_sample, with_store }

test "a merge leaves the blocks alone, and a fold rewrites them" with scenarios {
  with_store(() => {
    _ = fossil("paint 1 box 0 0-1 0-1")
    _ = fossil("paint 2 box 1-2 0-1 0-1")
    before = (read_file_bytes("scan/blocks"), read_file_bytes("scan/index"))
    _ = fossil("merge 2 1")
    expect (read_file_bytes("scan/blocks"), read_file_bytes("scan/index")) == before
    expect fossil("blocks 1") == "0\t0-1 0-1 0-1\t1-bit\t1:4 2:4\n1\t2-3 0-1 0-1\t1-bit\t2:4 0:4\n"

    expect fossil("fold") == "folded 2 blocks, 0 left\n"
    expect fossil("blocks") == "0\t0-1 0-1 0-1\t0-bit\t1:8\n1\t2-3 0-1 0-1\t1-bit\t1:4 0:4\n"
    expect fossil("blocks 3") == "" and fossil("fold") == "folded 0 blocks, 0 left\n"
  })
}

test "a number comes back only after its last block is folded" with scenarios {
  with_store(() => {
    paint_merged_sample()
    expect fossil("add a") == "4\n"
    expect fossil("fold --limit 3") == "folded 3 blocks, 1 left\n"
    expect fossil("add b") == "5\n"
    expect fossil("fold --limit 3") == "folded 1 block, 0 left\n"
    expect fossil("add c d") == "2\n6\n"
    expect fossil("slice z 0") == "1 1 1 1 1\n1 1 1 3 1\n. . . 1 1\n"
  })
}

test "merging a label into rock erases it, and folding frees its room" with scenarios {
  with_store(() => {
    _ = fossil("paint 3 ball 2 1 0 2")
    _ = fossil("merge 3 0")
    expect fossil("slice z 0") == ". . . . .\n".repeat(3)
    _ = fossil("fold")
    expect fossil("blocks") == "" and read_file("scan/blocks") == ""
  })
}
