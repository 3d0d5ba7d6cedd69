// An edit is made whole or not at all, despite kills, power cuts, disk faults and other commands.

import server/scenarios { check_all_or_nothing, check_concurrent, read_file_bytes }
import ./helpers {
  Edit, fossil, leave_paint_in_journal, paint_merged_sample, whole_state, with_machine, with_store,
}

test "a store is made whole or not at all" with scenarios {
  with_machine(() => check_all_or_nothing("scan create 2 2 2", reads: ["scan volumes"]))
}

test "a merge is made whole or not at all" with scenarios {
  with_store(() => check_all_or_nothing("scan merge 2 1", reads: ["scan volumes"]))
}

test "whatever fails, an edit is made whole or not at all" with scenarios {
  set_time_limit(120s)
  with_store(() => {
    paint_merged_sample()
    change = each(Edit.all)
    check_all_or_nothing(change.arguments, input: change.input, reads: whole_state)
  })
}

// The first edit has to make the index and the file of blocks.
test "whatever fails, a store's first edit of blocks is made whole or not at all" with scenarios {
  set_time_limit(120s)
  change = each(Edit.strokes, Edit.cut_rock, Edit.import, Edit.renumber)
  with_store(() => check_all_or_nothing(change.arguments, input: change.input, reads: whole_state))
}

test "an edit that reached the journal has succeeded, and the next one applies it" with scenarios {
  with_store(() => {
    leave_paint_in_journal()
    painted = "3 3 1 1 1\n3 3 1 3 1\n3 3 . 1 1\n"
    expect fossil("slice z 0") == painted and fossil("check").starts_with("ok")
    expect fossil("volumes") == "0\t16\trock\n1\t7\tskull\n2\t-\tmerged into 1\n3\t7\tfeather\n"

    _ = fossil(each("add claw", "merge 3 1", "fold", "paint 3 box 4 2 1"))
    expect read_file_bytes("scan/journal") is none and fossil("check").starts_with("ok")
    expect fossil("slice z 0").replace("3", "1") == painted.replace("3", "1")
  })
}

test "whatever fails, an edit doesn't lose the one that's left in the journal" with scenarios {
  set_time_limit(120s)
  with_store(() => {
    leave_paint_in_journal()
    change = each(Edit.merge, Edit.cut_rock, Edit.import, Edit.displace)
    check_all_or_nothing(change.arguments, reads: whole_state)
  })
}

test "two commands at once act as if one ran after the other" with scenarios {
  set_time_limit(120s)
  commands = Edit.all.map(change => (change.arguments, change.input))
    + [("scan slice z 0", ""), ("scan volumes", ""), ("scan check", "")]
    + [("scan export - --encoding text", "")]
  with_store(() => {
    paint_merged_sample()
    (first, first_input) = each(commands)
    second = each(Edit.cut, Edit.merge, Edit.displace).arguments
    check_concurrent(first, second, reads: whole_state, first_input: first_input)
  })
}
