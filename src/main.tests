// These tests run the real main on a simulated machine, with a store in the folder `scan`.

import file_details
import sim
import system
import server/scenarios {
  check_all_or_nothing, check_concurrent, read_file_bytes, run_command, write_file,
}
import ./commands/helpers {
  Backup, Edit, back_up, by_hand, contents_of, expect_failure, fossil, leave_paint_in_journal,
  lose_file, paint_merged_sample, whole_state, with_machine, with_store,
}

test "labels are added, merged and listed" with scenarios {
  with_store(() => {
    _ = fossil("merge 2 1")
    expect fossil("volumes") == "0\t30\trock\n1\t0\tskull\n2\t-\tmerged into 1\n3\t0\tfeather\n"
    expect_failure("merge 2 3", 1, "label 2 was merged into label 1")
    expect_failure("merge 4 3", 1, "there's no label 4")
  })
}

test "a store is only made in an empty folder" with scenarios {
  with_machine(() => {
    expect_failure("volumes", 1, "there's no store in that folder")
    write_file("notes", "")
    expect run_command("notes add skull").exit_code == 1
    expect run_command("scan create 0 1 1").exit_code == 2
    _ = fossil("create 1000000 1000000 1000000")
    expect_failure("create 1 1 1", 1, "a new store needs an empty folder")
    expect fossil("volumes") == "0\t1000000000000000000\trock\n"
  })
}

test "a store is made whole or not at all" with scenarios {
  with_machine(() => check_all_or_nothing("scan create 2 2 2", reads: ["scan volumes"]))
}

test "a merge is made whole or not at all" with scenarios {
  with_store(() => check_all_or_nothing("scan merge 2 1", reads: ["scan volumes"]))
}

test "whatever fails, an edit is made whole or not at all" with scenarios {
  set_time_limit(120s)
  with_store(() => {
    paint_merged_sample()
    change = each(Edit.all)
    check_all_or_nothing(change.arguments, input: change.input, reads: whole_state)
  })
}

// The first edit has to make the index and the file of blocks.
test "whatever fails, a store's first edit of blocks is made whole or not at all" with scenarios {
  set_time_limit(120s)
  change = each(Edit.strokes, Edit.cut_rock, Edit.import, Edit.renumber)
  with_store(() => check_all_or_nothing(change.arguments, input: change.input, reads: whole_state))
}

test "an edit that reached the journal has succeeded, and the next one applies it" with scenarios {
  with_store(() => {
    leave_paint_in_journal()
    painted = "3 3 1 1 1\n3 3 1 3 1\n3 3 . 1 1\n"
    expect fossil("slice z 0") == painted and fossil("check").starts_with("ok")
    expect fossil("volumes") == "0\t16\trock\n1\t7\tskull\n2\t-\tmerged into 1\n3\t7\tfeather\n"

    _ = fossil(each("add claw", "merge 3 1", "fold", "paint 3 box 4 2 1"))
    expect read_file_bytes("scan/journal") is none and fossil("check").starts_with("ok")
    expect fossil("slice z 0").replace("3", "1") == painted.replace("3", "1")
  })
}

test "whatever fails, an edit doesn't lose the one that's left in the journal" with scenarios {
  set_time_limit(120s)
  with_store(() => {
    leave_paint_in_journal()
    change = each(Edit.merge, Edit.cut_rock, Edit.import, Edit.displace)
    check_all_or_nothing(change.arguments, reads: whole_state)
  })
}

test "two commands at once act as if one ran after the other" with scenarios {
  set_time_limit(120s)
  commands = Edit.all.map(change => (change.arguments, change.input))
    + [("scan slice z 0", ""), ("scan volumes", ""), ("scan check", "")]
    + [("scan export - --encoding text", "")]
  with_store(() => {
    paint_merged_sample()
    (first, first_input) = each(commands)
    second = each(Edit.cut, Edit.merge, Edit.displace).arguments
    check_concurrent(first, second, reads: whole_state, first_input: first_input)
  })
}

// How `scan` comes to name the second store in place of the first.
type Switch = link | move

fn Switch.prepare(self, first: Backup, second: Backup) {
  by_hand(() => for name in ["scan", "first", "second"] { io.remove_tree("./{name}") })
  by_hand(() => io.make_folders("first"))
  for name, contents in first { write_file("first/{name}", contents) }
  for name, contents in second { write_file("second/{name}", contents) }
  by_hand(() => match self {
    :link => file_details.make_symlink("first", "scan")
    :move => io.rename("first", "scan")
  })
}

fn Switch.make(self) {
  by_hand(() => match self {
    :link => {
      file_details.make_symlink("second", "next")
      io.rename("next", "scan")
    }
    :move => {
      io.rename("scan", "first")
      io.rename("second", "scan")
    }
  })
}

// Switches stores before each of the command's file operations, once it has opened the folder.
fn expect_to_stay_put(arguments: Str, input: Str, other: Backup, to_open: Int = 1) {
  before = back_up()
  undisturbed = run_command(arguments, input: input)
  after = back_up()
  switch = each(Switch.all)
  var operation = to_open + 1
  loop {
    switch.prepare(before, other)
    (outcome, some(_)) = sim.pause_at_file_operation(
      operation,
      1m,
      () => run_command(arguments, input: input),
      _ => switch.make(),
    ) else break

    expect (operation, back_up()) == (operation, other)
    expect outcome == undisturbed and back_up("first") == after
    operation += 1
  }

  expect undisturbed.exit_code == 0 and operation > to_open + 1
}

test "a command finishes in the store where it began, and leaves the other alone" with scenarios {
  set_time_limit(120s)
  commands = Edit.all.map(change => (change.arguments, change.input))
    + [("scan volumes", ""), ("scan export - --encoding text", "")]
  with_store(() => {
    _ = fossil("paint 3 box 0-4 0 1")
    other = back_up()
    paint_merged_sample()
    (arguments, input) = each(commands)
    expect_to_stay_put(arguments, input, other)
  })
}

test "a command stays where it began as it applies a journal or creates a store" with scenarios {
  set_time_limit(120s)
  with_store(() => {
    other = back_up()
    if each(true, false) {
      leave_paint_in_journal()
      expect_to_stay_put("scan add claw", "", other)
    } else {
      lose_file("labels")

      // It makes sure of the folder before it opens it.
      expect_to_stay_put("scan create 1 1 1", "", other, to_open: 6)
    }
  })
}

test "a store's files can be links within its folder, but not out of it" with scenarios {
  with_store(() => {
    paint_merged_sample()
    name = each("labels", "index", "blocks")
    target = each("kept/it", "./kept/../it", "../scan/it", "/here/scan/it", "../outside")
    by_hand(() => {
      io.make_folders("scan/kept")
      io.rename(
        "scan/{name}",
        system.any_path(if target[0] == '/' { target } else { "scan/{target}" }),
      )
      file_details.make_symlink(system.any_path(target), "scan/{name}")
    })

    if target == "../outside" {
      expect_failure("fold", 3, "\"scan/{name}\": access is denied")
    } else {
      expect fossil("fold") == "folded 4 blocks, 0 left\n" and fossil("check").starts_with("ok")
      expect by_hand(() => file_details.link_target("scan/{name}")) == target.bytes
    }
  })
}

test "the first paint makes the file that a link within its folder leads to" with scenarios {
  with_store(() => {
    by_hand(() => file_details.make_symlink("cubes", "scan/blocks"))
    paint_merged_sample()
    expect not contents_of("scan/cubes").is_empty()
  })
}
