// A store that's replaced while a command is running, or whose files are links.

import file_details
import io
import sim
import system
import server/scenarios { run_command, write_file }
import ./helpers {
  Backup, Edit, back_up, by_hand, contents_of, expect_failure, fossil, leave_paint_in_journal,
  lose_file, paint_merged_sample, with_store,
}

// How `scan` comes to name the second store in place of the first.
type Switch = link | move

fn Switch.prepare(self, first: Backup, second: Backup) {
  by_hand(() => for name in ["scan", "first", "second"] { io.remove_tree("./{name}") })
  by_hand(() => io.make_folders("first"))
  for name, contents in first { write_file("first/{name}", contents) }
  for name, contents in second { write_file("second/{name}", contents) }
  by_hand(() => match self {
    :link => file_details.make_symlink("first", "scan")
    :move => io.rename("first", "scan")
  })
}

fn Switch.make(self) {
  by_hand(() => match self {
    :link => {
      file_details.make_symlink("second", "next")
      io.rename("next", "scan")
    }
    :move => {
      io.rename("scan", "first")
      io.rename("second", "scan")
    }
  })
}

// Switches stores before each of the command's file operations, once it has opened the folder.
fn expect_to_stay_put(arguments: Str, input: Str, other: Backup, to_open: Int = 1) {
  before = back_up()
  undisturbed = run_command(arguments, input: input)
  after = back_up()
  switch = each(Switch.all)
  var operation = to_open + 1
  loop {
    switch.prepare(before, other)
    (outcome, some(_)) = sim.pause_at_file_operation(
      operation,
      1m,
      () => run_command(arguments, input: input),
      _ => switch.make(),
    ) else break

    expect (operation, back_up()) == (operation, other)
    expect outcome == undisturbed and back_up("first") == after
    operation += 1
  }

  expect undisturbed.exit_code == 0 and operation > to_open + 1
}

test "a command finishes in the store where it began, and leaves the other alone" with scenarios {
  set_time_limit(120s)
  commands = Edit.all.map(change => (change.arguments, change.input))
    + [("scan volumes", ""), ("scan export - --encoding text", "")]
  with_store(() => {
    _ = fossil("paint 3 box 0-4 0 1")
    other = back_up()
    paint_merged_sample()
    (arguments, input) = each(commands)
    expect_to_stay_put(arguments, input, other)
  })
}

test "a command stays where it began as it applies a journal or creates a store" with scenarios {
  set_time_limit(120s)
  with_store(() => {
    other = back_up()
    if each(true, false) {
      leave_paint_in_journal()
      expect_to_stay_put("scan add claw", "", other)
    } else {
      lose_file("labels")

      // It makes sure of the folder before it opens it.
      expect_to_stay_put("scan create 1 1 1", "", other, to_open: 6)
    }
  })
}

test "a store's files can be links within its folder, but not out of it" with scenarios {
  with_store(() => {
    paint_merged_sample()
    name = each("labels", "index", "blocks")
    target = each("kept/it", "./kept/../it", "../scan/it", "/here/scan/it", "../outside")
    by_hand(() => {
      io.make_folders("scan/kept")
      io.rename(
        "scan/{name}",
        system.any_path(if target[0] == '/' { target } else { "scan/{target}" }),
      )
      file_details.make_symlink(system.any_path(target), "scan/{name}")
    })

    if target == "../outside" {
      expect_failure("fold", 3, "\"scan/{name}\": access is denied")
    } else {
      expect fossil("fold") == "folded 4 blocks, 0 left\n" and fossil("check").starts_with("ok")
      expect by_hand(() => file_details.link_target("scan/{name}")) == target.bytes
    }
  })
}

test "the first paint makes the file that a link within its folder leads to" with scenarios {
  with_store(() => {
    by_hand(() => file_details.make_symlink("cubes", "scan/blocks"))
    paint_merged_sample()
    expect not contents_of("scan/cubes").is_empty()
  })
}
