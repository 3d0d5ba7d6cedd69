// These tests run the real main on a simulated machine, with a store in the folder `scan`.

import file_details
import sim
import system
import server/scenarios {
  CommandResult, check_all_or_nothing, check_concurrent, read_file_bytes, run_command, write_file,
}
import ./commands/helpers {
  Backup, Edit, back_up, by_hand, contents_of, damage, expect_failure, fossil, leave_in_journal,
  leave_paint_in_journal, lose_file, paint_merged_sample, whole_state, with_machine, with_store,
}

test "labels are added, merged and listed" with scenarios {
  with_store(() => {
    _ = fossil("merge 2 1")
    expect fossil("volumes") == "0\t30\trock\n1\t0\tskull\n2\t-\tmerged into 1\n3\t0\tfeather\n"
    expect_failure("merge 2 3", 1, "label 2 was merged into label 1")
    expect_failure("merge 4 3", 1, "there's no label 4")
  })
}

test "a store is only made in an empty folder" with scenarios {
  with_machine(() => {
    expect_failure("volumes", 1, "there's no store in that folder")
    write_file("notes", "")
    expect run_command("notes add skull").exit_code == 1
    expect run_command("scan create 0 1 1").exit_code == 2
    _ = fossil("create 1000000 1000000 1000000")
    expect_failure("create 1 1 1", 1, "a new store needs an empty folder")
    expect fossil("volumes") == "0\t1000000000000000000\trock\n"
  })
}

test "a store is made whole or not at all" with scenarios {
  with_machine(() => check_all_or_nothing("scan create 2 2 2", reads: ["scan volumes"]))
}

test "a merge is made whole or not at all" with scenarios {
  with_store(() => check_all_or_nothing("scan merge 2 1", reads: ["scan volumes"]))
}

test "a flipped bit or a lost end is reported" (position: u16, bit: u8?) with scenarios {
  with_store(() => {
    paint_merged_sample()
    expect fossil("check").starts_with("ok: 5 x 3 x 2 cubes, with 5 of 6 blocks stored")

    // Painting all of the blocks afresh leaves no gaps, in which damage wouldn't matter.
    _ = fossil("paint 0 box 0-4 0-2 0-1")
    _ = fossil("paint 1 ball 2 1 0 2")
    name = each("labels", "index", "blocks")
    damage("scan/{name}", position, bit)

    for command in ["check", "slice z 0", "paint 3 box 0-4 0-2 0"] {
      outcome = run_command("scan {command}")
      expect outcome.exit_code == 3 and outcome.stderr.ends_with("is damaged\n")
    }
  })
}

test "a file from an older backup is reported" with scenarios {
  with_store(() => {
    _ = fossil("paint 1 box 0 0 0")
    name = each("labels", "index", "blocks")
    backup = contents_of("scan/{name}")
    _ = fossil("paint 2 box 0 0 0")
    write_file("scan/{name}", backup)
    message = if name == "blocks" { "block 0 is damaged" } else { "the index is damaged" }
    expect_failure("slice z 0", 3, message)
    if name != "blocks" { expect_failure("volumes", 3, message) }
  })
}

test "labels from before the first paint aren't taken for an empty store" with scenarios {
  with_store(() => {
    backup = contents_of("scan/labels")
    _ = fossil("paint 1 box 0 0 0")
    write_file("scan/labels", backup)
    expect_failure("paint 2 box 4 0 0", 3, "the index is damaged")
    expect_failure("volumes", 3, "the index is damaged")
  })
}

test "labels from an older backup don't give out a number that's in a palette" with scenarios {
  with_store(() => {
    backup = contents_of("scan/labels")
    expect fossil("add claw") == "4\n"
    _ = fossil("paint 4 box 0 0 0")
    write_file("scan/labels", backup)
    expect_failure("add tooth", 3, "the index is damaged")
  })
}

test "a renumber that meets a damaged block changes nothing" with scenarios {
  with_store(() => {
    paint_merged_sample()
    _ = fossil("paint 3 box 4 2 1")
    damage("scan/blocks", u16(contents_of("scan/blocks").size - 1), 0)
    expect_to_report_damage("scan renumber 3 {each(2, 9)}")
  })
}

test "the blocks before a damaged one are still listed" with scenarios {
  with_store(() => {
    _ = fossil("paint 1 box 0-3 0-1 0-1")
    damage("scan/blocks", u16(contents_of("scan/blocks").size - 1), 0)
    stdout = "0\t0-1 0-1 0-1\t0-bit\t1:8\n"
    expect run_command("scan blocks")
      == CommandResult { exit_code: 3, stdout, stderr: "fossil: block 1 is damaged\n" }
  })
}

test "a lost index or file of blocks is reported" with scenarios {
  with_store(() => {
    paint_merged_sample()
    lose_file(each("index", "blocks"))
    for command in ["check", "slice z 0", "blocks", "paint 3 box 0 0 0", "fold"] {
      outcome = run_command("scan {command}")
      expect outcome.exit_code == 3 and outcome.stdout == ""
    }
  })
}

test "a store that has lost its labels isn't taken for no store" with scenarios {
  with_store(() => {
    paint_merged_sample()
    lose_file("labels")
    expect_failure("check", 3, `"scan/labels": no such file or folder`)
  })
}

test "a lost file of blocks can still be put back after a paint" with scenarios {
  with_store(() => {
    _ = fossil("paint 1 box 0 0 0")
    backup = back_up()
    lose_file("blocks")
    expect_failure("paint 2 box 4 2 1", 3, "the file of blocks is damaged")
    restore(backup, ["blocks"])
    expect fossil("check").starts_with("ok")
  })
}

test "whatever fails, an edit is made whole or not at all" with scenarios {
  set_time_limit(120s)
  with_store(() => {
    paint_merged_sample()
    change = each(Edit.all)
    check_all_or_nothing(change.arguments, input: change.input, reads: whole_state)
  })
}

// The first edit has to make the index and the file of blocks.
test "whatever fails, a store's first edit of blocks is made whole or not at all" with scenarios {
  set_time_limit(120s)
  change = each(Edit.strokes, Edit.cut_rock, Edit.import, Edit.renumber)
  with_store(() => check_all_or_nothing(change.arguments, input: change.input, reads: whole_state))
}

test "an edit that reached the journal has succeeded, and the next one applies it" with scenarios {
  with_store(() => {
    leave_paint_in_journal()
    painted = "3 3 1 1 1\n3 3 1 3 1\n3 3 . 1 1\n"
    expect fossil("slice z 0") == painted and fossil("check").starts_with("ok")
    expect fossil("volumes") == "0\t16\trock\n1\t7\tskull\n2\t-\tmerged into 1\n3\t7\tfeather\n"

    _ = fossil(each("add claw", "merge 3 1", "fold", "paint 3 box 4 2 1"))
    expect read_file_bytes("scan/journal") is none and fossil("check").starts_with("ok")
    expect fossil("slice z 0").replace("3", "1") == painted.replace("3", "1")
  })
}

test "whatever fails, an edit doesn't lose the one that's left in the journal" with scenarios {
  set_time_limit(120s)
  with_store(() => {
    leave_paint_in_journal()
    change = each(Edit.merge, Edit.cut_rock, Edit.import, Edit.displace)
    check_all_or_nothing(change.arguments, reads: whole_state)
  })
}

// With a journal waiting, parts of the other files are stale, and damage there does no harm.
test "damage is never shown, nor built on" (position: u16, bit: u8?) with scenarios {
  set_time_limit(120s)
  with_store(() => {
    leave_paint_in_journal()
    reads = [
      "volumes",
      "slice z 0",
      "slice x 4",
      "blocks",
      "blocks 1",
      "check",
      "export - --encoding text",
    ]
    answers = reads.map(command => fossil(command))
    damage("scan/{each("labels", "index", "blocks", "journal")}", position, bit)

    for _ in 0..2 {
      for i, command in reads {
        outcome = run_command("scan {command}")
        if outcome.exit_code == 0 {
          expect outcome.stdout == answers[i]
        } else {
          expect outcome.exit_code == 3 and outcome.stderr.ends_with("is damaged\n")
          expect answers[i].starts_with(outcome.stdout)
        }
      }

      // This changes nothing, but applies the journal if it can.
      applied = run_command("scan paint 3 box 0 0 0")
      expect applied.exit_code == 0 or applied.stderr.ends_with("is damaged\n")
    }
  })
}

const file_names: List<Text> = ["labels", "index", "blocks", "journal"]

fn restore(backup: Backup, names: [Text]) {
  for name in names {
    if backup.get(name) is some(contents) {
      write_file("scan/{name}", contents)
    } else {
      lose_file(name)
    }
  }
}

// Each of these changes some blocks.
const history: List<Text> = [
  "paint 1 box 0-2 0-1 0",
  "paint 2 ball 3 1 0 1",
  "cut 1 snout --through 0,0,0 --toward 1,0,0",
  "paint 0 box 2-4 0-2 0-1",
]

// Returns backups from before the history, and from after each of its edits.
fn back_up_history() -> List<Backup> {
  var backups: List<Backup> = [back_up()]
  for command in history {
    _ = fossil(command)
    backups.push(back_up())
  }

  backups
}

// It leaves the files alone, so putting the right one back still mends the store.
fn expect_to_report_damage(arguments: Str, input: Str = "") {
  before = back_up()
  outcome = run_command(arguments, input: input)
  expect (arguments, outcome.exit_code, outcome.stdout) == (arguments, 3, "")
  expect back_up() == before
}

fn expect_all_to_report_damage() {
  expect_to_report_damage("scan export -")
  expect_to_report_damage("scan renumber 1 1")
  for arguments in whole_state { expect_to_report_damage(arguments) }
  for change in Edit.all { expect_to_report_damage(change.arguments, change.input) }
}

fn expect_block_edits_to_report_damage() {
  expect_to_report_damage("scan fold --limit 0")  // This one reads no block.
  for change in Edit.all {
    if change is not :add | :merge { expect_to_report_damage(change.arguments, change.input) }
  }
}

test "no command uses labels and an index from different times" with scenarios {
  with_store(() => {
    backups = back_up_history()
    (now, other) = (each(0..backups.size), each(0..backups.size))
    if now == other { return }
    restore(backups[now], file_names)
    restore(backups[other], [each("labels", "index")])
    expect_all_to_report_damage()
  })
}

test "a journal that's left behind doesn't ruin a restored backup" with scenarios {
  with_store(() => {
    _ = fossil("paint 1 box 0-4 0-2 1")
    backup = back_up()
    leave_paint_in_journal()
    restore(backup, backup.keys())
    expect_to_report_damage("scan add claw")

    lose_file("journal")
    expect fossil("slice x 0") == ". . .\n1 1 1\n" and fossil("check").starts_with("ok")
  })
}

test "a journal is only used with the files from just before or after its edit" with scenarios {
  with_store(() => {
    backups = back_up_history()
    at = each(0..history.size)
    restore(backups[at], file_names)
    leave_in_journal(history[at], unsavable: "labels")

    other = each(0..backups.size)
    restore(backups[other], ["labels", "index", "blocks"])
    if other == at or other == at + 1 {
      expect fossil("check").starts_with("ok")
      _ = fossil("fold")
      expect back_up() == backups[at + 1]
    } else {
      expect_all_to_report_damage()
    }
  })
}

test "whichever files are lost, no command that needs one goes on" with scenarios {
  with_store(() => {
    paint_merged_sample()
    lost = back_up().keys().filter(_ => each(false, true))
    if lost.size is 0 | 3 { return }
    for name in lost { lose_file(name) }
    if lost == ["blocks"] {
      expect_block_edits_to_report_damage()
    } else {
      expect_all_to_report_damage()
    }
  })
}

test "no edit writes to a file of blocks that's been cut short" with scenarios {
  with_store(() => {
    paint_merged_sample()
    contents = contents_of("scan/blocks")
    write_file("scan/blocks", contents[..each(0..contents.size)])
    expect_block_edits_to_report_damage()
  })
}

test "a waiting journal is kept until a lost file of blocks is put back" with scenarios {
  with_store(() => {
    leave_paint_in_journal()
    lose_file("blocks")
    for change in Edit.all { expect_to_report_damage(change.arguments, change.input) }
  })
}

test "a waiting journal replaces lost labels or a lost index" with scenarios {
  with_store(() => {
    leave_paint_in_journal()
    volumes = fossil("volumes")
    lose_file(each("labels", "index"))
    expect fossil("volumes") == volumes
    _ = fossil("fold --limit 0")
    expect back_up().keys() == ["blocks", "index", "labels"]
    expect fossil("volumes") == volumes and fossil("check").starts_with("ok")
  })
}

test "two commands at once act as if one ran after the other" with scenarios {
  set_time_limit(120s)
  commands = Edit.all.map(change => (change.arguments, change.input))
    + [("scan slice z 0", ""), ("scan volumes", ""), ("scan check", "")]
    + [("scan export - --encoding text", "")]
  with_store(() => {
    paint_merged_sample()
    (first, first_input) = each(commands)
    second = each(Edit.cut, Edit.merge, Edit.displace).arguments
    check_concurrent(first, second, reads: whole_state, first_input: first_input)
  })
}

// How `scan` comes to name the second store in place of the first.
type Switch = link | move

fn Switch.prepare(self, first: Backup, second: Backup) {
  by_hand(() => for name in ["scan", "first", "second"] { io.remove_tree("./{name}") })
  by_hand(() => io.make_folders("first"))
  for name, contents in first { write_file("first/{name}", contents) }
  for name, contents in second { write_file("second/{name}", contents) }
  by_hand(() => match self {
    :link => file_details.make_symlink("first", "scan")
    :move => io.rename("first", "scan")
  })
}

fn Switch.make(self) {
  by_hand(() => match self {
    :link => {
      file_details.make_symlink("second", "next")
      io.rename("next", "scan")
    }
    :move => {
      io.rename("scan", "first")
      io.rename("second", "scan")
    }
  })
}

// Switches stores before each of the command's file operations, once it has opened the folder.
fn expect_to_stay_put(arguments: Str, input: Str, other: Backup, to_open: Int = 1) {
  before = back_up()
  undisturbed = run_command(arguments, input: input)
  after = back_up()
  switch = each(Switch.all)
  var operation = to_open + 1
  loop {
    switch.prepare(before, other)
    (outcome, some(_)) = sim.pause_at_file_operation(
      operation,
      1m,
      () => run_command(arguments, input: input),
      _ => switch.make(),
    ) else break

    expect (operation, back_up()) == (operation, other)
    expect outcome == undisturbed and back_up("first") == after
    operation += 1
  }

  expect undisturbed.exit_code == 0 and operation > to_open + 1
}

test "a command finishes in the store where it began, and leaves the other alone" with scenarios {
  set_time_limit(120s)
  commands = Edit.all.map(change => (change.arguments, change.input))
    + [("scan volumes", ""), ("scan export - --encoding text", "")]
  with_store(() => {
    _ = fossil("paint 3 box 0-4 0 1")
    other = back_up()
    paint_merged_sample()
    (arguments, input) = each(commands)
    expect_to_stay_put(arguments, input, other)
  })
}

test "a command stays where it began as it applies a journal or creates a store" with scenarios {
  set_time_limit(120s)
  with_store(() => {
    other = back_up()
    if each(true, false) {
      leave_paint_in_journal()
      expect_to_stay_put("scan add claw", "", other)
    } else {
      lose_file("labels")

      // It makes sure of the folder before it opens it.
      expect_to_stay_put("scan create 1 1 1", "", other, to_open: 6)
    }
  })
}

test "a store's files can be links within its folder, but not out of it" with scenarios {
  with_store(() => {
    paint_merged_sample()
    name = each("labels", "index", "blocks")
    target = each("kept/it", "./kept/../it", "../scan/it", "/here/scan/it", "../outside")
    by_hand(() => {
      io.make_folders("scan/kept")
      io.rename(
        "scan/{name}",
        system.any_path(if target[0] == '/' { target } else { "scan/{target}" }),
      )
      file_details.make_symlink(system.any_path(target), "scan/{name}")
    })

    if target == "../outside" {
      expect_failure("fold", 3, "\"scan/{name}\": access is denied")
    } else {
      expect fossil("fold") == "folded 4 blocks, 0 left\n" and fossil("check").starts_with("ok")
      expect by_hand(() => file_details.link_target("scan/{name}")) == target.bytes
    }
  })
}

test "the first paint makes the file that a link within its folder leads to" with scenarios {
  with_store(() => {
    by_hand(() => file_details.make_symlink("cubes", "scan/blocks"))
    paint_merged_sample()
    expect not contents_of("scan/cubes").is_empty()
  })
}
