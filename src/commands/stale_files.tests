// A store whose files are from different times, as after restoring part of a backup.

import server/scenarios { write_file }
import ./helpers {
  Backup, back_up, contents_of, expect_all_to_report_damage, expect_failure,
  expect_to_report_damage, fossil, leave_in_journal, leave_paint_in_journal, lose_file, restore,
  with_store,
}

test "a file from an older backup is reported" with scenarios {
  with_store(() => {
    _ = fossil("paint 1 box 0 0 0")
    name = each("labels", "index", "blocks")
    backup = contents_of("scan/{name}")
    _ = fossil("paint 2 box 0 0 0")
    write_file("scan/{name}", backup)
    message = if name == "blocks" { "block 0 is damaged" } else { "the index is damaged" }
    expect_failure("slice z 0", 3, message)
    if name != "blocks" { expect_failure("volumes", 3, message) }
  })
}

test "labels from before the first paint aren't taken for an empty store" with scenarios {
  with_store(() => {
    backup = contents_of("scan/labels")
    _ = fossil("paint 1 box 0 0 0")
    write_file("scan/labels", backup)
    expect_failure("paint 2 box 4 0 0", 3, "the index is damaged")
    expect_failure("volumes", 3, "the index is damaged")
  })
}

test "labels from an older backup don't give out a number that's in a palette" with scenarios {
  with_store(() => {
    backup = contents_of("scan/labels")
    expect fossil("add claw") == "4\n"
    _ = fossil("paint 4 box 0 0 0")
    write_file("scan/labels", backup)
    expect_failure("add tooth", 3, "the index is damaged")
  })
}

test "a journal that's left behind doesn't ruin a restored backup" with scenarios {
  with_store(() => {
    _ = fossil("paint 1 box 0-4 0-2 1")
    backup = back_up()
    leave_paint_in_journal()
    restore(backup, backup.keys())
    expect_to_report_damage("scan add claw")

    lose_file("journal")
    expect fossil("slice x 0") == ". . .\n1 1 1\n" and fossil("check").starts_with("ok")
  })
}

const file_names: List<Text> = ["labels", "index", "blocks", "journal"]

// Each of these changes some blocks.
const history: List<Text> = [
  "paint 1 box 0-2 0-1 0",
  "paint 2 ball 3 1 0 1",
  "cut 1 snout --through 0,0,0 --toward 1,0,0",
  "paint 0 box 2-4 0-2 0-1",
]

// Returns backups from before the history, and from after each of its edits.
fn back_up_history() -> List<Backup> {
  var backups: List<Backup> = [back_up()]
  for command in history {
    _ = fossil(command)
    backups.push(back_up())
  }

  backups
}

test "no command uses labels and an index from different times" with scenarios {
  with_store(() => {
    backups = back_up_history()
    (now, other) = (each(0..backups.size), each(0..backups.size))
    if now == other { return }
    restore(backups[now], file_names)
    restore(backups[other], [each("labels", "index")])
    expect_all_to_report_damage()
  })
}

test "a journal is only used with the files from just before or after its edit" with scenarios {
  with_store(() => {
    backups = back_up_history()
    at = each(0..history.size)
    restore(backups[at], file_names)
    leave_in_journal(history[at], unsavable: "labels")

    other = each(0..backups.size)
    restore(backups[other], ["labels", "index", "blocks"])
    if other == at or other == at + 1 {
      expect fossil("check").starts_with("ok")
      _ = fossil("fold")
      expect back_up() == backups[at + 1]
    } else {
      expect_all_to_report_damage()
    }
  })
}
