// A store whose files have been corrupted, cut short or lost.

import server/scenarios { CommandResult, run_command, write_file }
import ./helpers {
  Edit, back_up, contents_of, damage, expect_all_to_report_damage, expect_failure,
  expect_to_report_damage, fossil, leave_paint_in_journal, lose_file, paint_merged_sample, restore,
  with_store,
}

fn expect_block_edits_to_report_damage() {
  expect_to_report_damage("scan fold --limit 0")  // This one reads no block.
  for change in Edit.all {
    if change is not :add | :merge { expect_to_report_damage(change.arguments, change.input) }
  }
}

test "a flipped bit or a lost end is reported" (position: u16, bit: u8?) with scenarios {
  with_store(() => {
    paint_merged_sample()
    expect fossil("check").starts_with("ok: 5 x 3 x 2 cubes, with 5 of 6 blocks stored")

    // Painting all of the blocks afresh leaves no gaps, in which damage wouldn't matter.
    _ = fossil("paint 0 box 0-4 0-2 0-1")
    _ = fossil("paint 1 ball 2 1 0 2")
    name = each("labels", "index", "blocks")
    damage("scan/{name}", position, bit)

    for command in ["check", "slice z 0", "paint 3 box 0-4 0-2 0"] {
      outcome = run_command("scan {command}")
      expect outcome.exit_code == 3 and outcome.stderr.ends_with("is damaged\n")
    }
  })
}

// With a journal waiting, parts of the other files are stale, and damage there does no harm.
test "damage is never shown, nor built on" (position: u16, bit: u8?) with scenarios {
  set_time_limit(120s)
  with_store(() => {
    leave_paint_in_journal()
    reads = [
      "volumes",
      "slice z 0",
      "slice x 4",
      "blocks",
      "blocks 1",
      "check",
      "export - --encoding text",
    ]
    answers = reads.map(command => fossil(command))
    damage("scan/{each("labels", "index", "blocks", "journal")}", position, bit)

    for _ in 0..2 {
      for i, command in reads {
        outcome = run_command("scan {command}")
        if outcome.exit_code == 0 {
          expect outcome.stdout == answers[i]
        } else {
          expect outcome.exit_code == 3 and outcome.stderr.ends_with("is damaged\n")
          expect answers[i].starts_with(outcome.stdout)
        }
      }

      // This changes nothing, but applies the journal if it can.
      applied = run_command("scan paint 3 box 0 0 0")
      expect applied.exit_code == 0 or applied.stderr.ends_with("is damaged\n")
    }
  })
}

test "a renumber that meets a damaged block changes nothing" with scenarios {
  with_store(() => {
    paint_merged_sample()
    _ = fossil("paint 3 box 4 2 1")
    damage("scan/blocks", u16(contents_of("scan/blocks").size - 1), 0)
    expect_to_report_damage("scan renumber 3 {each(2, 9)}")
  })
}

test "the blocks before a damaged one are still listed" with scenarios {
  with_store(() => {
    _ = fossil("paint 1 box 0-3 0-1 0-1")
    damage("scan/blocks", u16(contents_of("scan/blocks").size - 1), 0)
    stdout = "0\t0-1 0-1 0-1\t0-bit\t1:8\n"
    expect run_command("scan blocks")
      == CommandResult { exit_code: 3, stdout, stderr: "fossil: block 1 is damaged\n" }
  })
}

test "no edit writes to a file of blocks that's been cut short" with scenarios {
  with_store(() => {
    paint_merged_sample()
    contents = contents_of("scan/blocks")
    write_file("scan/blocks", contents[..each(0..contents.size)])
    expect_block_edits_to_report_damage()
  })
}

test "a lost index or file of blocks is reported" with scenarios {
  with_store(() => {
    paint_merged_sample()
    lose_file(each("index", "blocks"))
    for command in ["check", "slice z 0", "blocks", "paint 3 box 0 0 0", "fold"] {
      outcome = run_command("scan {command}")
      expect outcome.exit_code == 3 and outcome.stdout == ""
    }
  })
}

test "a store that has lost its labels isn't taken for no store" with scenarios {
  with_store(() => {
    paint_merged_sample()
    lose_file("labels")
    expect_failure("check", 3, `"scan/labels": no such file or folder`)
  })
}

test "a lost file of blocks can still be put back after a paint" with scenarios {
  with_store(() => {
    _ = fossil("paint 1 box 0 0 0")
    backup = back_up()
    lose_file("blocks")
    expect_failure("paint 2 box 4 2 1", 3, "the file of blocks is damaged")
    restore(backup, ["blocks"])
    expect fossil("check").starts_with("ok")
  })
}

test "whichever files are lost, no command that needs one goes on" with scenarios {
  with_store(() => {
    paint_merged_sample()
    lost = back_up().keys().filter(_ => each(false, true))
    if lost.size is 0 | 3 { return }
    for name in lost { lose_file(name) }
    if lost == ["blocks"] {
      expect_block_edits_to_report_damage()
    } else {
      expect_all_to_report_damage()
    }
  })
}

test "a waiting journal is kept until a lost file of blocks is put back" with scenarios {
  with_store(() => {
    leave_paint_in_journal()
    lose_file("blocks")
    for change in Edit.all { expect_to_report_damage(change.arguments, change.input) }
  })
}

test "a waiting journal replaces lost labels or a lost index" with scenarios {
  with_store(() => {
    leave_paint_in_journal()
    volumes = fossil("volumes")
    lose_file(each("labels", "index"))
    expect fossil("volumes") == volumes
    _ = fossil("fold --limit 0")
    expect back_up().keys() == ["blocks", "index", "labels"]
    expect fossil("volumes") == volumes and fossil("check").starts_with("ok")
  })
}
