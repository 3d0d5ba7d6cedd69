// What the tests of whole commands share. They run the real main on a simulated machine, with a
// store in the folder `scan`.

import file_details
import io
import server/scenarios { CommandResult, main_host, read_file_bytes, run_command, write_file }
import ../main

// Runs a command that has to succeed, and returns what it printed.
pub fn fossil(command: Str, input: Str = "") -> Text {
  outcome = run_command("scan {command}", input: input)
  expect outcome.stderr == "" and outcome.exit_code == 0
  outcome.stdout
}

pub fn expect_failure(command: Str, exit_code: Int, message: Str, input: Str = "") {
  expect run_command("scan {command}", input: input)
    == CommandResult { exit_code, stderr: "fossil: {message}\n" }
}

pub fn number_in(text: Str) -> Int { text.trim().to_int() else panic("{text} isn't a number") }

pub fn with_machine(scene: fn()) { scenarios.run(main.main, autostart: false, scene) }

pub const wing_file = "NRRD0004\r\nencoding: txt\r\ntype: int32_t\r\ndimension: 3\r\n"
  + "sizes: 3 2 1\r\nSegment0_LabelValue:=1\r\nSegment0_Name:=feathers: left wing\r\n"
  + "Segment1_LabelValue:=2\r\nSegment1_Name:=skull\r\n\r\n0 1 0\r\n2 2 1\r\n"

pub fn text_file(sizes: Str, values: Str, segments: Str = "") -> Text {
  "NRRD0004\ntype: uchar\ndimension: 3\nsizes: {sizes}\nencoding: text\n{segments}\n{values}\n"
}

// Starts with six blocks of rock, the labels 1, 2 and 3, and a file to import.
pub fn with_store(scene: fn()) {
  with_machine(() => {
    _ = fossil("create 5 3 2 --block 2")
    expect fossil("add skull jaw feather") == "1\n2\n3\n"
    write_file("wing.nrrd", wing_file)
    scene()
  })
}

// Label 2 is an alias of 1, and has the last column of blocks to itself.
pub fn paint_merged_sample() {
  _ = fossil("paint 1 box 0-2 0-1 0")
  _ = fossil("paint 2 box 3-4 0-2 0")
  _ = fossil("paint 3 box 3 1 0")
  _ = fossil("merge 2 1")
  expect fossil("slice z 0") == "1 1 1 1 1\n1 1 1 3 1\n. . . 1 1\n"
}

// Between them, these edits widen, narrow, move, add and remove blocks of the merged sample.
pub table Edit | arguments: Str                                    | input: Str {
  add          | "scan add claw"                                   | ""
  paint        | "scan paint 3 ball 1 1 0 1"                       | ""
  erase        | "scan paint 0 box 0-2 0-2 0-1"                    | ""
  strokes      | "scan strokes"                                    | "3 ball 1 1 0 1\n0 box 4 0-2 0\n1 box 0-2 1-2 1\n"
  merge        | "scan merge 1 3"                                  | ""
  cut          | "scan cut 1 snout --through 2,1,0 --toward 2,1,0" | ""
  cut_rock     | "scan cut 0 slab --through 2,1,0 --toward -1,2,1" | ""
  import       | "scan import wing.nrrd --at 1,1,0"                | ""
  renumber     | "scan renumber 1 300"                             | ""
  displace     | "scan renumber 3 2"                               | ""
  fold         | "scan fold"                                       | ""
}

// Between them, these reads show all that the store holds.
pub const whole_state: List<Text> = [
  "scan volumes", "scan slice z 0", "scan slice z 1", "scan blocks", "scan check",
]

// Does what a user would, beside the program.
pub fn by_hand<T: Owned>(work: fn() -> T fails io.Error) -> T {
  main_host().run_function(() => work() catch e { panic("{e}") })
}

pub fn contents_of(path: Str) -> List<u8> { read_file_bytes(path) else panic("there's no {path}") }

// The contents of every file in a store's folder, in the order of their names.
pub type Backup = Map<Text, List<u8>>

pub fn back_up(path: Path = "scan") -> Backup {
  by_hand(() => Map.of(io.list_names(path), name => (copy name, io.read("{path}/{name}"))))
}

// Flips one bit of a file, or else cuts it short.
pub fn damage(path: Str, position: u16, bit: u8?) {
  var contents = contents_of(path)
  at = Int(position) % contents.size
  if bit is some(n) { contents[at] ^= u8(1) << (n % 8) } else { contents.truncate(at) }
  write_file(path, contents)
}

pub fn lose_file(name: Str) {
  main_host().edit_disk(disk => { _ = disk.files.swap_remove("scan/{name}") })
}

fn set_mode(name: Str, mode: Int) { by_hand(() => file_details.chmod("scan/{name}", mode)) }

// Runs an edit while one of the store's files is read-only, so that its journal can't be applied.
pub fn leave_in_journal(command: Str, unsavable: Str) {
  set_mode(unsavable, 0o444)
  outcome = run_command("scan {command}")
  set_mode(unsavable, 0o644)
  expect outcome.exit_code == 0 and outcome.stderr.contains("the edit is saved, but stays")
  expect read_file_bytes("scan/journal") is not none
}

// Merges, and then paints while the index can't be saved.
pub fn leave_paint_in_journal() {
  paint_merged_sample()
  leave_in_journal("paint 3 box 0-1 0-2 0", unsavable: "index")
}

pub fn restore(backup: Backup, names: [Text]) {
  for name in names {
    if backup.get(name) is some(contents) {
      write_file("scan/{name}", contents)
    } else {
      lose_file(name)
    }
  }
}

// It leaves the files alone, so putting the right one back still mends the store.
pub fn expect_to_report_damage(arguments: Str, input: Str = "") {
  before = back_up()
  outcome = run_command(arguments, input: input)
  expect (arguments, outcome.exit_code, outcome.stdout) == (arguments, 3, "")
  expect back_up() == before
}

pub fn expect_all_to_report_damage() {
  expect_to_report_damage("scan export -")
  expect_to_report_damage("scan renumber 1 1")
  for arguments in whole_state { expect_to_report_damage(arguments) }
  for change in Edit.all { expect_to_report_damage(change.arguments, change.input) }
}
