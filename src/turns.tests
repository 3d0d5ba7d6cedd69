import system { FakeDisk }

with Fs, Disk, FileInfo, FileControl = FakeDisk.new()

// Returns how long a read gives way, and its round, while others hold these marks.
fn give_way_to(marks: [Int]) -> (Int, Int) {
  others = Folder.open_or_create("scan")
  for mark in marks { others.lock_byte(mark, :shared) }
  start = Clock.monotonic()
  round = give_way(Folder.open_or_create("scan"))
  ((Clock.monotonic() - start).seconds(), round)
}

test "a read waits longer only once two rounds have passed an edit, and never for good" {
  waiting = edit_mark(Clock.now())
  expect give_way_to([read_mark(3)]) == (0, 0)
  expect give_way_to([waiting]) == (30, 1)
  expect give_way_to([waiting, read_mark(0), read_mark(3)]) == (30, 1)
  expect give_way_to([waiting, read_mark(1), read_mark(2)]) == (30, 2)
  expect give_way_to([waiting, read_mark(2)]) == (60, 3)
  expect give_way_to([waiting, read_mark(3)]) == (120, 4)
}

test "a read gives way even if the clock has been set back" {
  expect give_way_to([edit_mark(Clock.now() + 1h)]) == (30, 1)
}

test "a read doesn't give way to an edit that came after it" {
  (edits, reader) = (Folder.open_or_create("scan"), Folder.open_or_create("scan"))
  edits.lock_byte(edit_mark(Clock.now()), :shared)
  expect has_edit_before(reader, Clock.now()) and not has_edit_before(reader, Clock.now() - 1s)
}
