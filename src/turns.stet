// Whose turn it is. Reads share the folder's lock, and an edit has it alone.
//
// That lock has no queue, so commands tell each other where they stand by marks. A mark is a shared
// lock on one byte of the open folder. It changes no file, and goes when its command ends or dies.

import io
import ./folder { Folder }

// `Disk.lock` and `Disk.is_locked` take positions up to 2^62, and at most 2^61 bytes at a time. So
// edits mark the lower half and reads the upper, and one call can search all of either half.
const marks_end = 1 << 62
const first_read_mark = marks_end / 2

// The mark of an edit at the start of 1970. A Moment is always within 2^59 microseconds of then, so
// even a badly set clock gives a mark in the lower half.
const epoch_mark = 1 << 59

// An edit's mark says when it began to wait, and a read's gives its round.
fn edit_mark(since: Moment) -> Int { epoch_mark + since.micros() }
fn read_mark(round: Int) -> Int { first_read_mark + round }

pub fn wait_to_edit(folder: Folder) -> io.Lock {
  mark = edit_mark(Clock.now())
  folder.lock_byte(mark, :shared)
  lock = folder.lock(shared: false)
  folder.lock_byte(mark, :unlock)
  lock
}

// The caller keeps the folder open for as long as the lock.
pub fn wait_to_read(folder: Folder) -> io.Lock {
  folder.lock_byte(read_mark(give_way(folder)), :shared)
  folder.lock(shared: true)
}

// Waits for the edits that are already waiting, and returns this read's round. That's 0 unless it
// runs out of patience and passes them. It's then one more than the lowest round under way, so no
// read joins that one, and it comes to an end.
fn give_way(folder: Folder) -> Int {
  arrived = Clock.now()
  start = Clock.monotonic()
  var round = 1
  while has_edit_before(folder, arrived) {
    if not folder.has_locked_byte(read_mark(0), read_mark(round))
        and folder.has_locked_byte(read_mark(round), marks_end) {
      round += 1
    }

    waited = Clock.monotonic() - start
    left = patience(round) - waited
    if left <= 0s { return round }
    if Timer.sleep(min(left, nap_after(waited))) != :woke { fail folder.error(:canceled) }
  }

  0
}

// Nothing wakes a read when a mark goes, so it naps and looks again. A nap is about a tenth of the
// wait so far, so that a short wait stays short, and a long one doesn't keep the processor busy.
// The longest, 50 ms, is too brief for a user to notice.
fn nap_after(waited: Duration) -> Duration { min(1ms + waited / 10, 50ms) }

// If every read waited 30 s, those that passed an edit could overlap for ever. So after two rounds
// the wait doubles, which leaves a longer gap each time, until one round ends before the next.
fn patience(round: Int) -> Duration {
  if round <= 2 { 30s } else { patience(round - 1) * 2 }
}

// A mark from the future was made before the clock was set back.
fn has_edit_before(folder: Folder, arrived: Moment) -> Bool {
  folder.has_locked_byte(0, edit_mark(arrived) + 1)
    or folder.has_locked_byte(edit_mark(Clock.now()) + 1, read_mark(0))
}
