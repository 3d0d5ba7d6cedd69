// The ways for a command to get at a store. Each one waits for its turn, holds the store's lock
// while it works, and commits what it has changed.

import file_changes
import io
import system { Disk, Stdout }
import ./files { Damaged, Head }
import ./folder { Folder, FolderError }
import ./geometry { Grid }
import ./journal { Journal }
import ./labels { Labels }
import ./snapshot { Snapshot }
import ./transaction { Transaction }
import ./turns

pub fn create(store_path: Path, grid: Grid) {
  folder = Folder.open_or_create(store_path)
  _lock = turns.wait_to_edit(folder)
  if not folder.is_empty() { fail FolderError.not_empty }

  folder.save(:labels, Head.new(grid).encode())
}

// Takes the lock, and finishes any edit that was interrupted after its commit.
fn lock_to_edit(folder: Folder) -> io.Lock {
  claim before journal.apply(_) { io.Folder.lock(shared: false) returned _ }
  claim if succeeds { journal.apply returned _ }

  lock = turns.wait_to_edit(folder)
  journal.apply(folder)
  lock
}

// Labels from an older backup pass their own checksum, and only the index shows that they're stale.
fn load_current_head(folder: Folder) -> Head {
  head = Head.load(folder)
  if files.read_index(folder, head) is some(encoded) { head.check_index(encoded) }
  head
}

pub fn read_labels(store_path: Path) -> Labels {
  claim never uses files except [files.read, io.Folder.lock, Disk.lock]

  folder = Folder.open_to_read(store_path)
  _lock = turns.wait_to_read(folder)
  if Journal.open(folder) is some(pending) { return pending.summary.head.labels }
  load_current_head(folder).labels
}

// This replaces one small file. It reads no block, and only takes the index's checksum.
pub fn change_labels<T: Owned, E>(store_path: Path, change: fn(edit Labels) -> T fails E) -> T {
  // It starts from the last commit, and changes the store by one save, which is durable.
  claim before load_current_head(_) { lock_to_edit returned _ }
  claim before Head.change_labels(head, _) { last load_current_head returned head }
  claim never uses files except [files.read, Folder.open_to_edit, lock_to_edit, Folder.save]
  claim if succeeds { last Folder.save(_, file, _) returned _ and file == :labels }

  // What it saves is what `change` made.
  claim if succeeds {
    last Folder.save(_, _, saved) returned _
      and any Head.change_labels(changed, _) returned _ { saved == changed.encode() }
  }

  folder = Folder.open_to_edit(store_path)
  _lock = lock_to_edit(folder)
  var head = load_current_head(folder)
  answer = head.change_labels(change)
  folder.save(:labels, head.encode())
  answer
}

// No edit starts until this is dropped.
pub type Reading { folder: Folder, lock: io.Lock, pub readonly snapshot: Snapshot }

// This is for a caller that prints or writes a file as it reads, which `read` doesn't allow.
pub fn start_reading(store_path: Path) -> Reading {
  claim never uses files except [files.read, io.Folder.lock, Disk.lock]

  folder = Folder.open_to_read(store_path)
  lock = turns.wait_to_read(folder)
  Reading { lock, snapshot: Snapshot.load(folder), folder }
}

pub fn read<T: Owned, E>(
  store_path: Path,
  look: fn(Snapshot) -> T fails E | Damaged | io.Error,
) -> T {
  claim never uses files except [files.read, io.Folder.lock, Disk.lock]

  // What reads the output may be waiting to edit, so nothing is printed while the store is held.
  claim never uses Stdout

  reading = start_reading(store_path)
  look(reading.snapshot)
}

// Makes all of the edit or none of it. If `work` fails, the store is as it was.
pub fn edit_blocks<T: Owned, E>(store_path: Path, work: fn(edit Transaction) -> T fails E) -> T {
  edit_blocks_in(Folder.open_to_edit(store_path), work)
}

// This is `edit_blocks` for a caller that has opened the folder itself. An import does, since it
// checks its file after it has settled on a store, but before it waits its turn.
pub fn edit_blocks_in<T: Owned, E>(folder: Folder, work: fn(edit Transaction) -> T fails E) -> T {
  // It starts from the last commit, and changes the store only by way of the journal.
  claim before Folder.save_by_writer(_, _, _) { lock_to_edit returned _ }
  claim never uses files except [
    files.read,
    io.Folder.lock,
    Disk.lock,
    Folder.save_by_writer,
    file_changes.Writer.add,
    journal.apply,
  ]

  // It succeeds just when the journal has been saved durably.
  claim before Folder.save_by_writer(_, file, _) { file == :journal }
  claim succeeds == Folder.save_by_writer returned _
  claim if succeeds { file_changes.PendingFile.commit returned _ }

  // Like `read`, it prints nothing while the store is held.
  claim never uses Stdout

  lock = lock_to_edit(folder)
  var answer: T? = none
  folder.save_by_writer(:journal, (edit out) => {
    var transaction = Transaction.begin(folder, edit out)
    answer = work(edit transaction)
    out = transaction.finish()
  })

  // The edit is committed, so it would be wrong to report it as failed.
  journal.apply(folder) catch e {
    _ = take lock
    Log.line("fossil: the edit is saved, but stays in the journal until the next one: {e}")
  }

  answer else panic("the journal is only saved once the work has succeeded")
}
