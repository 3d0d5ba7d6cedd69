// A store is a folder. Commands that read it share its lock, and those that edit it take turns.

import bytes
import file_changes
import file_trees
import io
import system { Disk, Stdout }
import ./block { Block }
import ./catalog { Catalog }
import ./files { Damaged, Head }
import ./folder { Folder, FolderError }
import ./geometry { BlockId, Grid }
import ./index { Location, is_in }
import ./journal { Journal }
import ./labels { Label, Labels, Name, same_numbers }
import ./snapshot { Snapshot }
import ./space { FreeSpace }
import ./turns

pub fn create(path: Path, grid: Grid) {
  folder = Folder.open_or_create(path)
  _lock = turns.wait_to_edit(folder)
  if not folder.opened.list_names().all(name => file_trees.is_unfinished(name)) {
    fail FolderError.not_empty
  }

  folder.save(:labels, Head.new(grid).encode())
}

// Takes the lock, and finishes any edit that was interrupted after its commit.
fn lock_to_edit(folder: Folder) -> io.Lock {
  claim before journal.apply(_) { io.Folder.lock(shared: false) returned _ }
  claim if succeeds { journal.apply returned _ }

  lock = turns.wait_to_edit(folder)
  journal.apply(folder)
  lock
}

// Labels from an older backup pass their own checksum, and only the index shows that they're stale.
fn load_current_head(folder: Folder) -> Head {
  head = Head.load(folder)
  if files.read_index(folder, head) is some(encoded) { head.check_index(encoded) }
  head
}

pub fn read_labels(path: Path) -> Labels {
  claim never uses files except [files.read, io.Folder.lock, Disk.lock]

  folder = Folder.open_to_read(path)
  _lock = turns.wait_to_read(folder)
  if Journal.open(folder) is some(pending) { return pending.summary.head.labels }
  load_current_head(folder).labels
}

// This replaces one small file. It reads no block, and only takes the index's checksum.
pub fn change_labels<T: Owned, E>(path: Path, change: fn(edit Labels) -> T fails E) -> T {
  // It starts from the last commit, and changes the store by one save, which is durable.
  claim before load_current_head(_) { lock_to_edit returned _ }
  claim before Head.change_labels(head, _) { last load_current_head returned head }
  claim never uses files except [files.read, Folder.open_to_edit, lock_to_edit, Folder.save]
  claim if succeeds { last Folder.save(_, file, _) returned _ and file == :labels }

  // What it saves is what `change` made.
  claim if succeeds {
    last Folder.save(_, _, saved) returned _
      and any Head.change_labels(changed, _) returned _ { saved == changed.encode() }
  }

  folder = Folder.open_to_edit(path)
  _lock = lock_to_edit(folder)
  var head = load_current_head(folder)
  answer = head.change_labels(change)
  folder.save(:labels, head.encode())
  answer
}

// No edit starts until this is dropped.
pub type Reading { folder: Folder, lock: io.Lock, pub readonly snapshot: Snapshot }

// This is for a caller that prints or writes a file as it reads, which `read` doesn't allow.
pub fn start_reading(path: Path) -> Reading {
  claim never uses files except [files.read, io.Folder.lock, Disk.lock]

  folder = Folder.open_to_read(path)
  lock = turns.wait_to_read(folder)
  Reading { lock, snapshot: Snapshot.load(folder), folder }
}

pub fn read<T: Owned, E>(path: Path, look: fn(Snapshot) -> T fails E | Damaged | io.Error) -> T {
  claim never uses files except [files.read, io.Folder.lock, Disk.lock]

  // What reads the output may be waiting to edit, so nothing is printed while the store is held.
  claim never uses Stdout

  reading = start_reading(path)
  look(reading.snapshot)
}

// An edit under way. Its blocks go straight into a draft of the journal, and aren't kept in memory.
pub type Transaction { snapshot: Snapshot, space: FreeSpace, draft: journal.Draft }
  // A byte of the file of blocks belongs to one block at most, and then isn't offered to another.
  claim every byte: Int {
    @snapshot.catalog.index.owners(byte) + @space.offers(byte) <= 1
  }

pub fn Transaction.catalog(self) -> read Catalog { @snapshot.catalog }
pub fn Transaction.add_label(edit self, name: Name) -> Label { @snapshot.catalog.add_label(name) }

pub fn Transaction.add_labels(edit self, names: [Name]) -> List<Label> {
  spec start = (old self).catalog().labels

  claim result.size == names.size and result.all_distinct(label => label)
  claim every i, label in result {
    not start.is_taken(label) and @catalog().labels.name_of(label) == names[i]
  }

  claim every other: Label {
    if start.is_taken(other) {
      @catalog().labels.slots.get(other) == start.slots.get(other)
    } else {
      @catalog().labels.is_taken(other) == result.has(other)
    }
  }

  @snapshot.catalog.add_labels(names)
}

// Replaces a block with what `change` makes of it. A transaction can do that once for each block.
pub fn Transaction.rewrite(edit self, id: BlockId, change: pure fn(Block, Labels) -> Block) {
  require not @draft.starts.has(id)
  claim never uses files except [files.read, journal.Draft.add]
  claim @catalog().grid == (old self).catalog().grid
  claim same_numbers(@catalog().labels, (old self).catalog().labels)

  // The catalog is told of the block that was read, and of just what `change` made of it.
  claim if succeeds {
    any Snapshot.block(_, read_id) returned found {
      made = change(found, (old self).catalog().labels)
      read_id == id
        and (made == found
          or any Catalog.replace(_, replaced, before, after, _) returned _ {
            replaced == id and before == found and after == made
          })
    }
  }

  claim before Catalog.replace(_, _, _, after, location) { is_in_draft(id, after, location) }

  before = @snapshot.block(id)
  after = change(before, @snapshot.catalog.labels)
  if after != before { @replace(id, before, after) }
}

// Unless a block is all rock, it's in the journal, and the index has its size and checksum.
pub spec fn is_in_draft(id: BlockId, block: Block, location: Location?) -> Bool {
  location is none
    or (location is some(place) and any journal.Draft.add(_, added, encoded) returned _ {
      added == id
        and bytes.spells(encoded, block)
        and place.extent.size == encoded.size
        and place.checksum == files.checksum(encoded)
    })
}

// Gives a label a number in the labels and the index, but not yet in the palettes. The caller has
// to go on to `swap_in_block` for each block that mentions either number, so package.stet keeps
// these two methods to src/renumber.stet.
pub fn Transaction.swap_in_catalog(edit self, label: Label, number: Label) {
  require @draft.starts.is_empty()

  @snapshot.catalog.renumber(label, number)
}

// Trades the two numbers in a block's palette, as the catalog already has, and folds the block.
pub fn Transaction.swap_in_block(edit self, id: BlockId, label: Label, number: Label) {
  before = @snapshot.block(id).with_swapped(label, number)
  @replace(id, before, before.folded(@snapshot.catalog.labels))
}

fn Transaction.replace(edit self, id: BlockId, before: Block, after: Block) {
  proved require after.is_exact()

  location: Location? = if after.is_all_rock() { none } else { @write(id, after) }

  // allow(slow-guard): it only loops over the two palettes, which `replace` does anyway.
  @snapshot.catalog.replace(id, before, after, location)
}

fn Transaction.write(edit self, id: BlockId, block: Block) -> Location {
  claim if succeeds {
    every byte: Int {
      @snapshot.catalog.index.owners(byte)
          - Int(is_in(byte, @snapshot.catalog.index.locations.get(id)))
          + Int(is_in(byte, result))
          + @space.offers(byte)
        <= 1
    }
  }

  encoded = bytes.encode(block)
  @draft.add(id, encoded)
  extent = @space.place(encoded.size, @snapshot.catalog.index.locations.get(id)?.extent)
  Location { extent, checksum: files.checksum(encoded) }
}

// Whether a block has been through `rewrite`, in the call that a claim is about.
pub spec fn was_rewritten(id: Int) -> Bool {
  any Transaction.rewrite(_, rewritten, _) returned _ { rewritten == id }
}

// Whether a block has been replaced, in the call that a claim is about. `rewrite` does that only if
// the block changes, and a renumber's `swap_in_block` always does.
pub spec fn was_replaced(id: Int) -> Bool {
  any Catalog.replace(_, replaced, _, _, _) returned _ { replaced == id }
}

pub fn edit_blocks<T: Owned, E>(path: Path, work: fn(edit Transaction) -> T fails E) -> T {
  edit_blocks_in(Folder.open_to_edit(path), work)
}

// Makes all of the edit or none of it. If `work` fails, the store is as it was.
pub fn edit_blocks_in<T: Owned, E>(folder: Folder, work: fn(edit Transaction) -> T fails E) -> T {
  // It starts from the last commit, and changes the store only by way of the journal.
  claim before Folder.save_by_writer(_, _, _) { lock_to_edit returned _ }
  claim never uses files except [
    files.read,
    io.Folder.lock,
    Disk.lock,
    Folder.save_by_writer,
    file_changes.Writer.add,
    journal.apply,
  ]

  // It succeeds just when the journal has been saved durably.
  claim before Folder.save_by_writer(_, file, _) { file == :journal }
  claim succeeds == Folder.save_by_writer returned _
  claim if succeeds { file_changes.PendingFile.commit returned _ }

  // Like `read`, it prints nothing while the store is held.
  claim never uses Stdout

  lock = lock_to_edit(folder)
  var answer: T? = none
  folder.save_by_writer(:journal, (edit out) => {
    snapshot = Snapshot.load(folder)
    space = FreeSpace.around(snapshot.catalog.index.extents()) else fail Damaged.index
    end = snapshot.catalog.index.end()
    files.check_blocks_reach(folder, end)

    origin = journal.Origin { index_checksum: Head.load(folder).index_checksum }
    draft = journal.Draft.new(out.take(), origin, end)
    var transaction = Transaction { snapshot, space, draft }
    answer = work(edit transaction)
    transaction.snapshot.catalog.release_aliases()
    out = journal.Draft.finish(take transaction.draft, transaction.snapshot.catalog)
  })

  // The edit is committed, so it would be wrong to report it as failed.
  journal.apply(folder) catch e {
    _ = take lock
    Log.line("fossil: the edit is saved, but stays in the journal until the next one: {e}")
  }

  answer else panic("the journal is only saved once the work has succeeded")
}
