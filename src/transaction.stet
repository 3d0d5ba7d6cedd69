// An edit under way. Its blocks go straight into a draft of the journal, and aren't kept in memory.

import bytes
import file_changes { Writer }
import ./block { Block }
import ./catalog { Catalog }
import ./files { Damaged, Head }
import ./folder { Folder }
import ./geometry { BlockId }
import ./index { Location, is_in }
import ./journal
import ./labels { Label, Labels, Name, same_numbers }
import ./snapshot { Snapshot }
import ./space { FreeSpace }

pub type Transaction { snapshot: Snapshot, space: FreeSpace, draft: journal.Draft }
  // A byte of the file of blocks belongs to one block at most, and then isn't offered to another.
  claim every byte: Int {
    @snapshot.catalog.index.owners(byte) + @space.offers(byte) <= 1
  }

// Starts from the store's last commit. It takes the journal's writer, which `finish` gives back.
pub fn Transaction.begin(folder: Folder, edit out: Writer) -> Transaction {
  snapshot = Snapshot.load(folder)
  space = FreeSpace.around(snapshot.catalog.index.extents()) else fail Damaged.index
  end = snapshot.catalog.index.end()
  files.check_blocks_reach(folder, end)

  origin = journal.Origin { index_checksum: Head.load(folder).index_checksum }
  Transaction { snapshot, space, draft: journal.Draft.new(out.take(), origin, end) }
}

// Frees the aliases that no palette mentions any more, and writes the end of the journal.
pub fn Transaction.finish(take self) -> Writer {
  @snapshot.catalog.release_aliases()
  journal.Draft.finish(take @draft, @snapshot.catalog)
}

pub fn Transaction.catalog(self) -> read Catalog { @snapshot.catalog }
pub fn Transaction.add_label(edit self, name: Name) -> Label { @snapshot.catalog.add_label(name) }

pub fn Transaction.add_labels(edit self, names: [Name]) -> List<Label> {
  spec start = (old self).catalog().labels

  claim result.size == names.size and result.all_distinct(label => label)
  claim every i, label in result {
    not start.is_taken(label) and @catalog().labels.name_of(label) == names[i]
  }

  claim every other: Label {
    if start.is_taken(other) {
      @catalog().labels.slots.get(other) == start.slots.get(other)
    } else {
      @catalog().labels.is_taken(other) == result.has(other)
    }
  }

  @snapshot.catalog.add_labels(names)
}

// Replaces a block with what `change` makes of it. A transaction can do that once for each block.
pub fn Transaction.rewrite(edit self, id: BlockId, change: pure fn(Block, Labels) -> Block) {
  require not @draft.starts.has(id)
  claim never uses files except [files.read, journal.Draft.add]
  claim @catalog().grid == (old self).catalog().grid
  claim same_numbers(@catalog().labels, (old self).catalog().labels)

  // The catalog is told of the block that was read, and of just what `change` made of it.
  claim if succeeds {
    any Snapshot.block(_, read_id) returned found {
      made = change(found, (old self).catalog().labels)
      read_id == id
        and (made == found
          or any Catalog.replace(_, replaced, before, after, _) returned _ {
            replaced == id and before == found and after == made
          })
    }
  }

  claim before Catalog.replace(_, _, _, after, location) { is_in_draft(id, after, location) }

  before = @snapshot.block(id)
  after = change(before, @snapshot.catalog.labels)
  if after != before { @replace(id, before, after) }
}

// Unless a block is all rock, it's in the journal, and the index has its size and checksum.
pub spec fn is_in_draft(id: BlockId, block: Block, location: Location?) -> Bool {
  location is none
    or (location is some(place) and any journal.Draft.add(_, added, encoded) returned _ {
      added == id
        and bytes.spells(encoded, block)
        and place.extent.size == encoded.size
        and place.checksum == files.checksum(encoded)
    })
}

// Gives a label a number in the labels and the index, but not yet in the palettes. The caller has
// to go on to `swap_in_block` for each block that mentions either number, so package.stet keeps
// these two methods to src/renumber.stet.
pub fn Transaction.swap_in_catalog(edit self, label: Label, number: Label) {
  require @draft.starts.is_empty()

  @snapshot.catalog.renumber(label, number)
}

// Trades the two numbers in a block's palette, as the catalog already has, and folds the block.
pub fn Transaction.swap_in_block(edit self, id: BlockId, label: Label, number: Label) {
  claim same_numbers(@catalog().labels, (old self).catalog().labels)
  claim if succeeds and all_read_were_exact() {
    every other: Label {
      @catalog().labels.volume(other) == (old self).catalog().labels.volume(other)
    }
  }

  before = @snapshot.block(id).with_swapped(label, number)
  @replace(id, before, before.folded(@snapshot.catalog.labels))
}

fn Transaction.replace(edit self, id: BlockId, before: Block, after: Block) {
  proved require after.is_exact()

  location: Location? = if after.is_all_rock() { none } else { @write(id, after) }

  // allow(slow-guard): it only loops over the two palettes, which `replace` does anyway.
  @snapshot.catalog.replace(id, before, after, location)
}

fn Transaction.write(edit self, id: BlockId, block: Block) -> Location {
  claim if succeeds {
    every byte: Int {
      @snapshot.catalog.index.owners(byte)
          - Int(is_in(byte, @snapshot.catalog.index.locations.get(id)))
          + Int(is_in(byte, result))
          + @space.offers(byte)
        <= 1
    }
  }

  encoded = bytes.encode(block)
  @draft.add(id, encoded)
  extent = @space.place(encoded.size, @snapshot.catalog.index.locations.get(id)?.extent)
  Location { extent, checksum: files.checksum(encoded) }
}

// Whether a block has been through `rewrite`, in the call that a claim is about.
pub spec fn was_rewritten(id: Int) -> Bool {
  any Transaction.rewrite(_, rewritten, _) returned _ { rewritten == id }
}

// Whether a block has been replaced, in the call that a claim is about. `rewrite` does that only if
// the block changes, and a renumber's `swap_in_block` always does.
pub spec fn was_replaced(id: Int) -> Bool {
  any Catalog.replace(_, replaced, _, _, _) returned _ { replaced == id }
}

// Whether each block that was read has true counts in its palette, as all but a forged one do.
pub spec fn all_read_were_exact() -> Bool {
  every Snapshot.block(_, _) returned found { found.is_exact() }
}
