// The redo journal, which holds one whole edit:
//
//   the new blocks, one after another
//   a Summary, and then its checksum
//   8 bytes that say where the Summary starts
//
// It's written under another name, synced and renamed, and that rename commits the edit. Only then
// are the other files changed. Applying it is safe to repeat, and it's removed last.

import bytes { Bytes }
import file_changes { Writer }
import io
import ./catalog { Catalog }
import ./files { Damaged, Head }
import ./folder { Folder, StoreFile }
import ./geometry { BlockId }
import ./index { Location }

// Which index the store had before an edit, if it had one.
pub data Origin { index_checksum: u32? }

// `starts` says where each new block is in the journal. The index says where it's going.
// `old_end` is the size that the file of blocks had before this edit.
// A journal that an earlier version left has no `origin`.
pub data Summary {
  head: Head,
  encoded_index: List<u8>,
  starts: Map<BlockId, Size>,
  old_end: Size,
  origin: Origin? = none,
}

Summary is Bytes { is_saved = true }

pub type Draft {
  out: Writer,
  origin: Origin,
  old_end: Size,
  pub readonly starts: Map<BlockId, Size> = Map(),
}

pub fn Draft.new(take out: Writer, origin: Origin, old_end: Size) -> Draft {
  Draft { out, origin, old_end }
}

pub fn Draft.add(edit self, id: BlockId, encoded_block: [u8]) {
  @starts[id] = @out.position()
  @out.add(encoded_block)
}

pub fn Draft.finish(take self, catalog: Catalog) -> Writer {
  // No edit commits an index in which two blocks share a byte.
  proved require every byte: Int { catalog.index.owners(byte) <= 1 }

  encoded_index = bytes.encode(catalog.index)
  head = Head.of(catalog, encoded_index)

  var out = take @out
  summary_start = u64(out.position())
  summary = Summary { head, encoded_index, starts: @starts, old_end: @old_end, origin: @origin }
  out.add(files.seal(bytes.encode(summary)))
  out.add(summary_start.le_bytes())
  out
}

pub type Journal { pub readonly file: io.File, pub readonly summary: Summary }

// Returns none if no edit is waiting to be applied.
pub fn Journal.open(folder: Folder) -> Journal? {
  file = folder.open(:journal) catch io.Error { reason: :missing, .. } { return none }
  summary = read_summary(file) else fail Damaged.journal
  if not summary.belongs_in(folder) { fail Damaged.stray_journal }
  Journal { file, summary }
}

// A journal only has the blocks that changed, so it needs the files from just before or after its
// edit. Restoring a backup can leave it beside others.
fn Summary.belongs_in(self, folder: Folder) -> Bool {
  origin = @origin else return true

  // Lost or damaged labels don't speak against it, and it will replace them.
  if not folder.has(:labels) { return true }
  found = Head.load(folder) catch Damaged { return true }
  found.index_checksum == origin.index_checksum or found.index_checksum == @head.index_checksum
}

fn read_summary(file: io.File) -> Summary? {
  end = try Size.of(file.size() - 8)
  start = try (try file.read_exact(end, 8)).le_i64(0)
  if not 0 <= start <= end { return none }
  sealed = try file.read_exact(start, end - start)
  bytes.try_decode<Summary>(try files.unseal(sealed))
}

pub fn Journal.catalog(self) -> Catalog {
  files.decode_catalog(@summary.head, @summary.encoded_index)
}

// Copies a committed edit into the store's files, if there is one. The caller holds the lock.
pub fn apply(folder: Folder) {
  // If it succeeds, no journal is left for the next edit to overwrite.
  claim if succeeds { Journal.open returned none or io.Folder.remove returned _ }

  // The journal stays until the blocks are synced, and the index and the labels are saved.
  claim before io.Folder.remove(_, _, _) {
    io.File.sync returned _ and Folder.save.calls.size == 2 and Folder.save never failed
  }

  // Those two saves are the journal's own index and labels, each under its own name.
  claim before io.Folder.remove(_, removed, _) {
    removed == StoreFile.journal.name
      and any Journal.open(_) returned opened {
        opened is some(pending)
          and is_saved(:index, pending.summary.encoded_index)
          and is_saved(:labels, pending.summary.head.encode())
      }
  }

  // Each of its blocks is written where that index says, with its checksum, before the sync.
  claim before io.File.sync(synced) {
    (any Folder.open_to_write(_, which) returned file {
      which == :blocks and file.name == synced.name
    })
      and any Journal.open(_) returned opened {
        opened is some(pending)
          and last Journal.catalog(_) returned catalog
          and every id, _ in pending.summary.starts {
            is_written(synced, catalog.index.locations.get(id))
          }
      }
  }

  claim before io.File.write_at(_, _, _) { io.File.sync never called }
  claim before io.File.resize(_, _) { io.File.sync never called }

  // The file may go back to its old size before a block is written. Otherwise, it's never cut short
  // of any block.
  claim before io.File.resize(_, size) {
    (io.File.write_at never called
        and any Journal.open(_) returned opened {
          opened is some(pending) and size == pending.summary.old_end
        })
      or (last Journal.catalog(_) returned catalog
        and every _, location in catalog.index.locations { location.extent.end() <= size })
  }

  journal = Journal.open(folder) else return
  index = journal.catalog().index

  // An earlier try may already have cut the file to its new size.
  files.check_blocks_reach(folder, min(journal.summary.old_end, index.end()))

  // This also syncs the folder. The journal's writer may have been killed before it did that, and
  // no block may be overwritten while a power cut could still take the journal away.
  blocks = folder.open_to_write(:blocks)

  // If an earlier try's sync failed, the part that it added to the file can stay lost even when
  // it's written again. Cutting that part off makes the system allocate it afresh.
  blocks.resize(journal.summary.old_end)
  for id, start in journal.summary.starts {
    invariant every done, _ in journal.summary.starts {
      _rest.has(done) or is_written(blocks, index.locations.get(done))
    }

    location = index.locations.get(id) else fail Damaged.journal
    encoded = files.read_encoded_block(journal.file, start, id, location)
    blocks.write_at(location.extent.start, encoded)
  }

  blocks.resize(index.end())
  blocks.sync()
  folder.save(:index, journal.summary.encoded_index)
  folder.save(:labels, journal.summary.head.encode())
  folder.remove(:journal)
}

spec fn is_written(blocks: io.File, location: Location?) -> Bool {
  location is some(place) and any io.File.write_at(file, at, contents) returned _ {
    file.name == blocks.name
      and at == place.extent.start
      and files.checksum(contents) == place.checksum
  }
}

spec fn is_saved(file: StoreFile, contents: [u8]) -> Bool {
  any Folder.save(_, to, saved) returned _ { to == file and saved == contents }
}
