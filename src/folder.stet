// A store's folder, which a command opens once. It keeps that same folder even if it's moved, or
// its path comes to lead to another.
//
// Throughout the program, a `folder` is one of these, and a `store_path` is the path that the user
// gave. Only the first is sure to stay the same store, so an edit makes all its changes through it.

import file_changes { SaveOptions, Writer }
import file_details
import file_trees
import io
import system { Disk }
import unix { FileInfo }

pub type Folder { opened: io.Folder, path: Path }

pub type StoreFile = labels | index | blocks | journal

pub type FolderError = no_store | not_empty

pub FolderError is Shown {
  fn text(self) -> LogLine {
    match self {
      :no_store => "there's no store in that folder"
      :not_empty => "a new store needs an empty folder"
    }
  }
}

pub fn Folder.open_or_create(path: Path) -> Folder {
  Folder { opened: io.Folder.open_or_create(path), path }
}

pub fn Folder.open_to_read(path: Path) -> Folder {
  find_store(path, () => io.Folder.open_to_read(path))
}

pub fn Folder.open_to_edit(path: Path) -> Folder {
  find_store(path, () => io.Folder.open_to_edit(path))
}

// A store that has lost some of its files is still a store.
fn find_store(path: Path, open: fn() -> io.Folder fails io.Error) -> Folder {
  opened = open() catch io.Error { reason: :missing | :not_folder, .. } {
    fail FolderError.no_store
  }

  folder = Folder { opened, path }
  if not StoreFile.all.any(file => folder.has(file)) { fail FolderError.no_store }
  folder
}

// The leftovers of a save that was killed don't count.
pub fn Folder.is_empty(self) -> Bool {
  @opened.list_names().all(name => file_trees.is_unfinished(name))
}

pub fn Folder.has(self, file: StoreFile) -> Bool { @opened.exists(file.name) }
pub fn Folder.size_of(self, file: StoreFile) -> Int? { @opened.stat(@locate(file))?.size }
pub fn Folder.read(self, file: StoreFile) -> List<u8> { @opened.read(@locate(file)) }
pub fn Folder.open(self, file: StoreFile) -> io.File { @opened.open(@locate(file)) }
pub fn Folder.remove(self, file: StoreFile) { @opened.remove(file.name) }

pub fn Folder.open_to_write(self, file: StoreFile) -> io.File {
  claim if succeeds {
    any io.Folder.open_to_write(_, name, _, _, _) returned opened {
      Folder.locate(_, file) returned name and opened.name == result.name
    }
  }

  @opened.open_to_write(@locate(file))
}

pub fn Folder.save(self, file: StoreFile, contents: [u8]) {
  claim if succeeds {
    last io.Folder.save(_, name, saved, _, durable) returned _
      and Folder.locate(_, file) returned name
      and saved == contents
      and durable
  }

  @opened.save(@locate(file), contents)
}

// Saves what `fill` writes, or nothing if it fails. The library only has this for a path.
pub fn Folder.save_by_writer<E>(self, file: StoreFile, fill: fn(edit Writer) fails E | io.Error) {
  claim before file_changes.with_uncommitted_file_in(_, name, _, _) {
    Folder.locate(_, file) returned name
  }

  name = @locate(file)
  file_changes.with_uncommitted_file_in(@opened, name, SaveOptions { mode: 0o666 }, pending => {
    // Dropping this would close the file, which is `pending`'s, so `into_id` hands it back.
    draft = io.File.of(pending.file.into_owner(), @opened.name_of(name))
    file_changes.write_from(draft, 0, fill) catch e {
      _ = draft.into_handle().into_id()
      fail e
    }

    _ = draft.into_handle().into_id()
    pending.commit()
  })
}

// Waits for the lock on the whole folder. src/turns.stet decides when to ask for it.
pub fn Folder.lock(self, shared: Bool) -> io.Lock { @opened.lock(shared: shared) }

// Locks on a folder's bytes are independent of the lock on the whole, and last until it's closed.
pub fn Folder.lock_byte(self, at: Int, mode: system.Lock) {
  if Disk.lock(@opened.handle, at, 1, mode) is :failed(reason) { fail @error(reason) }
}

// Whether another command has locked any byte from `start` up to, but not including, `end`.
pub fn Folder.has_locked_byte(self, start: Int, end: Int) -> Bool {
  match Disk.is_locked(@opened.handle, start, end - start) {
    :locked => true
    :unlocked => false
    :failed(reason) => fail @error(reason)
  }
}

pub fn Folder.error(self, reason: system.FsError) -> io.Error { @opened.error("", reason) }

// Returns a file's path from this folder. It may be a link, which an io.Folder wouldn't follow.
fn Folder.locate(self, file: StoreFile) -> Text {
  claim if succeeds {
    result == file.name or Folder.follow(_, file) returned result
  }

  if @opened.stat(file.name)?.kind == :link { @follow(file) } else { file.name }
}

// Fails if the link leads out of this folder, as it seems to once `path` names another.
fn Folder.follow(self, link: StoreFile) -> Text {
  match (Disk.real_path(link.path_in(@path)), FileInfo.real_path_of(@opened.handle)) {
    (:ok(target), :ok(home)) => {
      target.strip_prefix("{home}/") else fail @opened.error(link.name, :denied)
    }
    // Its file may be yet to be made.
    (:failed(:missing), _) => {
      system.decode_file_name(file_details.link_target_in(@opened, link.name))
    }
    (:failed(reason), _) | (_, :failed(reason)) => fail @opened.error(link.name, reason)
  }
}

// Each name is written out on purpose. Stet treats a name that's filled in as the program runs, as
// in "{store_path}/{@name}", as untrusted input. It would then refuse a link that steps out of the
// folder and back in, such as one to ../scan/it, which a store is allowed to have.
fn StoreFile.path_in(self, store_path: Path) -> Path {
  match self {
    :labels => "{store_path}/labels"
    :index => "{store_path}/index"
    :blocks => "{store_path}/blocks"
    :journal => "{store_path}/journal"
  }
}
