// A store is a folder. Commands that read it share its lock, and those that edit it take turns.

import file_trees
import io
import ./files { Head }
import ./geometry { Grid }
import ./labels { Labels }

pub type FolderError = no_store | not_empty

pub FolderError is Shown {
  fn text(self) -> LogLine {
    match self {
      :no_store => "there's no store in that folder"
      :not_empty => "a new store needs an empty folder"
    }
  }
}

pub fn create(folder: Path, grid: Grid) {
  io.make_folders(folder)
  _lock = io.lock("{folder}/")
  if not io.list_names(folder).all(name => file_trees.is_unfinished(name)) {
    fail FolderError.not_empty
  }

  head = Head { grid, labels: Labels.new(grid.region().cube_count()) }
  io.save("{folder}/labels", head.encode())
}

fn lock_store(folder: Path, is_shared: Bool) -> io.Lock {
  if not io.exists("{folder}/labels") { fail FolderError.no_store }
  io.lock("{folder}/", shared: is_shared)
}

fn load_head(folder: Path) -> Head { Head.decode(io.read("{folder}/labels")) }

pub fn read_labels(folder: Path) -> Labels {
  _lock = lock_store(folder, is_shared: true)
  load_head(folder).labels
}

// This replaces one small file, so it takes the same time however many blocks there are.
pub fn change_labels<T: Owned, E>(folder: Path, change: fn(edit Labels) -> T fails E) -> T {
  _lock = lock_store(folder, is_shared: false)
  var head = load_head(folder)
  answer = change(edit head.labels)
  io.save("{folder}/labels", head.encode())
  answer
}
