// fossil STORE COMMAND
//
// Reads the command line, runs the command, and turns its failure into a message and an exit code.

import cli
import file_changes
import io
import system { Disk }
import ./audit
import ./cut
import ./exports
import ./files
import ./fold
import ./folder { Folder, FolderError }
import ./geometry { BlockSide, Coordinate, Grid, OutsideGrid, Point, Region, Side, Span }
import ./imports
import ./labels { Label, LabelError, Name }
import ./matching
import ./nrrd { Encoding }
import ./paint { Stroke }
import ./plane { Direction, Plane }
import ./renumber
import ./reports
import ./shapes { Shape }
import ./slice { Axis, Slice }
import ./store
import ./strokes
import ./transaction { Transaction }

// A command has no other way to change a file.
claim never uses files except [
  files.read,
  Folder.open_to_edit,
  io.Folder.lock,
  Disk.lock,
  exports.save,
  store.create,
  store.change_labels,
  store.edit_blocks_in,
  Transaction.rewrite,
  renumber.renumber,
]

// A path can come to lead somewhere else, so only an export writes to one. Everything else that's
// changed is in an open folder, of which `main` has one at most.
claim never uses files except [
  files.read,
  exports.save,
  io.Folder.open_or_create,
  io.Folder.open_to_edit,
  io.Folder.lock,
  Disk.lock,
  io.Folder.save,
  io.Folder.remove,
  io.Folder.open_to_write,
  io.File.write_at,
  io.File.resize,
  io.File.sync,
  file_changes.with_uncommitted_file_in,
  file_changes.write_from,
  file_changes.Writer.add,
  file_changes.PendingFile.commit,
]

// Keeps a label for every cube of a fossil scan, in the folder STORE.
data Options { store: cli.File, command: Command }

type Command =
  | create(x: Side, y: Side, z: Side, Create)  // make a store that's all rock
  | add(names: Names)  // add labels, and print their numbers
  | paint(label: Label, Shape)  // give a label to every cube in a shape
  | strokes  // paint each line of standard input, such as `2 ball 9 9 9 4`, as one edit
  | merge(source: Label, target: Label)  // give all of the source's cubes to the target
  | renumber(label: Label, number: u16)  // give a label a number that no other label has
  // give one side of a label a new label, and print its number
  | cut(label: Label, name: Name, Cut)
  | fold(Fold)  // rewrite the blocks that still mention a merged label
  | slice(axis: Axis, at: Coordinate, Window)  // print one layer across the axis x, y or z
  | volumes  // print each label's number, volume and name
  | blocks(label: Label?)  // print the palettes of all stored blocks, or a label's
  | check  // count every cube, and compare with the volumes and the index
  | export(file: cli.FileOrDash, Export)  // write the grid as an NRRD file, or print it for -
  | import(file: cli.File, Import)  // put in an NRRD file's grid, and print each value's label

data Create {
  block: BlockSide = 32,  // the cubes along each edge of a block
}

data Cut {
  through: Point,     // a point on the plane
  toward: Direction,  // the way that the plane faces, which is the new label's side
}

data Fold {
  limit: Size?,  // stop after this many blocks
}

data Window {
  columns: Span?,  // print just these columns, as in 100-139
  rows: Span?,     // print just these rows
}

data Export {
  box: Region?,                // write just this box, as in 0-99,0-49,7
  encoding: Encoding = :gzip,  // how the cubes are written
}

data Import {
  at: Point = Point { x: 0, y: 0, z: 0 },  // where the file's first cube goes
  overlay: Bool,                           // leave a cube alone if its value is 0
}

type Names = List<Name> where it.size > 0

Options is cli.Cli { store as "STORE", command as "COMMAND" }
Create is cli.Cli { block as "--block SIDE" }
Cut is cli.Cli { through as "--through X,Y,Z", toward as "--toward X,Y,Z" }
Fold is cli.Cli { limit as "--limit BLOCKS" }
Window is cli.Cli { columns as "--columns RANGE", rows as "--rows RANGE" }
Export is cli.Cli { box as "--box X,Y,Z", encoding as "--encoding" }
Import is cli.Cli { at as "--at X,Y,Z" }

const refused: u8 = 1
const bad_input: u8 = 2
const storage_failed: u8 = 3

// Unlike `Console.print`, this fails if the output is lost.
fn print_line(line: Str) { io.with_stdout(add => add("{line}\n")) }

fn paint_strokes(store_path: Path, in_order: [Stroke]) {
  store.edit_blocks(store_path, (edit transaction) => paint.paint(edit transaction, in_order))
}

// The lines before a damaged block are printed too.
fn print_blocks(store_path: Path, label: Label?) {
  var lines = ""
  store.read(store_path, snapshot => reports.blocks(snapshot, label, edit lines)) catch e {
    io.with_stdout(add => add(lines))
    fail e
  }

  io.with_stdout(add => add(lines))
}

fn run(store_path: Path, command: Command) {
  match command {
    :create(x, y, z, options) =>
      store.create(store_path, Grid { x, y, z, block_side: options.block })
    :add(names) => {
      added = store.change_labels(store_path, (edit labels) => labels.add(names))
      print_line(added.map(label => "{label}").join("\n"))
    }
    :paint(label, shape) => paint_strokes(store_path, [Stroke { label, shape }])
    :strokes => paint_strokes(store_path, strokes.read(io.stdin()))
    :merge(source, target) => {
      store.change_labels(store_path, (edit labels) => labels.merge(source, target))
    }
    :renumber(label, number) => renumber.run(store_path, label, number)
    :cut(label, name, options) => {
      plane = Plane { through: options.through, toward: options.toward }
      piece = store.edit_blocks(
        store_path,
        (edit transaction) => cut.cut(edit transaction, label, name, plane),
      )
      print_line("{piece}")
    }
    :fold(options) => {
      done = store.edit_blocks(
        store_path,
        (edit transaction) => fold.fold(edit transaction, options.limit),
      )
      print_line("folded {done.folded.with_noun("block", "blocks")}, {done.left} left")
    }
    :slice(axis, at, window) => {
      layer = Slice { axis, at, columns: window.columns, rows: window.rows }
      reading = store.start_reading(store_path)
      io.with_stdout(add => slice.print(reading.snapshot, layer, add))
    }
    :volumes => io.with_stdout(add => add(reports.volumes(store.read_labels(store_path))))
    :blocks(label) => print_blocks(store_path, label)
    :check => print_line(store.read(store_path, audit.audit))
    :export(file, options) => exports.save(store_path, file.path(), options.box, options.encoding)
    :import(file, options) => {
      lines = imports.run(store_path, file.path(), options.at, options.overlay)
      io.with_stdout(add => add(lines))
    }
  }
}

fn main() -> u8 {
  // This counts `open_or_create` too, which calls it.
  claim io.Folder.open_to_edit.calls.size + io.Folder.open_to_read.calls.size <= 1

  options = cli.read<Options>("fossil") catch e { return cli.report(e) }
  run(options.store.path(), options.command) catch e {
    return io.report(
      match e {
        LabelError(_) | FolderError(_) | OutsideGrid(_) | cut.Missed(_) => refused
        exports.InStore(_) | matching.Ambiguous(_) => refused
        strokes.BadLine(_) | nrrd.Malformed(_) => bad_input
        files.Damaged(_) | audit.Mismatch(_) | io.Error(_) => storage_failed
      },
      "fossil: {e}",
    )
  }

  0
}
