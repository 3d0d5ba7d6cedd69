// Writes a box of the grid as an NRRD file.

import file_details
import gzip
import io
import system { Disk }
import ./block { Block }
import ./geometry { Coordinate, OutsideGrid, Point, Region, Span }
import ./labels { Label, Labels, rock }
import ./nrrd { Encoding, ValueType }
import ./snapshot { Snapshot }
import ./store

pub data InStore {}

pub InStore is Shown {
  fn text(self) -> LogLine { "an export can't go in the store's folder" }
}

// Prints the file if it has no path.
pub fn save(store_path: Path, out: Path?, chosen: Region?, encoding: Encoding) {
  // It only writes the file that was named, and only once that's known to be outside the store.
  claim never uses files except [files.read, io.Folder.lock, Disk.lock, io.save_or_print]
  claim before io.save_or_print(written, _) {
    written == out
      and if out is some(path) { leads_into(path, store_path) returned false } else { true }
  }

  if out is some(path) and leads_into(path, store_path) { fail InStore {} }
  reading = store.start_reading(store_path)
  grid = reading.snapshot.catalog.grid
  box = chosen else grid.region()
  if not grid.region().has(box.far_corner()) { fail OutsideGrid { grid } }
  io.save_or_print(out, add => write(reading.snapshot, box, encoding, add))
}

// `is_within` doesn't follow a link to a file that isn't there yet, but a save does.
fn leads_into(path: Path, store_path: Path) -> Bool {
  io.is_within(file_details.resolve_link(path), store_path)
}

fn write(snapshot: Snapshot, box: Region, encoding: Encoding, add: fn([u8]) fails io.Error) {
  labels = snapshot.catalog.labels
  value_type = nrrd.type_for(labels)
  add(nrrd.header_text(labels, box, encoding))
  match encoding {
    :text => each_row(snapshot, box, row => add(text_row(row)))
    :raw => each_row(snapshot, box, row => add(raw_row(row, value_type)))
    :gzip => gzip.Compressor.new(:gzip).compress_to(add, compress => {
      each_row(snapshot, box, row => compress(raw_row(row, value_type)))
    })
  }
}

fn text_row(row: [Label]) -> Text {
  var line = ""
  for i, label in row {
    line.add_int(label)
    line.push(if i == row.size - 1 { '\n' } else { ' ' })
  }

  line
}

fn raw_row(row: [Label], value_type: ValueType) -> List<u8> {
  var raw = List.filled(row.size * value_type.bytes, u8(0))
  match value_type.bytes {
    1 => for i, label in row { raw[i] = u8(label) }
    2 => for i, label in row { raw.store_le16(2 * i, u16(label)) }
    else => for i, label in row { raw.store_le32(4 * i, label) }
  }

  raw
}

data PlacedBlock { region: Region, block: Block }

// The stored blocks that some rows run through.
data Band { rows: Span, blocks: List<PlacedBlock> }

// It holds one layer of blocks at a time, still packed, so that each block is read once.
fn each_row<E>(snapshot: Snapshot, box: Region, use: fn([Label]) fails E) {
  grid = snapshot.catalog.grid
  for layers in grid.divide(box.z) {
    bands =
      grid.divide(box.y).map(rows => Band.read(snapshot, Region { x: box.x, y: rows, z: layers }))
    for z in layers.first..=layers.last {
      for band in bands {
        for y in band.rows.first..=band.rows.last {
          use(band.row(snapshot.catalog.labels, box.x, y, z))
        }
      }
    }
  }
}

fn Band.read(snapshot: Snapshot, region: Region) -> Band {
  catalog = snapshot.catalog
  blocks = catalog.grid.blocks_in(region)
    .filter(id => catalog.index.locations.has(id))
    .map(id => PlacedBlock { region: catalog.grid.block_region(id), block: snapshot.block(id) })

  Band { rows: region.y, blocks }
}

fn Band.row(self, labels: Labels, columns: Span, y: Coordinate, z: Coordinate) -> List<Label> {
  var row = List.filled(columns.length(), rock)
  for placed in @blocks {
    shared = placed.region.x.overlap(columns) else panic("the block is in the band")
    start = placed.region.position_of(Point { x: shared.first, y, z })
    for i, edit cube in row[shared.first - columns.first..shared.last + 1 - columns.first] {
      cube = labels.resolve(placed.block.stored_at(start + i))
    }
  }

  row
}
