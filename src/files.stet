// The formats of a store's files. Everything is checked against a checksum as it's read.

import bytes { Bytes }
import crc
import ./geometry { Grid }
import ./labels { Labels }

// What the file `labels` holds. It's all that adding, merging and listing labels have to read.
pub data Head { grid: Grid, labels: Labels }

pub Head is Bytes { is_saved = true }

pub type Damaged = labels

pub Damaged is Shown {
  fn text(self) -> LogLine {
    match self {
      :labels => "the file of labels is damaged"
    }
  }
}

pub fn checksum(contents: [u8]) -> u32 { crc.crc32c(0, contents) }

// Returns the contents followed by their checksum.
pub fn seal(take contents: List<u8>) -> List<u8> {
  contents.put_le32(checksum(contents))
  contents
}

pub fn unseal(sealed: [u8]) -> [u8]? {
  contents = try sealed.slice(0, sealed.size - 4)
  if sealed.le32(contents.size) == checksum(contents) { contents } else { none }
}

pub fn Head.encode(self) -> List<u8> { seal(bytes.encode(self)) }

pub fn Head.decode(sealed: [u8]) -> Head {
  contents = unseal(sealed) else fail Damaged.labels
  bytes.try_decode<Head>(contents) else fail Damaged.labels
}
