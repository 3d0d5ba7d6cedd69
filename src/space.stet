// Finds room in the file of blocks. Free space isn't saved. It's whatever no block occupies, so a
// kill can't leak any.

import bytes { Bytes }

// A range of bytes in a file.
pub data Extent { start: Size, size: Size }

pub Extent is Bytes { is_saved = true }

pub fn Extent.end(self) -> Int { @start + @size }
pub spec fn Extent.has(self, byte: Int) -> Bool { @start <= byte < @start + @size }

pub type FreeSpace { gaps: Heap<Extent>, end: Size }

// How many times a byte is on offer.
pub spec fn FreeSpace.offers(self, byte: Int) -> Int {
  @gaps.items().count(gap => gap.has(byte)) + Int(byte >= @end)
}

fn is_larger(a: Extent, b: Extent) -> Bool { a.size > b.size }

// Returns none if two of the extents overlap.
pub fn FreeSpace.around(take used: List<Extent>) -> FreeSpace? {
  // No byte is used twice, offered twice, or both used and offered.
  claim if result is some(space) {
    every byte: Int {
      (old used).count(extent => extent.has(byte)) + space.offers(byte) <= 1
    }
  }

  used.sort_by_int(extent => extent.start)
  var gaps = List<Extent>(), end = 0
  for at, extent in used {
    invariant every byte: Int {
      used[..at].count(done => done.has(byte)) + gaps.count(gap => gap.has(byte)) + Int(byte >= end)
        <= 1
    }

    if extent.start < end { return none }
    if extent.start > end { gaps.push(Extent { start: end, size: extent.start - end }) }
    end = extent.end()
  }

  FreeSpace { gaps: Heap.of(gaps, is_larger), end }
}

// Chooses where a block goes: where it `was` if it still fits, or else in the largest gap, or else
// at the end. Room that it gives up is found by the next edit.
pub fn FreeSpace.place(edit self, size: Size, was: Extent?) -> Extent {
  claim result.size == size

  // Each of its bytes was the block's own, or was on offer and now isn't.
  claim every byte: Int {
    Int(result.has(byte)) + @offers(byte)
      <= Int(was is some(own) and own.has(byte)) + (old self).offers(byte)
  }

  if was is some(extent) and size <= extent.size { return Extent { start: extent.start, size } }

  if copy @gaps.peek() is some(gap) and size <= gap.size {
    @gaps.replace_first(Extent { start: gap.start + size, size: gap.size - size }, is_larger)
    return Extent { start: gap.start, size }
  }

  start = @end
  @end += size
  Extent { start, size }
}
