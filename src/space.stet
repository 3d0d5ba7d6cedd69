// Finds room in the file of blocks. Free space isn't saved. It's whatever no block occupies, so a
// kill can't leak any.

import bytes { Bytes }

// A range of bytes in a file.
pub data Extent { start: Size, size: Size }

pub Extent is Bytes { is_saved = true }

pub fn Extent.end(self) -> Int { @start + @size }

pub type FreeSpace { gaps: Heap<Extent>, end: Size }

fn is_larger(a: Extent, b: Extent) -> Bool { a.size > b.size }

pub fn FreeSpace.around(take used: List<Extent>) -> FreeSpace {
  used.sort_by_int(extent => extent.start)
  var gaps = List<Extent>(), end = 0
  for extent in used {
    if extent.start > end { gaps.push(Extent { start: end, size: extent.start - end }) }
    end = extent.end()
  }

  FreeSpace { gaps: Heap.of(gaps, is_larger), end }
}

// Chooses where a block goes: where it `was` if it still fits, or else in the largest gap, or else
// at the end. Room that it gives up is found by the next edit.
pub fn FreeSpace.place(edit self, size: Size, was: Extent?) -> Extent {
  claim result.size == size

  if was is some(extent) and size <= extent.size { return Extent { start: extent.start, size } }

  if copy @gaps.peek() is some(gap) and size <= gap.size {
    @gaps.replace_first(Extent { start: gap.start + size, size: gap.size - size }, is_larger)
    return Extent { start: gap.start, size }
  }

  start = @end
  @end += size
  Extent { start, size }
}
