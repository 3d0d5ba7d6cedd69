// The whole scan, for claims. No command holds all of its blocks at once, so a claim says that an
// edit keeps the labels and the index true of any scan that they were true of before.

part proofs/scan

import ./block { Block, share, share_is_count }
import ./geometry { BlockId }
import ./index { Index, lists }
import ./labels { Label, Labels, is_swap, rock, same_numbers, swapped, volumes_follow }

// Every block, by its number. That includes those that are all rock, and aren't stored.
pub spec data Scan { blocks: List<Block> } where blocks.size <= Int.max_value()

pub spec fn Scan.with_block(self, id: Int, block: Block) -> Scan {
  Scan { blocks: if 0 <= id < @blocks.size { @blocks.with_item_at(id, block) } else { @blocks } }
}

// Whether this is another scan with two numbers traded in every block.
pub spec fn Scan.is_swap_of(self, was: Scan, a: Label, b: Label) -> Bool {
  @blocks.size == was.blocks.size and every id, block in @blocks {
    block.is_swap_of(was.blocks[id], a, b) and (block.is_exact() or not was.blocks[id].is_exact())
  }
}

// Counts a label's cubes by their entries, under its own number and its aliases'.
pub spec fn Scan.volume(self, labels: Labels, label: Label) -> Int {
  @blocks.sum(block => labels.count_in(block.cubes(), label))
}

pub spec fn Scan.mentions(self, number: Label) -> Bool {
  any block in @blocks { lists(block.palette, number) }
}

// Each volume is exact, and no number that's in a palette is free.
pub spec fn Scan.is_counted_by(self, labels: Labels) -> Bool {
  (every block in @blocks { block.is_exact() })
    and (every label: Label { labels.volume(label) == @volume(labels, label) })
    and every number: Label {
      if @mentions(number) { labels.is_taken(number) }
    }
}

// The index lists each stored block under just the numbers in its palette. The others are all rock.
pub spec fn Scan.is_listed_by(self, index: Index) -> Bool {
  (every id: BlockId {
    index.locations.has(id) == (@blocks.get(id) is some(block) and not block.is_all_rock())
  })
    and every number: Label, id: BlockId {
      index.touches(number, id)
        == (@blocks.get(id) is some(block)
          and not block.is_all_rock()
          and lists(block.palette, number))
    }
}

// Whether these are the blocks of a new store.
pub spec fn Scan.is_all_rock(self, cube_count: Int) -> Bool {
  (every block in @blocks { block.is_exact() and block.is_all_rock() })
    and @blocks.sum(block => block.cubes().size) == cube_count
}
