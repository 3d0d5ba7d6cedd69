// Rewrites the blocks that still mention an alias, which lets its number be used again.

import ./catalog { Catalog }
import ./geometry { BlockId }
import ./labels { Label, same_numbers }
import ./snapshot { Snapshot }
import ./transaction { Transaction, was_replaced, was_rewritten }

pub data Progress { folded: Size, left: Size }

pub fn fold(edit transaction: Transaction, max_blocks: Size?) -> Progress {
  spec start = old transaction.catalog()

  // Each cube of a block that changes has the label that it had, and not under an alias.
  claim before Catalog.replace(_, _, before, after, _) {
    after.cubes().size == before.cubes().size
      and every i, cube in after.cubes() { cube == start.labels.resolve(before.cubes()[i]) }
  }

  // A block that's read is only left as it was if it mentions no alias.
  claim if succeeds {
    after Snapshot.block(_, id) returned found {
      was_replaced(id) or every tally in found.palette { not start.labels.is_alias(tally.label) }
    }
  }

  // If it says that none is left, it has rewritten every block that mentions an alias.
  claim if succeeds and max_blocks is none { result.left == 0 }
  claim if succeeds and result.left == 0 {
    every alias: Label, id: BlockId {
      if start.labels.is_alias(alias) and start.index.touches(alias, id) { was_rewritten(id) }
    }
  }

  catalog = transaction.catalog()
  waiting = catalog.blocks_mentioning(stored => catalog.labels.is_alias(stored))
  chosen = waiting.first_items(max_blocks else waiting.size)
  for at, id in chosen {
    invariant same_numbers(transaction.catalog().labels, start.labels)
    invariant every done in chosen[..at] { was_rewritten(done) }

    transaction.rewrite(id, (block, labels) => block.folded(labels))
  }

  Progress { folded: chosen.size, left: waiting.size - chosen.size }
}
