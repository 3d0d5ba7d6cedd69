// Rewrites the blocks that still mention an alias, which lets its number be used again.

import ./store { Transaction }

pub data Progress { folded: Size, left: Size }

pub fn fold(edit transaction: Transaction, max_blocks: Size?) -> Progress {
  catalog = transaction.catalog()
  waiting = catalog.blocks_mentioning(stored => catalog.labels.is_alias(stored))
  chosen = waiting.first_items(max_blocks else waiting.size)
  for id in chosen {
    transaction.rewrite(id, (block, labels) => block.folded(labels))
  }

  Progress { folded: chosen.size, left: waiting.size - chosen.size }
}
