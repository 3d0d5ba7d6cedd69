// Gives a label another number.

import ./block { Block }
import ./catalog { Catalog }
import ./geometry { BlockId }
import ./index { lists }
import ./journal
import ./labels { Label, Labels, is_swap, volumes_follow }
import ./snapshot { Snapshot }
import ./store
import ./transaction { Transaction, all_read_were_exact, is_in_draft, was_replaced }

pub fn run(store_path: Path, label: Label, number: Label) {
  if label == number {
    // An edit would free aliases, and this has to change nothing.
    store.read_labels(store_path).check_renumber(label, number)
  } else {
    store.edit_blocks(store_path, (edit transaction) => renumber(edit transaction, label, number))
  }
}

// Gives a label a number, and rewrites each block that mentions that or its old one. If an alias
// had the number, it's folded in the same pass, since a block can't be rewritten twice.
fn renumber(edit transaction: Transaction, label: Label, number: Label) {
  spec start = old transaction.catalog()

  claim never uses files except [files.read, journal.Draft.add]
  claim if succeeds { start.labels.can_renumber(label, number) }

  // The label has the number, and every label keeps its name. It keeps its volume too, unless a
  // block was forged.
  claim if succeeds {
    is_swap(start.labels, transaction.catalog().labels, label, number)
  }

  claim if succeeds and all_read_were_exact() {
    volumes_follow(start.labels, transaction.catalog().labels, label, number)
  }

  // Each cube of a block that's rewritten has the label that it had, and not under an alias. No
  // palette is left with the old number.
  claim before Catalog.replace(_, id, before, after, _) {
    any Snapshot.block(_, read_id) returned found {
      read_id == id
        and before == found.with_swapped(label, number)
        and is_renumbered(after, found, start.labels, label, number)
    }
  }

  claim before Catalog.replace(_, id, _, after, location) { is_in_draft(id, after, location) }

  // No block is skipped that mentions either number.
  claim if succeeds {
    every id: BlockId {
      if start.index.touches(label, id) or start.index.touches(number, id) { was_replaced(id) }
    }
  }

  ids = transaction.catalog().blocks_mentioning(stored => stored == label or stored == number)
  transaction.swap_in_catalog(label, number)
  for at, id in ids {
    invariant is_swap(start.labels, transaction.catalog().labels, label, number)
    invariant if all_read_were_exact() {
      volumes_follow(start.labels, transaction.catalog().labels, label, number)
    }

    invariant every done in ids[..at] { was_replaced(done) }

    transaction.swap_in_block(id, label, number)
  }
}

spec fn is_renumbered(
  after: Block,
  before: Block,
  labels: Labels,
  label: Label,
  number: Label,
) -> Bool {
  after.cubes().size == before.cubes().size
    and (label == number or not lists(after.palette, label))
    and every i, cube in after.cubes() {
      was = labels.resolve(before.cubes()[i])
      cube == if was == label { number } else { was }
    }
}
