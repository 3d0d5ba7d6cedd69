// What the commands that read a store print.

import ./labels { Label, Labels }
import ./snapshot { Snapshot }

// Returns a line for each number that's taken, with a label's volume and name or an alias's target.
pub fn volumes(labels: Labels) -> Text {
  var lines = ""
  for number, slot in labels.slots {
    match slot {
      :live(name, volume) => lines.add("{number}\t{volume}\t{name}\n")
      :alias(target) => lines.add("{number}\t-\tmerged into {target}\n")
      :free => {}
    }
  }

  lines
}

// Lists each stored block, or just those that a label touches, with its palette as it's stored.
pub fn blocks(snapshot: Snapshot, only: Label?, edit lines: Text) {
  labels = snapshot.catalog.labels
  if only is some(label) { labels.check_live(label) }
  for id in snapshot.catalog.blocks_mentioning(
    stored => only is none or only == labels.resolve(stored)
  ) {
    block = snapshot.block(id)
    region = snapshot.catalog.grid.block_region(id)
    palette = block.palette.map(tally => "{tally.label}:{tally.count}").join(" ")
    lines.add("{id}\t{region.x} {region.y} {region.z}\t{block.width()}-bit\t{palette}\n")
  }
}
