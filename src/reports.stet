// What the commands that read a store print.

import ./labels { Labels }

// Returns a line for each number that's taken, with a label's volume and name or an alias's target.
pub fn volumes(labels: Labels) -> Text {
  var lines = ""
  for number, slot in labels.slots {
    match slot {
      :live(name, volume) => lines.add("{number}\t{volume}\t{name}\n")
      :alias(target) => lines.add("{number}\t-\tmerged into {target}\n")
      :free => {}
    }
  }

  lines
}
