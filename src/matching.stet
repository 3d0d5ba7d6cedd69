// Chooses a label for each value in a file. It goes by name, since numbers change their meaning.

import ./labels { Label, Labels, Name, rock }
import ./nrrd { Value }
import ./store { Transaction }

pub data Ambiguous { value: Value, name: Name }

pub Ambiguous is Shown {
  fn text(self) -> LogLine {
    "the name {@name} is shared, and no label has both it and the number {@value}"
  }
}

// Returns each value's label, and adds those that are new.
pub fn assign(edit transaction: Transaction, names: Map<Value, Name>) -> Map<Value, Label> {
  var assigned = match_existing(transaction.catalog().labels.names(), names)
  unmatched = names.keys().filter(value => not assigned.has(value)).sorted()
  added = transaction.add_labels(unmatched.map(value => names[value]))
  for at, value in unmatched { assigned[value] = added[at] }
  assigned
}

// Leaves out the values that need a new label.
fn match_existing(labels: Map<Label, Name>, values: Map<Value, Name>) -> Map<Value, Label> {
  labels_named = by_name(labels)
  values_named = by_name(values)
  var matched = Map<Value, Label>()
  for value, name in values {
    bearers = labels_named.get(name) else continue
    matched[value] = if bearers.is_one() and values_named[name].is_one() {
      bearers.lowest
    } else if labels.get(value) == name {
      value
    } else {
      fail Ambiguous { value, name }
    }
  }

  matched
}

// The numbers that have some name.
data Bearers { lowest: u32, highest: u32 }

fn Bearers.is_one(self) -> Bool { @lowest == @highest }

fn by_name(names: Map<u32, Name>) -> Map<Name, Bearers> {
  var found = Map<Name, Bearers>()
  for number, name in names {
    had = found.get(name) else Bearers { lowest: number, highest: number }
    found[name] = Bearers { lowest: min(had.lowest, number), highest: max(had.highest, number) }
  }

  found
}
