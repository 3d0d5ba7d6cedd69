// Chooses a label for each value in a file. It goes by name, since numbers change their meaning.
//
// Two sets of values come up throughout, each as a map from a value to its name:
//
//   occurring     the nonzero values that occur in the file's data
//   file_values   those, and the other nonzero values that the file's segments name
//
// Only the occurring values get labels, but all of the file's values decide whether a name is
// shared. A file with just one rib's cubes still names both ribs, and that keeps them apart.

import ./labels { Label, Name }
import ./nrrd { Value }
import ./transaction { Transaction }

pub data Ambiguous { value: Value, name: Name }

pub Ambiguous is Shown {
  fn text(self) -> LogLine {
    "the name {@name} is shared, and no label has both it and the number {@value}"
  }
}

// Returns all of a file's values: those that occur, and the others that its segments name.
pub fn all_values(occurring: Map<Value, Name>, segments: Map<Value, Name>) -> Map<Value, Name> {
  claim every value: Value {
    result.get(value)
      == if occurring.has(value) or value == 0 { occurring.get(value) } else { segments.get(value) }
  }

  var file_values = copy occurring
  for value, name in segments {
    if value != 0 and not occurring.has(value) { file_values[value] = name }
  }

  file_values
}

// Returns the label of each occurring value, and adds the labels that are new.
pub fn assign(
  edit transaction: Transaction,
  occurring: Map<Value, Name>,
  file_values: Map<Value, Name>,
) -> Map<Value, Label> {
  proved require every value, name in occurring { file_values.get(value) == name }
  spec start = (old transaction).catalog().labels

  // Each value gets a live label that has its name, and isn't rock.
  claim if succeeds {
    every value, name in occurring {
      result.get(value) is some(label) and transaction.catalog().labels.name_of(label) == name
    }
  }

  // That's a new label just if no label had the name.
  claim if succeeds {
    every value, name in occurring {
      result.get(value) is some(label)
        and start.is_taken(label) == any other: Label { start.name_of(other) == name }
    }
  }

  // Otherwise it's the label that the rules choose, and it only fails if they choose none.
  claim if succeeds {
    every value, label in result {
      not start.is_taken(label) or goes_to(start.names(), file_values, value, label)
    }
  }

  claim succeeds
    == every value, name in occurring { can_match(start.names(), file_values, value, name) }

  // Two values never become one label.
  claim if succeeds { is_one_to_one(result) }

  // Where the file gives one name to several values, none goes to an existing label with another
  // number.
  claim if succeeds {
    every value, label in result {
      is_alone(file_values, value) or label == value or not start.is_taken(label)
    }
  }

  // If each value is a label under its own name, as in an export, it stays so, and none is added.
  claim if every value, name in file_values { start.name_of(value) == name } {
    succeeds
      and (every value, _ in occurring { result.get(value) == value })
      and every label: Label {
        transaction.catalog().labels.is_taken(label) == start.is_taken(label)
      }
  }

  existing = transaction.catalog().labels.names()
  prove if every value, name in file_values { start.name_of(value) == name } {
    every value, _ in occurring { goes_to(existing, file_values, value, value) }
  }

  matched = match_existing(existing, occurring, file_values)
  prove every _, label in matched { start.is_taken(label) }
  unmatched = left_out(occurring, matched)
  added = transaction.add_labels(unmatched.map(value => occurring[value]))
  with_pairs(matched, unmatched, added)
}

// Returns the values that have no label yet, rising.
fn left_out(occurring: Map<Value, Name>, matched: Map<Value, Label>) -> List<Value> {
  claim every value in result { occurring.has(value) and not matched.has(value) }
  claim every value, _ in occurring { matched.has(value) or result.has(value) }

  occurring.keys().filter(value => not matched.has(value)).sorted()
}

fn with_pairs(
  take chosen: Map<Value, Label>,
  unmatched: [Value],
  added: [Label],
) -> Map<Value, Label> {
  require unmatched.size == added.size
  proved require is_one_to_one(chosen) and added.all_distinct(label => label)
  proved require every _, label in chosen { not added.has(label) }

  claim every value: Value {
    unmatched.has(value) or result.get(value) == (old chosen).get(value)
  }

  claim every value in unmatched {
    any i in 0..unmatched.size { unmatched[i] == value and result.get(value) == added[i] }
  }

  claim is_one_to_one(result)

  for at, value in unmatched { chosen[value] = added[at] }

  chosen
}

// Leaves out the values that need a new label.
fn match_existing(
  labels: Map<Label, Name>,
  occurring: Map<Value, Name>,
  file_values: Map<Value, Name>,
) -> Map<Value, Label> {
  proved require every value, name in occurring { file_values.get(value) == name }

  claim succeeds == every value, name in occurring { can_match(labels, file_values, value, name) }
  claim if succeeds {
    every value, name in occurring { result.has(value) == is_used(labels, name) }
  }

  claim if succeeds {
    every value, label in result { goes_to(labels, file_values, value, label) }
  }

  claim if succeeds { is_one_to_one(result) }

  labels_named = by_name(labels)
  file_values_named = by_name(file_values)
  strays = find_strays(labels, file_values)
  var matched = Map<Value, Label>()
  for value, name in occurring {
    bearers = labels_named.get(name) else continue
    matched[value] = if bearers.is_one() and file_values_named[name].is_one() {
      bearers.lowest
    } else if strays.get(name) is some(stray) {
      fail Ambiguous { value: stray, name }
    } else {
      value
    }
  }

  matched
}

// Returns each name's first value that isn't the number of a label with that name, if it has one.
fn find_strays(labels: Map<Label, Name>, file_values: Map<Value, Name>) -> Map<Name, Value> {
  claim every value, name in file_values { labels.get(value) == name or result.has(name) }
  claim every name, value in result { file_values.get(value) == name and labels.get(value) != name }

  var strays = Map<Name, Value>()
  for value, name in file_values {
    if labels.get(value) != name and not strays.has(name) { strays[name] = value }
  }

  strays
}

spec fn is_one_to_one(chosen: Map<Value, Label>) -> Bool {
  every a, label in chosen {
    every b, other in chosen { a == b or label != other }
  }
}

spec fn is_used(by_number: Map<u32, Name>, name: Name) -> Bool {
  any _, other in by_number { other == name }
}

spec fn is_alone(by_number: Map<u32, Name>, number: u32) -> Bool {
  every other, name in by_number { other == number or by_number.get(number) != name }
}

// They have the same name. Either neither has a namesake, or else they have the same number, and
// each of the file's values with that name is the number of a label with it.
spec fn goes_to(
  labels: Map<Label, Name>,
  file_values: Map<Value, Name>,
  value: Value,
  label: Label,
) -> Bool {
  file_values.has(value)
    and labels.get(label) == file_values.get(value)
    and ((is_alone(labels, label) and is_alone(file_values, value))
      or (label == value and every other, name in file_values {
        file_values.get(value) != name or labels.get(other) == name
      }))
}

spec fn can_match(
  labels: Map<Label, Name>,
  file_values: Map<Value, Name>,
  value: Value,
  name: Name,
) -> Bool {
  not is_used(labels, name) or any label, _ in labels { goes_to(labels, file_values, value, label) }
}

// The numbers that have some name.
data Bearers { lowest: u32, highest: u32 }

fn Bearers.is_one(self) -> Bool { @lowest == @highest }

fn by_name(by_number: Map<u32, Name>) -> Map<Name, Bearers> {
  claim every number, name in by_number {
    result.get(name) is some(bearers) and bearers.lowest <= number <= bearers.highest
  }

  claim every name, bearers in result {
    by_number.get(bearers.lowest) == name and by_number.get(bearers.highest) == name
  }

  var found = Map<Name, Bearers>()
  for number, name in by_number {
    had = found.get(name) else Bearers { lowest: number, highest: number }
    found[name] = Bearers { lowest: min(had.lowest, number), highest: max(had.highest, number) }
  }

  found
}
