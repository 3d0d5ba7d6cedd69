// Returns rock and the labels 1, 2 and 3, with volumes of 10, 20 and 30.
fn three_bones() -> Labels {
  var labels = Labels.new(100)
  for label in labels.add(["skull", "jaw", "tooth"]) { labels.set_volume(label, 10 * Int(label)) }
  labels
}

test "labels are numbered from 1" {
  var labels = Labels.new(8)
  expect labels.add(["a", "b"]) == [1, 2] and labels.add(["c"]) == [3]
  expect labels.volume(rock) == 8 and labels.volume(3) == 0
}

test "merging a label takes its aliases along" {
  var labels = three_bones()
  labels.merge(3, 2)
  labels.merge(2, 1)
  expect labels.slots[1..] == [:live("skull", 60), :alias(1), :alias(1)]
  expect labels.add(["rib"]) == [4]
}

test "a merge needs two different live labels, and keeps rock" {
  var labels = three_bones()
  labels.merge(3, 2)
  expect labels.merge(3, 1) fails :merged(3, 2)
  expect labels.merge(2, 3) fails :merged(3, 2)
  expect labels.merge(1, 4) fails :unknown(4)
  expect labels.merge(1, 1) fails :same_label
  expect labels.merge(rock, 1) fails :merging_rock
}

test "a renumbered label takes its aliases along, and leaves a gap" {
  var labels = three_bones()
  labels.merge(3, 1)
  labels.renumber(1, 5)
  expect labels.slots[1..] == [:free, :live("jaw", 20), :alias(5), :free, :live("skull", 40)]
  expect labels.add(["rib", "claw", "tail"]) == [1, 4, 6]
}

test "a label trades numbers with an alias, even its own" {
  var labels = three_bones()
  labels.merge(3, 2)
  labels.renumber(1, 3)
  expect labels.slots[1..] == [:alias(2), :live("jaw", 50), :live("skull", 10)]
  labels.renumber(2, 1)
  expect labels.slots[1..] == [:live("jaw", 50), :alias(1), :live("skull", 10)]
}

test "a renumber needs a live label other than rock, and a number that no other has" {
  var labels = three_bones()
  labels.merge(3, 2)
  before = labels
  expect labels.renumber(3, each(3, 9)) fails :merged(3, 2)
  expect labels.renumber(4, 9) fails :unknown(4)
  expect labels.renumber(rock, 9) fails :renumbering_rock
  expect labels.renumber(1, 2) fails :taken(2, "jaw")
  expect labels.renumber(1, rock) fails :taken(0, "rock")
  labels.renumber(2, 2)
  expect labels == before
}

test "a name is one line of text" {
  expect Name.of("left fémur") is not none
  expect Name.of(each("", " ", "a\nb", "a\tb", "\u{1b}[2J")) is none
}
