// Returns rock and the labels 1, 2 and 3, with volumes of 10, 20 and 30.
fn three_bones() -> Labels {
  var labels = Labels.new(100)
  for label in labels.add(["skull", "jaw", "tooth"]) { labels.set_volume(label, 10 * Int(label)) }
  labels
}

test "labels are numbered from 1" {
  var labels = Labels.new(8)
  expect labels.add(["a", "b"]) == [1, 2] and labels.add(["c"]) == [3]
  expect labels.volume(rock) == 8 and labels.volume(3) == 0
}

test "merging a label takes its aliases along" {
  var labels = three_bones()
  labels.merge(3, 2)
  labels.merge(2, 1)
  expect labels.slots[1..] == [:live("skull", 60), :alias(1), :alias(1)]
  expect labels.add(["rib"]) == [4]
}

test "a merge needs two different live labels, and keeps rock" {
  var labels = three_bones()
  labels.merge(3, 2)
  expect labels.merge(3, 1) fails :merged(3, 2)
  expect labels.merge(2, 3) fails :merged(3, 2)
  expect labels.merge(1, 4) fails :unknown(4)
  expect labels.merge(1, 1) fails :same_label
  expect labels.merge(rock, 1) fails :merging_rock
}

test "a name is one line of text" {
  expect Name.of("left fémur") is not none
  expect Name.of(each("", " ", "a\nb", "a\tb", "\u{1b}[2J")) is none
}
