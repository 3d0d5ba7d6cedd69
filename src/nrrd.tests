import ./labels { Name }

test "a type holds labels up to its largest value" {
  (highest, expected) =
    each((0, "uint8"), (255, "uint8"), (256, "uint16"), (65_535, "uint16"), (65_536, "uint32"))
  var labels = Labels.new(1)
  _ = labels.add(List<Name>.filled(highest, "bone"))
  expect type_for(labels).name == expected
}
