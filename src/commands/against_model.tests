// Generated runs of every command, compared with the slow model in src/model.tests.

import server/scenarios { CommandResult, run_command, write_file }
import ../model { Cube, Model, Step, View }
import ./helpers { fossil, number_in, with_machine }

fn field(line: Str, position: Int) -> Str { line.split('\t').get(position) else panic("{line}") }

// Returns the numbers in a line of `blocks`, each with its count.
fn tallies_in(line: Str) -> List<(Int, Int)> {
  field(line, 3).words().map(word => {
    (number, some(count)) = word.cut(':') else panic("{word} isn't a tally")
    (number_in(number), number_in(count))
  })
}

// Returns the numbers in each stored block's palette.
fn palettes() -> List<List<Int>> {
  fossil("blocks").lines().map(line => tallies_in(line).map(((number, _)) => number))
}

fn take_step(edit expected: Model, step: Step) {
  before = palettes()
  if step is :import(file) { write_file("in.nrrd", expected.file_text(file)) }
  outcome = run_command("scan {expected.command(step)}", input: expected.input(step))
  some(printed) = expected.apply(step, before) else {
    expect outcome.exit_code == if step is :cut(_, _, _, _, 0, 0, 0) { 2 } else { 1 }
    expect outcome.stdout == "" and palettes() == before
    return
  }

  expect outcome == CommandResult { exit_code: 0, stdout: printed }
  if step is :add | :cut(_, _, _, _, _, _, _) {
    expect not before.any(palette => palette.has(number_in(printed)))
  }

  if step is :renumber(label, wanted) {
    if wanted.number() == label {
      expect palettes() == before
      return
    }

    expect not palettes().any(palette => palette.has(label))
  }

  if step is not :add | :merge(_, _) { expected.release(palettes()) }
  if step is :fold(none) { expect expected.aliases.is_empty() }
}

fn expect_same_as(expected: Model) {
  var words = List<Text>()
  for z in 0..expected.grid.z {
    words.extend(fossil("slice z {z}").words().map(word => copy word))
  }

  expect words == expected.words()
  expect fossil("volumes") == expected.volumes()
  expect fossil("check").starts_with("ok")
}

// Checks the place, the entry width and the palette in a line of `blocks`.
fn expect_block(line: Str, cubes: [Cube], aliases: Map<Int, Int>) {
  (near, far) = (cubes[0], cubes[cubes.size - 1])
  expect field(line, 1) == "{near.x}-{far.x} {near.y}-{far.y} {near.z}-{far.z}"

  tallies = tallies_in(line)
  expect Map.of_pairs(tallies).size == tallies.size and tallies.all(((_, count)) => count > 0)
  expect tallies != [(0, cubes.size)]

  var width = 0
  while 1 << width < tallies.size { width += 1 }
  expect field(line, 2) == "{width}-bit"

  counted =
    tallies.flat_map(((number, count)) => List.filled(count, aliases.get(number) else number))
  expect counted.sorted() == cubes.map(cube => cube.label).sorted()
}

fn expect_same_blocks(expected: Model, label: model.Number) {
  listing = fossil("blocks")
  var lines = listing.lines(), of_label = ""
  for id, cubes in expected.blocks() {
    if lines.is_empty() or field(lines[0], 0) != "{id}" {
      expect cubes.all(cube => cube.label == 0)
      continue
    }

    line = lines.remove(0)
    expect_block(line, cubes, expected.aliases)
    if cubes.any(cube => cube.label == label) { of_label.add("{line}\n") }
  }

  expect lines.is_empty()
  outcome = run_command("scan blocks {label}")
  expect outcome.stdout == of_label
  expect outcome.exit_code == if expected.labels.has(label) { 0 } else { 1 }
}

// After each step, the test looks at one more slice and export, and at the blocks of one label.
data Turn { step: Step, view: View, box: model.Corners, label: model.Number }
type Turns = List<Turn> where it.size <= 24

// These leave labels that share blocks, one of them merged, so that the generated steps have
// something to work on.
const opening: List<Step> = [
  :add,
  :add,
  :add,
  :add,
  :add,
  :paint(:ball(1, 1, 1, 1, 2)),
  :paint(:box(2, 2, 4, 0, 2, 0, 1)),
  :paint(:box(3, 0, 4, 2, 3, 1, 1)),
  :strokes([:box(5, 2, 4, 0, 1, 2, 2), :box(4, 3, 4, 1, 3, 2, 2)]),
  :merge(4, 1),
]

fn compare_with_model(grid: model.Grid, turns: [Turn]) {
  with_machine(() => {
    _ = fossil("create {grid.x} {grid.y} {grid.z} --block {grid.block_side}")
    var expected = Model.new(grid)
    for step in opening { take_step(edit expected, step) }
    expect_same_as(expected)
    expect_same_blocks(expected, 1)
    for turn in turns {
      take_step(edit expected, turn.step)
      expect_same_as(expected)
      expect_same_blocks(expected, turn.label)
      for (command, printed) in [expected.slice(turn.view), expected.export(turn.box)] {
        expect fossil(command) == printed
      }
    }

    // Whatever has happened, an export goes straight back.
    _ = fossil("export out.nrrd")
    _ = fossil("import out.nrrd")
    expected.release(palettes())
    expect_same_as(expected)
  })
}

// Most drawn grids are thin, so this one gives cuts more room.
test "the store agrees with a plain list of cubes" (side: model.Side, turns: Turns) with scenarios {
  set_time_limit(120s)
  compare_with_model(model.Grid { x: 5, y: 4, z: 3, block_side: side }, turns)
}

test "a grid of any shape agrees with a plain list" (grid: model.Grid, turns: Turns)
    with scenarios {
  set_time_limit(120s)
  compare_with_model(grid, turns)
}

// Few drawn runs have two imports, and it takes that to meet names that are already in use.
test "imports in a row agree with a plain list" (side: model.Side, drawn: [model.File; 4])
    with scenarios {
  set_time_limit(120s)
  view = View { axis: :z, at: 0, columns: none, rows: none }
  turns = drawn.map(file => Turn { step: :import(file), view, box: file.box, label: 1 })
  compare_with_model(model.Grid { x: 7, y: 6, z: 5, block_side: side }, turns)
}

// Few drawn renumbers meet an alias. Here 4 is one of label 1, and 3 is one of any label.
test "each renumber after each merge agrees with a plain list" with scenarios {
  set_time_limit(120s)
  view = View { axis: :z, at: 1, columns: none, rows: none }
  box = model.Corners { x: (0, 4), y: (0, 3), z: (0, 2) }
  steps: List<Step> = [
    :merge(3, each(0, 1, 2)),
    :renumber(each(1, 2), each(:near(3), :near(4), :far(2))),
    :add,
  ]
  turns = steps.map(step => Turn { step, view, box, label: 3 })
  compare_with_model(model.Grid { x: 5, y: 4, z: 3, block_side: each(1, 2, 5) }, turns)
}
