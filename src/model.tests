// A slow, plain model of a store, written from the spec. It calls none of the program's code.

pub type Side = Int where 1 <= it <= 7
pub data Grid { x: Side, y: Side, z: Side, block_side: Side }

// A coordinate, which wraps around at the grid's edge so that a step suits any grid.
pub type Place = Int where 0 <= it < 7
pub type Number = Int where 0 <= it <= 5
pub type Slope = Int where -2 <= it <= 2
pub type Reach = Int where 0 <= it <= 3

pub type Stroke =
  | box(Number, Place, Place, Place, Place, Place, Place)
  | ball(Number, Place, Place, Place, Reach)

pub type Strokes = List<Stroke> where it.size <= 4

pub type Step =
  | add
  | paint(Stroke)
  | strokes(Strokes)
  | merge(Number, Number)
  | renumber(Number, Wanted)
  | cut(Number, Place, Place, Place, Slope, Slope, Slope)
  | fold(Reach?)
  | import(File)

// A far number leaves a gap, and may be too high for a byte.
pub type Wanted = near(Number) | far(Reach)

pub fn Wanted.number(self) -> Int {
  match self {
    :near(number) => number
    :far(beyond) => 254 + beyond
  }
}

// The values repeat until they fill the box. `titles` has the name of each value from 0 to 5.
pub data File { box: Corners, values: [Number; 11], titles: [Title; 6], is_overlay: Bool }

pub table Title | given: Str {
  unnamed       | ""
  part          | "part"
  claw          | "claw"
  rock          | "rock"
  numbered      | "value 2"
}

pub type Axis = x | y | z
pub data View { axis: Axis, at: Place, columns: (Place, Place)?, rows: (Place, Place)? }

pub data Corners { x: (Place, Place), y: (Place, Place), z: (Place, Place) }

data Range { low: Int, high: Int }

fn range(a: Place, b: Place, side: Side) -> Range {
  Range { low: min(a % side, b % side), high: max(a % side, b % side) }
}

fn Range.has(self, at: Int) -> Bool { @low <= at <= @high }
fn Range.length(self) -> Int { @high - @low + 1 }
fn Range.text(self) -> Text { "{@low}-{@high}" }

pub data Cube { x: Int, y: Int, z: Int, label: Int }

// A merge relabels its cubes at once. An alias is just a number that can't be given out yet.
pub data Model {
  grid: Grid,
  cubes: List<Cube>,
  labels: List<Int>,
  aliases: Map<Int, Int>,
  names: Map<Int, Text>,
}

pub fn Model.new(grid: Grid) -> Model {
  cubes = List.filled_by(grid.x * grid.y * grid.z, i => Cube {
    x: i % grid.x,
    y: i / grid.x % grid.y,
    z: i / grid.x / grid.y,
    label: 0,
  })

  Model { grid, cubes, labels: [0], aliases: Map(), names: Map.of_pairs([(0, "rock")]) }
}

pub fn Model.command(self, step: Step) -> Text {
  match step {
    :add => "add part"
    :paint(stroke) => "paint {@stroke_text(stroke)}"
    :strokes(_) => "strokes"
    :merge(source, target) => "merge {source} {target}"
    :renumber(label, wanted) => "renumber {label} {wanted.number()}"
    :cut(label, x, y, z, a, b, c) => {
      "cut {label} part --through {x % @grid.x},{y % @grid.y},{z % @grid.z} --toward {a},{b},{c}"
    }
    :fold(limit) => if limit is some(blocks) { "fold --limit {blocks}" } else { "fold" }
    :import(file) => {
      (x, y, z) = @grid.ranges(file.box)
      "import in.nrrd --at {x.low},{y.low},{z.low}{if file.is_overlay { " --overlay" } else { "" }}"
    }
  }
}

pub fn Model.input(self, step: Step) -> Text {
  :strokes(strokes) = step else return ""
  strokes.map(stroke => @stroke_text(stroke)).join("\n")
}

fn Model.stroke_text(self, stroke: Stroke) -> Text {
  match stroke {
    :box(label, x1, x2, y1, y2, z1, z2) => {
      sides = [range(x1, x2, @grid.x), range(y1, y2, @grid.y), range(z1, z2, @grid.z)]
      "{label} box {sides[0].text()} {sides[1].text()} {sides[2].text()}"
    }
    :ball(label, x, y, z, radius) => {
      "{label} ball {x % @grid.x} {y % @grid.y} {z % @grid.z} {radius}"
    }
  }
}

fn Model.relabel(edit self, label: Int, is_chosen: fn(Cube) -> Bool) {
  for edit cube in @cubes {
    if is_chosen(cube) { cube.label = label }
  }
}

// Gives out the lowest number that's free.
fn Model.add(edit self, name: Str = "part") -> Int {
  var number = 0
  while @labels.has(number) or @aliases.has(number) { number += 1 }
  @labels.push(number)
  @names[number] = name
  number
}

fn label_of(stroke: Stroke) -> Int {
  match stroke {
    :box(label, _, _, _, _, _, _) | :ball(label, _, _, _, _) => label
  }
}

fn Grid.is_in(self, stroke: Stroke, cube: Cube) -> Bool {
  match stroke {
    :box(_, x1, x2, y1, y2, z1, z2) => {
      range(x1, x2, @x).has(cube.x)
        and range(y1, y2, @y).has(cube.y)
        and range(z1, z2, @z).has(cube.z)
    }
    :ball(_, x, y, z, radius) => {
      (cube.x - x % @x).pow(2) + (cube.y - y % @y).pow(2) + (cube.z - z % @z).pow(2)
        <= radius.pow(2)
    }
  }
}

fn Model.paint(edit self, strokes: [Stroke]) -> Text? {
  if not strokes.all(stroke => @labels.has(label_of(stroke))) { return none }
  grid = @grid
  for stroke in strokes { @relabel(label_of(stroke), cube => grid.is_in(stroke, cube)) }
  ""
}

fn Model.merge(edit self, source: Int, target: Int) -> Text? {
  if source == 0 or source == target { return none }
  if not (@labels.has(source) and @labels.has(target)) { return none }
  @relabel(target, cube => cube.label == source)
  @labels.retain(label => label != source)
  for alias in @aliases.keys() {
    if @aliases[alias] == source { @aliases[alias] = target }
  }

  @aliases[source] = target
  ""
}

fn Model.renumber(edit self, label: Int, number: Int) -> Text? {
  if label == 0 or not @labels.has(label) { return none }
  if number == label { return "" }
  if @labels.has(number) { return none }
  @relabel(number, cube => cube.label == label)
  @labels = @labels.filter(other => other != label) + [number]
  @names[number] = @names[label]
  @aliases.retain((alias, _) => alias != number)
  for alias in @aliases.keys() {
    if @aliases[alias] == label { @aliases[alias] = number }
  }

  ""
}

fn Model.values_in(self, file: File) -> List<Int> {
  (x, y, z) = @grid.ranges(file.box)
  List.filled_by(x.length() * y.length() * z.length(), i => file.values[i % file.values.size])
}

pub fn Model.file_text(self, file: File) -> Text {
  (x, y, z) = @grid.ranges(file.box)
  var text = "NRRD0001\ntype: int\ndimension: 3\nencoding: text\n"
  text.add("sizes: {x.length()} {y.length()} {z.length()}\n")
  for value, title in file.titles {
    if title == :unnamed { continue }
    text.add("Segment{5 - value}_Name:={title.given}\nSegment{5 - value}_LabelValue:={value}\n")
  }

  text + "\n" + @values_in(file).map(value => "{value}").join(" ")
}

fn File.name_of(self, value: Int) -> Text {
  if @titles[value] == :unnamed { "value {value}" } else { @titles[value].given }
}

fn Model.import(edit self, file: File) -> Text? {
  var values = @values_in(file), after = copy self, chosen = [0; 6], printed = ""
  occurring = [1, 2, 3, 4, 5].filter(value => values.has(value))
  listed = [1, 2, 3, 4, 5].filter(value => values.has(value) or file.titles[value] != :unnamed)
  for value in occurring {
    name = file.name_of(value)
    sharing = listed.filter(other => file.name_of(other) == name)
    namesakes = @labels.filter(label => label != 0 and @names[label] == name)
    chosen[value] = if namesakes.is_empty() {
      after.add(name)
    } else if namesakes.size == 1 and sharing.size == 1 {
      namesakes[0]
    } else if sharing.all(other => namesakes.has(other)) {
      value
    } else {
      return none
    }

    printed.add("{value}\t{chosen[value]}\t{name}\n")
  }

  (x, y, z) = @grid.ranges(file.box)
  for edit cube in after.cubes {
    if x.has(cube.x) and y.has(cube.y) and z.has(cube.z) {
      value = values.remove(0)
      if value != 0 or not file.is_overlay { cube.label = chosen[value] }
    }
  }

  self = after
  printed
}

// Returns what the step prints, or none if it has to be refused. `palettes` has the numbers in each
// stored block, since the spec leaves it open which blocks still mention an alias.
pub fn Model.apply(edit self, step: Step, palettes: [List<Int>]) -> Text? {
  match step {
    :add => "{@add()}\n"
    :paint(stroke) => @paint([stroke])
    :strokes(strokes) => @paint(strokes)
    :merge(source, target) => @merge(source, target)
    :renumber(label, wanted) => @renumber(label, wanted.number())
    :cut(label, x, y, z, a, b, c) => {
      level = a * (x % @grid.x) + b * (y % @grid.y) + c * (z % @grid.z)
      whole = @cubes.filter(cube => cube.label == label)
      piece = whole.filter(cube => a * cube.x + b * cube.y + c * cube.z > level)
      if piece.is_empty() or piece.size == whole.size { return none }
      number = @add()
      @relabel(number, cube => piece.has(cube))
      "{number}\n"
    }
    :fold(limit) => {
      waiting = palettes.count(palette => palette.any(number => @aliases.has(number)))
      folded = min(limit else waiting, waiting)
      "folded {folded} {if folded == 1 { "block" } else { "blocks" }}, {waiting - folded} left\n"
    }
    :import(file) => @import(file)
  }
}

// Frees each alias that no palette mentions.
pub fn Model.release(edit self, palettes: [List<Int>]) {
  @aliases.retain((alias, _) => palettes.any(palette => palette.has(alias)))
}

// Returns what `volumes` prints.
pub fn Model.volumes(self) -> Text {
  var lines = ""
  for number in (@labels + @aliases.keys()).sorted() {
    if @aliases.get(number) is some(target) {
      lines.add("{number}\t-\tmerged into {target}\n")
    } else {
      lines.add("{number}\t{@cubes.count(cube => cube.label == number)}\t{@names[number]}\n")
    }
  }

  lines
}

// Returns the words of every slice across z, in order.
pub fn Model.words(self) -> List<Text> { @cubes.map(symbol) }

fn symbol(cube: Cube) -> Text {
  if cube.label == 0 { "." } else { "{cube.label}" }
}

// Puts the axis of a slice first, and then those of its columns and its rows.
fn turned(axis: Axis, x: Int, y: Int, z: Int) -> (Int, Int, Int) {
  match axis {
    :x => (x, y, z)
    :y => (y, x, z)
    :z => (z, x, y)
  }
}

// Returns a command that prints a slice, and what it prints.
pub fn Model.slice(self, view: View) -> (Text, Text) {
  (depth, width, height) = turned(view.axis, @grid.x, @grid.y, @grid.z)
  at = view.at % depth
  (left, right) = view.columns else (0, width - 1)
  (top, bottom) = view.rows else (0, height - 1)
  (columns, rows) = (range(left, right, width), range(top, bottom, height))

  var command = "slice {view.axis} {at}"
  if view.columns is not none { command.add(" --columns {columns.text()}") }
  if view.rows is not none { command.add(" --rows {rows.text()}") }

  digits = @labels.map(label => "{label}".size).max() else panic("rock is a label")
  var printed = ""
  for row in rows.low..=rows.high {
    var cells = List<Text>()
    for column in columns.low..=columns.high {
      cube = @cubes.first_where(c => turned(view.axis, c.x, c.y, c.z) == (at, column, row))
        else panic("the view is in the grid")
      cells.push(symbol(cube).pad_start(digits))
    }

    printed.add("{cells.join(" ")}\n")
  }

  (command, printed)
}

// Returns the cubes of each block, in the order that blocks are numbered.
pub fn Model.blocks(self) -> List<List<Cube>> {
  side = @grid.block_side
  @cubes.group_by(cube => (cube.z / side, cube.y / side, cube.x / side)).values()
}

fn Grid.ranges(self, box: Corners) -> (Range, Range, Range) {
  (range(box.x.0, box.x.1, @x), range(box.y.0, box.y.1, @y), range(box.z.0, box.z.1, @z))
}

// Returns a command that prints an export, and what it prints.
pub fn Model.export(self, box: Corners) -> (Text, Text) {
  (x, y, z) = @grid.ranges(box)
  value_type = if @labels.any(label => label > 255) { "uint16" } else { "uint8" }
  var printed = "NRRD0004\ntype: {value_type}\ndimension: 3\n"
  printed.add("sizes: {x.length()} {y.length()} {z.length()}\nendian: little\nencoding: text\n")
  for i, label in @labels.sorted()[1..] {
    printed.add("Segment{i}_LabelValue:={label}\nSegment{i}_Name:={@names[label]}\n")
  }

  printed.add("\n")
  for cube in @cubes.filter(c => x.has(c.x) and y.has(c.y) and z.has(c.z)) {
    printed.add("{cube.label}{if cube.x == x.high { "\n" } else { " " }}")
  }

  ("export - --box {x.text()},{y.text()},{z.text()} --encoding text", printed)
}
