// A slow, plain model of a store, written from the spec. It calls none of the program's code.

pub const size_x = 5
pub const size_y = 4
pub const size_z = 3

pub type X = Int where 0 <= it < size_x
pub type Y = Int where 0 <= it < size_y
pub type Z = Int where 0 <= it < size_z
pub type Number = Int where 0 <= it <= 4
pub type Slope = Int where -2 <= it <= 2
pub type Reach = Int where 0 <= it <= 3

pub type Step =
  | add
  | box(Number, X, X, Y, Y, Z, Z)
  | ball(Number, X, Y, Z, Reach)
  | merge(Number, Number)
  | cut(Number, X, Y, Z, Slope, Slope, Slope)
  | fold(Reach?)

pub fn command(step: Step) -> Text {
  match step {
    :add => "add part"
    :box(label, x1, x2, y1, y2, z1, z2) => {
      "paint {label} box {range(x1, x2)} {range(y1, y2)} {range(z1, z2)}"
    }
    :ball(label, x, y, z, radius) => "paint {label} ball {x} {y} {z} {radius}"
    :merge(source, target) => "merge {source} {target}"
    :cut(label, x, y, z, a, b, c) => "cut {label} part --through {x},{y},{z} --toward {a},{b},{c}"
    :fold(limit) => if limit is some(blocks) { "fold --limit {blocks}" } else { "fold" }
  }
}

fn range(a: Int, b: Int) -> Text { "{min(a, b)}-{max(a, b)}" }
fn is_between(at: Int, a: Int, b: Int) -> Bool { min(a, b) <= at <= max(a, b) }

pub data Cube { x: Int, y: Int, z: Int, label: Int }

// There are no blocks or aliases here. A merge relabels its cubes at once.
pub data Model { cubes: List<Cube>, labels: List<Int> }

pub fn Model.new() -> Model {
  cubes = List.filled_by(size_x * size_y * size_z, i => Cube {
    x: i % size_x,
    y: i / size_x % size_y,
    z: i / size_x / size_y,
    label: 0,
  })

  Model { cubes, labels: [0] }
}

fn Model.relabel(edit self, label: Int, is_chosen: fn(Cube) -> Bool) {
  for edit cube in @cubes {
    if is_chosen(cube) { cube.label = label }
  }
}

// Returns false if the step has to be refused. `fresh` is the number for a new label.
pub fn Model.apply(edit self, step: Step, fresh: Int) -> Bool {
  match step {
    :add => @labels.push(fresh)
    :box(label, x1, x2, y1, y2, z1, z2) => {
      if not @labels.has(label) { return false }
      @relabel(
        label,
        c => is_between(c.x, x1, x2) and is_between(c.y, y1, y2) and is_between(c.z, z1, z2),
      )
    }
    :ball(label, x, y, z, radius) => {
      if not @labels.has(label) { return false }
      @relabel(label, c => (c.x - x).pow(2) + (c.y - y).pow(2) + (c.z - z).pow(2) <= radius.pow(2))
    }
    :merge(source, target) => {
      if source == 0 or source == target { return false }
      if not (@labels.has(source) and @labels.has(target)) { return false }
      @relabel(target, cube => cube.label == source)
      @labels.retain(label => label != source)
    }
    :cut(label, x, y, z, a, b, c) => {
      whole = @cubes.filter(cube => cube.label == label)
      piece = whole.filter(cube => a * cube.x + b * cube.y + c * cube.z > a * x + b * y + c * z)
      if piece.is_empty() or piece.size == whole.size { return false }
      @relabel(fresh, cube => piece.has(cube))
      @labels.push(fresh)
    }
    :fold(_) => {}
  }

  true
}

// Returns each label's number and volume.
pub fn Model.volumes(self) -> List<(Int, Int)> {
  @labels.sorted().map(label => (label, @cubes.count(cube => cube.label == label)))
}

// Returns the words of every slice across z, in order.
pub fn Model.words(self) -> List<Text> {
  @cubes.map(cube => if cube.label == 0 { "." } else { "{cube.label}" })
}
