// Reads a list of strokes. Each line has the same words as follow the command `paint`.

import io
import ./geometry { Coordinate, Span }
import ./paint { Stroke }
import ./shapes { Radius, Shape }

pub data BadLine { number: Int }

pub BadLine is Shown {
  fn text(self) -> LogLine {
    "line {@number} has to be LABEL box X Y Z, or LABEL ball X Y Z RADIUS"
  }
}

pub fn read(take input: io.Reader) -> List<Stroke> {
  var strokes = List<Stroke>(), number = 0
  input.each_line(line => {
    number += 1
    if not line.trim().is_empty() { strokes.push(parse(line) else fail BadLine { number }) }
  })

  strokes
}

fn parse(line: [u8]) -> Stroke? {
  words = (try line.utf8()).words().list()
  shape: Shape = match words {
    [_, "box", x, y, z] => :box(try Span.read(x), try Span.read(y), try Span.read(z))
    [_, "ball", x, y, z, radius] => :ball(
      try coordinate(x),
      try coordinate(y),
      try coordinate(z),
      try Radius.of(try radius.to_int()),
    )
    else => return none
  }

  Stroke { label: try u32.of(try words[0].to_int()), shape }
}

fn coordinate(word: Str) -> Coordinate? { Coordinate.of(try word.to_int()) }
