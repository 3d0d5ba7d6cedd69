// The header of an NRRD file, which is text, and ends at the first blank line.

import ./geometry { Region }
import ./labels { Labels, rock }

// What a file has for a cube. Unlike a label, it only has a meaning within its file.
pub type Value = u32

pub type Encoding = gzip | raw | text

pub table ValueType | bytes: Int | largest: Value {
  uint8             | 1          | 0xff
  uint16            | 2          | 0xffff
  uint32            | 4          | 0xffff_ffff
}

// Returns the smallest type that holds every live label.
pub fn type_for(labels: Labels) -> ValueType {
  claim every label: Value {
    if labels.is_live(label) { label <= result.largest }
  }

  highest = labels.slots.find_last_where(slot => slot is :live(_, _)) else panic("rock is live")
  if highest <= 0xff { :uint8 } else if highest <= 0xffff { :uint16 } else { :uint32 }
}

pub fn header_text(labels: Labels, box: Region, encoding: Encoding) -> Text {
  var text = """
    NRRD0004
    type: {type_for(labels).name}
    dimension: 3
    sizes: {box.x.length()} {box.y.length()} {box.z.length()}
    endian: little
    encoding: {encoding.name}

    """

  var segment = 0
  for label, slot in labels.slots {
    if label != rock and slot is :live(name, _) {
      text.add("Segment{segment}_LabelValue:={label}\nSegment{segment}_Name:={name}\n")
      segment += 1
    }
  }

  text + "\n"
}
