// The table of label numbers: which are in use, which are aliases, and each label's volume.

import bytes { Bytes }
import system
import ./scan { Scan, merge_is_counted, rock_is_counted, same_meanings_count_alike }

pub type Label = u32

// Every cube starts with this label, and it can't be merged away.
pub const rock: Label = 0

pub type Name = Text
  where not it.is_blank(), "can't be blank", is_one_line(it), "can't have control characters"

fn is_one_line(text: Str) -> Bool {
  text.chars.all(c => c is not '\n' | '\t' | '\r' and not c.is_unsafe_to_print())
}

pub type Volume = Int where it >= 0

// What a number stands for. An alias is a label that was merged, which blocks may still mention.
pub type Slot = free | live(name: Name, volume: Volume) | alias(target: Label)

pub type Labels { pub readonly slots: List<Slot> }
  claim @slots.size > 0 and @slots[0] is :live(_, _)

  // An alias leads straight to a live label, so there are no chains, loops or dead ends.
  claim every slot in @slots {
    if slot is :alias(target) { target < @slots.size and @slots[target] is :live(_, _) }
  }

pub Labels is Bytes { is_saved = true }

pub type LabelError =
  | unknown(Label)
  | merged(Label, into: Label)
  | same_label
  | merging_rock
  | renumbering_rock
  | taken(Label, name: Name)

pub LabelError is Shown {
  fn text(self) -> LogLine {
    match self {
      :unknown(label) => "there's no label {label}"
      :merged(label, target) => "label {label} was merged into label {target}"
      :same_label => "a label can't be merged into itself"
      :merging_rock => "rock can't be merged into another label"
      :renumbering_rock => "rock can't be renumbered"
      :taken(number, name) => "the number {number} is taken by {system.unquoted_line(name)}"
    }
  }
}

pub fn Labels.new(cube_count: Volume) -> Labels {
  claim result.total() == cube_count
  claim every scan: Scan {
    if scan.is_all_rock(cube_count) { scan.is_counted_by(result) }
  } by {
    rock_is_counted(scan, result, cube_count)
  }

  Labels { slots: [:live("rock", cube_count)] }
}

// The sum of the volumes.
pub spec fn Labels.total(self) -> Int {
  @slots.sum(slot => if slot is :live(_, volume) { volume } else { 0 })
}

pub fn Labels.is_live(self, label: Int) -> Bool { @slots.get(label) is some(:live(_, _)) }
pub fn Labels.is_alias(self, label: Int) -> Bool { @slots.get(label) is some(:alias(_)) }
pub fn Labels.is_taken(self, label: Int) -> Bool { @is_live(label) or @is_alias(label) }

pub fn Labels.highest_live(self) -> Int {
  claim @is_live(result) and every label: Label { label <= result or not @is_live(label) }

  @slots.find_last_where(slot => slot is :live(_, _)) else panic("rock is live")
}

// An alias has no volume, since its cubes count toward its target.
pub fn Labels.volume(self, label: Int) -> Volume {
  if @slots.get(label) is some(:live(_, volume)) { volume } else { 0 }
}

// Rock is left aside, as it is in an NRRD file.
pub spec fn Labels.name_of(self, label: Label) -> Name? {
  if label != rock and @slots.get(label) is some(:live(name, _)) { name } else { none }
}

// Returns the name of each live label but rock, by rising number.
pub fn Labels.names(self) -> Map<Label, Name> {
  claim every label: Label { result.get(label) == @name_of(label) }

  var names = Map<Label, Name>()
  for number, slot in @slots {
    invariant every label: Label {
      names.get(label) == if label < number { @name_of(label) } else { none }
    }

    if number != rock and slot is :live(name, _) { names[u32(number)] = name }
  }

  names
}

// Returns the label that a cube has, given the number that its block holds for it.
pub fn Labels.resolve(self, stored: Label) -> Label {
  claim if @is_taken(stored) { @is_live(result) }
  claim if @is_live(stored) { result == stored }

  if @slots.get(stored) is some(:alias(target)) { target } else { stored }
}

// How many of these cubes have a label, under its own number or an alias's.
pub spec fn Labels.count_in(self, cubes: [Label], label: Label) -> Int {
  cubes.count(stored => @resolve(stored) == label)
}

// Users may only name live labels, because an alias's number can be given out again after any edit.
pub fn Labels.check_live(self, label: Label) {
  claim succeeds == @is_live(label)

  if @is_alias(label) { fail LabelError.merged(label, @resolve(label)) }
  if not @is_live(label) { fail LabelError.unknown(label) }
}

// Adds an empty label for each name, with the lowest numbers that are free.
pub fn Labels.add(edit self, names: [Name]) -> List<Label> {
  claim result.size == names.size and result.all_distinct(label => label)
  claim every label in result {
    not (old self).is_taken(label) and @is_live(label) and @volume(label) == 0
  }

  claim every other: Label {
    if (old self).is_taken(other) { @slots.get(other) == (old @slots).get(other) }
  }

  claim every i, label in result { @name_of(label) == names[i] }

  // No free number is passed over, and no other number is taken.
  claim every label in result {
    every lower in 0..label { @is_taken(lower) }
  }

  claim every other: Label {
    result.has(other) or @is_taken(other) == (old self).is_taken(other)
  }

  // The volumes stay exact, and no palette mentions a new number.
  claim @total() == (old self).total()
  claim every scan: Scan {
    if scan.is_counted_by(old self) {
      scan.is_counted_by(self) and every label in result { not scan.mentions(label) }
    }
  } by {
    same_meanings_count_alike(scan, old self, self)
  }

  var added = List<Label>(), number = 0
  for name in names {
    invariant @total() == (old self).total()
    invariant every label: Label { @volume(label) == (old self).volume(label) }

    // The search never goes back, so the new numbers rise, and pass over none that's free.
    invariant 0 <= number <= @slots.size and every lower in 0..number { @is_taken(lower) }
    invariant every label in added { label <= number and @slots.get(label) is some(:live(_, 0)) }
    invariant every j in 0..added.size {
      every i in 0..j { added[i] < added[j] }
    }

    while number < @slots.size and @slots[number] is not :free { number += 1 }
    if number == @slots.size { @slots.push(:free) }
    @slots[number] = :live(name, 0)
    added.push(u32(number))
  }

  added
}

// Makes `source` an alias of `target`. No block has to change.
pub fn Labels.merge(edit self, source: Label, target: Label) {
  claim succeeds
    == ((old self).is_live(source)
      and (old self).is_live(target)
      and source != target
      and source != rock)
  claim if fails { self == old self }

  // The source's cubes now have the target's label, and every other cube has the one that it had.
  claim if succeeds {
    every stored: Label {
      @resolve(stored)
        == if (old self).resolve(stored) == source { target } else { (old self).resolve(stored) }
    }
  }

  claim if succeeds {
    @volume(target) == (old self).volume(target) + (old self).volume(source)
      and @volume(source) == 0
  }

  claim every other: Label {
    other == source or other == target or @volume(other) == (old self).volume(other)
  }

  // The volumes stay exact, though no block changes.
  claim @total() == (old self).total()
  claim every scan: Scan {
    if scan.is_counted_by(old self) { scan.is_counted_by(self) }
  } by {
    if succeeds { merge_is_counted(scan, old self, self, source, target) }
  }

  // A merge frees no number.
  claim every label: Label { @is_taken(label) == (old self).is_taken(label) }

  @check_live(source)
  @check_live(target)
  if source == target { fail LabelError.same_label }
  if source == rock { fail LabelError.merging_rock }

  @set_volume(target, @volume(target) + @volume(source))
  for edit slot in @slots {
    if slot == :alias(source) { slot = :alias(target) }
  }

  @slots[source] = :alias(target)
}

// Returns what a number becomes when `a` and `b` trade places.
pub fn swapped(number: Label, a: Label, b: Label) -> Label {
  if number == a { b } else if number == b { a } else { number }
}

// An alias's number may be asked for, and so may the label's own.
pub spec fn Labels.can_renumber(self, label: Label, number: Label) -> Bool {
  @is_live(label) and label != rock and (number == label or not @is_live(number))
}

pub fn Labels.check_renumber(self, label: Label, number: Label) {
  claim succeeds == @can_renumber(label, number)

  @check_live(label)
  if label == rock { fail LabelError.renumbering_rock }
  if number != label and @slots.get(number) is some(:live(name, _)) {
    fail LabelError.taken(number, name)
  }
}

// Gives a label a number, and its aliases follow it. If an alias had that number, it gets the
// label's old one. The palettes have to trade the two numbers as well.
pub fn Labels.renumber(edit self, label: Label, number: Label) {
  claim succeeds == (old self).can_renumber(label, number)
  claim if fails { self == old self }
  claim if succeeds {
    is_swap(old self, self, label, number) and volumes_follow(old self, self, label, number)
  }

  claim @total() == (old self).total()

  // The label has its name and volume under the number, and no other label changes at all.
  claim if succeeds {
    @slots.get(number) == (old @slots).get(label) and (number == label or not @is_live(label))
  }

  claim every other: Label {
    if other != label and (old self).is_live(other) { @slots.get(other) == (old @slots).get(other) }
  }

  @check_renumber(label, number)
  @slots.grow_to(Int(number) + 1, :free)
  @slots.swap(label, number)
  for edit slot in @slots {
    if slot == :alias(label) { slot = :alias(number) }
  }
}

// Whether two numbers have traded the labels that they stand for, and the others have kept theirs.
pub spec fn is_swap(was: Labels, now: Labels, a: Label, b: Label) -> Bool {
  every number: Label {
    moved = swapped(number, a, b)
    now.is_taken(moved) == was.is_taken(number)
      and now.resolve(moved) == swapped(was.resolve(number), a, b)
      and now.name_of(moved) == was.name_of(number)
  }
}

pub spec fn volumes_follow(was: Labels, now: Labels, a: Label, b: Label) -> Bool {
  every number: Label { now.volume(swapped(number, a, b)) == was.volume(number) }
}

// Frees an alias's number. Only the catalog can tell when that's safe.
pub fn Labels.release(edit self, label: Label) {
  require @is_alias(label)
  claim @total() == (old self).total()

  @slots[label] = :free
}

// Whether the two tables take the same numbers, and each stands for the same label in both.
pub spec fn same_numbers(a: Labels, b: Labels) -> Bool {
  every label: Label {
    a.is_taken(label) == b.is_taken(label)
      and a.resolve(label) == b.resolve(label)
      and a.name_of(label) == b.name_of(label)
  }
}

// Changes the volume of the label that a stored number stands for. `count` may be negative.
pub fn Labels.add_cubes(edit self, stored: Label, count: Int) {
  claim every other: Label {
    @volume(other) == (old self).volume(other) + if other == @resolve(stored) { count } else { 0 }
  }

  claim @total() == (old self).total() + count
  claim same_numbers(self, old self)

  label = @resolve(stored)
  @set_volume(label, @volume(label) + count)
}

fn Labels.set_volume(edit self, label: Label, volume: Volume) {
  :live(name, _) = @slots[label] else panic("only a live label has a volume")
  @slots[label] = :live(name, volume)
}
