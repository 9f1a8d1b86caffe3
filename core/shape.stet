// Flattens a record's description into a list of slots. Each field and each union member has one.
//
// Slots are numbered in the order that they're declared, except that all of a union's members come
// before the contents of any. So a union's slots are one range, and a walk in slot order meets a
// switch before anything that the switch affects.

import fnv
import ./mask
import ./numbers { Number }

// A union's tag is one byte.
const max_members = 256

// One part of a record. A union lists its members, each with a name and parts of its own.
pub type Part = number(Text, Number) | bytes(Text, u32) | union(Text, List<(Text, List<Part>)>)

// Each case has the path of the part that's at fault.
pub type BadLayout = repeated_name(Text) | no_members(Text) | too_many_members(Text)

BadLayout is Shown {
  fn text(self) -> Text {
    match self {
      :repeated_name(path) => "two parts of the layout are called {path}"
      :no_members(path) => "the union {path} has no members"
      :too_many_members(path) => "the union {path} has more than {max_members} members"
    }
  }
}

// A union's members have the slots first..members_end, and their contents have members_end..end.
// The size is how many bytes the members share, after the tag.
pub data Union { first: Size, members_end: Size, end: Size, size: Size }

pub type Kind = number(Number) | bytes | member(u8, Union)

pub data Slot {
  kind: Kind,
  parent: Size?,  // The slot of the member that this is directly inside.
  offset: Size,   // Where the field is in the record, or for a member, where its union's tag is.
  size: Size,     // The size of the field's value. A member has no value.
}

pub type Shape {
  pub readonly slots: List<Slot> = [],
  size_planes: List<List<u64>> = [],  // One list for each word of a mask.
  pub readonly slot_by_path: Map<Text, Size> = Map(),
  pub readonly record_size: Size = 0,
  pub readonly max_update_size: Size = 0,
  pub readonly fingerprint: u64 = 0,
}

pub fn Shape.new(parts: [Part]) -> Shape fails BadLayout {
  var shape = Shape {}
  shape.record_size = shape.add_parts(parts, prefix: "", parent: none, start: 0)
  shape.size_planes = shape.slots.chunks(mask.slots_per_word).map(size_planes_of)
  shape.max_update_size = mask.size_for(shape.slots.size) + shape.slots.sum(slot => slot.size)
  shape.fingerprint = fnv.hash_64("{parts}")
  shape
}

fn size_of(parts: [Part]) -> Size {
  parts.sum(part => match part {
    :number(_, number) => Int(number.size)
    :bytes(_, size) => Int(size)
    :union(_, members) => 1 + shared_size(members)
  })
}

fn shared_size(members: [(Text, List<Part>)]) -> Size {
  var largest: Size = 0
  for (_, parts) in members { largest = max(largest, size_of(parts)) }
  largest
}

// Adds the slots of the parts that begin at `start` in the record, and returns where they end.
fn Shape.add_parts(edit self, parts: [Part], prefix: Str, parent: Size?, start: Size) -> Size
    fails BadLayout {
  var offset = start
  for part in parts {
    offset += match part {
      :number(name, number) =>
        @add_slot(prefix + name, Slot { kind: :number(number), parent, offset, size: number.size })
      :bytes(name, size) => @add_slot(prefix + name, Slot { kind: :bytes, parent, offset, size })
      :union(name, members) => @add_union(prefix + name, members, parent, offset)
    }
  }

  offset
}

// Returns the field's size.
fn Shape.add_slot(edit self, path: Str, slot: Slot) -> Size fails BadLayout {
  if @slot_by_path.has(path) { fail :repeated_name(path) }
  @slot_by_path[path] = @slots.size
  @slots.push(slot)
  slot.size
}

// Returns the union's size, including its tag.
fn Shape.add_union(
  edit self,
  path: Str,
  members: [(Text, List<Part>)],
  parent: Size?,
  offset: Size,
) -> Size fails BadLayout {
  if members.is_empty() { fail :no_members(path) }
  if members.size > max_members { fail :too_many_members(path) }

  first = @slots.size
  size = shared_size(members)
  var union = Union { first, members_end: first + members.size, end: first, size }
  for tag, (name, _) in members {
    _ = @add_slot("{path}.{name}", Slot { kind: :member(u8(tag), union), parent, offset, size: 0 })
  }

  for tag, (name, parts) in members {
    end = @add_parts(parts, "{path}.{name}.", first + tag, offset + 1)

    // The bytes that a short member doesn't use are a field with no name. A record from elsewhere
    // may have something there, which a switch zeroes and its undo has to put back.
    spare = offset + 1 + size - end
    if spare > 0 {
      @slots.push(Slot { kind: :bytes, parent: first + tag, offset: end, size: spare })
    }
  }

  // Only now is it known where the union's slots end.
  union.end = @slots.size
  for tag in 0..members.size { @slots[first + tag].kind = :member(u8(tag), union) }
  1 + size
}

// Plane n has the low bit of the code of each slot whose size has bit n set.
fn size_planes_of(slots: [Slot]) -> List<u64> {
  widest = u64(slots.map(slot => slot.size).max() else 0)
  List.filled_by(widest.bit_width(), n => {
    var plane = u64(0)
    for i, slot in slots { plane |= u64((slot.size >> n) & 1) << (2 * i) }
    plane
  })
}

// Returns how many bytes of values an update has for the slots from..to. Counting bits in the
// planes does that for 32 slots at a time.
pub inline fn Shape.values_size(self, update: [u8], from: Size, to: Size) -> Size {
  var size: Size = 0
  mask.each_word(update, from, to, (index, codes) => {
    for n, plane in @size_planes[index] { size += (codes & plane).count_ones() << n }
  })

  size
}

// Whether the test passes for this member or for one around it. With none, there's nothing to test.
pub inline fn Shape.any_around(self, member: Size?, passes: fn(Size) -> Bool) -> Bool {
  var next = member
  while next is some(index) {
    if passes(index) { return true }
    next = @slots[index].parent
  }

  false
}

// Whether the record is in this member, and in each member around it. With none, it always is.
pub fn Shape.is_in(self, record: [u8], member: Size?) -> Bool {
  not @any_around(member, index => @slots[index].is_other_member(record))
}

// Whether this is a member, and its union's tag in the record isn't its own.
pub inline fn Slot.is_other_member(self, record: [u8]) -> Bool {
  @kind is :member(tag, _) and record[@offset] != tag
}

// How many bytes of value an update has for this slot, if it has this code.
pub inline fn Slot.value_size(self, code: mask.Code) -> Size { @size * Int(mask.has_value(code)) }
