// Flattens a record's description into a list of slots. Each field and each union member has one.
//
// Slots are numbered in the order that they're declared, except that all of a union's members come
// before the contents of any. So a union's slots are one range, and a walk in slot order meets a
// switch before anything that the switch affects.

part id, sound, proofs/tree

import fnv
import ./mask
import ./meaning { value_start }
import ./numbers { Number, Width }
import ./proofs/values { word_has_values }

// A union's tag is one byte.
const max_members = 256

// The largest Size.
pub const max_size = 1 << 56

// One part of a record. A union lists its members, each with a name and parts of its own.
pub type Part = number(Text, Number) | bytes(Text, u32) | union(Text, List<(Text, List<Part>)>)

// Each case has the path of the part that's at fault.
pub type BadLayout =
  | repeated_name(Text)
  | no_members(Text)
  | too_many_members(Text)
  | too_large(Text)
  | misplaced(Text)

BadLayout is Shown {
  fn text(self) -> Text {
    match self {
      :repeated_name(path) => "two parts of the layout are called {path}"
      :no_members(path) => "the union {path} has no members"
      :too_many_members(path) => "the union {path} has more than {max_members} members"
      :too_large(path) => "a member of the union {path} leaves 4 GiB or more of it unused"
      :misplaced(path) => "{path} is named as if it were in a union or a member that it isn't in"
    }
  }
}

// A union's members have the slots first..members_end, and their contents have members_end..end.
// The size is how many bytes the members share, after the tag.
pub data Union { first: Size, members_end: Size, end: Size, size: Size }

pub type Kind = number(Number) | bytes | member(u8, Union)

pub data Slot {
  kind: Kind,
  parent: Size?,  // The slot of the member that this is directly inside.
  offset: Size,   // Where the field is in the record, or for a member, where its union's tag is.
  size: u32,      // The size of the field's value. A member has no value.

  // The rest follow from those above, and are here to save work in the loops.
  width: Width,  // The size, if the value is short enough to treat as a number, or else 0.
  rare_bits: u8,  // The bits of a code that call for more than a change to such a number.
  sibling_fields: u64 = 0,  // A field's siblings in its word of the mask, including itself.
}

fn Slot.new(kind: Kind, parent: Size?, offset: Size, size: u32) -> Slot {
  is_short = size <= 8
  rare_bits = if kind is :member(_, _) {
    mask.switch
  } else if is_short {
    mask.nothing
  } else {
    mask.set
  }

  Slot {
    kind,
    parent,
    offset,
    size,
    width: if is_short { u8(size) } else { 0 },
    rare_bits: u8(rare_bits),
  }
}

// Facts about the 32 slots in one word of a mask. Each u64 is a set of them, with the low bit of
// each one's code.
pub data Word {
  members: u64,
  bytes_fields: u64,
  in_unions: u64,          // The members, and the fields inside them.
  size_planes: List<u64>,  // A set for each bit of the slots' sizes, from the highest.
}

fn Word.new(slots: [Slot]) -> Word {
  require slots.size <= mask.slots_per_word

  size_bits = u64(slots.map(slot => slot.size).max() else 0).bit_width()
  Word {
    members: set_where(slots, slot => slot.kind is :member(_, _)),
    bytes_fields: set_where(slots, slot => slot.kind is :bytes),
    in_unions: set_where(slots, slot => slot.kind is :member(_, _) or slot.parent is not none),
    size_planes: List.filled_by(
      size_bits,
      n => set_where(slots, slot => (slot.size >> (size_bits - 1 - n)) & 1 == 1),
    ),
  }
}

fn set_where(slots: [Slot], passes: fn(Slot) -> Bool) -> u64 {
  require slots.size <= mask.slots_per_word

  var set = u64(0)
  for i, slot in slots { set |= u64(passes(slot)) << (2 * i) }
  set
}

// Returns how many bytes of values go with these codes. The sum is under 2^38, so it never wraps.
pub inline fn Word.values_size(self, codes: u64) -> Size {
  proved require @size_planes.size <= 32
  claim result == weighted(@size_planes, codes)
  claim never panics

  var size = u64(0)
  for at, plane in @size_planes {
    invariant size == weighted(@size_planes[..at], codes), size <= 64 * ((1 << at) - 1)

    size = size *% 2 +% u64((codes & plane).count_ones())
  }

  Size(Int(size))
}

pub type Shape {
  pub readonly slots: List<Slot>,
  pub readonly words: List<Word>,
  pub readonly slot_by_path: Map<Text, Size>,
  pub readonly union_by_path: Map<Text, Size>,  // The slot of each union's first member.
  pub readonly record_size: Size,
  pub readonly max_update_size: Size,
  pub readonly id: u64,  // The layout's id, as a number.
}
  claim is_sound(@slots, @words, @record_size)
  claim every _, slot in @slot_by_path { slot < @slots.size }
  claim @words.size == (@slots.size + 31) / 32

  // An update only has values for fields that are in use together.
  claim @max_update_size == mask.size_for(@slots.size) + @record_size

  // Even a malformed mask calls for a size that can be counted.
  claim mask.size_for(@slots.size) + @slots.sum(slot => Int(slot.size)) <= max_size

// The slots of a shape that's being built.
data Draft {
  slots: List<Slot> = [],
  slot_by_path: Map<Text, Size> = Map(),
  union_by_path: Map<Text, Size> = Map(),
}

pub fn Shape.new(parts: [Part]) -> Shape fails BadLayout {
  var draft = Draft {}, words = List<Word>()
  record_size = draft.add_parts(parts, prefix: "", parent: none, start: 0)

  // This needs every path, and comes last so that any other reason to refuse is the one given.
  draft.check_paths(parts, prefix: "")

  for first in 0..draft.slots.size by mask.slots_per_word {
    edit slots = draft.slots[first..min(first + mask.slots_per_word, draft.slots.size)]
    link_siblings(edit slots)
    words.push(Word(slots))
  }

  Draft { slots, slot_by_path, union_by_path } = take draft
  if not check_tables(slots, words, record_size) { panic("a layout's tables were built wrongly") }
  if slot_by_path.any((_, slot) => slot >= slots.size) {
    panic("a layout's paths were built wrongly")
  }

  var with_every_value = mask.size_for(slots.size)
  for slot in slots { with_every_value = total(with_every_value, slot.size) }

  max_update_size = total(mask.size_for(slots.size), record_size)
  id = id_of(parts)
  Shape { slots, words, slot_by_path, union_by_path, record_size, max_update_size, id }
}

// It would take millions of fields of 4 GiB each to reach this limit.
fn total(a: Size, b: Size) -> Size {
  claim result == a + b

  Size.of(a + b) else panic("a layout has 2^56 bytes at most")
}

fn size_of(parts: [Part]) -> Size {
  var sum: Size = 0
  for part in parts {
    sum = total(sum, match part {
      :number(_, number) => Size(number.size)
      :bytes(_, size) => size
      :union(_, members) => total(1, shared_size(members))
    })
  }

  sum
}

fn shared_size(members: [(Text, List<Part>)]) -> Size {
  var largest: Size = 0
  for (_, parts) in members { largest = max(largest, size_of(parts)) }
  largest
}

// Adds the slots of the parts that begin at `start` in the record, and returns where they end.
fn Draft.add_parts(edit self, parts: [Part], prefix: Str, parent: Size?, start: Size) -> Size
    fails BadLayout {
  var offset = start
  for part in parts {
    added = match part {
      :number(name, number) =>
        @add_slot(prefix + name, Slot(:number(number), parent, offset, number.size))
      :bytes(name, size) => @add_slot(prefix + name, Slot(:bytes, parent, offset, size))
      :union(name, members) => @add_union(prefix + name, members, parent, offset)
    }

    offset = total(offset, added)
  }

  offset
}

// Returns the field's size.
fn Draft.add_slot(edit self, path: Str, slot: Slot) -> Size fails BadLayout {
  if @slot_by_path.has(path) { fail :repeated_name(path) }
  @slot_by_path[path] = @slots.size
  @slots.push(slot)
  slot.size
}

// Returns the union's size, including its tag.
fn Draft.add_union(
  edit self,
  path: Str,
  members: [(Text, List<Part>)],
  parent: Size?,
  offset: Size,
) -> Size fails BadLayout {
  if members.is_empty() { fail :no_members(path) }
  if members.size > max_members { fail :too_many_members(path) }

  // Two unions with one path would look like a single union that can be in two members at once.
  if @union_by_path.has(path) { fail :repeated_name(path) }
  @union_by_path[path] = @slots.size

  first = @slots.size
  size = shared_size(members)
  var union = Union { first, members_end: first + members.size, end: first, size }
  for tag, (name, _) in members {
    _ = @add_slot("{path}.{name}", Slot(:member(u8(tag), union), parent, offset, 0))
  }

  for tag, (name, parts) in members {
    end = @add_parts(parts, "{path}.{name}.", first + tag, total(offset, 1))

    // The bytes that a short member doesn't use are a field with no name. A record from elsewhere
    // may have something there, which a switch zeroes and its undo has to put back.
    spare = u32.of(offset + 1 + size - end) else fail :too_large(path)
    if spare > 0 { @slots.push(Slot(:bytes, first + tag, end, spare)) }
  }

  // Only now is it known where the union's slots end.
  union.end = @slots.size
  for tag in 0..members.size { @slots[first + tag].kind = :member(u8(tag), union) }
  total(1, size)
}

// Fails at the first part whose path puts it in a union or a member that it isn't declared in.
fn Draft.check_paths(self, parts: [Part], prefix: Str) fails BadLayout {
  for part in parts {
    match part {
      :number(name, _) | :bytes(name, _) => @check_name(prefix, name)
      :union(name, members) => {
        @check_name(prefix, name)
        for (member, _) in members { @check_name("{prefix}{name}.", member) }
        for (member, contents) in members { @check_paths(contents, "{prefix}{name}.{member}.") }
      }
    }
  }
}

// Only the dots in a part's own name matter. Those in its prefix either follow something that it's
// in, or were checked with the name that they belong to.
fn Draft.check_name(self, prefix: Str, name: Str) fails BadLayout {
  var rest = name
  while rest.cut_last('.') is (before, some(_)) {
    decreases rest.size

    if @is_union_or_member(prefix + before) { fail :misplaced(prefix + name) }
    rest = before
  }
}

fn Draft.is_union_or_member(self, path: Str) -> Bool {
  if @union_by_path.has(path) { return true }
  @slot_by_path.get(path) is some(index) and @slots.get(index) is some(slot) and slot.is_member()
}

fn link_siblings(edit slots: [Slot]) {
  require slots.size <= mask.slots_per_word

  for i in 0..slots.size {
    if slots[i].kind is :member(_, _) { continue }
    slots[i].sibling_fields =
      set_where(slots, other => other.parent == slots[i].parent and other.kind is not :member(_, _))
  }
}

// Whether this is the path of a field, a member or a union.
pub fn Shape.has_path(self, path: Str) -> Bool {
  @slot_by_path.has(path) or @union_by_path.has(path)
}

// Returns how many bytes of values an update has for the slots from..to.
pub inline fn Shape.values_size(self, update: [u8], from: Size, to: Size) -> Size {
  proved require from <= to <= @slots.size <= 4 * update.size
  claim result == value_start(self, update, to) - value_start(self, update, from)
  claim never panics
  claim terminates

  var size: Size = 0, start = from
  while start < to {
    invariant size == value_start(self, update, min(start, to)) - value_start(self, update, from)
    decreases to + 32 - start

    index = start / mask.slots_per_word
    codes = mask.word_between(update, start, to)
    proof word_has_values(self, update, index, codes, start, min(32 * index + 32, to))
    size += @words[index].values_size(codes)
    start = (index + 1) * mask.slots_per_word
  }

  size
}

// Whether the record is in this member, and in each member around it. With none, it always is.
pub fn Shape.is_in(self, record: [u8], member: Size?) -> Bool {
  proved require @has_member(member)
  claim result == meaning.is_in(self, record, member)
  claim never panics
  claim terminates

  var next = member
  while next is some(index) {
    invariant @has_member(next),
      meaning.is_in(self, record, next) == meaning.is_in(self, record, member)
    decreases depth_bound(next)

    proof slot_is_placed(self, index)
    if not @has_tag(record, index) { return false }
    next = @slots[index].parent
  }

  true
}

pub inline fn Slot.is_member(self) -> Bool { @kind is :member(_, _) }

// Where a field's bytes end in the record, or for a member, where its union's do.
pub fn Slot.end(self) -> Int {
  if @kind is :member(_, union) { @offset + 1 + union.size } else { @offset + @size }
}

// Whether this slot is a member, and the record has its tag. That ignores the members around it.
pub inline fn Shape.has_tag(self, record: [u8], member: Size) -> Bool {
  @slots.get(member) is some(slot)
    and slot.kind is :member(tag, _)
    and record.get(slot.offset) == tag
}

// Whether this slot is a member of a union that the record uses, and whose tag names no member.
pub inline fn Shape.has_unknown_tag(self, record: [u8], index: Size) -> Bool {
  proved require index < @slots.size, record.size == @record_size
  claim result == meaning.has_unknown_tag(self, record, index)
  claim never panics
  claim terminates

  slot = @slots[index]
  slot.kind is :member(_, union)
    and record[slot.offset] >= union.members_end - union.first
    and @is_in(record, slot.parent)
}

// How many bytes of value an update has for this slot, if it has this code.
pub inline fn Slot.value_size(self, code: mask.Code) -> Size {
  Int(@size) * Int(mask.has_value(code))
}
