// A layout as a list of slots, and the lookups in it. Each field and each union member has a slot.
//
// Slots are numbered in the order that they're declared, except that all of a union's members come
// before the contents of any. So a union's slots are one range, and a walk in slot order meets a
// switch before anything that the switch affects.

part build, id, paths, sound, words, proofs/tree

import fnv
import ./mask
import ./meaning { value_start }
import ./numbers { Number, Width }
import ./proofs/values { word_has_values }

// The largest Size.
pub const max_size = 1 << 56

// A union's members have the slots first..members_end, and their contents have members_end..end.
// The size is how many bytes the members share, after the tag.
pub data Union { first: Size, members_end: Size, end: Size, size: Size }

pub type Kind = number(Number) | bytes | member(u8, Union)

pub data Slot {
  kind: Kind,
  parent: Size?,  // The slot of the member that this is directly inside.
  offset: Size,   // Where the field is in the record, or for a member, where its union's tag is.
  size: u32,      // The size of the field's value. A member has no value.

  // The rest follow from those above, and are here to save work in the loops.
  width: Width,  // The size, if the value is short enough to treat as a number, or else 0.
  rare_bits: u8,  // The bits of a code that call for more than a change to such a number.
  sibling_fields: u64 = 0,  // A field's siblings in its word of the mask, including itself.
}

pub inline fn Slot.is_member(self) -> Bool { @kind is :member(_, _) }

// Where a field's bytes end in the record, or for a member, where its union's do.
pub fn Slot.end(self) -> Int {
  if @kind is :member(_, union) { @offset + 1 + union.size } else { @offset + @size }
}

// How many bytes of value an update has for this slot, if it has this code.
pub inline fn Slot.value_size(self, code: mask.Code) -> Size {
  Int(@size) * Int(mask.has_value(code))
}

// Whether this code changes anything here. A field's every code but 0 does, and a member's only if
// it has a switch, since its code 1 is just a requirement.
pub inline fn Slot.is_changed_by(self, code: mask.Code) -> Bool { code > Int(@is_member()) }

// Facts about the 32 slots in one word of a mask. Each u64 is a set of them, with the low bit of
// each one's code.
pub data Word {
  members: u64,
  bytes_fields: u64,
  in_unions: u64,          // The members, and the fields inside them.
  size_planes: List<u64>,  // A set for each bit of the slots' sizes, from the highest.
}

// Returns how many bytes of values go with these codes. The sum is under 2^38, so it never wraps.
pub inline fn Word.values_size(self, codes: u64) -> Size {
  proved require @size_planes.size <= 32
  claim result == weighted(@size_planes, codes)
  claim never panics

  var size = u64(0)
  for at, plane in @size_planes {
    invariant size == weighted(@size_planes[..at], codes), size <= 64 * ((1 << at) - 1)

    size = size *% 2 +% u64((codes & plane).count_ones())
  }

  Size(Int(size))
}

pub type Shape {
  pub readonly slots: List<Slot>,
  pub readonly words: List<Word>,
  pub readonly slot_by_path: Map<Text, Size>,
  pub readonly union_by_path: Map<Text, Size>,  // The slot of each union's first member.
  pub readonly record_size: Size,
  pub readonly max_update_size: Size,
  pub readonly id: u64,  // The layout's id, as a number.
}
  claim is_sound(@slots, @words, @record_size)
  claim every _, slot in @slot_by_path { slot < @slots.size }
  claim @words.size == (@slots.size + 31) / 32

  // An update only has values for fields that are in use together.
  claim @max_update_size == mask.size_for(@slots.size) + @record_size

  // Even a malformed mask calls for a size that can be counted.
  claim mask.size_for(@slots.size) + @slots.sum(slot => Int(slot.size)) <= max_size

// Whether this is the path of a field, a member or a union.
pub fn Shape.has_path(self, path: Str) -> Bool {
  @slot_by_path.has(path) or @union_by_path.has(path)
}

// Returns how many bytes of values an update has for the slots from..to.
pub inline fn Shape.values_size(self, update: [u8], from: Size, to: Size) -> Size {
  proved require from <= to <= @slots.size <= 4 * update.size
  claim result == value_start(self, update, to) - value_start(self, update, from)
  claim never panics
  claim terminates

  var size: Size = 0, start = from
  while start < to {
    invariant size == value_start(self, update, min(start, to)) - value_start(self, update, from)
    decreases to + 32 - start

    index = start / mask.slots_per_word
    codes = mask.word_between(update, start, to)
    proof word_has_values(self, update, index, codes, start, min(32 * index + 32, to))
    size += @words[index].values_size(codes)
    start = (index + 1) * mask.slots_per_word
  }

  size
}

// Whether the record is in this member, and in each member around it. With none, it always is.
pub fn Shape.is_in(self, record: [u8], member: Size?) -> Bool {
  proved require @has_member(member)
  claim result == meaning.is_in(self, record, member)
  claim never panics
  claim terminates

  var next = member
  while next is some(index) {
    invariant @has_member(next),
      meaning.is_in(self, record, next) == meaning.is_in(self, record, member)
    decreases depth_bound(next)

    proof slot_is_placed(self, index)
    if not @has_tag(record, index) { return false }
    next = @slots[index].parent
  }

  true
}

// Whether this slot is a member, and the record has its tag. That ignores the members around it.
pub inline fn Shape.has_tag(self, record: [u8], member: Size) -> Bool {
  @slots.get(member) is some(slot)
    and slot.kind is :member(tag, _)
    and record.get(slot.offset) == tag
}

// Whether this slot is a member of a union that the record uses, and whose tag names no member.
pub inline fn Shape.has_unknown_tag(self, record: [u8], index: Size) -> Bool {
  proved require index < @slots.size, record.size == @record_size
  claim result == meaning.has_unknown_tag(self, record, index)
  claim never panics
  claim terminates

  slot = @slots[index]
  slot.kind is :member(_, union)
    and record[slot.offset] >= union.members_end - union.first
    and @is_in(record, slot.parent)
}
