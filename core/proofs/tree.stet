// How the slots of a sound shape nest, and how their bytes do.

part of shape

// A slot's range is first..past. That's a field by itself, or all of a member's union. So two
// members are in the same union if they have the same `first`.
pub spec fn Shape.first(self, index: Size) -> Size {
  opaque

  range_start(@slots, index)
}

pub spec fn Shape.past(self, index: Size) -> Int {
  opaque

  range_end(@slots, index)
}

// Whether `inner` is in the range of `outer`.
pub spec fn Shape.spans(self, outer: Size, inner: Size) -> Bool {
  @first(outer) <= inner < @past(outer)
}

// Whether this is the slot of a member, or none, which stands for the whole record.
pub spec fn Shape.has_member(self, member: Size?) -> Bool {
  index = member else return true
  index < @slots.size and @slots[index].is_member()
}

// A slot's parent. It's written so that a recursion through it plainly ends.
pub spec fn Shape.parent(self, index: Size) -> Size? {
  require index < @slots.size
  claim result == @slots[index].parent by { prove is_placed(@slots, @record_size, index) }

  if @slots[index].parent is some(parent) and parent < index { parent } else { none }
}

// This gets smaller with each step from a member to its parent.
pub spec fn depth_bound(member: Size?) -> Int {
  if member is some(index) { index + 1 } else { 0 }
}

pub proof fn slot_is_placed(shape: Shape, index: Size) {
  require index < shape.slots.size

  about shape.first(index)
  about shape.past(index)
  spec slot = shape.slots[index]
  claim shape.first(index) <= index < shape.past(index) <= shape.slots.size
  claim slot.offset <= slot.end() <= shape.record_size
  claim if slot.is_member() {
    slot.offset < slot.end() and slot.size == 0
  } else {
    shape.first(index) == index and shape.past(index) == index + 1
  }

  claim if slot.parent is some(parent) {
    parent < shape.first(index)
      and shape.slots[parent].is_member()
      and shape.slots[parent].offset < slot.offset
      and slot.end() <= shape.slots[parent].end()
  }
}

// What the code reads from a slot, in the terms above.
pub proof fn slot_has_tables(shape: Shape, index: Size) {
  require index < shape.slots.size

  spec slot = shape.slots[index]
  claim has_shortcuts(slot), slot.end() <= shape.record_size
  claim if slot.kind is :member(tag, union) {
    union.first == shape.first(index)
      and union.end == shape.past(index)
      and index == union.first + tag
      and index < union.members_end <= union.end <= shape.slots.size
      and every k in 0..shape.slots.size {
        (shape.first(k) == union.first) == (union.first <= k < union.members_end)
      }
  }

  prove is_placed(shape.slots, shape.record_size, index)
  if slot.kind is :member(_, union) { prove is_placed(shape.slots, shape.record_size, union.first) }
}

pub proof fn slot_is_in_word(shape: Shape, index: Size) {
  require index < shape.slots.size
  claim is_in_word(shape.slots, shape.words, index)
}

pub proof fn parent_spans_child(shape: Shape, index: Size, parent: Size) {
  require index < shape.slots.size, shape.slots[index].parent == parent
  claim parent < shape.first(index),
    shape.first(parent) <= parent,
    shape.past(index) <= shape.past(parent)
}

pub proof fn siblings_agree(shape: Shape, a: Size, b: Size) {
  require a < shape.slots.size, b < shape.slots.size, shape.first(a) == shape.first(b)

  about shape.first(a), shape.first(b)
  claim shape.past(a) == shape.past(b), a == b or is_sibling(shape.slots[a], shape.slots[b])
  claim shape.slots[a].end() == shape.slots[b].end()

  prove is_placed(shape.slots, shape.record_size, a)
  prove is_placed(shape.slots, shape.record_size, b)
}

pub proof fn ranges_nest(shape: Shape, outer: Size, inner: Size) {
  require outer < shape.slots.size, inner < shape.slots.size, shape.spans(outer, inner)
  decreases inner
  claim shape.first(outer) <= shape.first(inner), shape.past(inner) <= shape.past(outer)
  claim shape.slots[outer].offset <= shape.slots[inner].offset,
    shape.slots[inner].end() <= shape.slots[outer].end()
  claim if shape.first(inner) != shape.first(outer) {
    shape.slots[outer].is_member()
      and outer < shape.first(inner)
      and shape.slots[outer].offset < shape.slots[inner].offset
      and shape.slots[inner].parent is some(parent)
      and shape.spans(outer, parent)
  }

  prove is_placed(shape.slots, shape.record_size, outer)
  prove is_placed(shape.slots, shape.record_size, shape.first(outer))
  prove is_placed(shape.slots, shape.record_size, inner)

  if shape.first(inner) != shape.first(outer) {
    if shape.slots[inner].parent is some(parent) { ranges_nest(shape, outer, parent) }
  }
}

// A range has its own members, and whatever has its parent in the range.
pub proof fn spans_by_parent(shape: Shape, outer: Size, inner: Size) {
  require outer < shape.slots.size, inner < shape.slots.size
  claim shape.spans(outer, inner)
    == (shape.first(inner) == shape.first(outer)
      or (shape.slots[inner].parent is some(parent) and shape.spans(outer, parent)))

  if shape.spans(outer, inner) { ranges_nest(shape, outer, inner) }
  if shape.slots[inner].parent is some(parent) {
    parent_spans_child(shape, inner, parent)
    if shape.spans(outer, parent) { ranges_nest(shape, outer, parent) }
  }
}

// The part of a member, or of the whole record, that has this byte.
pub spec fn Shape.part_at(self, member: Size?, byte: Int) -> Size {
  opaque

  require @has_member(member)
  require area_start(@slots, member) <= byte < area_end(@slots, @record_size, member)
  claim result < @slots.size
      and @slots[result].parent == member
      and @slots[result].offset <= byte < @slots[result].end() by {
    prove is_covered(@slots, @slots.size, member, byte)
  }

  @slots.find_where(slot => slot.parent == member and slot.offset <= byte < slot.end()) else 0
}
