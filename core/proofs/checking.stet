// Why one walk through a mask decides whether it's valid.

part of check

// Whether this is the highest rating of a required member, among the first `count` slots.
pub spec fn is_highest(
  shape: Shape,
  changes: [Change],
  count: Size,
  judge: fn(Size) -> u8,
  rating: u8,
) -> Bool {
  (every i in 0..count {
    if requires(shape, changes, i) { judge(i) <= rating }
  }) and (rating == 0 or any i in 0..count { requires(shape, changes, i) and judge(i) == rating })
}

// Whether the first `done` slots are allowed, and this is what a walk through them has seen.
spec fn Seen.is_at(self, shape: Shape, changes: [Change], done: Size) -> Bool {
  opaque

  done <= shape.slots.size
    and (every i in 0..done { is_allowed(shape, changes, i) })
    and (@required_until == 0 or any i in 0..done {
      requires(shape, changes, i) and members_end(shape, i) == @required_until
    })
    and (@switched_until == 0 or any i in 0..done {
      switches(shape, changes, i) and members_end(shape, i) == @switched_until
    })
    and (@zeroed_until == 0 or any i in 0..done {
      switches(shape, changes, i)
        and shape.first(i) == @zeroed_from
        and shape.past(i) == @zeroed_until
    })
    and every i in 0..done { @has_noted(shape, changes, done, i) }
}

spec fn Seen.has_noted(self, shape: Shape, changes: [Change], done: Size, i: Size) -> Bool {
  (not requires(shape, changes, i) or members_end(shape, i) <= max(done, @required_until))
    and (not switches(shape, changes, i) or members_end(shape, i) <= max(done, @switched_until))
    and (not switches(shape, changes, i)
      or shape.past(i) <= done
      or (@zeroed_from <= shape.first(i) and shape.past(i) <= @zeroed_until))
}

spec fn members_end(shape: Shape, index: Size) -> Size {
  if shape.slots.get(index) is some(slot) and slot.kind is :member(_, union) {
    union.members_end
  } else {
    0
  }
}

spec fn adds_to_bytes(shape: Shape, changes: [Change], index: Size) -> Bool {
  index < shape.slots.size
    and shape.slots[index].kind is :bytes
    and meaning.code(changes, index) == mask.add
}

// Whether a slot needs no closer look.
spec fn is_settled(shape: Shape, changes: [Change], index: Size) -> Bool {
  index < shape.slots.size
    and (meaning.code(changes, index) == 0
      or (not shape.slots[index].is_member()
        and ends_in(shape, changes, shape.slots[index].parent)))
}

// Whether this set has each slot of its word, from `done` on, that may need a closer look.
spec fn is_left(shape: Shape, changes: [Change], first: Size, done: Size, left: u64) -> Bool {
  left & ~mask.low_bits == 0 and every k in 0..32 {
    if mask.code_in(left, k) != 0 {
      done <= first + k < shape.slots.size and meaning.code(changes, first + k) != 0
    } else {
      not (done <= first + k < shape.slots.size) or is_settled(shape, changes, first + k)
    }
  }
}

proof fn skipping(shape: Shape, changes: [Change], seen: Seen, from: Size, to: Size) {
  require from <= to <= shape.slots.size, seen.is_at(shape, changes, from)
  require every i in from..to {
    is_settled(shape, changes, i) and not adds_to_bytes(shape, changes, i)
  }

  claim seen.is_at(shape, changes, to)
  claim every i in from..to { not requires(shape, changes, i) }
}

proof fn what_was_seen(shape: Shape, changes: [Change], seen: Seen, index: Size) {
  require index < shape.slots.size, seen.is_at(shape, changes, index)
  claim (index < seen.required_until) == any i in shape.first(index)..index {
    shape.first(i) == shape.first(index) and requires(shape, changes, i)
  }

  claim (index < seen.switched_until) == any i in shape.first(index)..index {
    shape.first(i) == shape.first(index) and switches(shape, changes, i)
  }

  claim if shape.slots[index].parent is some(parent) {
    (seen.zeroed_from <= parent < seen.zeroed_until) == is_replaced(shape, changes, parent)
  }

  prove every i in 0..index {
    if shape.slots[i].is_member() {
      (shape.first(i) == shape.first(index)) == (index < members_end(shape, i))
    }
  } by {
    slot_has_tables(shape, i)
  }

  if shape.slots[index].parent is some(parent) {
    prove every i in 0..shape.slots.size {
      if shape.spans(i, parent) { i < index < shape.past(i) }
    } by {
      spans_by_parent(shape, i, index)
      ranges_nest(shape, i, parent)
    }
  }
}

proof fn seeing(shape: Shape, changes: [Change], before: Seen, seen: Seen, index: Size) {
  require index < shape.slots.size,
    before.is_at(shape, changes, index),
    is_allowed(shape, changes, index)

  spec is_outermost = switches(shape, changes, index) and index >= before.zeroed_until

  require seen.required_until
    == if requires(shape, changes, index) {
      members_end(shape, index)
    } else {
      before.required_until
    }

  require seen.switched_until
    == if switches(shape, changes, index) {
      members_end(shape, index)
    } else {
      before.switched_until
    }

  require seen.zeroed_from == if is_outermost { shape.first(index) } else { before.zeroed_from }
  require seen.zeroed_until == if is_outermost { shape.past(index) } else { before.zeroed_until }

  claim seen.is_at(shape, changes, index + 1)

  prove every i in 0..index { seen.has_noted(shape, changes, index + 1, i) } by {
    slot_has_tables(shape, i)
  }

  prove every i in 0..index {
    if shape.spans(i, index) {
      shape.first(i) <= shape.first(index) and shape.past(index) <= shape.past(i)
    }
  } by {
    ranges_nest(shape, i, index)
  }
}

proof fn additions_are_found(shape: Shape, update: [u8], word_index: Size, codes: u64) {
  spec first = 32 * word_index
  spec changes = unpacked(shape, update)

  require word_index < shape.words.size,
    has_codes(update, word_index, codes, first, shape.slots.size)

  spec found = codes & ~(codes >> 1) & shape.words[word_index].bytes_fields
  claim if found == 0 {
    every i in first..min(first + 32, shape.slots.size) { not adds_to_bytes(shape, changes, i) }
  } else {
    not is_valid(shape, changes)
  }

  spec fields = shape.words[word_index].bytes_fields
  prove every i in first..min(first + 32, shape.slots.size) {
    adds_to_bytes(shape, changes, i) == (mask.code_in(found, i - first) != 0)
  } by {
    addition_is_found(codes, fields, i - first)
  }

  if is_valid(shape, changes) {
    prove every k in 0..32 { mask.code_in(found, k) == 0 } by {
      if first + k < shape.slots.size {
        prove is_allowed(shape, changes, first + k)
      } else {
        addition_is_found(codes, fields, k)
      }
    }
  }
}

proof fn addition_is_found(codes: u64, fields: u64, k: Int) {
  require mask.code_in(fields, k) <= 1 or mask.code_in(codes, k) == 0
  claim (mask.code_in(codes & ~(codes >> 1) & fields, k) != 0)
    == (mask.code_in(codes, k) == 1 and mask.code_in(fields, k) == 1)
}

proof fn unions_are_left(shape: Shape, update: [u8], word_index: Size, codes: u64) {
  spec first = 32 * word_index

  require word_index < shape.words.size,
    has_codes(update, word_index, codes, first, shape.slots.size)

  spec left = mask.touched(codes) & shape.words[word_index].in_unions
  claim is_left(shape, unpacked(shape, update), first, first, left)

  mask.codes_are_separate(mask.touched(codes), shape.words[word_index].in_unions)
  prove every k in 0..32 {
    (mask.code_in(left, k) != 0)
      == (first + k < shape.slots.size
        and mask.code_of(update, first + k) != 0
        and (shape.slots[first + k].is_member() or shape.slots[first + k].parent is not none))
  } by {
    if first + k < shape.slots.size { slot_is_in_word(shape, first + k) }
  }
}

proof fn first_is_next(
  shape: Shape,
  changes: [Change],
  first: Size,
  done: Size,
  left: u64,
  k: Size,
) {
  require first <= done,
    is_left(shape, changes, first, done, left),
    left != 0,
    k == mask.first_in(left)
  claim done <= first + k < shape.slots.size, meaning.code(changes, first + k) != 0
  claim every i in done..first + k { is_settled(shape, changes, i) } by {
    prove mask.code_in(left, i - first) == 0
  }
}

proof fn none_is_left(shape: Shape, changes: [Change], first: Size, done: Size) {
  require first <= done, is_left(shape, changes, first, done, 0)
  claim every i in done..min(first + 32, shape.slots.size) { is_settled(shape, changes, i) }
}

proof fn siblings_are_settled(
  shape: Shape,
  changes: [Change],
  first: Size,
  done: Size,
  left: u64,
  k: Size,
) {
  require first % 32 == 0,
    first <= done <= first + k < shape.slots.size,
    is_left(shape, changes, first, done, left),
    left != 0,
    k == mask.first_in(left)
  require is_allowed(shape, changes, first + k)

  spec siblings = shape.slots[first + k].sibling_fields
  claim is_left(shape, changes, first, first + k + 1, left & ((left - 1) & ~siblings))

  slot_is_in_word(shape, first + k)
  slot_has_tables(shape, first + k)
  mask.codes_are_separate(left & (left - 1), siblings)
  prove left & ((left - 1) & ~siblings) == (left & (left - 1)) & ~siblings
  prove every j in 0..32 {
    if mask.code_in(siblings, j) != 0 and first + j < shape.slots.size {
      is_settled(shape, changes, first + j)
    }
  } by {
    prove (first + j) % 32 == j
    prove ends_in(shape, changes, shape.slots[first + k].parent)
  }
}
