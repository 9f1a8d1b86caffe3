// Folds a later update, or one change, into a packed update in place. Its requirements are met
// first, by meet.stet, and then its changes go in, by merge.stet.
//
// An update's requirements are about the record before it, and its changes are about the record
// after its switches. So a switch discards the earlier changes inside its union, but has to keep
// the earlier requirements, or the result would be accepted where its parts weren't. Additions that
// cancel out leave their requirements for the same reason.
//
// Each step claims which list of changes it leaves, and proofs/ shows what those lists do.

part of packed

// A fold has check.well_formed rate each later requirement, so that one pass both checks the mask
// and finds the worst of them. The rating is the code that has to be added to meet it. That's never
// 3, so the highest rating is free to mean that no code would.
const already_met: u8 = 0
const cannot_be_met: u8 = 3

pub fn Packed.fold_in(edit self, shape: Shape, later: [u8]) fails Rejected {
  spec ours = (old self).changes(shape)
  spec theirs = unpacked(shape, later)
  proved require @is_valid_for(shape)
  claim succeeds == (is_well_formed(shape, later) and can_fold(shape, ours, theirs))
  claim if succeeds {
    @holds(shape, folded(shape, ours, theirs)) and @is_valid_for(shape)
  }

  claim every record: List<u8> {
    outcome_of_both(shape, (old self).bytes(), later, record)
      == if succeeds { outcome(shape, @bytes(), record) } else { none }
  } by {
    if is_well_formed(shape, later) {
      packing.well_formed_is_update(shape, later)
      folding_is_exact(shape, ours, theirs, record)
    }
  }

  claim if succeeds {
    every i in 0..shape.slots.size {
      if meaning.is_replaced(shape, theirs, i) { is_same_change(shape, @changes(shape), theirs, i) }
    }
  }

  claim if succeeds {
    every i in 0..shape.slots.size {
      if meaning.adds_to(shape, theirs, i) { not meaning.adds_zero(@changes(shape)[i]) }
    }
  }

  claim if fails {
    identical(self, old self) and (fails :wrong_member) == is_well_formed(shape, later)
  }

  claim never panics
  claim terminates

  worst =
    check.well_formed(shape, later, index => u8(@code_to_meet(shape, index) else cannot_be_met))
  prove every i in 0..shape.slots.size {
    if requires(shape, theirs, i) {
      @code_to_meet(shape, i) == to_meet(shape, ours, i)
        and to_meet(shape, ours, i) != cannot_be_met
    }
  }

  if worst == cannot_be_met { fail :wrong_member }
  proof folding_is_valid(shape, ours, theirs)

  // The later requirements are judged against the earlier switches, so they have to go in first.
  if worst != already_met { @merge_requirements(shape, later) }
  proof if worst == already_met {
    prove met(shape, ours, needs_of(shape, theirs), 0, shape.slots.size) == ours
  }

  proof only_the_later_changes_stay(shape, @changes(shape), theirs)
  proof folding.no_zero_is_added(shape, @changes(shape), theirs, shape.slots.size)
  @merge_changes(shape, later)
}

// Adds one change, along with a requirement for each member around its slot. Any bytes after the
// change's value are ignored.
pub fn Packed.change(edit self, shape: Shape, index: Size, code: Code, value: [u8]) fails Rejected {
  spec ours = (old self).changes(shape)
  spec needs = around(shape, shape.slots[index].parent)
  spec change = Change { code, value: value[..shape.slots[index].value_size(code)] }
  proved require @is_valid_for(shape),
    index < shape.slots.size,
    shape.slots[index].value_size(code) <= value.size
  proved require is_change(shape.slots[index], change)
  claim if succeeds {
    @holds(shape, with_change(shape, met(shape, ours, needs, 0, shape.slots.size), index, change))
      and @is_valid_for(shape)
  }

  claim every record: List<u8> {
    outcome_with(shape, (old self).bytes(), index, change, record)
      == if succeeds { outcome(shape, @bytes(), record) } else { none }
  } by {
    changing_is_exact(shape, ours, index, change, record)
  }

  claim if fails { identical(self, old self) and fails :wrong_member }
  claim never panics
  claim terminates

  @require_in(shape, shape.slots[index].parent)
  proof a_change_keeps_it_valid(shape, @changes(shape), index, change)
  proof packing.positions_match(shape, @buffer, @changes(shape), index)
  at = mask.size_for(shape.slots.size) + shape.values_size(@buffer, 0, index)
  @merge_change(shape, index, code, at, value, 0)
}
