// The buffer that holds a packed update. Only this module can write to it, so each way of doing
// that is in one of its parts.

part combine, meet, merge, replace, proofs/combining

import ./check { Rejected }
import ./mask { Code, code_of }
import ./meaning {
  Change, is_valid, is_well_formed, outcome, outcome_in, outcome_of_both, outcome_with, requires,
  switches, unpacked, value_start,
}
import ./numbers
import ./projection { Projection }
import ./proofs/effects { reaches }
import ./proofs/folding {
  can_fold, changing_is_exact, folded, folding_is_exact, folding_is_valid, requiring_is_exact,
  is_ready, needs_of, next_change_fits, requirements_are_needs, with_changes,
}
import ./proofs/meeting {
  are_needs, around, around_are_needs, can_meet, is_around, meeting_all, met, needs_are_independent,
  to_meet, with_bits,
}
import ./proofs/merging {
  a_change_keeps_it_valid, has_sizes, is_change, is_update, merged_field, with_change,
}
import ./proofs/packing { has_mask, is_moved, mask_size, no_changes, packs, position, values_of }
import ./proofs/snapshots { snapshot_of }
import ./proofs/switching { is_same_change, only_the_later_changes_stay }
import ./proofs/undoing { is_undoable, undo_is_accepted, undo_of }
import ./proofs/values { value_is_at, word_has_values }
import ./shape { Shape, Slot, Union, depth_bound, has_shortcuts, slot_has_tables, slot_is_placed }
import ./undo
import ./view { write_narrowed, write_snapshot }
import ./walk { Walk, stops_at }

// A well-formed update, at the start of a buffer that could hold any other.
pub type Packed { buffer: List<u8>, size: Size }
  claim @size <= @buffer.size

pub spec fn Packed.changes(self, shape: Shape) -> [Change] { unpacked(shape, @bytes()) }

// Whether this is those changes, packed for that shape.
pub spec fn Packed.holds(self, shape: Shape, changes: [Change]) -> Bool {
  opaque

  claim if result {
    @changes(shape) == changes and is_well_formed(shape, @bytes()) == is_valid(shape, changes)
  } by {
    packing.unpacking_undoes_packing(shape, @buffer, @size, changes)
  }

  @has_room_for(shape) and packs(shape, @buffer, @size, changes)
}

// Whether the contents are a well-formed update of that shape.
pub spec fn Packed.is_valid_for(self, shape: Shape) -> Bool {
  @holds(shape, @changes(shape)) and is_update(shape, @changes(shape))
}

pub fn Packed.new(shape: Shape) -> Packed {
  claim result.holds(shape, no_changes(shape)), result.is_valid_for(shape)

  buffer = List.filled(shape.max_update_size + undo.overrun, u8(0))
  proof packing.zeros_pack_nothing(shape, buffer)
  Packed { buffer, size: mask.size_for(shape.slots.size) }
}

pub fn Packed.bytes(self) -> [u8] { @buffer[..@size] }

pub inline fn Packed.has_room_for(self, shape: Shape) -> Bool {
  @buffer.size == shape.max_update_size + undo.overrun
}

pub fn Packed.has_change(self, shape: Shape) -> Bool {
  proved require @is_valid_for(shape)
  claim result == meaning.has_change(shape, @changes(shape))
  claim never panics
  claim terminates

  var walk = Walk.new()
  walk.next(:changes, shape, @bytes()) is not none
}

pub fn Packed.reset(edit self, shape: Shape) {
  proved require @is_valid_for(shape)
  claim @holds(shape, no_changes(shape)), @is_valid_for(shape)
  claim never panics

  @size = mask.size_for(shape.slots.size)
  @buffer[..@size].fill(0)
  proof packing.zeros_pack_nothing(shape, @buffer)
}
