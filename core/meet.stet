// Meets requirements: makes a packed update sure to leave a record in the members that are needed.

part of packed

// Makes sure that this update leaves a record in the member, and in each member around it.
pub fn Packed.require_in(edit self, shape: Shape, member: Size?) fails Rejected {
  spec ours = (old self).changes(shape)
  spec needs = around(shape, member)
  spec count = shape.slots.size
  proved require @is_valid_for(shape), shape.has_member(member)
  claim succeeds == can_meet(shape, ours, needs, count)
  claim if succeeds {
    @holds(shape, met(shape, ours, needs, 0, count))
      and @is_valid_for(shape)
      and meaning.ends_in(shape, @changes(shape), member)
  }

  claim every record: List<u8> {
    outcome_in(shape, (old self).bytes(), member, record)
      == if succeeds { outcome(shape, @bytes(), record) } else { none }
  } by {
    requiring_is_exact(shape, ours, member, record)
  }

  claim if fails { identical(self, old self) and fails :wrong_member }
  claim never panics
  claim terminates

  if not @can_meet_around(shape, member) { fail :wrong_member }
  proof around_are_needs(shape, member)
  proof meeting_all(shape, ours, needs, count, [])

  var next = member
  while next is some(index) {
    // The members are met from the inside out, so the mask isn't valid again until the loop ends.
    invariant shape.has_member(next), is_rest_of(shape, needs, next)
    invariant @holds(shape, met(shape, ours, needs, depth_bound(next), count))
    decreases depth_bound(next)

    proof meeting_outward(shape, ours, needs, index)
    @meet(shape, index)
    next = shape.slots[index].parent
  }
}

// Whether this update could leave a record in the member, and in each member around it.
inline fn Packed.can_meet_around(self, shape: Shape, member: Size?) -> Bool {
  spec needs = around(shape, member)
  proved require @is_valid_for(shape), shape.has_member(member)
  claim result == can_meet(shape, @changes(shape), needs, shape.slots.size)
  claim never panics
  claim terminates

  var next = member
  while next is some(index) {
    invariant shape.has_member(next), is_rest_of(shape, needs, next)
    invariant every i in depth_bound(next)..shape.slots.size {
      not needs[i] or to_meet(shape, @changes(shape), i) is not none
    }

    decreases depth_bound(next)

    proof stepping_outward(shape, needs, index)
    if @code_to_meet(shape, index) is none { return false }
    next = shape.slots[index].parent
  }

  true
}

// Returns what to add to a member's code so that this update is sure to leave a record in that
// member. That's 0 if it's sure already, and none if it's sure to leave it in another.
inline fn Packed.code_to_meet(self, shape: Shape, index: Size) -> Code? {
  claim if @holds(shape, @changes(shape)) and shape.has_member(index) {
    result == to_meet(shape, @changes(shape), index)
  }

  claim never panics
  claim terminates

  // These tests always pass, but the proof of check.well_formed can't see what its caller knows.
  member = try shape.slots.get(index)
  :member(tag, union) = member.kind else return none
  if @buffer.size < mask.size_for(shape.slots.size) { return none }

  proof slot_has_tables(shape, index)
  proof if @holds(shape, @changes(shape)) {
    packing.union_has_codes(shape, @buffer, @changes(shape), index, union)
  }

  own = mask.code_at(@buffer, index)
  in_union = mask.merged_codes(@buffer, union.first, union.members_end)
  if mask.switches(in_union) {
    return if mask.switches(own) { 0 } else { none }
  }

  // An outer switch has zeroed this union's tag, so switching to its first member changes nothing.
  if @switches_to_or_around(shape, member.parent) {
    return if tag == 0 { mask.switch } else { none }
  }

  if mask.requires(in_union) {
    return if mask.requires(own) { 0 } else { none }
  }

  mask.requirement
}

// Whether this update switches to the member, or to one around it.
inline fn Packed.switches_to_or_around(self, shape: Shape, member: Size?) -> Bool {
  spec ours = @changes(shape)
  proved require shape.has_member(member), shape.slots.size <= 4 * @buffer.size
  claim if has_mask(shape, @buffer, ours) { result == meeting.switches_around(shape, ours, member) }
  claim never panics
  claim terminates

  var next = member
  while next is some(index) {
    invariant shape.has_member(next)
    invariant if has_mask(shape, @buffer, ours) {
      meeting.switches_around(shape, ours, next) == meeting.switches_around(shape, ours, member)
    }

    decreases depth_bound(next)

    proof slot_is_placed(shape, index)
    if mask.switches(mask.code_at(@buffer, index)) { return true }
    next = shape.slots[index].parent
  }

  false
}

fn Packed.merge_requirements(edit self, shape: Shape, later: [u8]) {
  spec ours = (old self).changes(shape)
  spec needs = needs_of(shape, unpacked(shape, later))
  proved require @is_valid_for(shape),
    is_well_formed(shape, later),
    can_meet(shape, ours, needs, shape.slots.size)
  claim @holds(shape, met(shape, ours, needs, 0, shape.slots.size))
  claim never panics
  claim terminates

  proof requirements_are_needs(shape, unpacked(shape, later))
  prove every i in 0..shape.slots.size { needs[i] == stops_at(:requirements, shape, later, i) }
  prove met(shape, ours, needs, 0, 0) == ours

  var walk = Walk.new()
  loop {
    invariant walk.is_through(:requirements, shape, later),
      @holds(shape, met(shape, ours, needs, 0, walk.done))
    decreases shape.slots.size - walk.done

    spec done = walk.done
    (index, _) = walk.next(:requirements, shape, later) else break
    proof meeting_onward(shape, ours, needs, done, index)
    @meet(shape, index)
  }

  prove met(shape, ours, needs, 0, walk.done) == met(shape, ours, needs, 0, shape.slots.size)
}

inline fn Packed.meet(edit self, shape: Shape, member: Size) {
  spec ours = (old self).changes(shape)
  proved require @holds(shape, ours),
    shape.has_member(member),
    to_meet(shape, ours, member) is not none
  claim @holds(shape, with_bits(ours, member, to_meet(shape, ours, member) else 0))
  claim never panics
  claim terminates

  added = @code_to_meet(shape, member) else never
  mask.add_to_code(edit @buffer, member, added)
  proof packing.member_is_recoded(shape, old @buffer, @buffer, @size, ours, member, added)
}
