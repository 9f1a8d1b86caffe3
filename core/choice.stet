// Works out which parts of a layout a view's paths show.
//
// The description is read back from the slots, so that a layout needn't keep a copy of it.

import ./shape { Part, Shape, Union }

// Returns the layout's description, with the parts that these paths hide left out.
pub fn shown_parts(shape: Shape, paths: [Text]) -> List<Part> {
  var reader = Reader {
    chosen: Set.of(paths),
    slot_paths: by_slot(shape.slot_by_path),
    union_paths: by_slot(shape.union_by_path),
  }

  reader.parts_in(shape, parent: none, prefix: "", is_all_shown: false)
}

fn by_slot(paths: Map<Text, Size>) -> Map<Size, Text> {
  var inverse = Map<Size, Text>()
  for path, slot in paths { inverse[slot] = path }
  inverse
}

data Reader {
  chosen: Set<Text>,
  slot_paths: Map<Size, Text>,
  union_paths: Map<Size, Text>,
  next: Size = 0,  // The first slot that hasn't been read.
}

// Reads the contents of a member, or of the whole record, and returns those that are shown.
// allow(may-not-terminate): It only goes as deep as the layout's unions nest.
fn Reader.parts_in(
  edit self,
  shape: Shape,
  parent: Size?,
  prefix: Str,
  is_all_shown: Bool,
) -> List<Part> {
  var parts = List<Part>()
  while shape.slots.get(@next) is some(slot) and slot.parent == parent {
    if slot.kind is :member(_, union) {
      if @shown_union(shape, union, prefix, is_all_shown) is some(part) { parts.push(part) }
      continue
    }

    // Spare bytes have no path.
    if @slot_paths.get(@next) is some(path) and (is_all_shown or @chosen.has(path)) {
      name = path.trim_prefix(prefix)
      parts.push(
        if slot.kind is :number(number) { :number(name, number) } else { :bytes(name, slot.size) }
      )
    }

    @next += 1
  }

  parts
}

// Reads a union, and returns none if it's hidden.
fn Reader.shown_union(
  edit self,
  shape: Shape,
  union: Union,
  prefix: Str,
  is_all_shown: Bool,
) -> Part? {
  path = @union_paths.get(union.first) else panic("every union has a path")
  var is_shown = is_all_shown or @chosen.has(path), members = List<(Text, List<Part>)>()
  @next = union.members_end
  for member in union.first..union.members_end {
    member_path = @slot_paths.get(member) else panic("every member has a path")
    is_chosen = is_all_shown or @chosen.has(member_path)
    contents = @parts_in(shape, member, "{member_path}.", is_chosen)
    if is_chosen or not contents.is_empty() { is_shown = true }
    members.push((member_path.trim_prefix("{path}."), contents))
  }

  if is_shown { :union(path.trim_prefix(prefix), members) } else { none }
}
