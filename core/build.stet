// Builds a shape, by flattening a record's description into slots.

part of shape

// A union's tag is one byte.
const max_members = 256

// One part of a record. A union lists its members, each with a name and parts of its own.
pub type Part = number(Text, Number) | bytes(Text, u32) | union(Text, List<(Text, List<Part>)>)

// Each case has the path of the part that's at fault.
pub type BadLayout =
  | repeated_name(Text)
  | no_members(Text)
  | too_many_members(Text)
  | too_large(Text)
  | misplaced(Text)

BadLayout is Shown {
  fn text(self) -> Text {
    match self {
      :repeated_name(path) => "two parts of the layout are called {path}"
      :no_members(path) => "the union {path} has no members"
      :too_many_members(path) => "the union {path} has more than {max_members} members"
      :too_large(path) => "a member of the union {path} leaves 4 GiB or more of it unused"
      :misplaced(path) => "{path} is named as if it were in a union or a member that it isn't in"
    }
  }
}

// The slots of a shape that's being built.
data Draft {
  slots: List<Slot> = [],
  slot_by_path: Map<Text, Size> = Map(),
  union_by_path: Map<Text, Size> = Map(),
}

pub fn Shape.new(parts: [Part]) -> Shape fails BadLayout {
  var draft = Draft {}, words = List<Word>()
  record_size = draft.add_parts(parts, prefix: "", parent: none, start: 0)

  // This needs every path, and comes last so that any other reason to refuse is the one given.
  draft.check_paths(parts, prefix: "")

  for first in 0..draft.slots.size by mask.slots_per_word {
    edit slots = draft.slots[first..min(first + mask.slots_per_word, draft.slots.size)]
    link_siblings(edit slots)
    words.push(Word(slots))
  }

  Draft { slots, slot_by_path, union_by_path } = take draft
  if not check_tables(slots, words, record_size) { panic("a layout's tables were built wrongly") }
  if slot_by_path.any((_, slot) => slot >= slots.size) {
    panic("a layout's paths were built wrongly")
  }

  var with_every_value = mask.size_for(slots.size)
  for slot in slots { with_every_value = total(with_every_value, slot.size) }

  max_update_size = total(mask.size_for(slots.size), record_size)
  id = id_of(parts)
  Shape { slots, words, slot_by_path, union_by_path, record_size, max_update_size, id }
}

// It would take millions of fields of 4 GiB each to reach this limit.
fn total(a: Size, b: Size) -> Size {
  claim result == a + b

  Size.of(a + b) else panic("a layout has 2^56 bytes at most")
}

fn size_of(parts: [Part]) -> Size {
  var sum: Size = 0
  for part in parts {
    sum = total(sum, match part {
      :number(_, number) => Size(number.size)
      :bytes(_, size) => size
      :union(_, members) => total(1, shared_size(members))
    })
  }

  sum
}

fn shared_size(members: [(Text, List<Part>)]) -> Size {
  var largest: Size = 0
  for (_, parts) in members { largest = max(largest, size_of(parts)) }
  largest
}

// Adds the slots of the parts that begin at `start` in the record, and returns where they end.
fn Draft.add_parts(edit self, parts: [Part], prefix: Str, parent: Size?, start: Size) -> Size
    fails BadLayout {
  var offset = start
  for part in parts {
    added = match part {
      :number(name, number) =>
        @add_slot(prefix + name, Slot(:number(number), parent, offset, number.size))
      :bytes(name, size) => @add_slot(prefix + name, Slot(:bytes, parent, offset, size))
      :union(name, members) => @add_union(prefix + name, members, parent, offset)
    }

    offset = total(offset, added)
  }

  offset
}

// Returns the field's size.
fn Draft.add_slot(edit self, path: Str, slot: Slot) -> Size fails BadLayout {
  if @slot_by_path.has(path) { fail :repeated_name(path) }
  @slot_by_path[path] = @slots.size
  @slots.push(slot)
  slot.size
}

// Returns the union's size, including its tag.
fn Draft.add_union(
  edit self,
  path: Str,
  members: [(Text, List<Part>)],
  parent: Size?,
  offset: Size,
) -> Size fails BadLayout {
  if members.is_empty() { fail :no_members(path) }
  if members.size > max_members { fail :too_many_members(path) }

  // Two unions with one path would look like a single union that can be in two members at once.
  if @union_by_path.has(path) { fail :repeated_name(path) }
  @union_by_path[path] = @slots.size

  first = @slots.size
  size = shared_size(members)
  var union = Union { first, members_end: first + members.size, end: first, size }
  for tag, (name, _) in members {
    _ = @add_slot("{path}.{name}", Slot(:member(u8(tag), union), parent, offset, 0))
  }

  for tag, (name, parts) in members {
    end = @add_parts(parts, "{path}.{name}.", first + tag, total(offset, 1))

    // The bytes that a short member doesn't use are a field with no name. A record from elsewhere
    // may have something there, which a switch zeroes and its undo has to put back.
    spare = u32.of(offset + 1 + size - end) else fail :too_large(path)
    if spare > 0 { @slots.push(Slot(:bytes, first + tag, end, spare)) }
  }

  // Only now is it known where the union's slots end.
  union.end = @slots.size
  for tag in 0..members.size { @slots[first + tag].kind = :member(u8(tag), union) }
  total(1, size)
}

fn Slot.new(kind: Kind, parent: Size?, offset: Size, size: u32) -> Slot {
  is_short = size <= 8
  rare_bits = if kind is :member(_, _) {
    mask.switch
  } else if is_short {
    mask.nothing
  } else {
    mask.set
  }

  Slot {
    kind,
    parent,
    offset,
    size,
    width: if is_short { u8(size) } else { 0 },
    rare_bits: u8(rare_bits),
  }
}
