// Checks that each part's path says where it is, for a shape that's being built.

part of shape

// Fails at the first part whose path puts it in a union or a member that it isn't declared in.
fn Draft.check_paths(self, parts: [Part], prefix: Str) fails BadLayout {
  for part in parts {
    match part {
      :number(name, _) | :bytes(name, _) => @check_name(prefix, name)
      :union(name, members) => {
        @check_name(prefix, name)
        for (member, _) in members { @check_name("{prefix}{name}.", member) }
        for (member, contents) in members { @check_paths(contents, "{prefix}{name}.{member}.") }
      }
    }
  }
}

// Only the dots in a part's own name matter. Those in its prefix either follow something that it's
// in, or were checked with the name that they belong to.
fn Draft.check_name(self, prefix: Str, name: Str) fails BadLayout {
  var rest = name
  while rest.cut_last('.') is (before, some(_)) {
    decreases rest.size

    if @is_union_or_member(prefix + before) { fail :misplaced(prefix + name) }
    rest = before
  }
}

fn Draft.is_union_or_member(self, path: Str) -> Bool {
  if @union_by_path.has(path) { return true }
  @slot_by_path.get(path) is some(index) and @slots.get(index) is some(slot) and slot.is_member()
}
