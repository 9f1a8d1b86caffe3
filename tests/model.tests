// A slow and obvious version of the format. It unpacks an update into single changes, makes them
// one at a time, and calls nothing in the package.

import fieldpatch { Part, Rejected }

// A member has its tag and its union's path.
pub type Role = number | bytes | member(u8, Text)

// A field or a member. A member's bytes are its whole union's, including the tag. The spare bytes
// of a short member have an empty path.
pub data Spot { path: Text, role: Role, parent: Text?, offset: Int, size: Int }

// A field with an empty name has an empty path too, but only outside every union.
fn Spot.is_spare(self) -> Bool { @path == "" and @parent is not none }

pub type Step = add(List<u8>) | clear | set(List<u8>) | require_in | switch_to
pub data Change { spot: Spot, step: Step }

pub fn size_of(part: Part) -> Int {
  match part {
    :number(_, :u8 | :i8) => 1
    :number(_, :u16 | :i16) => 2
    :number(_, :u32 | :i32) => 4
    :number(_, :u64 | :i64) => 8
    :bytes(_, size) => size
    :union(_, members) => 1 + (members.map(member => member.1.sum(size_of)).max() else 0)
  }
}

// Returns a Spot for each slot, in order.
pub fn spots_of(parts: [Part], parent: Text? = none, start: Int = 0) -> List<Spot> {
  prefix = if parent is some(path) { "{path}." } else { "" }
  var spots = List<Spot>()
  for i, part in parts {
    offset = start + parts[..i].sum(size_of)
    size = size_of(part)
    match part {
      :number(name, _) =>
        spots.push(Spot { path: prefix + name, role: :number, parent, offset, size })
      :bytes(name, _) =>
        spots.push(Spot { path: prefix + name, role: :bytes, parent, offset, size })
      :union(name, members) => {
        union = prefix + name
        for tag, (member, _) in members {
          spots.push(Spot {
            path: "{union}.{member}",
            role: :member(u8(tag), union),
            parent,
            offset,
            size,
          })
        }

        for (member, inside) in members {
          path = "{union}.{member}"
          spots.append(spots_of(inside, path, offset + 1))
          used = 1 + inside.sum(size_of)
          if used < size {
            spots.push(Spot {
              path: "",
              role: :bytes,
              parent: path,
              offset: offset + used,
              size: size - used,
            })
          }
        }
      }
    }
  }

  spots
}

// Returns the requirements first, since they're about the record as it was.
pub fn unpack(spots: [Spot], update: [u8]) -> List<Change> fails Rejected {
  var at = spots.size.ceil_div(4)
  if update.size < at { fail :wrong_update_size }
  codes = update[..at].flat_map(byte => [byte % 4, byte / 4 % 4, byte / 16 % 4, byte / 64])
  if codes[spots.size..].any(code => code != 0) { fail :bad_mask }

  var requirements = List<Change>(), changes = List<Change>()
  for i, spot in spots {
    if spot.role is :member(_, _) {
      if codes[i] is 1 | 3 { requirements.push(Change { spot, step: :require_in }) }
      if codes[i] is 2 | 3 { changes.push(Change { spot, step: :switch_to }) }
    } else if codes[i] == 2 {
      changes.push(Change { spot, step: :clear })
    } else if codes[i] != 0 {
      value = copy update[min(at, update.size)..min(at + spot.size, update.size)]
      changes.push(Change { spot, step: if codes[i] == 1 { :add(value) } else { :set(value) } })
      at += spot.size
    }
  }

  if not makes_sense(requirements + changes) { fail :bad_mask }
  if at != update.size { fail :wrong_update_size }
  requirements + changes
}

fn makes_sense(changes: [Change]) -> Bool {
  var sure_of = Set<Text>(), required = Set<Text>(), switched = Set<Text>()
  for change in changes {
    if change.spot.parent is some(parent) and not sure_of.has(parent) { return false }
    match change.spot.role {
      :number => {}
      :bytes => if change.step is :add(_) { return false }
      :member(_, union) => {
        edit seen = if change.step is :switch_to { switched } else { required }
        if seen.has(union) { return false }
        seen.add(union)
        sure_of.retain(path => not path.starts_with("{union}."))
        sure_of.add(change.spot.path)
      }
    }
  }

  true
}

pub fn has_change(changes: [Change]) -> Bool {
  changes.any(change => change.step is not :require_in)
}

// Makes one change, without looking at the members around it.
pub fn make(change: Change, edit record: [u8]) fails Rejected {
  edit bytes = record[change.spot.offset..change.spot.offset + change.spot.size]
  match change.step {
    :clear => bytes.fill(0)
    :set(value) => bytes.copy_from(value)
    :add(value) => {
      var carry = 0
      for i in 0..bytes.size {
        sum = Int(bytes[i]) + value[i] + carry
        (bytes[i], carry) = (u8(sum % 256), sum / 256)
      }
    }
    :require_in => if bytes[0] != tag_of(change.spot) { fail :wrong_member }
    :switch_to => {
      bytes.fill(0)
      bytes[0] = tag_of(change.spot)
    }
  }
}

fn tag_of(spot: Spot) -> u8 {
  :member(tag, _) = spot.role else panic("only a member has a tag")
  tag
}

// What an update has for its fields, in slot order, once these have gone into it one at a time.
pub fn folded_fields(spots: [Spot], changes: [Change]) -> List<Change> {
  spots.filter_map(spot => Change { spot, step: try folded_step(spot, changes) })
}

fn folded_step(spot: Spot, changes: [Change]) -> Step? {
  var step: Step? = none
  for change in changes {
    if change.spot.role is :member(_, union) {
      is_inside = spot.parent is some(parent) and parent.starts_with("{union}.")
      if is_inside and change.step is :switch_to { step = none }
    } else if change.spot == spot {
      step = followed_by(step, change)
    }
  }

  step
}

fn followed_by(earlier: Step?, later: Change) -> Step? {
  if later.step is not :add(_) { return later.step }
  var value = match earlier {
    some(:add(kept) | :set(kept)) => copy kept
    else => List.filled(later.spot.size, u8(0))
  }

  make(Change { ..later, spot: Spot { ..later.spot, offset: 0 } }, edit value)
  if earlier is some(:set(_) | :clear) { return :set(value) }
  if value.all(byte => byte == 0) { none } else { :add(value) }
}

pub type Outcome = changed(List<u8>) | rejected(Rejected)

// What the updates do to a record, one after another.
pub fn outcome(spots: [Spot], updates: [List<u8>], before: [u8]) -> Outcome {
  var record = copy before
  {
    for update in updates {
      for change in unpack(spots, update) { make(change, edit record) }
    }
  } catch reason {
    return :rejected(reason)
  }

  :changed(record)
}

pub fn description_of(parts: [Part]) -> Text {
  parts
    .map(part => match part {
      :number(name, number) => {
        sign = if number is :u8 | :u16 | :u32 | :u64 { "u" } else { "i" }
        described(name, "{sign}{8 * size_of(part)}")
      }
      :bytes(name, size) => described(name, "bytes{size}")
      :union(name, members) => described(
        name,
        members.map(member => described(member.0, description_of(member.1))).join(""),
      )
    })
    .join("")
}

fn described(name: Str, contents: Str) -> Text { "{name.bytes.size}:{name}({contents})" }

pub fn id_of(parts: [Part]) -> [u8; 8] {
  var hash: u64 = 0xcbf2_9ce4_8422_2325
  for byte in description_of(parts).bytes { hash = (hash ^ u64(byte)) *% 0x100_0000_01b3 }
  hash.le_bytes()
}

// A field, a union or a member, with the paths of all the unions and members that it's declared in.
data Declared { path: Text, is_field: Bool, inside: List<Text> }

fn declared(parts: [Part], inside: [Text]) -> List<Declared> {
  prefix = if inside.last() is some(path) { "{path}." } else { "" }
  var all = List<Declared>()
  for part in parts {
    match part {
      :number(name, _) | :bytes(name, _) =>
        all.push(Declared { path: prefix + name, is_field: true, inside })
      :union(name, members) => {
        union = prefix + name
        all.push(Declared { path: union, is_field: false, inside })
        for (member, _) in members {
          all.push(Declared { path: "{union}.{member}", is_field: false, inside: inside + [union] })
        }

        for (member, contents) in members {
          all.append(declared(contents, inside + [union, "{union}.{member}"]))
        }
      }
    }
  }

  all
}

// Compares each path with every union's and member's.
pub fn first_misplaced(parts: [Part]) -> Text? {
  all = declared(parts, [])
  all.first_where(part => all.any(other => {
    not other.is_field
      and part.path.starts_with("{other.path}.")
      and not part.inside.has(other.path)
  }))?.path
}

// Whether a view of these paths shows the field or the union.
fn is_shown(part: Declared, all: [Declared], paths: [Text]) -> Bool {
  if is_chosen(part, paths) { return true }
  not part.is_field and all.any(other => other.inside.has(part.path) and is_chosen(other, paths))
}

// Whether the part's own path is listed, or that of a member around it. Those around a part are a
// union and a member by turns.
fn is_chosen(part: Declared, paths: [Text]) -> Bool {
  paths.has(part.path) or any i in 0..part.inside.size { i % 2 == 1 and paths.has(part.inside[i]) }
}

// The path of each field, union and member.
pub fn paths_of(parts: [Part]) -> List<Text> { declared(parts, []).map(part => part.path) }

// The description of a view's layout.
pub fn view_of(parts: [Part], paths: [Text]) -> List<Part> {
  all = declared(parts, [])
  shown = all.filter(part => is_shown(part, all, paths))
  only(shown, parts, "")
}

fn only(shown: [Declared], parts: [Part], prefix: Str) -> List<Part> {
  parts.filter_map(part => match part {
    :number(name, _) | :bytes(name, _) => if shown.any(
      other => other.is_field and other.path == prefix + name
    ) {
      part
    } else {
      none
    }
    :union(name, members) => {
      if not shown.any(other => not other.is_field and other.path == prefix + name) { return none }
      Part.union(name, members.map(((member, contents)) => {
        (member, only(shown, contents, "{prefix}{name}.{member}."))
      }))
    }
  })
}

// The changes and requirements of an update that a view with these spots keeps.
pub fn narrowed(shown: [Spot], changes: [Change]) -> List<Change> {
  changes.filter_map(change => Change { spot: try twin_of(change.spot, shown), step: change.step })
}

// A record's picture, or none if a shown union that's in use has a tag that names no member.
pub fn picture(whole: [Spot], shown: [Spot], record: [u8]) -> List<u8>? {
  var out = List.filled(shown.map(spot => spot.offset + spot.size).max() else 0, u8(0))
  var members = Set<Text>(), unions = Set<Text>(), known = Set<Text>()
  for spot in shown {
    if spot.parent is some(parent) and not members.has(parent) { continue }
    source = twin_of(spot, whole) else continue
    if spot.role is :member(tag, union) {
      unions.add(union)
      if record[source.offset] != tag { continue }
      out[spot.offset] = tag
      members.add(spot.path)
      known.add(union)
    } else {
      for k in 0..spot.size { out[spot.offset + k] = record[source.offset + k] }
    }
  }

  if known == unions { out } else { none }
}

// The same field or member, in another layout.
fn twin_of(spot: Spot, others: [Spot]) -> Spot? {
  if spot.is_spare() { return none }
  others.first_where(other => not other.is_spare() and other.path == spot.path)
}
