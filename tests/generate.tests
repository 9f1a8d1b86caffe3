// Random layouts, and records and updates to go with them.

import fieldpatch { Layout, Number, Part, View }
import random { Rng }
import ./helpers { applied }
import ./model { Change, Outcome, Spot }

pub data World { layout: Layout, spots: List<Spot> }

pub fn World.of(parts: [Part]) -> World {
  World { layout: Layout.new(parts), spots: model.spots_of(parts) }
}

// These run from no slots to a few hundred, with unions up to three deep.
pub fn World.random(edit rng: Rng) -> World {
  World.of(random_parts(edit rng, if rng.chance(0.5) { 3 } else { 14 }, 3))
}

pub fn random_parts(edit rng: Rng, most: Int, depth: Int) -> List<Part> {
  List.filled_by(rng.below(most + 1), i => {
    if depth > 0 and rng.chance(0.35) {
      :union(
        "u{i}",
        List.filled_by(1 + rng.below(3), tag => ("m{tag}", random_parts(edit rng, 4, depth - 1))),
      )
    } else if rng.chance(0.2) {
      :bytes("b{i}", u32(rng.below(20)))
    } else {
      :number("n{i}", Number.all[rng.below(8)])
    }
  })
}

// A name is one to three short words with dots between them, so one path often begins another.
fn dotted_name(edit rng: Rng) -> Text {
  words: List<Text> = ["a", "a", "a", "b", "b", "ab", "\u{e9}", ""]
  List.filled_by([1, 1, 1, 2, 3][rng.below(5)], _ => words[rng.below(words.size)]).join(".")
}

pub fn dotted_parts(edit rng: Rng, depth: Int) -> List<Part> {
  List.filled_by(rng.below(4), _ => {
    name = dotted_name(edit rng)
    if depth == 0 or rng.chance(0.5) {
      return if rng.chance(0.7) { :number(name, :u8) } else { :bytes(name, 1) }
    }

    members = List.filled_by(1 + rng.below(2), _ => {
      (dotted_name(edit rng), dotted_parts(edit rng, depth - 1))
    })

    :union(name, members)
  })
}

// Half of these have names with dots, in which a field often has the same path as a union.
pub fn usable_parts(edit rng: Rng) -> List<Part> {
  if rng.chance(0.5) {
    return random_parts(edit rng, if rng.chance(0.5) { 3 } else { 14 }, 3)
  }

  loop {
    parts = dotted_parts(edit rng, 1 + rng.below(3))
    _ = Layout.new(parts) catch :repeated_name(_) | :misplaced(_) { continue }
    return parts
  }
}

// Returns some of a layout's paths, in any order and with repeats.
pub fn random_paths(edit rng: Rng, parts: [Part]) -> List<Text> {
  all = model.paths_of(parts)
  most = if rng.chance(0.5) { min(all.size, 4) } else { all.size }
  List.filled_by(rng.below(most + 1), _ => all[rng.below(all.size)])
}

// Each tag that's in use is valid, and the rest is junk, even where no field is.
pub fn World.random_record(self, edit rng: Rng) -> List<u8> {
  var record = random_value(edit rng, @layout.record_size())
  for spot in @spots {
    if spot.role is :member(tag, _) and @is_in(record, spot.parent) and rng.below(tag + 1) == 0 {
      record[spot.offset] = tag
    }
  }

  record
}

// Zeros and carries are common in these.
pub fn random_value(edit rng: Rng, size: Int) -> List<u8> {
  List.filled_by(size, _ => [0, 0, 255, u8(rng.below(256))][rng.below(4)])
}

pub fn World.is_in(self, record: [u8], member: Text?) -> Bool {
  path = member else return true
  @spots.all(spot => {
    :member(tag, _) = spot.role else return true
    record[spot.offset] == tag or not "{path}.".starts_with("{spot.path}.")
  })
}

// Returns a well-formed update, whose requirements this record meets.
pub fn World.random_update(self, edit rng: Rng, record: [u8]) -> List<u8> {
  density = [0.1, 0.4, 0.9][rng.below(3)]
  var codes = List<u8>(), values = List<u8>()
  var required = Set<Text>(), switched = Set<Text>(), switched_unions = List<Text>()
  for spot in @spots {
    var was_in = true, ends_in = true
    if spot.parent is some(parent) {
      was_in = required.has(parent)
      ends_in = switched.has(parent)
        or (was_in and not switched_unions.any(union => parent.starts_with("{union}.")))
    }

    var code = u8(0)
    if spot.role is :member(tag, union) {
      if was_in and record[spot.offset] == tag and rng.chance(density.sqrt()) {
        required.add(spot.path)
        code += 1
      }

      if ends_in and not switched_unions.has(union) and rng.chance(density / 3.0) {
        switched.add(spot.path)
        switched_unions.push(union)
        code += 2
      }
    } else if ends_in and rng.chance(density) {
      code = u8(if spot.role is :bytes { 2 + rng.below(2) } else { 1 + rng.below(3) })
      if code != 2 { values.append(random_value(edit rng, spot.size)) }
    }

    codes.push(code)
  }

  mask_of(codes) + values
}

pub fn mask_of(codes: [u8]) -> List<u8> {
  var mask = List.filled(codes.size.ceil_div(4), u8(0))
  for slot, code in codes { mask[slot / 4] |= code << (2 * (slot % 4)) }
  mask
}

// What the package does with an update.
pub fn World.outcome(self, update: [u8], before: [u8]) -> Outcome {
  record = applied(@layout, update, before) catch reason { return :rejected(reason) }
  :changed(record)
}

// A world with a union inside a union, and so few slots that a test can try every mask.
pub fn World.tiny() -> World { World.of(tiny_parts()) }

fn tiny_parts() -> List<Part> {
  inner: Part = :union("v", [("x", [:number("f", :u8)]), ("y", [:bytes("g", 1)])])
  [:union("u", [("a", [inner]), ("b", [:number("h", :u16)])])]
}

// The tiny world's records, with one in each member.
pub const tiny_records: List<List<u8>> = [[0, 0, 200], [0, 1, 9], [1, 1, 255]]

// Returns an update for each mask, with values of the right size, whether or not it makes sense.
pub fn World.every_update(self) -> List<List<u8>> {
  List.filled_by(1 << (2 * @spots.size), bits => {
    codes = List.filled_by(@spots.size, slot => u8((bits >> (2 * slot)) % 4))
    var update = mask_of(codes)
    for slot, spot in @spots {
      if codes[slot] % 2 == 1 and spot.role is not :member(_, _) {
        update.grow_by(spot.size, u8(100 + slot))
      }
    }

    update
  })
}

pub fn World.is_well_formed(self, update: [u8]) -> Bool {
  _ = model.unpack(@spots, update) catch _ { return false }
  true
}

pub fn World.field_changes(self, update: [u8]) -> List<Change> {
  model.unpack(@spots, update).filter(change => change.spot.role is not :member(_, _))
}

// A view, with the service's world and its subscriber's. The subscriber's layout is declared from
// the plain version's description.
pub data Scene { view: View, whole: World, shown: World }

pub fn Scene.of(parts: [Part], paths: [Text]) -> Scene {
  whole = World.of(parts)
  Scene { view: View.new(whole.layout, paths), whole, shown: World.of(model.view_of(parts, paths)) }
}

pub fn Scene.random(edit rng: Rng) -> Scene {
  parts = usable_parts(edit rng)
  Scene.of(parts, random_paths(edit rng, parts))
}

pub fn Scene.picture(self, record: [u8]) -> List<u8>? {
  model.picture(@whole.spots, @shown.spots, record)
}

// Every view of the tiny world.
pub fn tiny_scenes() -> List<Scene> {
  lists: List<List<Text>> = [[], ["u"], ["u.a.v"], ["u.a.v.x.f"], ["u.a.v.y.g"], ["u.a"]]
  lists.flat_map(paths => [
    Scene.of(tiny_parts(), paths),
    Scene.of(tiny_parts(), paths + ["u.b.h"]),
  ])
}
