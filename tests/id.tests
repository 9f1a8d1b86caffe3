// A layout's id, by which two ends can tell whether they have the same layout.

import codec
import fieldpatch { Layout, Number, Part, Update }
import random { Rng }
import ./generate
import ./model
import ./samples { phase, readme_match_parts, u8_named }

test "a subscriber that would count an away goal as a corner can tell from the ids" {
  service = Layout.new([:number("home", :u8), :number("away", :u8)])
  subscriber = Layout.new([:number("home", :u8), :number("corners", :u8), :number("away", :u8)])
  var goal = Update.new(service)
  goal.add(service.number_field("away"), 1)
  expect goal.bytes() == [0x04, 0x01]

  // The update doesn't carry the id, so comparing them is the only way to find out.
  var record = subscriber.new_record()
  subscriber.apply(goal.bytes(), edit record)
  expect subscriber.get(record, subscriber.number_field("corners")) == 1
  expect subscriber.id() != service.id()
}

fn id_of(parts: [Part]) -> [u8; 8] { Layout.new(parts).id() }

test "the order, number, sign and kind of the fields all change the id" {
  (home, away) = (u8_named("home"), u8_named("away"))
  ids = [
    id_of([home, away]),
    id_of([away, home]),
    id_of([home, u8_named("corners"), away]),
    id_of([:number("home", :i8), away]),
    id_of([:bytes("home", 1), away]),
  ]

  expect Set.of(ids).size == 5
  expect id_of([home, away]) == ids[0]
}

test "layouts that could run together have different ids" {
  expect id_of([u8_named("ab"), u8_named("c")]) != id_of([u8_named("a"), u8_named("bc")])
  expect id_of([u8_named("a"), u8_named("b")]) != id_of([u8_named("a(u8)1:b")])
  expect id_of([]) != id_of([:bytes("", 0)])

  playing: (Text, List<Part>) = ("playing", [:number("seconds", :u16)])
  expect id_of([phase]) != id_of([:union("phase", [("over", []), playing])])
  expect id_of([phase, u8_named("extra")])
    != id_of([:union("phase", [playing, ("over", [u8_named("extra")])])])
}

const format_page: [u8] = embed "../docs/FORMAT.md"

test "the format's worked example has the description and the id that are printed there" {
  expect codec.hex(id_of(readme_match_parts)) == "9da07c621628220e"
  expect format_page.contains("`9da07c621628220e`")
  expect format_page.contains("\n{model.description_of(readme_match_parts)}\n")
}

// Some of these look alike, some run together, and some look like pieces of a description.
const odd_names: List<Text> = [
  "",
  "a",
  "b",
  "ab",
  "A",
  "a ",
  "a\u{0}",
  "\u{e9}",
  "e\u{301}",
  "1",
  "1:a",
  "(",
  ")",
  "a(u8)b",
  "a(u8)1:b",
  "\"",
  "\\",
  "a,b",
  "a.b",
  ".",
]

fn odd_name(edit rng: Rng) -> Text { odd_names[rng.below(odd_names.size)] }

fn odd_parts(edit rng: Rng, depth: Int) -> List<Part> {
  List.filled_by(rng.below(3), _ => odd_part(edit rng, odd_name(edit rng), depth))
}

fn odd_part(edit rng: Rng, name: Str, depth: Int) -> Part {
  match rng.below(if depth > 0 { 3 } else { 2 }) {
    0 => :number(name, Number.all[rng.below(8)])
    1 => :bytes(name, u32([0, 1, 8, 257, 65_537][rng.below(5)]))
    else => :union(
      name,
      List.filled_by(1 + rng.below(2), _ => (odd_name(edit rng), odd_parts(edit rng, depth - 1))),
    )
  }
}

test "small layouts have the same id just if they have the same description" (seed: u64) {
  var rng = random.new(seed), parts_by_id = Map<[u8; 8], List<Part>>()
  var id_by_parts = Map<List<Part>, [u8; 8]>()
  for _ in 0..500 {
    parts = odd_parts(edit rng, rng.below(3))
    layout = Layout.new(parts) catch :repeated_name(_) | :misplaced(_) { continue }
    expect parts_by_id.get_or_insert(layout.id(), parts) == parts
    expect id_by_parts.get_or_insert(parts, layout.id()) == layout.id()
  }
}

test "a subscriber that follows docs/FORMAT.md works out the same id" (seed: u64, name: Text) {
  var rng = random.new(seed)
  for parts in [generate.random_parts(edit rng, 14, 3), [odd_part(edit rng, name, 3)]] {
    layout = Layout.new(parts) catch :repeated_name(_) | :misplaced(_) { continue }
    expect layout.id() == model.id_of(parts)
  }
}

// Changes one thing, at any depth. By chance, that may leave the parts as they were.
fn change_one_thing(edit rng: Rng, edit parts: List<Part>) {
  if parts.is_empty() or rng.chance(0.05) {
    parts.push(odd_part(edit rng, odd_name(edit rng), 0))
    return
  }

  at = rng.below(parts.size)
  if rng.chance(0.1) {
    parts.swap(at, rng.below(parts.size))
    return
  }

  match parts.remove(at) {
    :number(name, number) => parts.insert(
      at,
      if rng.chance(0.5) {
        :number(odd_name(edit rng), number)
      } else {
        odd_part(edit rng, name, 1)
      },
    )
    :bytes(name, size) => parts.insert(
      at,
      if rng.chance(0.5) { :bytes(odd_name(edit rng), size) } else { odd_part(edit rng, name, 1) },
    )
    :union(old_name, old_members) => {
      var name = old_name, members = old_members
      tag = rng.below(members.size)
      match rng.below(8) {
        0 => name = odd_name(edit rng)
        1 => members[tag].0 = odd_name(edit rng)
        2 => members.swap(tag, 0)
        3 => members.push((odd_name(edit rng), []))

        // The member's last part moves out, to just after its union.
        4 => if members[tag].1.pop() is some(last) { parts.insert(at, last) }
        else => change_one_thing(edit rng, edit members[tag].1)
      }

      parts.insert(at, :union(name, members))
    }
  }
}

test "any one change to a layout gives it another id" (seed: u64) {
  var rng = random.new(seed)
  parts = generate.random_parts(edit rng, 5, 3)
  id = id_of(parts)
  for _ in 0..20 {
    var changed = copy parts
    change_one_thing(edit rng, edit changed)
    layout = Layout.new(changed) catch :repeated_name(_) | :misplaced(_) { continue }
    expect (layout.id() == id) == (changed == parts)
  }
}
