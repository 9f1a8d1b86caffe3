// Times each operation on long random streams, whose branches the processor can't learn.

import fieldpatch { Layout, Number, NumberField, Part, Update, View }
import random { Rng }

// A series of packed updates, end to end.
data Stream { bytes: List<u8> = [], ends: List<Size> = [] }

fn Stream.push(edit self, update: [u8]) {
  @bytes.extend(update)
  @ends.push(@bytes.size)
}

inline fn Stream.each<E>(self, visit: fn([u8]) fails E) fails E {
  var start: Size = 0
  for end in @ends {
    visit(@bytes[start..end])
    start = end
  }
}

fn numbers(count: Size) -> List<Part> {
  List.filled_by(count, i => :number("n{i}", Number.all[i % Number.all.size]))
}

// Has `count` numbers, and then a union whose three members have four each.
fn layout_with(count: Size) -> Layout {
  members = List.filled_by(3, tag => ("m{tag}", numbers(4)))
  Layout.new(numbers(count) + [:bytes("venue", 20), :union("phase", members)])
}

// Half of the changes are additions and a tenth are clears. One update in 50 switches the union.
fn random_stream(layout: Layout, field_count: Size, length: Size, changes: Size) -> Stream {
  outer = List.filled_by(field_count, i => layout.number_field("n{i}"))
  inner = List.filled_by(3, tag => List.filled_by(4, i => layout.number_field("phase.m{tag}.n{i}")))
  var rng = random.new(1), stream = Stream {}, update = Update.new(layout), phase = 0
  for _ in 0..length {
    update.reset()
    if rng.below(50) == 0 {
      phase = rng.below(3)
      update.switch_to(layout.member("phase.m{phase}"))
    }

    for _ in 0..1 + rng.below(2 * changes - 1) {
      field = if rng.below(4) == 0 {
        inner[phase][rng.below(4)]
      } else {
        outer[rng.below(field_count)]
      }

      match rng.below(10) {
        0 => update.clear(field)
        1..=4 => update.set(field, rng.below(100))
        else => update.add(field, rng.below(100))
      }
    }

    stream.push(update.bytes())
  }

  stream
}

fn time<E>(name: Str, count: Size, work: fn() fails E) fails E {
  start = Clock.monotonic()
  work()
  nanoseconds = F64((Clock.monotonic() - start).micros()) * 1000.0 / F64(count)
  Console.print("  {name.pad_end(16)}{nanoseconds.to_fixed(1).pad_start(12)} ns an update")
}

fn measure(field_count: Size, length: Size, changes: Size) {
  layout = layout_with(field_count)
  Console.print("{field_count + 13} fields, {length} updates of about {changes} changes")
  var stream = Stream {}
  time("build", length, () => stream = random_stream(layout, field_count, length, changes))

  var applied = layout.new_record(), with_undo = layout.new_record(), undo = Update.new(layout)
  time("apply", length, () => stream.each(update => layout.apply(update, edit applied)))
  time("apply_with_undo", length, () => {
    stream.each(update => layout.apply_with_undo(update, edit with_undo, edit undo))
  })

  var waiting = Update.new(layout), caught_up = layout.new_record()
  time("fold_in", length, () => stream.each(update => waiting.fold_in(update)))
  layout.apply(waiting.bytes(), edit caught_up)
  if caught_up != applied or with_undo != applied { panic("the three records differ") }
  measure_view(layout, field_count, stream, applied)
}

// The view shows every other field, and one of the union's members.
fn measure_view(layout: Layout, field_count: Size, stream: Stream, record: [u8]) {
  view = View.new(layout, List.filled_by(field_count / 2, i => "n{2 * i}") + ["phase.m0"])
  length = stream.ends.size
  var out = Update.new(view.layout())
  time("narrow", length, () => stream.each(update => _ = view.narrow(update, edit out)))
  time("snapshot", length, () => {
    for _ in 0..length { view.snapshot(record, edit out) }
  })
}

fn main() {
  measure(field_count: 11, length: 2_000_000, changes: 3)
  measure(field_count: 987, length: 200_000, changes: 3)
  measure(field_count: 99_987, length: 20, changes: 50_000)
}
