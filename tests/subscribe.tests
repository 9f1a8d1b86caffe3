// A service and the subscribers of one view, from the snapshot on.

import fieldpatch { Update }
import random { Rng }
import sim
import ./generate { Scene, random_value, tiny_records, tiny_scenes }
import ./model
import ./samples { u8_fields, widest_union_parts }

// Returns a plain update, the undo of the last one, or several combined. The record accepts it.
fn next_update(scene: Scene, edit rng: Rng, record: [u8], undo: Update) -> List<u8> {
  if rng.chance(0.2) { return undo.bytes() }
  var combined = Update.new(scene.whole.layout), later = copy record
  for _ in 0..[1, 1, 3][rng.below(3)] {
    update = scene.whole.random_update(edit rng, later)
    scene.whole.layout.apply(update, edit later)
    combined.fold_in(update)
  }

  combined.bytes()
}

// One subscriber is sent every update. The other is only sent those with a change, now and then,
// and at first they're folded into its snapshot.
fn follow(scene: Scene, edit rng: Rng, start: [u8], steps: Int) {
  layout = scene.shown.layout
  var record = copy start, undo = Update.new(scene.whole.layout)
  var prompt = random_value(edit rng, layout.record_size())
  var slow = random_value(edit rng, layout.record_size())
  var waiting = Update.new(layout), narrowed = Update.new(layout)
  scene.view.snapshot(record, edit waiting)
  layout.apply(waiting.bytes(), edit prompt)
  for step in 1..=steps {
    update = next_update(scene, edit rng, record, undo)
    scene.whole.layout.apply_with_undo(update, edit record, edit undo)
    if scene.view.narrow(update, edit narrowed) { waiting.fold_in(narrowed.bytes()) }
    layout.apply(narrowed.bytes(), edit prompt)
    expect scene.picture(record) == prompt
    if step == steps or rng.chance(0.2) {
      layout.apply(waiting.bytes(), edit slow)
      waiting.reset()
      expect slow == prompt
    }
  }
}

test "subscribers of a random view hold the picture, one by one or folded" (seed: u64) {
  var rng = random.new(seed)
  scene = Scene.random(edit rng)
  follow(scene, edit rng, scene.whole.random_record(edit rng), 15)
}

test "every update that a tiny record accepts takes its picture to the next, in every view" {
  scenes = tiny_scenes()
  world = scenes[0].whole
  for update in world.every_update().filter(update => world.is_well_formed(update)) {
    for before in tiny_records {
      :changed(after) = world.outcome(update, before) else continue
      for scene in scenes {
        var narrowed = Update.new(scene.shown.layout)
        _ = scene.view.narrow(update, edit narrowed)
        expect scene.picture(before) is some(start)
          and scene.shown.outcome(narrowed.bytes(), start) is :changed(left)
          and scene.picture(after) == left
      }
    }
  }
}

test "a view can show a few of 256 members' long fields, or nothing at all" {
  paths: List<Text> = each([], ["u"], ["u.m255.text", "u.m0", "u.m31.count", "after"])
  scene = Scene.of(widest_union_parts(), paths)
  var rng = random.new(1), record = scene.whole.random_record(edit rng)
  record[1] = u8(each(0, 31, 255))
  follow(scene, edit rng, record, 5)
}

test "the largest narrowed update and snapshot fit, whatever the mask's size" {
  for count in 1..=70 {
    parts = u8_fields(count)
    scene = Scene.of(parts, model.paths_of(parts))
    set_all = generate.mask_of(List.filled(count, u8(3))) + List.filled(count, u8(9))
    var out = Update.new(scene.shown.layout)
    expect scene.view.narrow(set_all, edit out) and out.bytes() == set_all
    scene.view.snapshot(List.filled(count, u8(9)), edit out)
    expect out.bytes() == set_all
  }
}

test "narrowing and making a snapshot allocate nothing" (seed: u64) {
  var rng = random.new(seed)
  scene = Scene.random(edit rng)
  record = scene.whole.random_record(edit rng)
  update = scene.whole.random_update(edit rng, record)
  var out = Update.new(scene.shown.layout)
  allocated = sim.bytes_allocated(() => {
    _ = scene.view.narrow(update, edit out)
    scene.view.snapshot(record, edit out)
  })

  expect allocated == 0
}
