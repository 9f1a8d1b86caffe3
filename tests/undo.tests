import fieldpatch { Layout, Update }
import random
import ./generate { World, tiny_records }
import ./helpers { bytes, hex }
import ./model
import ./samples { ball_match, ball_match_parts, dead_ball, packed, phase, warm_up }

fn undo_of(update: [u8], before: [u8]) -> List<u8> {
  layout = ball_match()
  var record = copy before, undo = Update.new(layout)
  layout.apply_with_undo(update, edit record, edit undo)
  undo.bytes()
}

test "an addition is undone by its opposite, and a set or a clear by the old value" {
  update = packed([(:set, :home), (:add, :lead), (:clear, :venue)], [7, 2, 0])
  expect undo_of(update, warm_up)
    == packed([(:clear, :home), (:add, :lead), (:set, :venue)], [0xfe, 0xff, 'L', 'I', 'S'])
}

test "the undo of a switch rebuilds the old member, and is only for the new one" {
  undo = undo_of(packed([(:switch_to, :over), (:set, :winner)], [2]), dead_ball)
  expect undo == packed(
    [
      (:require_in, :over),
      (:switch_to, :playing),
      (:set, :clock),
      (:switch_to, :dead),
      (:set, :restart_in),
    ],
    [0x2c, 1, 5, 0],
  )
}

test "the undo of a switch restores bytes that no field uses" {
  expect undo_of(packed([(:switch_to, :over)]), concat([warm_up[..7], "stale"]))
    == packed([(:require_in, :over), (:switch_to, :warm_up), (:set, :warm_up_spare)], "stale")
}

test "a switch from a tag that names no member can be applied, but not with an undo" {
  layout = ball_match()
  var record = copy dead_ball, undo = Update.new(layout)
  (tag_at, member_count) = each((6, 3), (9, 2))
  record[tag_at] = u8(member_count)
  layout.apply_with_undo(packed([(:add, :home)], [1]), edit record, edit undo)

  before = copy record
  finish = packed([(:clear, :home), (:switch_to, :over)])
  expect layout.apply_with_undo(finish, edit record, edit undo) fails :unknown_tag
  expect record == before and undo.bytes() == packed([(:add, :home)], [255])
  expect layout.apply(finish, edit record) succeeds
}

test "every update of a tiny layout is undone, or rejected with nothing changed" {
  world = World.tiny()
  var undo = Update.new(world.layout)
  for update in world.every_update() {
    for before in tiny_records {
      var record = copy before
      last_undo = copy undo.bytes()
      world.layout.apply_with_undo(update, edit record, edit undo) catch reason {
        expect model.outcome(world.spots, [update], before) == :rejected(reason)
        expect record == before and undo.bytes() == last_undo
        continue
      }

      expect model.outcome(world.spots, [update], before) == :changed(record)
      expect model.outcome(world.spots, [undo.bytes()], record) == :changed(before)
    }
  }
}

test "a history is undone a step at a time or all at once, and then redone" (seed: u64) {
  var rng = random.new(seed)
  world = World.random(edit rng)
  start = world.random_record(edit rng)
  var record = copy start, undo = Update.new(world.layout), undos = List<List<u8>>()
  for _ in 0..6 {
    before = copy record
    update = world.random_update(edit rng, record)
    world.layout.apply_with_undo(update, edit record, edit undo)
    expect model.outcome(world.spots, [update], before) == :changed(record)
    expect model.outcome(world.spots, [undo.bytes()], record) == :changed(before)
    undos.push(undo.bytes())
  }

  end = copy record
  var undo_all = Update.new(world.layout), redo = Update.new(world.layout)
  for step in reverse undos { undo_all.fold_in(step) }
  world.layout.apply_with_undo(undo_all.bytes(), edit record, edit redo)
  expect record == start
  expect world.outcome(redo.bytes(), record) == :changed(end)
}

test "the undo of a switch inside a switch is rejected once the inner union has moved on" {
  undo = undo_of(packed([(:switch_to, :playing), (:switch_to, :dead)]), warm_up)
  expect undo == packed([(:switch_to, :warm_up), (:require_in, :playing), (:require_in, :dead)])

  live_ball = concat([warm_up[..6], [1, 0, 0, 0, 0, 0]])
  expect World.of(ball_match_parts).outcome(undo, live_ball) == :rejected(:wrong_member)
}

test "an undo requires an inner member that a switch has put the record back in" {
  live_ball = concat([warm_up[..6], [1, 0, 0, 0, 0, 0]])
  restart = packed([(:require_in, :playing), (:switch_to, :playing), (:require_in, :live)])
  undo = undo_of(restart, live_ball)
  expect World.of(ball_match_parts).outcome(undo, dead_ball) == :rejected(:wrong_member)
}

test "an undo is rejected while play is in another member, and accepted once it has come back" {
  layout = Layout.new([phase])
  seconds = layout.number_field("phase.playing.seconds")
  var record = layout.new_record(), update = Update.new(layout), undo = Update.new(layout)
  update.add(seconds, 90)
  layout.apply_with_undo(update.bytes(), edit record, edit undo)
  expect hex(update) == "115a00" and hex(undo) == "11a6ff"

  layout.apply(bytes("08"), edit record)
  expect layout.apply(undo.bytes(), edit record) fails :wrong_member
  layout.apply(bytes("02"), edit record)
  layout.apply(undo.bytes(), edit record)
  expect layout.get(record, seconds) == 65_446
}

// The undo has to require just the members that the update names and leaves the record in.
fn check_requirements(world: World, update: [u8], before: [u8]) {
  var record = copy before, undo = Update.new(world.layout)
  world.layout.apply_with_undo(update, edit record, edit undo)
  named = model.unpack(world.spots, update).filter(change => change.spot.role is :member(_, _))
  required = model.unpack(world.spots, undo.bytes()).filter(change => change.step is :require_in)
  expect Set.of(required.map(change => change.spot.path))
    == Set.of(named.map(change => change.spot.path).filter(path => world.is_in(record, path)))
}

test "every undo of a tiny layout requires the members that its update left the record in" {
  world = World.tiny()
  for update in world.every_update() {
    for before in tiny_records {
      if world.outcome(update, before) is :changed(_) { check_requirements(world, update, before) }
    }
  }
}

test "an undo in a random layout requires the members that its update left it in" (seed: u64) {
  var rng = random.new(seed)
  world = World.random(edit rng)
  for _ in 0..5 {
    record = world.random_record(edit rng)
    check_requirements(world, world.random_update(edit rng, record), record)
  }
}
