import fieldpatch { Update, View }
import random
import ./generate { Scene, random_value }
import ./helpers { bytes, hex, seen_after, snapshot_of }
import ./samples { goal, in_review, readme_view, review_match, score, scorer, twin_layout, whistle }

test "a snapshot leaves the picture, whatever the subscriber held" {
  before: Text = each("0000000000", "ffffffffff")
  expect seen_after(scorer(), hex(snapshot_of(scorer(), in_review)), before) == "02014f4c49"
}

test "a snapshot clears what's zero, switches, sets the rest and leaves out spare bytes" {
  expect hex(snapshot_of(readme_view(), "00005a00ff")) == "ca005a00"
  expect seen_after(readme_view(), "ca005a00", "ffffffffff") == "00005a0000"
  expect hex(snapshot_of(readme_view(), "02014c4953")) == "230c024c4953"
}

test "later updates can be folded into a snapshot" {
  view = scorer()
  var waiting = Update.new(view.layout()), narrowed = Update.new(view.layout())
  view.snapshot(bytes(in_review), edit waiting)
  for update in [goal, whistle] {
    _ = view.narrow(bytes(update), edit narrowed)
    waiting.fold_in(narrowed.bytes())
  }

  expect seen_after(view, hex(waiting), each("0000000000", "ffffffffff")) == "0302000000"
}

test "hidden parts make no difference to a snapshot, even a bad tag" {
  expect hex(snapshot_of(scorer(), "0209070000010000090a4f4c49"))
    == hex(snapshot_of(scorer(), in_review))
}

const bad_phase: Text = "020501fa00098c0a01044f4c49"

test "a bad tag is only refused if its union is shown and in use" {
  expect snapshot_of(scorer(), bad_phase) fails :unknown_tag
  expect seen_after(score(), hex(snapshot_of(score(), bad_phase)), "ffff") == "0201"

  // The last byte of the winner is where the tag of `review` would be.
  review = View.new(review_match(), ["phase.playing.review"])
  expect seen_after(review, hex(snapshot_of(review, "020501fa00024c495300000000")), "ffff")
    == "0200"
  expect snapshot_of(review, "020501fa00014c495300000000") fails :unknown_tag
}

test "a refused snapshot leaves the supplied update alone" {
  view = each(score(), scorer())
  var supplied = Update.new(view.layout())
  _ = view.narrow(bytes(goal), edit supplied)
  before = copy supplied.bytes()
  expect view.snapshot(bytes(in_review)[..12], edit supplied) fails :wrong_record_size
  expect view.snapshot(bytes(in_review + "00"), edit supplied) fails :wrong_record_size
  if view.layout().id() == scorer().layout().id() {
    expect view.snapshot(bytes(bad_phase), edit supplied) fails :unknown_tag
  }

  expect supplied.bytes() == before
}

test "a snapshot has both the field and the union that share a path" {
  view = View.new(twin_layout(), ["phase"])
  expect seen_after(view, hex(snapshot_of(view, "07090105")), "ffff") == "0701"
}

test "a random record's snapshot leaves the plain version's picture" (seed: u64) {
  var rng = random.new(seed)
  scene = Scene.random(edit rng)
  var snapshot = Update.new(scene.shown.layout)
  for _ in 0..10 {
    var record = scene.whole.random_record(edit rng)
    if not record.is_empty() and rng.chance(0.5) {
      record[rng.below(record.size)] = u8(rng.below(5))
    }

    before = copy snapshot.bytes()
    if scene.picture(record) is some(picture) {
      scene.view.snapshot(record, edit snapshot)
      junk = random_value(edit rng, picture.size)
      expect scene.shown.outcome(snapshot.bytes(), junk) == :changed(picture)
    } else {
      expect scene.view.snapshot(record, edit snapshot) fails :unknown_tag
      expect snapshot.bytes() == before
    }
  }
}

test "random records with the same picture give the same snapshot" (seed: u64) {
  var rng = random.new(seed)
  scene = Scene.random(edit rng)
  var record = scene.whole.random_record(edit rng)
  var first = Update.new(scene.shown.layout), second = Update.new(scene.shown.layout)
  picture = scene.picture(record)
  scene.view.snapshot(record, edit first)
  for _ in 0..min(record.size, 20) {
    var other = copy record
    other[rng.below(other.size)] = u8(rng.below(256))
    if scene.picture(other) == picture { record = other }
  }

  scene.view.snapshot(record, edit second)
  expect first.bytes() == second.bytes()
}
