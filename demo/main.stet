// A score service with one subscriber, who is too slow to be sent each update.

import fieldpatch { Layout, Update }

fn match_layout() -> Layout {
  Layout.new([
    :number("home", :u8),
    :number("away", :u8),
    :union("phase", [
      ("warm_up", []),
      ("playing", [:number("seconds", :u16), :bytes("last_scorer", 8)]),
      ("shootout", [:number("home_kicks", :u8), :number("away_kicks", :u8)]),
    ]),
  ])
}

// The service's own record, and all that the subscriber hasn't been sent, as one update.
data Service { layout: Layout, record: List<u8>, waiting: Update, undo: Update }

fn Service.publish(edit self, update: [u8]) {
  @layout.apply_with_undo(update, edit @record, edit @undo)
  @waiting.fold_in(update)
}

// The subscriber's own layout, which may be from another release, and its copy of the record.
data Subscriber { layout: Layout, record: List<u8> }

data OtherLayout {}

OtherLayout is Shown {
  fn text(self) -> Text { "the service has another layout" }
}

// The service sends its layout's id first. With another layout, updates could change wrong fields.
fn Subscriber.connect(layout: Layout, service_id: [u8]) -> Subscriber fails OtherLayout {
  if service_id != layout.id() { fail OtherLayout {} }
  Subscriber { layout, record: layout.new_record() }
}

fn Subscriber.receive(edit self, update: [u8]) { @layout.apply(update, edit @record) }

fn main() {
  layout = match_layout()
  (home, away) = (layout.number_field("home"), layout.number_field("away"))
  var service = Service {
    layout,
    record: layout.new_record(),
    waiting: Update.new(layout),
    undo: Update.new(layout),
  }

  var subscriber = Subscriber.connect(match_layout(), service.layout.id())

  var kick_off = Update.new(layout)
  kick_off.switch_to(layout.member("phase.playing"))
  service.publish(kick_off.bytes())

  var tick = Update.new(layout)
  tick.add(layout.number_field("phase.playing.seconds"), 1)
  for _ in 0..5400 { service.publish(tick.bytes()) }

  var goal = Update.new(layout)
  goal.add(home, 1)
  goal.set_bytes(layout.bytes_field("phase.playing.last_scorer"), "Oliveira")
  service.publish(goal.bytes())
  Console.print("After a goal, 5,402 updates are waiting in {service.waiting.bytes().size} bytes.")

  // The goal is disallowed. An undo is an ordinary update, so it's published like any other.
  service.publish(copy service.undo.bytes())

  var shootout = Update.new(layout)
  shootout.switch_to(layout.member("phase.shootout"))
  shootout.add(layout.number_field("phase.shootout.away_kicks"), 1)
  shootout.add(away, 1)
  service.publish(shootout.bytes())
  Console.print(
    "The shootout discards the changes to play, leaving {service.waiting.bytes().size}."
  )

  // The subscriber catches up.
  subscriber.receive(service.waiting.bytes())
  service.waiting.reset()
  seen = subscriber.record
  if layout.get(seen, home) is some(ours) and layout.get(seen, away) is some(theirs) {
    Console.print(
      "The subscriber sees {ours}-{theirs}. Same record as the service: {seen == service.record}."
    )
  }

  service.publish(goal.bytes()) catch e { Console.print("A late goal is rejected: {e}.") }
}
