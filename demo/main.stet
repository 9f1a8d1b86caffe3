// A score service with two subscribers. One is too slow to be sent each update, and the other is a
// ticker that joins late and only wants the score and the phase.

import fieldpatch { Layout, Update, View }

fn match_layout() -> Layout {
  Layout.new([
    :number("home", :u8),
    :number("away", :u8),
    :union("phase", [
      ("warm_up", []),
      ("playing", [:number("seconds", :u16), :bytes("last_scorer", 8)]),
      ("shootout", [:number("home_kicks", :u8), :number("away_kicks", :u8)]),
    ]),
  ])
}

// All that the ticker declares.
fn ticker_layout() -> Layout {
  Layout.new([
    :number("home", :u8),
    :number("away", :u8),
    :union("phase", [("warm_up", []), ("playing", []), ("shootout", [])]),
  ])
}

// What the service keeps for a subscriber that's only sent a view.
data Feed { view: View, waiting: Update, narrowed: Update }

// The service's own record, and all that the slow subscriber hasn't been sent, as one update.
data Service { layout: Layout, record: List<u8>, waiting: Update, undo: Update, feed: Feed? = none }

fn Service.publish(edit self, update: Update) {
  @layout.apply_with_undo(update.bytes(), edit @record, edit @undo)
  @waiting.fold_in_update(update)
  if edit @feed is some(feed) and feed.view.narrow(update.bytes(), edit feed.narrowed) {
    feed.waiting.fold_in_update(feed.narrowed)
  }
}

// A feed starts with a snapshot, so its subscriber needs nothing that was published before.
fn Service.open_feed(edit self, view: View) {
  var waiting = Update.new(view.layout())
  view.snapshot(@record, edit waiting)
  @feed = Feed { view, waiting, narrowed: Update.new(view.layout()) }
}

fn Service.send_feed(edit self, edit subscriber: Subscriber) -> Size {
  edit feed = @feed else return 0
  send(edit feed.waiting, edit subscriber)
}

// Sends a subscriber what's waiting for it if that has a change, and returns how many bytes went.
fn send(edit waiting: Update, edit subscriber: Subscriber) -> Size {
  if not waiting.has_change() { return 0 }
  size = waiting.bytes().size
  subscriber.receive(waiting.bytes())
  waiting.reset()
  size
}

// The subscriber's own layout, which may be from another release, and its copy of the record.
data Subscriber { layout: Layout, record: List<u8> }

data OtherLayout {}

OtherLayout is Shown {
  fn text(self) -> Text { "the service has another layout" }
}

// The service sends its layout's id first. With another layout, updates could change wrong fields.
fn Subscriber.connect(layout: Layout, service_id: [u8]) -> Subscriber fails OtherLayout {
  if service_id != layout.id() { fail OtherLayout {} }
  Subscriber { layout, record: layout.new_record() }
}

fn Subscriber.receive(edit self, update: [u8]) { @layout.apply(update, edit @record) }

fn Subscriber.score(self) -> Text {
  home = @layout.get(@record, @layout.number_field("home")) else panic("home is in no union")
  away = @layout.get(@record, @layout.number_field("away")) else panic("away is in no union")
  "{home}-{away}"
}

fn main() {
  layout = match_layout()
  (home, away) = (layout.number_field("home"), layout.number_field("away"))
  var service = Service {
    layout,
    record: layout.new_record(),
    waiting: Update.new(layout),
    undo: Update.new(layout),
  }

  var subscriber = Subscriber.connect(match_layout(), service.layout.id())

  var kick_off = Update.new(layout)
  kick_off.switch_to(layout.member("phase.playing"))
  service.publish(kick_off)

  var tick = Update.new(layout)
  tick.add(layout.number_field("phase.playing.seconds"), 1)
  for _ in 0..5400 { service.publish(tick) }

  var goal = Update.new(layout)
  goal.add(home, 1)
  goal.set_bytes(layout.bytes_field("phase.playing.last_scorer"), "Oliveira")
  service.publish(goal)
  Console.print("After a goal, 5,402 updates are waiting in {service.waiting.bytes().size} bytes.")

  // The ticker joins late.
  view = View.new(layout, ["home", "away", "phase"])
  var ticker = Subscriber.connect(ticker_layout(), view.layout().id())
  service.open_feed(view)
  snapshot_size = service.send_feed(edit ticker)
  Console.print(
    "A ticker joins, and sees {ticker.score()} from a snapshot of {snapshot_size} bytes."
  )

  // The goal is disallowed. An undo is an ordinary update, so it's published like any other.
  // It's copied first, since publishing replaces the service's undo.
  service.publish(copy service.undo)

  var shootout = Update.new(layout)
  shootout.switch_to(layout.member("phase.shootout"))
  shootout.add(layout.number_field("phase.shootout.away_kicks"), 1)
  shootout.add(away, 1)
  service.publish(shootout)
  Console.print(
    "The shootout discards the changes to play, leaving {service.waiting.bytes().size}."
  )

  // The subscriber catches up.
  _ = send(edit service.waiting, edit subscriber)
  is_same = subscriber.record == service.record
  Console.print("The subscriber sees {subscriber.score()}. Same record as the service: {is_same}.")

  sent = service.send_feed(edit ticker)
  Console.print("The ticker sees {ticker.score()} after {sent} more bytes.")

  // A kick is scored and then disallowed before either is sent it, so neither has to wake.
  var kick = Update.new(layout)
  kick.add(layout.number_field("phase.shootout.home_kicks"), 1)
  kick.add(home, 1)
  service.publish(kick)
  service.publish(copy service.undo)
  to_both = send(edit service.waiting, edit subscriber) + service.send_feed(edit ticker)
  Console.print("A disallowed kick cancels out, and they're sent {to_both} bytes.")

  service.publish(goal) catch e { Console.print("A late goal is rejected: {e}.") }
}
