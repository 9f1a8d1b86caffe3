import system { FakeLog, FakeStdout }

test "the subscriber catches up from one update, and the ticker from a snapshot" {
  var stdout = FakeStdout.new()
  code = with Console = edit stdout, Log = FakeLog.new() { main() }
  expect code == 0
  expect stdout.out.utf8_lossy().lines() == [
    "After a goal, 5,402 updates are waiting in 14 bytes.",
    "A ticker joins, and sees 1-0 from a snapshot of 3 bytes.",
    "The shootout discards the changes to play, leaving 5.",
    "The subscriber sees 0-1. Same record as the service: true.",
    "The ticker sees 0-1 after 4 more bytes.",
    "A disallowed kick cancels out, and they're sent 0 bytes.",
    "A late goal is rejected: the update is meant for another member of a union.",
  ]
}

test "a subscriber that's been sent nothing still catches up with what comes next" {
  layout = match_layout()
  var subscriber = Subscriber.connect(layout, layout.id()), waiting = Update.new(layout)
  expect send(edit waiting, edit subscriber) == 0
  waiting.require_in(layout.member("phase.warm_up"))
  expect send(edit waiting, edit subscriber) == 0

  waiting.switch_to(layout.member("phase.playing"))
  waiting.add(layout.number_field("home"), 1)
  expect send(edit waiting, edit subscriber) == 4 and subscriber.score() == "1-0"
  expect send(edit waiting, edit subscriber) == 0
}

test "a subscriber with another layout doesn't connect" {
  service = Layout.new([:number("home", :u8), :number("away", :u8)])
  newer = Layout.new([:number("home", :u8), :number("corners", :u8), :number("away", :u8)])
  expect Subscriber.connect(newer, service.id()) fails OtherLayout {}
  expect Subscriber.connect(service, service.id()[..7]) fails OtherLayout {}
  expect Subscriber.connect(service, service.id()) succeeds
}
