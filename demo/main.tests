import system { FakeLog, FakeStdout }

test "the demo prints its answers" {
  var stdout = FakeStdout.new()
  code = with Console = edit stdout, Log = FakeLog.new() { main() }
  expect code == 0
  expect stdout.out.utf8_lossy().lines() == [
    "Shortest run with every part: days 5 to 9 (saddle, wheel, frame)",
    "15 runs have every part. The tightest are:",
    "  days 1 to 5 (frame, wheel, wheel, saddle)",
    "  days 5 to 9 (saddle, wheel, frame)",
    "  days 6 to 12 (wheel, frame, frame, saddle)",
    "Longest load within 130 kg and 5 days: days 2 to 6 (wheel, wheel, saddle, wheel)",
    "From the first delivery, a load reaches: days 1 to 4 (frame, wheel, wheel)",
    "Longest run with one heavy delivery: days 1 to 6 (frame, wheel, wheel, saddle, wheel)",
  ]
}

test "our own condition doesn't count a delivery that entered before the search" {
  frame = Delivery { day: 1, part: "frame", kilos: 80 }
  var condition = FewHeavy { allowed: 1 }
  condition.enter(frame)
  expect stretches.find([frame], condition).longest() == Stretch { start: 0, end: 1 }
}
