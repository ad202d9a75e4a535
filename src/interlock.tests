import ../demo/shop { machine_with }

type FakeMechanism {}

FakeMechanism is Mechanism {
  fn fire(self, _column: Column, _at: Timestamp) -> Bool { true }
  fn advance_paper(self, _lines: LineCount, at: Timestamp) -> Timestamp { at + 10ms }
}

with Mechanism = FakeMechanism {}

// Its hammers' flights take 1050, 1147, 1244 and 1341 microseconds.
fn interlock_for(line: Str, power_limit: u16) -> Interlock {
  var interlock = Interlock(machine_with(4, power_limit))
  interlock.start_line(line)
  interlock
}

test "a column is struck once, and a blank one never" {
  var interlock = interlock_for("A B", 4)
  expect interlock.fire(0, 0ms)
  expect not interlock.fire(0, 5ms) and not interlock.fire(1, 5ms)
  expect Mechanism.fire.calls.size == 1
}

test "a hammer holds its share of the power until it has struck" {
  var interlock = interlock_for("ABCD", 2)
  expect interlock.fire(0, 0us) and interlock.fire(1, 0us)
  expect not interlock.fire(2, 1050us)
  expect interlock.fire(2, 1051us)
  expect not interlock.fire(3, 1147us)
}

test "a hammer waits until it has cleared from the line before, and only for itself" {
  var interlock = interlock_for("A", 4)
  expect interlock.fire(0, 0us)
  interlock.start_line("AB")
  expect interlock.fire(1, 1us)
  expect not interlock.fire(0, 1849us)
  expect interlock.fire(0, 1850us)
}

test "an order that came too late uses no power, and leaves its column unstruck" {
  var interlock = interlock_for("A", 1)
  Mechanism.fire.answer_next(false)
  expect not interlock.fire(0, 0us)
  expect interlock.fire(0, 1us)
}

test "the paper moves when the slowest hammer clears, and nothing fires until it rests" {
  var interlock = interlock_for("A£ D", 2)
  expect interlock.fire(3, 0us) and interlock.fire(0, 100us)
  expect interlock.letters_left() == [Missing { column: 1, letter: '£' }]
  interlock.feed(1, 0us)
  expect Mechanism.advance_paper.calls[0].args.at == 2141us

  interlock.start_line("A")
  expect not interlock.fire(0, 12_140us)
  expect interlock.fire(0, 12_141us)
}

test "a blank line waits for the feed before it" {
  var interlock = interlock_for("", 1)
  for _ in 0..2 { interlock.feed(1, 1ms) }
  expect Mechanism.advance_paper.calls.map(call => call.args.at) == [1ms, 11ms]
}

test "a feed of several lines is one order" {
  var interlock = interlock_for("", 1)
  interlock.feed(62, 1ms)
  expect Mechanism.advance_paper.calls.map(call => Int(call.args.lines)) == [62]
}
