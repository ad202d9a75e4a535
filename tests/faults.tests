// In each of these, the simulator would panic if a hammer fired while the position was unknown.

import ../band { Band }
import ../bandprinter { Missing }
import ../demo/shop { machine_with }
import ../machine { Machine }
import ../simulator { Fault, Motion }
import ./rig { Rig, letters }

const line = "POLICY 4471-B £980.25 Z."
const printed = "POLICY 4471-B £980.25  ."
const missing = [Missing { column: 22, letter: 'Z' }]

type Few = u16 where 1 <= it <= 4
type Event = run(u8) | fault(Fault) | missed_marks(u8) | latency(u8)
type Events = List<Event> where it.size <= 20

// The driver is given the first two, which have the same letters in different places. The others
// have none of those, and each has one of the first two's id or length.
table Spare | id: u8 | slugs: Str | repeats: Size {
  first     | 1      | "ABCDEF"   | 8
  second    | 2      | "FBDACE"   | 4
  shorter   | 1      | "Z"        | 47
  longer    | 1      | "Z"        | 49
  half      | 1      | "Z"        | 24
  double    | 2      | "Z"        | 48
  unlisted  | 3      | "Z"        | 48
}

fn Spare.band(self) -> Band { Band(@id, @slugs.repeat(@repeats)) }

data Turn { marks: u8, fault: Fault?, spare: Spare? }
type Turns = List<Turn> where it.size <= 20

// Passes on this many marks, and loads the text again each time that it's done. Returns how often.
fn keep_printing(edit rig: Rig, marks: Int, text: Str = line) -> Int {
  var lines = 0
  for _ in 0..marks {
    rig.step()
    if rig.driver.is_busy { continue }
    lines += 1
    rig.driver.load(text)
  }

  lines
}

// Waits for the last line, and expects there to have been this many, all alike.
fn expect_copies(edit rig: Rig, copies: Size, text: Str = printed, lacking: [Missing] = missing) {
  rig.wait()
  expect rig.printer.paper == List<Text>.filled(copies, text)
  expect rig.reports.size == copies and rig.reports.all(report => report.missing == lacking)
}

test "a line survives a fault at any mark" {
  fault = each(Fault.all)
  var warm = Rig(machine_with(24, 2))
  warm.print(line)
  warm.driver.load(line)

  // That's more marks than the feed and the line take.
  for marks_before in 0..150 {
    var rig = copy warm
    lines = keep_printing(edit rig, marks_before)
    rig.printer.inject(fault)
    expect_copies(edit rig, lines + 2)
  }
}

test "lines survive any run of faults and delays" (events: Events, limit: Few, seed: Int) {
  var rig = Rig(machine_with(24, limit), Motion { jitter: 4us, seed }), lines = 1
  rig.driver.load(line)
  for event in events {
    match event {
      :run(marks) => lines += keep_printing(edit rig, marks)
      :fault(fault) => rig.printer.inject(fault)
      :missed_marks(marks) => for _ in 0..marks { rig.printer.inject(:missed) }
      :latency(micros) => rig.printer.latency = Int(micros) * 3us
    }
  }

  rig.printer.latency = 0s
  expect_copies(edit rig, lines)
}

test "a missed mark shows in the status, even before another mark comes" {
  var rig = Rig(machine_with(24, 2))
  rig.print(line)
  expect rig.driver.status(rig.printer.now + 560us) == :ready(1)
  expect rig.driver.status(rig.printer.now + 561us) == :searching

  rig.printer.inject(:missed)
  rig.run(1)
  expect rig.status() == :searching
  rig.run(letters.char_count() + 20)
  expect rig.status() == :ready(1)
}

test "nothing fires on a band that's too slow or too fast" {
  var rig = Rig(machine_with(24, 2), Motion { gap: each(266us, 490us, 580us, 1064us) })
  rig.driver.load(line)
  rig.run(1000)
  expect rig.printer.peak_load == 0 and rig.status() == :searching
}

test "a line is finished with the band that replaces its first one" (seed: Int) {
  machine = machine_with(24, 1)
  (first, second) = (Band(1, "A".repeat(30)), Band(2, "-AZ".repeat(9)))
  var rig = Rig.with_bands(machine, [first, second], first, Motion { seed })

  rig.driver.load("AAAAAAAAAAZZQ")
  while rig.printer.peak_load == 0 { rig.run(1) }
  rig.printer.change_band(second)
  expect rig.finish().missing == [Missing { column: 12, letter: 'Q' }]
  expect rig.printer.paper == ["AAAAAAAAAAZZ"]
  expect rig.status() == :ready(2)
}

test "no run of band changes and faults gets a wrong letter struck" (turns: Turns, seed: Int) {
  machine = machine_with(6, 2)
  var rig = Rig.with_bands(
    machine,
    [Spare.first.band(), Spare.second.band()],
    Spare.first.band(),
    Motion { seed },
  )

  var lines = 1
  rig.driver.load("DECAFB")
  for turn in turns {
    if turn.spare is some(spare) { rig.printer.change_band(spare.band()) }
    if turn.fault is some(fault) { rig.printer.inject(fault) }
    lines += keep_printing(edit rig, turn.marks, "DECAFB")
  }

  rig.printer.change_band(Spare.second.band())
  expect_copies(edit rig, lines, "DECAFB", lacking: [])
}

test "a band with the right id and the wrong length never prints, even after the right one" {
  slug_count = each(21, 192, 374, 383, 385, 394, 768)
  right = Band(48, "ABCDEFGHIJKLMNOPQRSTUVWX".repeat(16))
  var rig = Rig(machine_with(24, 8), Motion { seed: each(0..4) }, right)
  rig.print("BADGE")

  rig.printer.change_band(Band(48, "Z".repeat(slug_count)))
  rig.driver.load("CABLE")
  for _ in 0..3 * slug_count {
    rig.run(1)
    expect rig.status() is :searching | :wrong_length(48)
  }

  expect rig.status() == :wrong_length(48)
  rig.printer.change_band(right)
  _ = rig.finish()
  expect rig.printer.paper == ["BADGE", "CABLE"]
}

test "a misread label doesn't make a band pass for one that's twice as long" {
  slug_count = each(21, 22, 48)
  machine = machine_with(24, 2)
  cold =
    Rig.with_bands(machine, [Band(1, "A".repeat(2 * slug_count))], Band(1, "Z".repeat(slug_count)))

  for marks_before in 0..4 * slug_count {
    var rig = copy cold
    rig.driver.load("A")
    rig.run(marks_before)
    rig.printer.inject(:misread)
    rig.run(5 * slug_count)
    expect rig.printer.peak_load == 0 and rig.status() == :wrong_length(1)
  }
}

test "a few misread marks outside the label don't stop the printing" {
  var rig = Rig(machine_with(24, 2))
  rig.wait_until_ready()
  for _ in 0..5 { rig.printer.inject(:misread) }
  for _ in 0..150 {
    rig.run(1)
    expect rig.status() == :ready(1)
  }
}

test "a misread label never gets the right band called the wrong length" {
  cold = Rig(machine_with(24, 2))
  for marks_before in 0..150 {
    var rig = copy cold
    rig.run(marks_before)
    rig.printer.inject(:misread)
    for _ in 0..150 {
      rig.run(1)
      expect rig.status() is :searching | :ready(1)
    }

    expect rig.status() == :ready(1)
  }
}

test "a host that's too slow is told so, and a longer longest_gap gives it time" {
  var rig = Rig(machine_with(24, 2), Motion { flutter: 0.0 })
  rig.printer.latency = 300us
  rig.driver.load(line)
  rig.run(2000)
  expect rig.driver.late_orders() > 0

  rig = Rig(Machine { ..machine_with(24, 2), longest_gap: 850us })
  rig.printer.latency = 300us
  rig.print(line)
  expect rig.printer.paper == [printed] and rig.driver.late_orders() == 0
}
