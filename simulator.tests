// The driver's tests rely on the simulator to catch it out, so these break each rule by hand.

import runtime
import sim
import tasks
import ./demo/shop { machine_with }

// A steady band that moves a step every 133 microseconds, just as slug 0 passes the sensor.
fn printer_at_label() -> Printer {
  band = Band(1, "ABCDEFGHIJKLMNOPQRSTUVWXYZ")
  var printer = Printer(machine_with(4, 2), band, Motion { flutter: 0.0, jitter: 0us })
  while printer.bearings != :known { _ = printer.next_mark() }
  printer
}

// Fires a hammer so that it lands this many steps after the latest mark.
fn Printer.strike(edit self, column: Column, steps: Int) {
  at = @now + 133us * steps - @machine.flight_times[column]
  with Mechanism = edit self { expect Mechanism.fire(column, at) }
}

fn Printer.advance(edit self, delay: Duration, lines: LineCount = 1) {
  at = @now + delay
  with Mechanism = edit self { _ = Mechanism.advance_paper(lines, at) }
}

test "the paper gets the letter that's in front of each hammer" {
  var printer = printer_at_label()
  printer.strike(0, 8)
  printer.strike(2, 10)
  printer.advance(2130us)
  expect printer.paper == ["C E"] and printer.peak_load == 2
}

test "a feed slews past each line after its first, and leaves those blank" {
  var printer = printer_at_label()
  printer.strike(0, 8)
  printer.advance(2ms, lines: 3)
  expect printer.paper == ["C", "", ""]
  expect printer.paper_rests_at == printer.now + 2ms + 18ms
}

test "the feed time and the slew time can be set" {
  band = Band(1, "A".repeat(21))
  var printer = Printer(machine_with(4, 2), band, feed_time: 10ms, slew_time: 3ms)
  printer.advance(0s, lines: 255)
  expect printer.paper.size == 255 and printer.paper_rests_at == 772ms
}

test "an order that arrives after its time is refused" {
  var printer = printer_at_label()
  printer.latency = 15us
  at = printer.now + 14us
  with Mechanism = edit printer { expect not Mechanism.fire(0, at) }
}

test "a clipped letter is counted, if that's allowed" {
  var printer = printer_at_label()
  printer.allows_clipping = true
  printer.strike(0, 8)
  printer.strike(1, 10)
  expect printer.clipped_letters == 1
}

test "an overprint shows its first letter, and all of them can be read" {
  var printer = printer_at_label()
  printer.allows_overprinting = true
  for _ in 0..3 {
    printer.strike(0, 8)
    for _ in 0..4 { _ = printer.next_mark() }
  }

  expect printer.letters_at(0, 0) == "CGK" and printer.letters_at(0, 1) == ""
  printer.advance(0s, lines: 2)
  expect printer.paper == ["C", ""] and printer.letters_at(0, 0) == "CGK"
  expect printer.letters_at(1, 0) == "" and printer.letters_at(2, 0) == ""
}

table Offense        | complaint: Str {
  off_center         | "clipped"
  struck_twice       | "struck twice"
  not_cleared        | "fired before it had cleared"
  overload           | "in flight at once"
  early_feed         | "before the hammers had cleared"
  double_feed        | "still moving"
  moving_paper       | "at moving paper"
  too_far_ahead      | "after a mark is due"
  after_missed_mark  | "position was unknown"
  after_doubled_mark | "position was unknown"
}

fn commit(offense: Offense) {
  var printer = printer_at_label()
  printer.strike(0, 8)
  match offense {
    :off_center => printer.strike(1, 10)
    :struck_twice => printer.strike(0, 12)
    :not_cleared => {
      // The hammer has struck by then, and is still on its way back.
      printer.allows_overprinting = true
      for _ in 0..3 { _ = printer.next_mark() }
      printer.strike(0, 8)
    }
    :overload => {
      printer.strike(1, 9)
      printer.strike(2, 10)
    }
    :early_feed => printer.advance(1863us)
    :double_feed => for _ in 0..2 { printer.advance(2ms) }
    :moving_paper => {
      printer.advance(2ms)
      printer.strike(1, 9)
    }
    :too_far_ahead => printer.strike(1, 13)
    :after_missed_mark | :after_doubled_mark => {
      printer.inject(if offense == :after_missed_mark { :missed } else { :doubled })
      _ = printer.next_mark()
      printer.strike(1, 9)
    }
  }
}

test "breaking a rule of the printer is a panic" {
  sim.allow_panics(1)
  offense = each(Offense.all)
  expect tasks.isolated(() => commit(offense)) fails tasks.StopReport { .. }
  expect (try runtime.last_stop()).message.contains(offense.complaint)
}

// Orders a feed on a copy of the printer, and returns what it panics with, if it does.
fn complaint_at_feed(printer: Printer) -> Text? {
  tasks.isolated(() => {
    var fed = copy printer
    fed.advance(0s)
    expect fed.paper == [""]
  }) catch _ {
    return (try runtime.last_stop()).message
  }

  none
}

test "a feed straight after a missed or doubled mark is a panic, and one after the label goes" {
  sim.allow_panics(1)
  var printer = Printer(machine_with(132, 8), Band(48, "A".repeat(384)))
  for _ in 0..1200 { _ = printer.next_mark() }
  printer.inject(each(Fault.missed, Fault.doubled))
  _ = printer.next_mark()
  expect complaint_at_feed(printer) is some(complaint)
    and complaint.contains("position was unknown")

  for _ in 0..500 { _ = printer.next_mark() }
  expect complaint_at_feed(printer) is none
}

test "a feed is a panic just from a late or early mark until a whole label has come on time" {
  sim.allow_panics(100)
  machine = machine_with(4, 2)
  var printer = Printer(machine, Band(1, "A".repeat(22)))
  var last_at: Timestamp? = none, marks_on_time = 0, is_lost = false

  // Two faults come together or apart, from the first mark on, and at every slug.
  (first_at, apart) = (each(0..=22), each(0, 5))
  for number in 0..first_at + 50 {
    if number == first_at { printer.inject(each(Fault.all)) }
    if number == first_at + apart { printer.inject(each(Fault.all)) }

    at = printer.next_mark().at
    if last_at is some(last) and not (machine.shortest_gap <= at - last <= machine.longest_gap) {
      is_lost = true
      marks_on_time = 0
    }

    last_at = at
    marks_on_time += 1
    if marks_on_time >= 21 and printer.band.slug_at_sensor() == 0 { is_lost = false }
    expect (complaint_at_feed(printer) is not none) == is_lost
  }
}
