// Prints the two worst lines on the longest band, and counts the revolutions that they take.

import ../band { Band }
import ../bandprinter { Driver }
import ../demo/shop
import ../machine { Machine }
import ../simulator { Printer }
import ../tests/host

const slug_count = 65536

// A blank line goes first, to wait for the band. That's identified at slug 0, so the first chance
// comes one revolution later.
fn expect_revolutions(expected: Int, machine: Machine, letters: Str, line: Str) {
  band = Band(255, letters)
  var driver = Driver(machine, [band]), printer = Printer(machine, band)
  var start = 0s
  for text in ["", line] {
    start = printer.paper_rests_at
    driver.load(text)
    _ = host.wait(edit driver, edit printer)
  }

  if printer.paper != ["", line] { panic("the line was misprinted") }

  revolution = 532us * slug_count
  revolutions = (printer.paper_rests_at - start + revolution / 2) / revolution
  if revolutions != expected {
    panic("the line took {revolutions} revolutions, not {expected}")
  }
}

fn different_letters(count: Size) -> Text {
  var text = ""
  for i in 0..count {
    text.push_char(Char.of(u32(0x10000 + i)) else panic("not a character"))
  }

  text
}

fn main() {
  // Every slug is different, and all 132 letters line up at the same instant, so each revolution
  // can only strike as many as the power limit allows.
  lined_up = Machine { ..shop.machine(power_limit: 12), slug_pitch: 1, column_pitch: 1 }
  expect_revolutions(132 / 12, lined_up, different_letters(slug_count), different_letters(132))

  // With the finest steps and the least power, a line of B's on a band with one B has a plan of two
  // billion steps. The B crosses the whole line in less than a flight, so each revolution strikes
  // one column.
  finest = Machine { ..shop.machine(power_limit: 1), slug_pitch: 255, column_pitch: 1 }
  expect_revolutions(132, finest, "A".repeat(slug_count - 1) + "B", "B".repeat(132))
}
