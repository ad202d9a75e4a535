// A driver that's wired to a simulated printer.

import ../band { Band }
import ../bandprinter { Driver, Report }
import ../machine { Machine, Mechanism, Span }
import ../simulator { Motion, Printer }

// A short band keeps the tests quick. It has no Z.
pub const letters = "ETAOINSHRDLU£0123456789ETAOIN.,BCFGJKMPQVWXY-"

pub data Rig { driver: Driver, printer: Printer }

pub fn Rig.new(
  machine: Machine,
  motion: Motion = Motion {},
  band: Band = Band(1, letters),
  feed_time: Span = 14ms,
) -> Rig {
  Rig { driver: Driver(machine, [band]), printer: Printer(machine, band, motion, feed_time) }
}

// Passes one mark from the printer to the driver.
pub fn Rig.step(edit self) -> Report? {
  mark = @printer.next_mark()
  with Mechanism = edit @printer { @driver.on_mark(mark) }
}

// Runs until the loaded line is done.
pub fn Rig.finish(edit self) -> Report {
  for _ in 0..100_000 {
    if @step() is some(report) { return report }
  }

  panic("the line was never finished")
}

pub fn Rig.print(edit self, line: Str) -> Report {
  @driver.load(line)
  @finish()
}

// Passes on this many marks, none of which should finish a line.
pub fn Rig.run(edit self, marks: Int) {
  for _ in 0..marks { expect @step() is none }
}
