// Prints random 132-column lines. It reports how fast the simulated printer goes at several power
// limits, and then how much of this computer's time the driver takes. Give it a number of lines.

import random
import ../band { Band }
import ../bandprinter { Driver }
import ../demo/shop
import ../machine { Column, LineCount, Mark, Mechanism, Timestamp }
import ../simulator { Printer }
import ./pace { feed_time, random_line }

// This does no work, so that only the driver is timed.
type Idle {}

Idle is Mechanism {
  fn fire(self, _column: Column, _at: Timestamp) -> Bool { true }
  fn advance_paper(self, _lines: LineCount, at: Timestamp) -> Timestamp { at + feed_time }
}

fn time_driver(band: Band, line_count: Int) {
  machine = shop.machine(8)
  var driver = Driver(machine, [band]), printer = Printer(machine, band), rng = random.new(1)
  widths = List.filled_by(band.slug_count, _ => printer.next_mark().is_wide)
  lines = List.filled_by(1000, _ => random_line(edit rng, band))

  var marks = 0
  start = Clock.monotonic()
  with Mechanism = Idle {} {
    for row in 0..line_count {
      driver.load(lines[row % lines.size])
      while driver.is_busy {
        _ = driver.on_mark(Mark { at: 532us * marks, is_wide: widths[marks % widths.size] })
        marks += 1
      }
    }
  }

  micros = F64((Clock.monotonic() - start).micros()) / F64(line_count)
  Console.print("driver: {micros.to_fixed(1)} us a line, over {marks / line_count} marks")
}

fn main() -> u8 {
  line_count = Env.args().first()?.to_int() else 0
  if line_count < 1 {
    Log.line("usage: bench LINES")
    return 2
  }

  for band in shop.bands() {
    for power_limit in [u16(2), 4, 8, 16, 132] {
      Console.print(
        "band {band.id}, limit {power_limit}: {pace.measure(band, power_limit, line_count)}"
      )
    }

    time_driver(band, line_count)
  }

  0
}
