// Prints random 132-column lines. It reports how fast the simulated printer goes at several power
// limits, and then how much of this computer's time the driver takes. Give it a number of lines.

import random
import ../band { Band }
import ../bandprinter { Driver }
import ../demo/shop
import ../machine { Column, Mark, Mechanism, PowerLimit, Timestamp }
import ../simulator { Printer }

const feed_time = 14ms

// A quarter of the columns are blank, and each slug is as likely as any other.
fn random_line(edit rng: random.Rng, band: Band) -> Text {
  var line = ""
  for _ in 0..132 {
    line.push_char(if rng.chance(0.25) { ' ' } else { band.letters[rng.below(band.slug_count)] })
  }

  line
}

// Checks every line against the paper.
fn simulate_run(band: Band, power_limit: PowerLimit, line_count: Int) {
  machine = shop.machine(power_limit)
  var driver = Driver(machine, [band]), printer = Printer(machine, band, feed_time: feed_time)
  var rng = random.new(1), total = 0s, slowest = 0s

  // Line 0 isn't timed, since it waits for the band to be identified.
  for row in 0..=line_count {
    line = random_line(edit rng, band)
    start = printer.paper_rests_at
    driver.load(line)
    while driver.is_busy {
      mark = printer.next_mark()
      _ = with Mechanism = edit printer { driver.on_mark(mark) }
    }

    if printer.paper[row] != line.trim_end() { panic("line {row} was misprinted") }
    if row > 0 {
      total += printer.paper_rests_at - start
      slowest = max(slowest, printer.paper_rests_at - start)
    }
  }

  per_line = total / line_count
  Console.print(
    "band {band.id}, limit {power_limit}: {1m / per_line} lines a minute, "
      + "{revolutions(per_line, band)} revolutions a line, {revolutions(slowest, band)} at worst"
  )
}

fn revolutions(line_time: Duration, band: Band) -> Text {
  ((line_time - feed_time).float_seconds() / (532us * band.slug_count).float_seconds()).to_fixed(2)
}

// This does no work, so that only the driver is timed.
type Idle {}

Idle is Mechanism {
  fn fire(self, _column: Column, _at: Timestamp) -> Bool { true }
  fn advance_paper(self, at: Timestamp) -> Timestamp { at + feed_time }
}

fn time_driver(band: Band, line_count: Int) {
  machine = shop.machine(8)
  var driver = Driver(machine, [band]), printer = Printer(machine, band), rng = random.new(1)
  widths = List.filled_by(band.slug_count, _ => printer.next_mark().is_wide)
  lines = List.filled_by(1000, _ => random_line(edit rng, band))

  var marks = 0
  start = Clock.monotonic()
  with Mechanism = Idle {} {
    for row in 0..line_count {
      driver.load(lines[row % lines.size])
      while driver.is_busy {
        _ = driver.on_mark(Mark { at: 532us * marks, is_wide: widths[marks % widths.size] })
        marks += 1
      }
    }
  }

  micros = F64((Clock.monotonic() - start).micros()) / F64(line_count)
  Console.print("driver: {micros.to_fixed(1)} us a line, over {marks / line_count} marks")
}

fn main() -> u8 {
  line_count = Env.args().first()?.to_int() else 0
  if line_count < 1 {
    Log.line("usage: bench LINES")
    return 2
  }

  for band in shop.bands() {
    for power_limit in [u16(2), 4, 8, 16, 132] { simulate_run(band, power_limit, line_count) }
    time_driver(band, line_count)
  }

  0
}
