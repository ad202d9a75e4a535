// Measures how fast the simulated printer prints random 132-column lines.

import random
import ../band { Band }
import ../bandprinter { Driver }
import ../demo/shop
import ../machine { Mechanism, PowerLimit }
import ../simulator { Printer }

pub const feed_time = 14ms

// The revolutions leave out the paper feed.
pub data Pace { lines_a_minute: Int, mean_revolutions: F64, worst_revolutions: F64 }

pub Pace is Shown {
  fn text(self) -> Text {
    "{@lines_a_minute} lines a minute, {@mean_revolutions.to_fixed(2)} revolutions a line, "
      + "{@worst_revolutions.to_fixed(2)} at worst"
  }
}

// A quarter of the columns are blank, and each slug is as likely as any other.
pub fn random_line(edit rng: random.Rng, band: Band) -> Text {
  var line = ""
  for _ in 0..132 {
    line.push_char(if rng.chance(0.25) { ' ' } else { band.letters[rng.below(band.slug_count)] })
  }

  line
}

// Checks every line against the paper.
pub fn measure(band: Band, power_limit: PowerLimit, line_count: Int) -> Pace {
  machine = shop.machine(power_limit)
  var driver = Driver(machine, [band]), printer = Printer(machine, band, feed_time: feed_time)
  var rng = random.new(1), total = 0s, slowest = 0s

  // Line 0 isn't timed, since it waits for the band to be identified.
  for row in 0..=line_count {
    line = random_line(edit rng, band)
    start = printer.paper_rests_at
    driver.load(line)
    while driver.is_busy {
      mark = printer.next_mark()
      _ = with Mechanism = edit printer { driver.on_mark(mark) }
    }

    if printer.paper[row] != line.trim_end() { panic("line {row} was misprinted") }
    if row > 0 {
      total += printer.paper_rests_at - start
      slowest = max(slowest, printer.paper_rests_at - start)
    }
  }

  if driver.doubtful_strikes(printer.now) > 0 { panic("a true strike was doubted") }

  per_line = total / line_count
  Pace {
    lines_a_minute: 1m / per_line,
    mean_revolutions: revolutions(per_line, band),
    worst_revolutions: revolutions(slowest, band),
  }
}

fn revolutions(line_time: Duration, band: Band) -> F64 {
  (line_time - feed_time).float_seconds() / (532us * band.slug_count).float_seconds()
}
