// Prints a line with the limits' corners together: the longest band, the finest steps and the least
// power. The band has one B, and the line is all B's, so its plan spans two billion steps.

import ../band { Band }
import ../bandprinter { Driver }
import ../demo/shop
import ../machine { Machine, Mechanism }
import ../simulator { Printer }

fn main() {
  machine = Machine { ..shop.machine(power_limit: 1), slug_pitch: 255, column_pitch: 1 }
  band = Band(255, "A".repeat(65535) + "B")
  var driver = Driver(machine, [band]), printer = Printer(machine, band)
  var start = 0s
  for line in ["", "B".repeat(132)] {
    start = printer.paper_rests_at
    driver.load(line)
    while driver.is_busy {
      mark = printer.next_mark()
      _ = with Mechanism = edit printer { driver.on_mark(mark) }
    }
  }

  if printer.paper != ["", "B".repeat(132)] { panic("the line was misprinted") }

  // The B crosses the whole line in less than a flight, so each revolution strikes one column.
  revolution = 532us * 65536
  revolutions = (printer.paper_rests_at - start + revolution / 2) / revolution
  if revolutions != 132 { panic("the line took {revolutions} revolutions") }
}
