// Prints the worst line on the longest band. Every slug is different, and all 132 letters line up
// at the same instant, so each revolution can only strike as many as the power limit allows.

import ../band { Band }
import ../bandprinter { Driver }
import ../demo/shop
import ../machine { Machine, Mechanism }
import ../simulator { Printer }

fn letters(count: Size) -> Text {
  var text = ""
  for i in 0..count {
    text.push_char(Char.of(u32(0x10000 + i)) else panic("not a character"))
  }

  text
}

fn main() {
  machine = Machine { ..shop.machine(power_limit: 12), slug_pitch: 1, column_pitch: 1 }
  band = Band(255, letters(65536))
  var driver = Driver(machine, [band]), printer = Printer(machine, band)
  var start = 0s
  for line in ["", letters(132)] {
    start = printer.paper_rests_at
    driver.load(line)
    while driver.is_busy {
      mark = printer.next_mark()
      _ = with Mechanism = edit printer { driver.on_mark(mark) }
    }
  }

  if printer.paper != ["", letters(132)] { panic("the line was misprinted") }

  // The band was identified at slug 0, so the first chance comes one revolution later.
  revolution = 532us * 65536
  revolutions = (printer.paper_rests_at - start + revolution / 2) / revolution
  if revolutions != 132 / 12 { panic("the line took {revolutions} revolutions") }
}
