// Misses a mark on the longest band, twice. The second time, the next label also seems to end two
// slugs early.

import ../band { Band }
import ../bandprinter { Driver }
import ../demo/shop
import ../machine { Mechanism }
import ../simulator { Printer }

const slug_count = 65536

// Passes on marks, numbered from 1, until the band is ready after the missed one. Returns the last.
fn ready_at(edit driver: Driver, edit printer: Printer, missed: Int, misread: [Int] = []) -> Int {
  for number in 1..=4 * slug_count {
    if number == missed {
      printer.inject(:missed)
      continue
    }

    if misread.has(number) { printer.inject(:misread) }
    mark = printer.next_mark()
    _ = with Mechanism = edit printer { driver.on_mark(mark) }
    if number > missed and driver.status(mark.at) is :ready(_) { return number }
  }

  panic("the band was never ready")
}

fn main() {
  machine = shop.machine(power_limit: 8)
  band = Band(255, "A".repeat(slug_count))
  var driver = Driver(machine, [band]), printer = Printer(machine, band)

  // The band is identified at slug 0, and each later run ends there too.
  _ = ready_at(edit driver, edit printer, missed: 0)
  if ready_at(edit driver, edit printer, missed: 100) != slug_count {
    panic("the band wasn't ready at the next label")
  }

  misread = [slug_count - 21, slug_count - 20, slug_count - 18]
  if ready_at(edit driver, edit printer, missed: 100, misread: misread) != 3 * slug_count {
    panic("the band wasn't identified afresh after a forged label")
  }
}
