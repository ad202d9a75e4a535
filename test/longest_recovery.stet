// Misses a mark on the longest band, twice. The second time, the next label also seems to end two
// slugs early.

import ../band { Band }
import ../bandprinter { Driver }
import ../demo/shop
import ../simulator { Printer }
import ../tests/host
import ../tests/schedule { Schedule }

const slug_count = 65536

// Passes on marks until the band is ready after any that's missed, and returns the last one's
// number.
fn ready_at(edit driver: Driver, edit printer: Printer, take schedule: Schedule) -> Int {
  while schedule.latest < 4 * slug_count {
    mark = schedule.next_mark(edit printer)
    _ = host.pass(edit driver, edit printer, mark)
    if schedule.latest > (schedule.missed else 0) and driver.status(mark.at) is :ready(_) {
      return schedule.latest
    }
  }

  panic("the band was never ready")
}

fn main() {
  machine = shop.machine(power_limit: 8)
  band = Band(255, "A".repeat(slug_count))
  var driver = Driver(machine, [band]), printer = Printer(machine, band)

  // The band is identified at slug 0, and each later run ends there too.
  _ = ready_at(edit driver, edit printer, Schedule {})
  if ready_at(edit driver, edit printer, Schedule { missed: 100 }) != slug_count {
    panic("the band wasn't ready at the next label")
  }

  misread: List<Int> = [slug_count - 21, slug_count - 20, slug_count - 18]
  if ready_at(edit driver, edit printer, Schedule { missed: 100, misread }) != 3 * slug_count {
    panic("the band wasn't identified afresh after a forged label")
  }
}
