// Prints a long job on the longest form, with a stop on every line for all but one channel. Its
// first line is overprinted 2,000 times in every column, and then it skips 2,000 whole pages.

import ../bandprinter { Driver, Report }
import ../demo/shop
import ../form { Form, Place, Stop }
import ../simulator { Printer }
import ../tests/host

const repeats = 2000

fn main() {
  var stops: List<Stop> = [Stop { channel: 12, line: 255 }]
  for channel in 1..=11 {
    for line in 1..=255 { stops.push(Stop { channel, line }) }
  }

  machine = shop.machine(power_limit: 8)
  band = shop.readme_band()
  var driver = Driver(machine, [band]), printer = Printer(machine, band), reports = List<Report>()
  printer.allows_overprinting = true
  driver.set_form(Form(255, stops))

  line = "E".repeat(132)
  for control in ("C" + "+".repeat(repeats) + "C".repeat(repeats) + "B").chars {
    driver.add_record("{control}{line}")
    reports += host.wait(edit driver, edit printer)
  }

  driver.end_job()
  reports += host.wait(edit driver, edit printer)

  places = reports.map(report => report.place)
  expected = List.filled(repeats, Place { page: 1, line: 255 })
    + List.filled_by(repeats + 1, i => Place { page: i + 1, line: 255 })
    + [Place { page: repeats + 2, line: 1 }]
  if places != expected { panic("a record was reported at the wrong place") }
  if places.any(place => printer.paper[(place.page - 1) * 255 + place.line - 1] != line) {
    panic("a record was misprinted")
  }

  if printer.letters_at(254, 131) != "E".repeat(repeats + 1) { panic("an overprint was lost") }
  if printer.worst_feed_delay > 0s { panic("the paper waited for its movement") }
}
