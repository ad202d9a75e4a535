// Ejects 10,000 pages of the longest form, one at each mark. That's far faster than the paper can
// move, so the line that follows has to wait for more than an hour of feeds.

import ../bandprinter { Driver }
import ../demo/shop
import ../form { Form, Place }
import ../simulator { Printer }
import ../tests/host

const pages = 10_000

fn main() {
  machine = shop.machine(power_limit: 8)
  band = shop.readme_band()
  var driver = Driver(machine, [band]), printer = Printer(machine, band)
  driver.set_form(Form(255, []))
  for _ in 0..pages {
    driver.eject()
    if host.step(edit driver, edit printer) is not none { panic("an eject was reported") }
    if driver.is_busy { panic("an eject wasn't ordered at the next mark") }
  }

  line = "E".repeat(132)
  driver.load(line)
  places = host.wait(edit driver, edit printer).map(report => report.place)
  if places != [Place { page: pages + 1, line: 1 }] { panic("the line's place is wrong") }
  if printer.paper != List<Text>.filled(pages * 255, "") + [line] { panic("the paper is wrong") }
}
