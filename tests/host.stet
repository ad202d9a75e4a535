// Passes marks from a simulated printer to a driver, for the scripts in test/. They can't import
// the tests' Rig. That has to be test code, because its log passes orders on to the printer, and
// outside tests only on_mark may give one.

import ../bandprinter { Driver, Report }
import ../machine { Mark, Mechanism }
import ../simulator { Printer }

pub fn pass(edit driver: Driver, edit printer: Printer, mark: Mark) -> Report? {
  with Mechanism = edit printer { driver.on_mark(mark) }
}

pub fn step(edit driver: Driver, edit printer: Printer) -> Report? {
  mark = printer.next_mark()
  pass(edit driver, edit printer, mark)
}

// Runs until the printer is free, and returns the reports that came in that time.
pub fn wait(edit driver: Driver, edit printer: Printer) -> List<Report> {
  var reports = List<Report>()
  while driver.is_busy {
    if step(edit driver, edit printer) is some(report) { reports.push(report) }
  }

  reports
}
