// Numbers a simulated printer's marks, and makes some of them go wrong. The scripts in test/ use it
// as well as the tests.

import ../machine { Mark }
import ../simulator { Printer }

// Each mark has the number after the one before, whether or not it's sensed.
pub data Schedule {
  missed: Int? = none,
  // This one is reported twice, with the same number.
  doubled: Int? = none,
  // This one is sensed 20 microseconds after its slug passes.
  displaced: Int? = none,
  misread: List<Int> = [],
  // The number of the latest mark that was sensed.
  latest: Int = 0,
}

// Runs the printer until its sensor reports a mark.
pub fn Schedule.next_mark(edit self, edit printer: Printer) -> Mark {
  if @doubled == @latest {
    @doubled = none
    printer.inject(:doubled)
    return printer.next_mark()
  }

  @latest += 1
  if @missed == @latest {
    printer.inject(:missed)
    @latest += 1
  }

  if @misread.has(@latest) { printer.inject(:misread) }
  mark = printer.next_mark()
  if @displaced == @latest { Mark { ..mark, at: mark.at + 20us } } else { mark }
}
