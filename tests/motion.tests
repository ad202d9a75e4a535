// The simulated band's speed, as its marks show it.

import ../band { Band }
import ../machine { Span }
import ../simulator { Motion, Printer, SpeedChange }
import ./desk { Desk, readme_letters, readme_machine }

fn printer_with(motion: Motion) -> Printer {
  Printer(readme_machine(), Band(48, readme_letters), motion)
}

// The time that the band takes from each mark to the next. The first gap ends at mark 1.
fn gaps(motion: Motion, count: Size) -> List<Duration> {
  var printer = printer_with(motion)
  List.filled_by(count, _ => {
    before = printer.now
    printer.next_mark().at - before
  })
}

test "a band that starts slowly flutters by 1% once it's up to speed, and prints" {
  (start, time_limit) = each((Span(3ms), 1s), (Span(100ms), 2s))
  motion = Motion { gap: start, changes: [SpeedChange { mark: 10, gap: 532us }] }
  expect gaps(motion, 1100)[100..].all(gap => 524us <= gap <= 540us)

  var desk = Desk(motion: motion)
  desk.print_plain("CLAIM 4471 PAID")
  expect desk.rig.printer.paper == ["CLAIM 4471 PAID"]
  expect desk.rig.printer.paper_rests_at <= time_limit
}

test "a band that slows down flutters by 1% of its new speed" {
  later = gaps(Motion { changes: [SpeedChange { mark: 10, gap: 5ms }], jitter: 0us }, 1100)[100..]
  expect ((try later.min()) - 4950us).abs() <= 2us and ((try later.max()) - 5050us).abs() <= 2us
}
