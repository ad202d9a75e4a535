// Replays a band whose speed keeps changing a little, and times that on this computer's clock.

import ../demo/shop
import ../bandprinter { Driver }
import ../machine { Machine, Mechanism, Span }
import ../simulator { Motion, Printer, SpeedChange }

const line = "CLAIM 4471 PAID ".repeat(8).trim_end()
const marks_an_hour = 1h / 532us

// Prints for this many marks, and panics as soon as that has taken `time_limit`.
fn replay(name: Str, changes: [SpeedChange], marks: Size, time_limit: Duration) {
  start = Clock.monotonic()
  machine = Machine { ..shop.machine(power_limit: 8), flight_times: List.filled(132, Span(1200us)) }
  band = shop.bands()[0]
  var driver = Driver(machine, [band]), printer = Printer(machine, band, Motion { changes })
  for _ in 0..marks {
    if not driver.is_busy {
      if Clock.monotonic() - start >= time_limit { panic("{name} took more than {time_limit}") }
      driver.load(line)
    }

    mark = printer.next_mark()
    _ = with Mechanism = edit printer { driver.on_mark(mark) }
  }

  if printer.paper.size < marks / 384 { panic("{name} printed less than a line a revolution") }
  if printer.paper.any(printed => printed != line) { panic("{name} misprinted a line") }
  Console.print("{name}: {Clock.monotonic() - start}")
}

fn gap_for(change: Size) -> Span {
  if change % 2 == 0 { 532us } else { 533us }
}

fn spaced(count: Size, marks_apart: Size) -> List<SpeedChange> {
  List.filled_by(count, i => SpeedChange { mark: i * marks_apart, gap: gap_for(i) })
}

fn main() {
  replay("a change at each mark", spaced(100_000, 1), 100_000, 2s)
  replay("an hour", spaced(3600, 1880), marks_an_hour, 10s)
}
