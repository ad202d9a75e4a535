// Replays a band whose speed keeps changing a little, and times that on this computer's clock.

import ../bandprinter { Driver }
import ../demo/shop
import ../simulator { Motion, PartOfSlug, Printer, SpeedChange }
import ../tests/host

const line = "CLAIM 4471 PAID ".repeat(8).trim_end()
const marks_an_hour = 1h / 532us

// Prints for this many marks, and panics as soon as that has taken `time_limit`. Returns how
// long it took.
fn replay(name: Str, changes: [SpeedChange], marks: Size, time_limit: Duration) -> Duration {
  start = Clock.monotonic()
  (machine, band) = (shop.readme_machine(), shop.readme_band())
  var driver = Driver(machine, [band]), printer = Printer(machine, band, Motion { changes })
  for _ in 0..marks {
    if not driver.is_busy {
      if Clock.monotonic() - start >= time_limit { panic("{name} took more than {time_limit}") }
      driver.load(line)
    }

    _ = host.step(edit driver, edit printer)
  }

  if printer.paper.size < marks / 384 { panic("{name} printed less than a line a revolution") }
  if printer.paper.any(printed => printed != line) { panic("{name} misprinted a line") }
  Clock.monotonic() - start
}

// Spreads changes evenly over `marks`, from the mark `first` on.
fn spread(count: Size, first: Size, marks: Size) -> List<SpeedChange> {
  List.filled_by(count, i => SpeedChange {
    mark: first + i * marks / count,
    past: PartOfSlug(F64(i * marks % count) / F64(count)),
    gap: if i % 2 == 0 { 532us } else { 533us },
  })
}

fn main() {
  // Wherever the changes are, and however close, as many of them as marks cost about what the marks
  // do. The limit leaves room for a busy computer, and a cost of marks times changes is far beyond.
  size = 400_000
  time_limit = replay("no changes", [], size, 10s) * 10 + 1s
  for first in [0, size / 2, size] {
    for marks in [0, 1, 1000, size, 1000 * size] {
      name = "changes over {marks} marks from mark {first}"
      _ = replay(name, spread(size, first, marks), size, time_limit)
    }
  }

  _ = replay("a change at each mark", spread(100_000, 0, 100_000), 100_000, 2s)
  _ = replay("an hour", spread(3600, 0, 3600 * 1880), marks_an_hour, 10s)
}
