import ./demo/shop { machine_with }
import ./machine { LineCount, Span }
import ./simulator { Motion, Printer }
import ./tests/rig { Rig }

type Flights = List<Micros> where 1 <= it.size <= 24
type Micros = Int where 1 <= it <= 3000
type Few = u16 where 1 <= it <= 4
type Gap = Int where 507 <= it <= 558

// A refusal would do no harm to the paper, so only this would notice the revolutions that it cost.
fn expect_no_refusal(flights: [Micros], limit: Few, gap: Gap, seed: Int) {
  flight_times = flights.map(micros => Span(Int(micros) * 1us))
  machine = Machine { ..machine_with(0, limit), flight_times }
  motion = Motion { gap: gap * 1us, flutter: 0.0, jitter: 0us, seed }
  var rig = Rig(machine, motion, Band(1, "ABC".repeat(8)))

  line = "ABCAABBCCCBA".repeat(2).first_bytes(flights.size)
  for _ in 0..3 {
    rig.driver.load(line)
    var is_planned = false
    while rig.driver.is_busy {
      rig.step()
      planned = rig.driver.planner.strikes.size
      unstruck = rig.driver.interlock.unstruck.count(letter => letter != ' ')
      is_planned = is_planned or planned > 0
      if is_planned { expect planned == unstruck }
    }
  }

  expect rig.printer.paper == List<Text>.filled(3, line)
}

test "on a steady band, the interlock accepts every planned strike" (
  flights: Flights,
  limit: Few,
  gap: Gap,
  seed: Int,
) {
  expect_no_refusal(flights, limit, gap, seed)
}

test "a flight that's a fraction of a microsecond short of a step isn't refused" {
  expect_no_refusal([1, 126, 1], limit: 1, gap: 507, seed: 0)
}

test "the timer's zero can be anywhere" {
  offset = each(-100_000h, 100_000h)
  band = Band(1, "ABC".repeat(8))
  machine = machine_with(3, 1)
  var driver = Driver(machine, [band]), printer = Printer(machine, band)
  driver.load("CAB")
  while driver.is_busy {
    mark = printer.next_mark()
    with Mechanism = edit printer {
      with Mechanism = OffsetTimer { offset } {
        _ = driver.on_mark(Mark { ..mark, at: mark.at + offset })
      }
    }
  }

  expect printer.paper == ["CAB"]
}

type OffsetTimer { offset: Duration }

OffsetTimer is Mechanism {
  fn fire(self, column: Size, at: Timestamp) -> Bool { Mechanism.fire(column, at - @offset) }

  fn advance_paper(self, lines: LineCount, at: Timestamp) -> Timestamp {
    Mechanism.advance_paper(lines, at - @offset) + @offset
  }
}
