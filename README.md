# bandprinter
A driver for a line printer whose letters circle on a steel band, and a simulated printer to run it
on. It identifies the band from its timing marks, and fires each column's hammer as the right letter
flies past, allowing for that hammer's flight time and for a shared power limit.

## Using it
Add the package with `stet add PATH shop/bandprinter`. This program prints a line on the simulator:

```stet
import shop/bandprinter { Driver }
import shop/bandprinter/band { Band }
import shop/bandprinter/machine { Machine, Mechanism, Span }
import shop/bandprinter/simulator { Printer }

fn main() {
  machine = Machine {
    flight_times: List.filled(132, Span(1200us)),  // One for each column.
    rebound_time: 800us,
    power_limit: 8,
    slug_pitch: 4,  // A slug is one letter on the band. Three are as wide as four columns.
    column_pitch: 3,
    shortest_gap: 505us,  // The limits on the time between timing marks.
    longest_gap: 560us,
  }

  band = Band(48, "ABCDEFGHIJKLMNOPQRSTUVWXYZ0123456789.,-/$*&#%@'+".repeat(8))
  var driver = Driver(machine, [band]), printer = Printer(machine, band)

  driver.load("CLAIM 4471: PAID")
  while driver.is_busy {
    mark = printer.next_mark()
    done = with Mechanism = edit printer { driver.on_mark(mark) }
    report = done else continue
    for missing in report.missing {
      Console.print("no {missing.letter} for column {missing.column}")  // no : for column 10
    }
  }

  Console.print(printer.paper[0])  // CLAIM 4471  PAID
}
```

| Call | What it does |
|-|-|
| `Driver(machine, bands)` | Takes every band that an operator might install. |
| `load(line)` | Sets the next line. It fails if that's too long, or the last one isn't done. |
| `on_mark(mark)` | Orders the hammers that are due, and returns a report when the line is done. Pass it every mark, even between lines. |
| `status(now)` | Says which band is ready, or why none is. A line waits for as long as none is, so show this to the operator. |
| `late_orders()` | Counts the orders that reached the hardware too late to fire. |

demo/main.stet prints a short report through a missed mark. Build it with
`stet build demo/main.stet -o tmp/demo`, and run `tmp/demo`.

To drive other hardware, implement the two operations of `Mechanism` in machine.stet. At each mark,
the driver only orders what has to fire before the next one is overdue, so your host has as little
as `longest_gap` less the real gap to respond: 28 µs above. A slower host needs a longer
`longest_gap`. The aim also assumes that the band's speed changes smoothly, since it's averaged over
16 marks. src/label.stet describes how the marks spell a band's id.

## Speed
bench/main.stet prints random 132-column lines, a quarter blank, on a band with eight sets of 48
letters. A revolution takes 204 ms, and a paper feed 14 ms. Over 500,000 lines, a long night's work:

| Power limit | Lines a minute | Revolutions a line | At worst |
|-:|-:|-:|-:|
| 2 | 388 | 0.69 | 1.49 |
| 4 | 675 | 0.37 | 0.74 |
| 8 | 996 | 0.23 | 0.39 |
| 16 | 1,447 | 0.13 | 0.26 |

The driver itself takes about 17 µs of processor time for a line. Its planner is greedy, so when
power is short a plan may not be the shortest possible.

## What's proved
These are about the orders that the driver gives, and take the machine's measurements as true.
- No more hammers are ever in flight at once than the power limit allows.
- No column is fired twice in a line, and a blank one is never fired.
- When a line is reported as done, each of its characters was either fired exactly once or reported
  as missing, and one is only reported if the identified band lacks it.
- After a mark that's late or early, nothing fires until 21 marks have come in an unbroken run,
  which is the length of the band's label. No hammer is ever set to fire after the next mark would
  be overdue.
- The paper is fed once for each line, and not before every hammer has cleared. No hammer is set to
  fire before the last feed ends.

## What's only tested
The simulator works out separately which letter each hammer hits. It panics if one is off center, or
if any rule of the printer is broken. Tests run the driver on it with generated lines, machines and
speeds, with missed, doubled and misread marks, and with late orders and band changes. They cover:
- that the right letter is in front of the hammer when it lands
- that the right band is identified, and that firing only resumes at the right position
- that lines do finish, and within one revolution when there's power to spare
- that the paper moves as soon as the last hammer clears

Numbers outside a `Machine`'s limits are caught at run time, by a panic where it's built. It isn't
proved that the driver never panics.
