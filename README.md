# bandprinter
A driver for a line printer whose letters circle on a steel band, and a simulated printer to run it
on. It identifies the band from its timing marks, and fires each column's hammer as the right letter
flies past, allowing for that hammer's flight time and for a shared power limit.

## Using it
Add the package with `stet add PATH shop/bandprinter`. This program prints a line on the simulator:

```stet
import shop/bandprinter { Driver }
import shop/bandprinter/band { Band }
import shop/bandprinter/machine { Machine, Mechanism, Span }
import shop/bandprinter/simulator { Printer }

fn main() {
  machine = Machine {
    flight_times: List.filled(132, Span(1200us)),  // One for each column.
    rebound_time: 800us,
    power_limit: 8,
    slug_pitch: 4,  // A slug is one letter on the band. Three are as wide as four columns.
    column_pitch: 3,
    shortest_gap: 505us,  // The limits on the time between timing marks.
    longest_gap: 560us,
  }

  band = Band(48, "ABCDEFGHIJKLMNOPQRSTUVWXYZ0123456789.,-/$*&#%@'+".repeat(8))
  var driver = Driver(machine, [band]), printer = Printer(machine, band)

  driver.load("CLAIM 4471: PAID")
  while driver.is_busy {
    mark = printer.next_mark()
    done = with Mechanism = edit printer { driver.on_mark(mark) }
    report = done else continue
    for missing in report.missing {
      Console.print("no {missing.letter} for column {missing.column}")  // no : for column 10
    }
  }

  Console.print(printer.paper[0])  // CLAIM 4471  PAID
}
```

| Call | What it does |
|-|-|
| `Driver(machine, bands)` | Takes every band that an operator might install. |
| `load(line)` | Sets the next line. It fails if that's too long, or the last one isn't done. |
| `on_mark(mark)` | Orders the hammers that are due, and returns a report when the line is done. Pass it every mark, even between lines. |
| `status(now)` | Says which band is ready, or why none is. A line waits for as long as none is, so show this to the operator. |
| `late_orders()` | Counts the orders that reached the hardware too late to fire. |
| `doubtful_strikes(now)` | Counts the letters that a jolt or a missed mark may have spoiled after their hammers were ordered. When it rises, have the operator check the last two lines that aren't blank. At the end of a job, keep passing marks until the paper rests, and then read it. |

demo/main.stet prints a short report through a missed mark. Build it with
`stet build demo/main.stet -o tmp/demo`, and run `tmp/demo`.

To drive other hardware, implement the two operations of `Mechanism` in machine.stet. At each mark,
the driver only orders what has to fire before the next one is overdue, so your host has as little
as `longest_gap` less the real gap to respond: 28 µs above. A slower host needs a longer
`longest_gap`. The timer must never go back, so widen one that wraps. src/label.stet describes how
the marks spell a band's id.

## After a missed mark
When a mark is late or early, the status is `searching`, and no hammer or feed is ordered. Printing
resumes at the band's next whole label, if that ends where it's expected: a whole number of
revolutions after the last, by the marks that the sensor has reported. The count may also be one
fewer after a late mark, or one more after an early one. If the label ends anywhere else, it counts
for nothing, and it takes two more, a revolution apart, to identify the band afresh. Either way, the
line then resumes with the columns that are left.

Misread marks that forge a label just where it's expected, or two labels alike, can't be told from
true ones. Wrong letters can then be struck while the status is `ready`, and they aren't counted in
`doubtful_strikes`.

## How smoothly the band has to run
The driver aims by the mean of the last 16 gaps between marks. At each mark it compares that with
the latest gap, and with the mean of the latest two, and so on up to eight. On the demo's machine,
one gap may differ from it by 9 µs, or 1.7%, counting the sensor's jitter. That allows a sudden step
of that size, or a drift of about 1 µs a mark. Slower hammers or a longer `longest_gap` allow less.
Beyond it, the status is `unsteady`, and nothing fires until 16 gaps in a row have been even.

Hammers that were ordered before a jolt showed in the marks can't be called back, and can clip a
letter or strike the wrong one. The driver checks the marks on either side of each strike, and
counts it in `doubtful_strikes` if the band was more than a tenth of a slug out at either. It can't
see a band that loses time and wins it back between the same two marks.

If a band that runs evenly keeps showing as `unsteady`, set the machine's `sensor_jitter`, which is
1 µs by default. Declare no more than the sensor has, since a jolt takes longer to stand out from
more noise. The status stays `unsteady` if that jitter alone could put the aim a twentieth of a slug
out.

## Speed
bench/main.stet prints random 132-column lines, a quarter blank, on a band with eight sets of 48
letters. A revolution takes 204 ms, and a paper feed 14 ms. Over 500,000 lines, a long night's work:

| Power limit | Lines a minute | Revolutions a line | At worst |
|-:|-:|-:|-:|
| 2 | 388 | 0.69 | 1.49 |
| 4 | 675 | 0.37 | 0.74 |
| 8 | 996 | 0.23 | 0.39 |
| 16 | 1,447 | 0.13 | 0.26 |

The driver itself takes 15 to 20 µs of processor time for a line. Its planner is greedy, so when
power is short a plan may not be the shortest possible.

## What's proved
These are about the orders that the driver gives and the marks that it's passed. They take the
machine's measurements and the bands' letters as true.
- No more hammers are ever in flight at once than the power limit allows.
- No column is fired twice in a line, and a blank one is never fired. Nor is a letter that the
  identified band lacks.
- When a line is reported as done, each of its characters was either fired exactly once or reported
  as missing, and one is only reported if the identified band lacks it.
- The index has exactly the slugs that carry each letter. Each hammer is timed to land as one of its
  letter's slugs is in front of its column, if the band keeps the mean speed of its last 16 gaps.
- Nothing is printed unless the marks have spelled the identified band's label twice, its own length
  apart, with no other label and no late or early mark in between. Since then, they haven't stopped
  for more than twice the longest gap.
- The band's position is counted from the latest whole label, and no mark has been late or early
  since that began. No hammer is ever set to fire after the next mark would be overdue.
- After a late or early mark, no hammer or feed is ordered until the band's label has ended where
  it's expected, or the band has been identified afresh. Only the first whole label can be the
  expected one, and only after a single bad mark.
- If the position was known before that mark, and the marks didn't stop, the band's label gives it
  again at once where it's expected. Anywhere else, it isn't even counted as the first of two.
- The paper is fed once for each line, and not before every hammer has cleared and the feed before
  has ended. The feed is ordered at the same mark as the line's last hammer, and waits for nothing
  else. No hammer is set to fire before the last feed ends.
- Only `on_mark` fires a hammer or moves the paper.

A driver that never fired would keep all of those. They also stop at the sensor: they don't say that
its marks are true, or that the real band keeps its speed.

## What's checked as it runs
- Each gap is checked for a change of speed, and each strike for where it landed, as described
  above. Those two checks are tested, and not proved.
- Numbers outside a `Machine`'s limits are caught by a panic where it's built.

## What's only tested
The simulator works out separately which letter each hammer hits. It panics if one is off center by
more than an eighth of a slug, or if any rule of the printer is broken. Tests run the driver on it
with generated lines, machines and speeds, with missed, doubled and misread marks, and with late
orders, noisy sensors, jolts at and between marks, and band changes. They cover:
- that the right letter is really in front of the hammer when it lands, and that any which a change
  of speed spoils is counted as doubtful
- that firing stops once a jolt stands out from the sensor's noise, and until the band has settled
- that scattered misread marks, a burst of missed ones or a change of band don't get one band taken
  for another
- that a label which is forged after a bad mark spoils no line, unless it ends where it's expected
- that after one missed or doubled mark, with nothing else wrong, printing resumes at the next whole
  label
- that a band does get identified and lines do finish, within one revolution and a few marks when
  there's power to spare
- the table's lines a minute, to within 1%, and its worst cases, over 5,000 lines at each limit
- lines at the corners of the limits on bands, pitches, power and times

It isn't proved that the driver never panics. Its memory is only measured by hand: the
script test/rarest_letter.stet, whose plan spans 132 revolutions of the longest band, peaks at under
14 MB with the simulator.
