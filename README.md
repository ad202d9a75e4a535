# bandprinter
A driver for a line printer whose letters circle on a steel band, and a simulated printer to run it
on. It identifies the band from its timing marks, and fires each column's hammer as the right letter
flies past, allowing for that hammer's flight time and for a shared power limit. It prints plain
lines, or a mainframe's reports on forms, by their carriage control.

## Using it
Add the package with `stet add PATH shop/bandprinter`. This program prints a line on the simulator:

```stet
import shop/bandprinter { Driver }
import shop/bandprinter/band { Band }
import shop/bandprinter/machine { Machine, Mechanism, Span }
import shop/bandprinter/simulator { Printer }

fn main() {
  machine = Machine {
    flight_times: List.filled(132, Span(1200us)),  // One for each column.
    rebound_time: 800us,
    power_limit: 8,
    slug_pitch: 4,  // A slug is one letter on the band. Three are as wide as four columns.
    column_pitch: 3,
    shortest_gap: 505us,  // The limits on the time between timing marks.
    longest_gap: 560us,
  }

  band = Band(48, "ABCDEFGHIJKLMNOPQRSTUVWXYZ0123456789.,-/$*&#%@'+".repeat(8))
  var driver = Driver(machine, [band]), printer = Printer(machine, band)

  driver.load("CLAIM 4471: PAID")
  while driver.is_busy {
    mark = printer.next_mark()
    done = with Mechanism = edit printer { driver.on_mark(mark) }
    report = done else continue
    for missing in report.missing {
      Console.print("no {missing.letter} for column {missing.column}")  // no : for column 10
    }
  }

  Console.print(printer.paper[0])  // CLAIM 4471  PAID
}
```

| Call | What it does |
|-|-|
| `Driver(machine, bands)` | Takes every band that an operator might install. |
| `load(line)`, `load(line, movement)` | Sets the next line, and the movement after it, which is one line by default. |
| `add_record(record)`, `end_job()` | Print a job of records with carriage control. |
| `set_form(form)` | Changes the form, and takes the paper to be at its page 1, line 1. Nothing moves. |
| `eject()` | Takes the paper to line 1 of the next page, so that the operator can tear this one off. |
| `on_mark(mark)` | Orders the hammers that are due, and returns a report when the line is done, with its page and line in `place`. Pass it every mark, even between lines. |
| `status(now)` | Says which band is ready, or why none is. A line waits for as long as none is, so show this to the operator. |
| `is_stalled()` | Says whether faults keep breaking off the line before it can get any further. The status may well be `ready`, so show this too. |
| `late_orders()` | Counts the orders that reached the hardware too late to fire. |
| `doubtful_strikes(now)` | Counts the letters that a jolt or a missed mark may have spoiled after their hammers were ordered. When it rises, have the operator check the last two lines that aren't blank, with any overprints. When you've finished, keep passing marks until the paper rests, or until the hammers have cleared if the last line stayed, and then read it. |

A call that's refused changes nothing, and fails with the reason:

| Reason | What's refused | When |
|-|-|-|
| `job_open` | A line, a form or an eject | From a job's first record until its end |
| `busy` | A line, a record, a job's end or a form | A line has been started, and not yet reported, or an eject's feed hasn't been ordered yet |
| `too_long` | A line or a record | It has more characters than the printer has columns |
| `no_stop(channel)` | A line or a record | It skips to a channel that has no stop on the form |

demo/main.stet prints a short report through a missed mark. Build it with
`stet build demo/main.stet -o tmp/demo`, and run `tmp/demo`.

To drive other hardware, implement the two operations of `Mechanism` in machine.stet. At each mark,
the driver only orders what has to fire before the next one is overdue, so your host has as little
as `longest_gap` less the real gap to respond: 28 µs above. A slower host needs a longer
`longest_gap`. The timer must never go back, so widen one that wraps. src/label.stet describes how
the marks spell a band's id.

## Forms and jobs
A form has 1 to 255 lines, and each of channels 1 to 12 has stops at any of them, or none.
`Form(length, stops)` fails for anything else. A driver starts at page 1, line 1 of
`Form.default()`, which has 66 lines and one stop: channel 1, at line 1.

A line's movement is `:stay`, `:space(n)` for 1 to 3 lines, or `:skip(channel)`. A skip goes to the
channel's first stop after the current line, on the next page if need be. Each movement is one order
to the hardware. After a line that stays, nothing moves, and the next is struck over it.

A record's first character takes no column, and says how the paper moves *before* the rest is
printed:

| Control | Movement |
|-|-|
| A space, `0`, `-` | One, two or three lines. An empty record counts as a space. |
| `+` | None |
| `1` to `9`, `A`, `B`, `C` | A skip to channel 1 to 12 |
| Any other | One line, and the report names it in `unknown_control` |

With `import shop/bandprinter/form { Form, Stop }`, the program above can print a job by calling
this:

```stet
fn print_statement(edit driver: Driver, edit printer: Printer) {
  printer.allows_overprinting = true
  driver.set_form(Form(10, [Stop { channel: 1, line: 1 }, Stop { channel: 12, line: 9 }]))
  for record in ["1CLAIMS", "+------", "0POLICY 4471", "CTOTAL"] {
    driver.add_record(record)
    wait(edit driver, edit printer)
  }

  driver.end_job()
  wait(edit driver, edit printer)
}

fn wait(edit driver: Driver, edit printer: Printer) {
  while driver.is_busy {
    mark = printer.next_mark()
    done = with Mechanism = edit printer { driver.on_mark(mark) }
    if done is some(report) { Console.print("{report.place}") }  // 1:1, 1:1, 1:3 and 1:9
  }
}
```

A record is held until the next is accepted or the job ends, so that the paper never waits for its
movement. That alone doesn't make the printer busy. The last record is followed by one line. The
first counts from the line before the paper's, but never goes back, so a space or `+` prints where
the paper is, and `1` at a channel 1 stop wastes no page. Any feed before it has no report.

The simulator takes its `feed_time` for a feed's first line, and its `slew_time` for each further
one: 14 ms and 2 ms by default. It panics at a second strike in one place unless
`allows_overprinting` is set. Its `paper` shows the first letter in each column, and
`letters_at(row, column)` returns them all, in order.

## Ejecting the page
Call `eject()` when the panel's button is pressed, and keep passing marks. It takes the paper to
line 1 of the next page, whatever stops the form has, and from line 1 that's a whole page. It's one
feed, with no strike and no report. A line that stayed goes out with its page, and later lines and
jobs count from the new place. Only an open job refuses it.

The feed is ordered at the next mark, even if no band is ready, and starts once the hammers have
cleared and the paper is at rest. Two things make the order wait:
- A line that's been started is printed first, and its own movement is made. The eject counts from
  there. So check `is_busy` before the next line, even after a report.
- After a late or early mark, it waits for as long as the status is `searching`.

The printer is busy from the press until the feed is ordered, and another press in that time adds
nothing. That's usually less than a millisecond, so debounce the button. Each later press ejects
another page, even if the paper is still moving, and your `Mechanism` has to queue those feeds.

## After a missed mark
When a mark is late or early, the status is `searching`, and no hammer or feed is ordered. Printing
resumes at the band's next whole label, if that ends where it's expected: a whole number of
revolutions after the last, by the marks that the sensor has reported. The count may also be one
fewer after a late mark, or one more after an early one. If the label ends anywhere else, it counts
for nothing, and it takes two more, a revolution apart, to identify the band afresh. Either way, the
line then resumes with the columns that are left.

Misread marks that forge a label just where it's expected, or two labels alike, can't be told from
true ones. Wrong letters can then be struck while the status is `ready`, and they aren't counted in
`doubtful_strikes`.

## When a line stalls
A mark that's dirty or out of place goes wrong in every revolution. If the letters that a line still
needs only come round while the driver is holding its fire, that line never finishes, though the
status keeps returning to `ready`. So check `is_stalled()` as you pass marks, and call the operator.

A line is broken off whenever a mark takes the status from `ready` to anything else, after the line
is started and before it's reported. A job's record counts as a line. It's stalled once it has been
broken off three times with no hammer fired in between. That lasts until a hammer is fired or the
line is reported, and then the count starts again. An order that's too late fires nothing.

The operator should clean the band's timing marks and the sensor, and change the band if that
doesn't help. They should leave the paper where it is, and needn't send anything again. The line is
kept, and resumes with its remaining columns as soon as it can, so keep passing marks.

This doesn't cover every line that's stuck. A band that's never ready again shows only in `status`,
and a host that's too slow only in `late_orders`, so watch those as well.

## How smoothly the band has to run
The driver aims by the mean of the last 16 gaps between marks. At each mark it compares that with
the latest gap, and with the mean of the latest two, and so on up to eight. On the demo's machine,
one gap may differ from it by 9 µs, or 1.7%, counting the sensor's jitter. That allows a sudden step
of that size, or a drift of about 1 µs a mark. Slower hammers or a longer `longest_gap` allow less.
Beyond it, the status is `unsteady`, and nothing fires until 16 gaps in a row have been even.

Hammers that were ordered before a jolt showed in the marks can't be called back, and can clip a
letter or strike the wrong one. The driver checks the marks on either side of each strike, and
counts it in `doubtful_strikes` if the band was more than a tenth of a slug out at either. It can't
see a band that loses time and wins it back between the same two marks.

If a band that runs evenly keeps showing as `unsteady`, set the machine's `sensor_jitter`, which is
1 µs by default. Declare no more than the sensor has, since a jolt takes longer to stand out from
more noise. The status stays `unsteady` if that jitter alone could put the aim a twentieth of a slug
out.

## Speed
bench/main.stet prints random 132-column lines, a quarter blank, on a band with eight sets of 48
letters. A revolution takes 204 ms, and a paper feed 14 ms. Over 500,000 lines, a long night's work:

| Power limit | Lines a minute | Revolutions a line | At worst |
|-:|-:|-:|-:|
| 2 | 388 | 0.69 | 1.49 |
| 4 | 675 | 0.37 | 0.74 |
| 8 | 996 | 0.23 | 0.39 |
| 16 | 1,447 | 0.13 | 0.26 |

The driver itself takes 15 to 20 µs of processor time for a line. Its planner is greedy, so when
power is short a plan may not be the shortest possible.

## What's proved
These rules are about the orders that the driver gives, for the marks that it's passed. Each record
and each overprint counts as a line.

**Hammers and letters**
- No more hammers are ever in flight at once than the power limit allows.
- No hammer is fired until it has cleared from its own last strike.
- No column is fired twice in a line, and a blank one is never fired. Nor is a letter that the
  identified band lacks.
- When a line is reported as done, each character but a space was either fired exactly once or
  reported as missing. One is only reported if the identified band lacks it.
- The index has exactly the slugs that carry each letter. Each hammer is timed to land as one of its
  letter's slugs is in front of its column, if the band keeps the mean speed of its last 16 gaps.
- No hammer is ever set to fire after the next mark would be overdue.

**Knowing the band**
- Nothing is printed until the band is identified. That takes its label twice, a revolution apart,
  with no other label and no late or early mark in between. If the marks stop for more than twice
  the longest gap, it has to be identified afresh.
- The band's position is counted from the latest whole label, and is only used if no mark has been
  late or early since that label began.
- After a late or early mark, no hammer or feed is ordered until the position is found again. The
  next whole label only finds it if it's the band's own, ends where it's expected, and follows no
  second bad mark. Otherwise the band has to be identified afresh, and its own label in the wrong
  place doesn't count toward that.

**Paper and jobs**
- The paper is fed once for each movement, by that movement's number of lines, and not at all for
  one that stays. A skip ends at its channel's next stop.
- No feed starts before every hammer has cleared and the feed before has ended, and once it's
  ordered, it waits for nothing else. No hammer is set to fire before the last feed ends.
- The feed after a line is ordered along with its last hammer. The exception is a band change that
  leaves the rest of the line missing, when the feed waits for the new band.
- However a line is interrupted, all of its hammers are ordered between the movement before it and
  the one after. Its report has the page and line that the feeds before it have led to.
- A record is started just when the next is accepted or the job ends. It's followed by the next
  one's movement, or by one line if it's the last. A job's first record counts its movement from
  the line before the paper's, and never goes back.

**Ejects**
- An eject takes the paper to line 1 of the next page, by one feed. It strikes nothing, and has no
  report.
- That feed is ordered at the first mark after the press. It only waits for a line that's still to
  be reported, or for the position to be found again after a late or early mark.
- Until it's ordered, the printer is busy, and another press changes nothing.

**Stalls**
- A line shows as stalled just when it has been broken off three times since its start or its last
  hammer, and hasn't been reported. That goes by the status at each mark and at the one before.
- Nothing shows as stalled when no line is being printed, and only a mark starts or ends a stall.

**Calls**
- A line, a record, a job's end, a form or an eject is refused in just the cases in the table of
  reasons, and then nothing changes. Which reason is given is only tested.
- A form can be built just when its length, channels and lines are in range, and trying never
  panics.
- Only `on_mark` fires a hammer or moves the paper.

**The simulator**
- Its timer never goes back, and each mark has the timer's time.

**What those proofs leave out**
- That the printer gets going again is only tested. That includes identifying a band, resuming at
  the next label after one missed mark, and finishing a line. So it isn't proved that an eject which
  waits for one of those ever goes out.
- Reading a record is only tested: which part of it is the text, and which movement its control
  stands for. The rules above hold for the text and the movement that were read.
- What `status` shows the operator is only tested. So is that a mark which is bad in every
  revolution gets the line that it holds up shown as stalled.
- Nothing senses the paper. Pages and lines are counted from where it was when the driver was made
  or a form was last set, so line it up with the top of a page at those times.
- The hardware is taken on trust: that the marks, the machine's measurements and the bands' letters
  are true, that the band keeps its speed, and that your `Mechanism` does as it's told and says
  rightly when the paper will rest.

## What's checked as it runs
- Each gap is checked for a change of speed, and each strike for where it landed, as described
  above. Those two checks are tested, and not proved.
- Numbers outside a `Machine`'s limits are caught by a panic where it's built.

## What's only tested
The simulator works out separately which letter each hammer hits. It panics if one is off center by
more than an eighth of a slug, or if an order breaks a rule of the printer. That includes a hammer
or a feed after a missed or doubled mark and before the next whole label, but a mark that's only
late or early from speed or jitter doesn't count there. Tests run the driver on it with generated
lines, machines and speeds, with missed, doubled and misread marks, and with late orders, noisy
sensors, jolts at and between marks, and band changes. They cover:
- that the right letter is really in front of the hammer when it lands, and that any which a change
  of speed spoils is counted as doubtful
- that firing stops once a jolt stands out from the sensor's noise, and until the band has settled
- that scattered misread marks, a burst of missed ones or a change of band don't get one band taken
  for another
- that a label which is forged after a bad mark spoils no line, unless it ends where it's expected
- that after one missed or doubled mark, with nothing else wrong, printing resumes at the next whole
  label
- that a band does get identified and lines do finish, within one revolution and a few marks when
  there's power to spare
- that generated runs of lines, jobs, forms, ejects, refusals and faults give the same reports,
  feeds and letters as a plain model, and that a job survives a missed or doubled mark at each of
  its marks
- that an eject at any mark of a line doesn't change when that line is struck or fed
- that a stalled line finishes with the right letters once the fault is gone
- the default form, and that a new driver starts at its top
- that an overprint doesn't wait for hammers that it doesn't use to clear, and with power to spare
  takes a revolution and a few marks from when its own have
- the table's lines a minute, to within 1%, and its worst cases, over 5,000 lines at each limit
- lines at the corners of the limits on bands, pitches, power and times

Other tests hold the simulator's flutter to a fraction of its mean speed at the time, and its
running time to the number of marks plus the number of changes of speed. An hour's printing takes
about 1.4 s to simulate, even with a change each second.

It isn't proved that the driver never panics. Its memory is only measured by hand: the
script test/longest_band.stet, whose longest plan spans 132 revolutions of the longest band, peaks at under
14 MB with the simulator.
