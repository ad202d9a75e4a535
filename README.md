# bandprinter
This package drives a line printer whose letters circle on a steel band. It identifies the band from
its timing marks, and fires each column's hammer as the right letter flies past, allowing for that
hammer's flight time and for a shared power limit. It prints plain lines, or a mainframe's reports
on preprinted forms. It comes with a simulated printer, so you can try it with no hardware.

Your program is the *host*. It gives the driver lines to print, passes it every timing mark that the
printer's sensor sees, and [watches for trouble](#what-the-host-has-to-watch).

## Printing a report
Add the package to your project with `stet add PATH shop/bandprinter`. This program prints a short
report on the simulator. The first character of each record says how the paper moves before it.

```stet
import shop/bandprinter { Driver }
import shop/bandprinter/band { Band }
import shop/bandprinter/form { Form, Stop }
import shop/bandprinter/machine { Machine, Mechanism, Span }
import shop/bandprinter/simulator { Printer }

fn main() {
  machine = Machine {
    flight_times: List.filled(132, Span(1200us)),  // There's one for each column.
    rebound_time: 800us,
    power_limit: 8,
    slug_pitch: 4,  // A slug is one letter on the band. Three are as wide as four columns.
    column_pitch: 3,
    shortest_gap: 505us,  // These are the limits on the time between timing marks.
    longest_gap: 560us,
  }

  band = Band(48, "ABCDEFGHIJKLMNOPQRSTUVWXYZ0123456789.,-/$*&#%@'+".repeat(8))
  var driver = Driver(machine, [band]), printer = Printer(machine, band)
  driver.set_form(Form(10, [Stop { channel: 1, line: 1 }, Stop { channel: 12, line: 5 }]))

  for record in ["1CLAIMS", "0CLAIM 4471: PAID", "CTOTAL $1,250.00"] {
    driver.add_record(record)
    wait(edit driver, edit printer)
  }

  driver.end_job()
  wait(edit driver, edit printer)
  for line in printer.paper { Console.print("|{line}") }
}

// Passes the printer's marks to the driver, until that can take another record.
fn wait(edit driver: Driver, edit printer: Printer) {
  while driver.is_busy {
    mark = printer.next_mark()
    done = with Mechanism = edit printer { driver.on_mark(mark) }
    report = done else continue
    for missing in report.missing {
      Console.print("{report.place} has no '{missing.letter}' in column {missing.column}")
    }
  }
}
```

The band has no colon, so the driver reports that, with its page and line. Columns count from 0.

```text
1:3 has no ':' in column 10
|CLAIMS
|
|CLAIM 4471  PAID
|
|TOTAL $1,250.00
```

demo/main.stet prints plain lines through a missed mark, and shows the status as it changes. Build
it with `stet build demo/main.stet -o tmp/demo`, and run `tmp/demo`.

## The driver's calls
| Call | What it does |
|-|-|
| `Driver(machine, bands)` | It takes every band that an operator might install. |
| `load(line)`, `load(line, movement)` | It sets the next line, and the movement after that, which is one line by default. |
| `add_record(record)`, `end_job()` | These print a job of records with carriage control. |
| `set_form(form)` | It changes the form, and takes the paper to be at page 1, line 1. Nothing moves. |
| `eject()` | It takes the paper to line 1 of the next page, so that the operator can tear this one off. |
| `on_mark(mark)` | It orders the hammers that are due, and returns a report when a line is done. Pass it every mark, even between lines. |
| `is_busy` | This field says whether a line or an eject is still to be finished. |

A call that's refused changes nothing, and fails with one of these reasons.

| Reason | What's refused | When |
|-|-|-|
| `job_open` | A line, a form or an eject | A job has had its first record, and hasn't been ended. |
| `busy` | A line, a record, a job's end or a form | A line has been started and not yet reported, or an eject's feed hasn't been ordered yet. |
| `too_long` | A line or a record | It has more characters than the printer has columns. |
| `no_stop(channel)` | A line or a record | It skips to a channel that has no stop on the form. |

### Forms and jobs
A form has 1 to 255 lines, and each of channels 1 to 12 has stops at any of them, or none.
`Form(length, stops)` fails for anything else. A driver starts at page 1, line 1 of
`Form.default()`, which has 66 lines and one stop: channel 1, at line 1.

A line's movement is `:stay`, `:space(n)` for 1 to 3 lines, or `:skip(channel)`. A skip goes to the
channel's first stop after the current line, on the next page if need be. After a line that stays,
nothing moves, and the next is struck over it.

A record's first character is its control. It takes no column, and says how the paper moves *before*
the rest is printed.

| Control | Movement |
|-|-|
| A space, `0`, `-` | The paper moves one, two or three lines. An empty record counts as a space. |
| `+` | The paper stays. |
| `1` to `9`, `A`, `B`, `C` | The paper skips to channel 1 to 12. |
| Any other | The paper moves one line, and the report names the control in `unknown_control`. |

A record is held until the next is accepted or the job ends, so that the paper never waits for its
movement. That alone doesn't make the printer busy. The last record is followed by one line. The
first counts from the line before the paper's, but never goes back, so a space or `+` prints where
the paper is, and `1` at a channel 1 stop wastes no page. Any feed before it has no report.

### Ejecting the page
Call `eject()` when the panel's button is pressed, and keep passing marks. It takes the paper to
line 1 of the next page, whatever stops the form has, and from line 1 that's a whole page. A line
that stayed goes out with its page, and later lines and jobs count from the new place.

The feed is ordered at the next mark, even if no band is ready, and starts once the hammers have
cleared and the paper is at rest. Two things make the order wait:
- A line that's been started is printed first, and its own movement is made. The eject counts from
  there. So check `is_busy` before the next line, even after a report.
- After a late or early mark, it waits for as long as the status is `searching`.

The printer is busy from the press until the feed is ordered, and another press in that time adds
nothing. That's usually less than a millisecond, so debounce the button. Each later press ejects
another page, even if the paper is still moving.

## What the host has to watch
When something goes wrong, the driver holds its fire and keeps the line. It resumes with the columns
that are left as soon as it can, so keep passing marks, and don't send the line again. But a line
can wait for ever, and no one sign shows every cause. So check all of these as you pass marks, and
show them to the operator.

| Sign | What it means | What the operator does |
|-|-|-|
| `status(now)` is `searching`, and not `ready(id)` | The band's position isn't known, as at the start or after a late or early mark. | They wait, since it usually passes in a revolution or two. If it lasts, they check that the band is up to speed, and clean its marks and the sensor. |
| The status is `unknown_band(id)` or `wrong_length(id)` | The driver wasn't given the installed band, or was given one with another number of slugs. | They install a band that the driver was given. |
| The status is `unsteady(id)` | The band's speed is too uneven to aim by, or its marks are too noisy. | They wait for it to settle, and have the drive checked if it doesn't. If the band does run evenly, the host needs a larger `sensor_jitter`. |
| `is_stalled()` is true | Faults keep breaking off the line before it gets any further, though the status keeps returning to `ready`. | They clean the band's marks and the sensor, and change the band if that doesn't help. They leave the paper where it is. |
| `late_orders()` keeps rising | Orders reach the hardware too late to fire. Each is tried again, so a few only cost time, but a host that's always late never finishes a line. | They call whoever runs the host, which has to answer sooner or be given a longer `longest_gap`. |
| `doubtful_strikes(now)` rises | A jolt or a missed mark may have spoiled a letter after its hammer was ordered. | They check the last two lines that aren't blank, with any overprints. |
| A report has `missing` characters | The band lacks them, so their columns were left blank. | If those matter, they print the report again with a band that has them. |
| A report has an `unknown_control` | A record's control had no meaning, so the paper moved one line. | They check that the record is where it belongs on the form. |

A strike is only checked by the mark after it. So when you've finished, keep passing marks until the
paper rests, or until the hammers have cleared if the last line stayed, and then read
`doubtful_strikes` once more.

A line is *broken off* whenever a mark takes the status from `ready` to anything else, after the
line is started and before it's reported. It's *stalled* once that has happened three times with no
hammer fired in between, and until a hammer is fired or the line is reported. An order that's too
late fires nothing. The usual cause is a mark that's dirty or out of place in every revolution, so
that the letters which the line still needs only come round while the driver is holding its fire.

### What nothing warns of
**Dirt that stays on as few as three marks can garble every line, while the status is `ready` and
nothing warns of it.** The driver finds the band's position from its *label*, a run of marks that
spells its id, and it trusts two labels alike that come a revolution apart. Dirt that stays is
misread in the same way in every revolution, so it can make "two labels alike" in the wrong place.

For example, give the band above the id 255, and let the marks of slugs 363, 364 and 366 always be
misread. `CLAIM 4471 PAID $1,250.00` then prints as `AJ'GK 225Z N'GB -Z903Y8YY`. Nothing is reported
missing, no strike is doubtful, and the line isn't stalled. Only the paper shows it, so the operator
should read some of each report. If it's garbled, they should clean the band's marks and print the
report again.

Nothing warns of these either:
- After a late or early mark, misread marks can forge a label just where one is expected. Wrong
  letters are then struck in the same way.
- A band can lose time and win it back between the same two marks. A letter that's spoiled by that
  isn't counted as doubtful.
- Nothing senses the paper. The operator has to line it up with the top of a page whenever a driver
  is made or a form is set, since pages and lines are counted from there.

## Driving real hardware
Implement the two operations of `Mechanism` in machine.stet, and have it queue a feed that's ordered
while the paper is still moving. The timer must never go back, so widen one that wraps.
src/label.stet describes how the marks spell a band's id.

At each mark, the driver only orders what has to fire before the next one is overdue. So your host
has as little as `longest_gap` less the real gap to respond, which is 28 µs in the example. A slower
host needs a longer `longest_gap`.

When a mark is late or early, no hammer or feed is ordered. Printing resumes at the band's next
whole label, if that ends where it's expected: a whole number of revolutions after the last, by the
marks that the sensor has reported. The count may also be one fewer after a late mark, or one more
after an early one. If the label ends anywhere else, it counts for nothing, and it takes two more, a
revolution apart, to identify the band afresh.

The driver aims by the mean of the last 16 gaps between marks. At each mark it compares that with
the latest gap, and with the mean of the latest two, and so on up to eight. On the demo's machine,
one gap may differ from it by 9 µs, or 1.7%, counting the sensor's jitter. That allows a sudden step
of that size, or a drift of about 1 µs a mark. Slower hammers or a longer `longest_gap` allow less.
Beyond it, the status is `unsteady`, and nothing fires until 16 gaps in a row have been even.

Hammers that were ordered before a jolt showed in the marks can't be called back, and can clip a
letter or strike the wrong one. The driver checks the marks on either side of each strike, and
counts it as doubtful if the band was more than a tenth of a slug out at either.

The machine's `sensor_jitter` is 1 µs by default. Declare no more than the sensor has, since a jolt
takes longer to stand out from more noise. The status stays `unsteady` if that jitter alone could
put the aim a twentieth of a slug out.

## The simulator
A `Printer` works out for itself which letter each hammer hits. Its `paper` shows the first letter
in each column, and `letters_at(row, column)` returns them all, in order. A feed takes `feed_time`
for its first line and `slew_time` for each further one, which are 14 ms and 2 ms by default.
`inject(fault)` has a mark missed, misread or doubled, and `change_band(band)` swaps the band.

It panics if a letter is off center by more than an eighth of a slug, or if an order breaks a rule
of the printer. That includes a second strike in one place, unless `allows_overprinting` is set. It
also includes a hammer or a feed after a missed or doubled mark and before the next whole label, but
a mark that's only late or early from speed or jitter doesn't count there.

## Speed
bench/main.stet prints random 132-column lines, a quarter blank, on a band with eight sets of 48
letters. A revolution takes 204 ms, and a paper feed 14 ms. These figures are for 500,000 lines,
which is a long night's work.

| Power limit | Lines a minute | Revolutions a line | At worst |
|-:|-:|-:|-:|
| 2 | 388 | 0.69 | 1.49 |
| 4 | 675 | 0.37 | 0.74 |
| 8 | 996 | 0.23 | 0.39 |
| 16 | 1,447 | 0.13 | 0.26 |

The driver itself takes 15 to 20 µs of processor time for a line. Its planner is greedy, so when
power is short a plan may not be the shortest possible.

## What's proved
These rules are about the orders that the driver gives, for the marks that it's passed. Each record
and each overprint counts as a line.

**Hammers and letters**
- No more hammers are ever in flight at once than the power limit allows.
- No hammer is fired until it has cleared from its own last strike.
- No column is fired twice in a line, and a blank one is never fired. Nor is a letter that the
  identified band lacks.
- When a line is reported as done, each character but a space was either fired exactly once or
  reported as missing. One is only reported if the identified band lacks it.
- The index has exactly the slugs that carry each letter. Each hammer is timed to land as one of its
  letter's slugs is in front of its column, if the band keeps the mean speed of its last 16 gaps.
- No hammer is ever set to fire after the next mark would be overdue.

**Knowing the band**
- Nothing is printed until the band is identified. That takes its label twice, a revolution apart,
  with no other label and no late or early mark in between. If the marks stop for more than twice
  the longest gap, it has to be identified afresh.
- The band's position is counted from the latest whole label, and is only used if no mark has been
  late or early since that label began.
- After a late or early mark, no hammer or feed is ordered until the position is found again. The
  next whole label only finds it if it's the band's own, ends where it's expected, and follows no
  second bad mark. Otherwise the band has to be identified afresh, and its own label in the wrong
  place doesn't count toward that.

**Paper and jobs**
- The paper is fed once for each movement, by that movement's number of lines, and not at all for
  one that stays. A skip ends at its channel's next stop.
- No feed starts before every hammer has cleared and the feed before has ended, and once it's
  ordered, it waits for nothing else. No hammer is set to fire before the last feed ends.
- The feed after a line is ordered along with its last hammer. The exception is a band change that
  leaves the rest of the line missing, when the feed waits for the new band.
- However a line is interrupted, all of its hammers are ordered between the movement before it and
  the one after. Its report has the page and line that the feeds before it have led to.
- A record is started just when the next is accepted or the job ends. It's followed by the next
  one's movement, or by one line if it's the last. A job's first record counts its movement from
  the line before the paper's, and never goes back.

**Ejects**
- An eject takes the paper to line 1 of the next page, by one feed. It strikes nothing, and has no
  report.
- That feed is ordered at the first mark after the press. It only waits for a line that's still to
  be reported, or for the position to be found again after a late or early mark.
- Until it's ordered, the printer is busy, and another press changes nothing.

**Stalls**
- A line shows as stalled just when it has been broken off three times since its start or its last
  hammer, and hasn't been reported. That goes by the status at each mark and at the one before.
- Nothing shows as stalled when no line is being printed, and only a mark starts or ends a stall.

**Calls**
- A line, a record, a job's end, a form or an eject is refused in just the cases in the table of
  reasons, and then nothing changes. Which reason is given is only tested.
- A form can be built just when its length, channels and lines are in range, and trying never
  panics.
- Only `on_mark` fires a hammer or moves the paper.

**The simulator**
- Its timer never goes back, and each mark has the timer's time.

**What's taken on trust**

The proofs take the hardware on trust. They suppose that the marks, the machine's measurements and
the bands' letters are true, that the band keeps its speed, and that your `Mechanism` does as it's
told and says rightly when the paper will rest. So they don't rule out
[what nothing warns of](#what-nothing-warns-of).

## What's checked as it runs
- Each gap is checked for a change of speed, and each strike for where it landed, as described
  above. Those two checks are tested, and not proved.
- Numbers outside a `Machine`'s limits are caught by a panic where it's built.

## What's only tested
Tests run the driver on the simulator with generated lines, machines and speeds. They add missed,
doubled and misread marks, late orders, noisy sensors, jolts at and between marks, and band changes.
They check the following, and none of it is proved.

**Letters**
- The right letter is really in front of the hammer when it lands, and any that a change of speed
  spoils is counted as doubtful.
- Firing stops once a jolt stands out from the sensor's noise, and until the band has settled.
- Scattered misread marks, a burst of missed ones or a change of band don't get one band taken for
  another.
- A label that's forged after a bad mark spoils no line, unless it ends where it's expected.
- Lines come out right at the corners of the limits on bands, pitches, power and times.

**Getting going again**
- A band does get identified, and lines do finish. With power to spare, a line takes at most one
  revolution and a few marks. An eject that waits for a band or a line does go out.
- After one missed or doubled mark, with nothing else wrong, printing resumes at the next whole
  label.
- A mark that's bad in every revolution gets the line that it holds up shown as stalled. That line
  finishes with the right letters once the fault is gone.
- `status` shows the operator the right state, and each refusal has the right reason and words.

**Paper and jobs**
- A record is split into the right text and movement. The proved rules hold for the text and the
  movement that were read.
- Generated runs of lines, jobs, forms, ejects, refusals and faults give the same reports, feeds and
  letters as a plain model. A job survives a missed or doubled mark at each of its marks.
- An eject at any mark of a line doesn't change when that line is struck or fed.
- The default form is as described, and a new driver starts at its top.

**Speed**
- An overprint doesn't wait for hammers that it doesn't use to clear. With power to spare, it takes
  a revolution and a few marks from when its own have.
- The printer keeps to the table's lines a minute, to within 1%, and to its worst cases, over 5,000
  lines at each limit.
- The simulator's flutter is a fraction of its mean speed at the time. Its running time goes by the
  number of marks plus the number of changes of speed, so an hour's printing takes a second or two
  to simulate, even with a change each second.

It isn't proved that the driver never panics. Its memory is only measured by hand. The script
test/longest_band.stet, whose longest plan spans 132 revolutions of the longest band, peaks at under
14 MB with the simulator.
