import random
import ../band { Band }
import ../bandprinter { Driver, DuplicateBand, Missing }
import ../demo/shop { machine_with }
import ../machine { Machine, Pitch, PowerLimit, Span }
import ../simulator { Motion }
import ./rig { Rig, letters }

type Letter = Char where it is 'A'..='F' | 'Z' | '£' | '€' | ' '
type Line = List<Letter> where it.size <= 24
type Page = List<Line> where it.size <= 4
type Few = u16 where 1 <= it <= 5
type SmallPitch = Pitch where it <= 8
type Gap = Int where 515 <= it <= 550
type Flight = Int where 1 <= it <= 1500
type AnyGap = Int where 500 <= it <= 4000

test "a line is printed, and what the band lacks is reported" {
  var rig = Rig(machine_with(24, 3))
  rig.print("ZONE 7\t£1,200.50 é")
  expect rig.printer.paper == [" ONE 7 £1,200.50"]
  expect rig.reports[0].missing == [
    Missing { column: 0, letter: 'Z' },
    Missing { column: 6, letter: '\t' },
    Missing { column: 17, letter: 'é' },
  ]
}

test "a combining accent and a no-break space each take a column, and are reported" {
  var rig = Rig.from_readme()
  rig.print("E\u{301}TAT\u{a0}")
  expect rig.printer.paper == ["E TAT"]
  expect rig.reports[0].missing
    == [Missing { column: 1, letter: '\u{301}' }, Missing { column: 5, letter: '\u{a0}' }]
}

test "whitespace at a line's end doesn't count toward its length, but a no-break space does" {
  full = "A".repeat(132)
  var rig = Rig.from_readme()
  expect rig.driver.load(full + "\u{a0}") fails :too_long
  rig.print(full + " \t\u{c}\r\n")
  expect rig.printer.paper == [full] and rig.reports[0].missing.is_empty()
}

test "any page comes out right, on any machine and at any speed" (
  page: Page,
  limit: Few,
  slug_pitch: SmallPitch,
  column_pitch: SmallPitch,
  gap: Gap,
  seed: Int,
) {
  machine = Machine { ..machine_with(24, limit), slug_pitch, column_pitch }
  var rig = Rig(machine, Motion { gap: gap * 1us, seed })
  for row, line in page {
    var text = "", expected = "", missing = List<Missing>()
    for column, letter in line {
      text.push_char(letter)
      expected.push_char(if letter is 'Z' | '€' { ' ' } else { letter })
      if letter is 'Z' | '€' { missing.push(Missing { column, letter }) }
    }

    rig.print(text)
    expect rig.reports[row].missing == missing
    expect rig.printer.paper.size == row + 1 and rig.printer.paper[row] == expected.trim_end()
  }

  expect rig.printer.peak_load <= limit
  expect rig.printer.worst_feed_delay == 0s
  expect rig.doubtful_strikes() == 0
}

test "a line comes out right with each limit at either end" {
  // The shortest gaps that the timer can aim by, and the longest that a machine may have.
  (shortest_gap, longest_gap) = each((100us, 100us), (100us, 199us), (501ms, 1s), (1s, 1s))
  gap = each(shortest_gap, longest_gap)
  pause = Span(each(1us, min(gap * 100, 1s)))
  machine = Machine {
    flight_times: List.filled_by(
      6,
      column => Span(if column % 2 == 0 { 1us } else { min(gap * 10, 1s) }),
    ),
    rebound_time: pause,
    power_limit: each(PowerLimit(1), PowerLimit(65535)),
    slug_pitch: each(Pitch(1), Pitch(255)),
    column_pitch: each(Pitch(1), Pitch(255)),
    shortest_gap,
    longest_gap,
  }

  motion = Motion { gap, flutter: 0.0, jitter: 0us }
  var rig = Rig(machine, motion, Band(255, "A".repeat(20) + "B"), feed_time: pause)
  lines: List<Text> = ["BBBBBB", "AAAAAA", "", "AB BAB"]
  for line in lines { rig.print(line) }
  expect rig.reports.all(report => report.missing.is_empty())
  expect rig.printer.paper == lines and rig.printer.worst_feed_delay == 0s
  expect rig.driver.late_orders() == 0 and rig.doubtful_strikes() == 0
}

test "a line that lines up with the band all at once is held to the power limit" {
  limit = each(u16(1), u16(2), u16(7))
  machine = Machine { ..machine_with(40, limit), slug_pitch: 1, column_pitch: 1 }
  line = "ETAOINSHRDLU£0123456789ETAOIN.,BCFGJKMPQ"
  var rig = Rig(machine)
  rig.print(line)
  expect rig.printer.paper == [line] and rig.printer.peak_load == limit
}

test "with power to spare, a line takes at most one revolution" (line: Line, seed: Int) {
  var rig = Rig(machine_with(24, 24), Motion { flutter: 0.0, seed }), text = ""
  for letter in line { text.push_char(letter) }
  rig.print("A")
  start = rig.printer.paper_rests_at
  rig.print(text)

  // Besides the revolution, there's one flight, a rebound, a feed and two steps of rounding.
  revolution = 532us * letters.char_count()
  expect rig.printer.paper_rests_at - start <= revolution + 1350us + 800us + 14ms + 266us
}

// Prints full lines on a band with one of each letter, where one that's let past costs a
// revolution.
fn expect_one_revolution(flight: Span, slug_pitch: Pitch, gap: Span, jitter: Span, seed: Int) {
  machine = Machine {
    flight_times: List.filled(132, flight),
    rebound_time: 800us,
    power_limit: 132,
    slug_pitch,
    column_pitch: 101,
    shortest_gap: Span(gap - 2 * jitter),
    longest_gap: Span(gap + 2 * jitter),
    sensor_jitter: jitter,
  }

  band = Band(1, "ABCDEFGHIJKLMNOPQRSTUVWXYZ")
  var rig = Rig(machine, Motion { gap, flutter: 0.0, jitter, seed }, band), rng = random.new(seed)
  rig.print("A")
  for _ in 0..20 {
    var line = ""
    for _ in 0..132 { line.push_char(band.letters[rng.below(band.slug_count)]) }
    start = rig.printer.paper_rests_at
    rig.print(line)
    expect rig.printer.paper.last() == line

    // Besides the revolution, there's a rebound, a feed, and two flights and two gaps to get going.
    expect rig.printer.paper_rests_at - start
      <= gap * band.slug_count + 800us + 14ms + 2 * (flight + gap)
  }
}

test "a first hammer that comes due just before the paper rests doesn't cost a revolution" {
  expect_one_revolution(
    flight: 150us,
    slug_pitch: 179,
    gap: 1440us,
    jitter: 15us,
    seed: each(0..20),
  )
}

test "with power to spare, a full line takes one revolution on any machine" (
  flight: Flight,
  slug_pitch: Pitch,
  gap: AnyGap,
  seed: Int,
) {
  // The second is nearly as noisy a sensor as the driver can aim by.
  for jitter in [1, gap / 40] {
    expect_one_revolution(Span(flight * 1us), slug_pitch, Span(gap * 1us), Span(jitter * 1us), seed)
  }
}

test "blank lines are fed back to back" {
  var rig = Rig(machine_with(4, 1))
  rig.print("A")
  start = rig.printer.paper_rests_at
  for line in ["", "   ", "Z"] { rig.print(line) }
  expect rig.printer.paper == ["A", "", "", ""]
  expect rig.printer.paper_rests_at - start == 3 * 14ms
}

test "a line is refused if it's too long, or the last one isn't done" {
  var rig = Rig(machine_with(4, 1))
  expect rig.driver.load("ABCDE") fails :too_long
  rig.driver.load("££££    \r\n")
  expect rig.driver.load("A") fails :busy
  _ = rig.finish()
  expect rig.printer.paper == ["££££"] and not rig.driver.is_busy
}

test "the installed band is picked out from the others" {
  machine = machine_with(4, 1)
  bands = [Band(0, letters), Band(9, "ZYXWVUTSRQPONMLKJIHGFEDCBA"), Band(255, "AB".repeat(11))]
  (installed, expected) = each((0, "AB C"), (1, "ABZC"), (2, "AB"))
  var rig = Rig.with_bands(machine, bands, bands[installed])
  expect rig.driver.status(0s) == :searching
  rig.print("ABZC")
  expect rig.printer.paper == [expected]
  expect rig.status() == :ready(bands[installed].id)
}

test "nothing is printed with a band that the driver doesn't know" {
  machine = machine_with(4, 1)
  (band, is_listed) = each((Band(2, letters), false), (Band(1, letters + "Z"), true))
  var rig = Rig.with_bands(machine, [Band(1, letters)], band)
  rig.driver.load("ABC")
  rig.run(500)
  expect rig.printer.peak_load == 0
  expect rig.status() == if is_listed { :wrong_length(1) } else { :unknown_band(2) }
}

test "two bands can't share an id" {
  bands = [Band(1, letters), Band(2, letters), Band(1, letters)]
  expect Driver(machine_with(4, 1), bands) fails DuplicateBand { id: 1 }
}
