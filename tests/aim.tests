// The band changes speed within the machine's limits. Unless a test allows it, the simulator panics
// at a letter that's more than an eighth of a slug off center.

import ../demo/shop { machine_with }
import ../machine { Machine, Span }
import ../simulator { Fault, Motion, PartOfSlug, SpeedChange }
import ./rig { Rig }

const line = "POLICY 4471-B £980.25 OK"

// The band has been identified by this mark, wherever it started.
const first_change = 120

type Drift = Int where -1000 <= it <= 1000
type Drifts = List<Drift> where it.size <= 8
type Micros = Int where 507 <= it <= 848
type Marks = Int where 1 <= it <= 40
type Move = hold(Marks) | jump(Micros) | ramp(Drift, Marks)
type Moves = List<Move> where it.size <= 10
type Jitter = Int where 0 <= it <= 20
type Twentieths = Int where 1 <= it <= 15
type Swerve = Int where 0 <= it <= 170
type Stumble = List<Stretch> where it.size <= 6
type Glitches = List<Glitch> where it.size <= 20

// The sensor goes wrong, and then the band runs on for twice this many marks.
data Glitch { fault: Fault, marks: Marks }

// For this many twentieths of a slug, the band's gap is this many microseconds off its usual one.
data Stretch { twentieths: Twentieths, swerve: Swerve }

fn slow_host_machine() -> Machine { Machine { ..machine_with(24, 8), longest_gap: 850us } }

// A band whose gaps are these, from a mark on. It then stays at the last.
fn motion_with(start: Span, mark: Size, gaps: [Duration], jitter: Duration = 1us) -> Motion {
  changes = List.filled_by(gaps.size, i => SpeedChange { mark: mark + i, gap: Span(gaps[i]) })
  Motion { gap: start, changes, flutter: 0.0, jitter }
}

// The gaps of a band that slows by 1% a mark, from 532 to 840 microseconds.
fn coasting() -> List<Duration> {
  List.filled_by(46, i => Duration.from_float_seconds(0.000532 * 1.01.powi(i + 1)) else 0s)
}

// The feed is short, so that hammers are in flight for most of the time.
fn busy_rig(machine: Machine, motion: Motion) -> Rig { Rig(machine, motion, feed_time: 1ms) }

fn Rig.step_printing(edit self) {
  if not @driver.is_busy { @driver.load(line) }
  @step()
}

// Passes on the marks that it takes for every ordered hammer to land, and loads no more lines.
fn Rig.wind_down(edit self) {
  if @driver.is_busy { _ = @finish() }
  @run(5)
}

table Jolt | start: Span | seen_after: Int {
  slower   | 508us       | 1
  faster   | 557us       | 1
  lurch    | 532us       | 1
  coast    | 532us       | 3
}

fn Jolt.rig(self, mark: Size) -> Rig {
  (machine, gaps) = match self {
    :slower => (machine_with(24, 8), List.filled(1, 557us))
    :faster => (machine_with(24, 8), List.filled(1, 508us))
    :lurch => (slow_host_machine(), List.filled(1, 800us))
    :coast => (slow_host_machine(), coasting())
  }

  busy_rig(machine, motion_with(@start, mark, gaps))
}

test "firing stops as soon as the marks show a jolt, and resumes with a true aim" {
  jolt = each(Jolt.all)
  var clipped = 0
  for mark in first_change..first_change + 50 {
    var rig = jolt.rig(mark)
    rig.printer.allows_clipping = true
    for _ in 1..mark + jolt.seen_after { rig.step_printing() }

    rig.printer.allows_clipping = false
    rig.step_printing()
    expect rig.status() == :unsteady(1)
    lines = rig.printer.paper.size
    while rig.printer.paper.size < lines + 2 { rig.step_printing() }
    expect rig.printer.paper.last() == line

    rig.wind_down()
    expect rig.printer.clipped_letters <= rig.doubtful_strikes()
    clipped += rig.printer.clipped_letters
  }

  // No driver could save every letter, so this shows that the count was put to the test.
  expect clipped > 0
}

test "however the speed changes, no letter is spoiled without being counted" (moves: Moves) {
  var gaps = List<Duration>(), nanos = 532_000
  for move in moves {
    match move {
      :hold(marks) => gaps.grow_by(marks, nanos / 1000 * 1us)
      :jump(micros) => nanos = micros * 1000
      :ramp(drift, marks) => for _ in 0..marks {
        nanos = (nanos + drift * 5).clamp(507_000, 848_000)
        gaps.push(nanos / 1000 * 1us)
      }
    }
  }

  var rig = busy_rig(slow_host_machine(), motion_with(532us, first_change, gaps))
  var was_unsteady = false
  rig.printer.allows_clipping = true
  for _ in 0..first_change + gaps.size {
    rig.step_printing()
    was_unsteady = was_unsteady or rig.status() == :unsteady(1)
  }

  rig.wind_down()
  misprinted = rig.printer.paper.count(printed => printed != line)
  expect max(misprinted, rig.printer.clipped_letters) <= rig.doubtful_strikes()
  if not was_unsteady { expect misprinted == 0 and rig.printer.clipped_letters == 0 }
}

test "a letter that's clipped by a stumble between two marks is counted" {
  var clipped = 0
  for mark in first_change..first_change + 50 {
    changes = [SpeedChange { mark, gap: 848us }, SpeedChange { mark, gap: 532us, past: 0.4 }]
    var rig = busy_rig(slow_host_machine(), Motion { changes, flutter: 0.0 })
    rig.printer.allows_clipping = true
    for _ in 0..mark { rig.step_printing() }
    rig.wind_down()
    expect rig.printer.clipped_letters <= rig.doubtful_strikes()
    clipped += rig.printer.clipped_letters
  }

  expect clipped > 0
}

test "wherever a stumble starts and ends, no letter is spoiled without being counted" (
  stumble: Stumble,
  is_slower: Bool,
  seed: Int,
) {
  for mark in first_change..first_change + 10 {
    var changes = List<SpeedChange>(), place = mark * 20
    for stretch in stumble + [Stretch { twentieths: 1, swerve: 0 }] {
      gap = Span(678us + stretch.swerve * if is_slower { 1us } else { -1us })
      changes.push(SpeedChange { mark: place / 20, gap, past: PartOfSlug(F64(place % 20) / 20.0) })
      place += stretch.twentieths
    }

    // With one hammer at a time, a letter that's doubted can seldom hide another that isn't.
    machine = Machine { ..slow_host_machine(), power_limit: 1 }
    var rig = busy_rig(machine, Motion { gap: 678us, changes, flutter: 0.0, seed })
    rig.printer.allows_clipping = true
    for _ in 0..place / 20 + 10 { rig.step_printing() }
    expect rig.printer.clipped_letters <= rig.doubtful_strikes()
  }
}

test "a hammer that's in flight when the marks stop is in doubt, even before another comes" {
  var rig = Rig(machine_with(24, 8))
  rig.driver.load("A")
  _ = rig.finish()
  expect rig.driver.doubtful_strikes(rig.printer.now + 560us) == 0
  expect rig.driver.doubtful_strikes(rig.printer.now + 561us) == 1

  rig.printer.inject(:missed)
  for _ in 0..100 {
    rig.run(1)
    expect rig.doubtful_strikes() == 1
  }
}

test "a band that drifts by up to half a microsecond a mark prints without a pause" (
  drifts: Drifts,
) {
  var gaps = List<Duration>(), nanos = 700_000
  for drift in drifts {
    for _ in 0..30 {
      nanos += drift / 2
      gaps.push(nanos / 1000 * 1us)
    }
  }

  var rig = busy_rig(slow_host_machine(), motion_with(700us, first_change, gaps))
  for _ in 0..first_change { rig.step_printing() }
  for _ in 0..gaps.size + 100 {
    rig.step_printing()
    expect rig.status() == :ready(1)
  }

  expect rig.printer.paper.size > 0 and rig.printer.paper.all(printed => printed == line)
  expect rig.doubtful_strikes() == 0
}

test "the sample machine allows a gap to be 9 microseconds off the recent mean" {
  (step, is_steady) = each((-10us, false), (-9us, true), (9us, true), (10us, false))
  var rig = busy_rig(machine_with(24, 8), motion_with(532us, first_change, [532us + step], 0us))
  for _ in 0..=first_change { rig.step_printing() }
  expect rig.status() == if is_steady { :ready(1) } else { :unsteady(1) }

  // The longer runs allow the same step.
  for _ in 0..15 {
    rig.step_printing()
    expect rig.status() == if is_steady { :ready(1) } else { :unsteady(1) }
  }
}

test "nothing fires on a band that never settles" {
  period = each(1, 2, 5, 15)
  gaps = List.filled_by(400, i => if i / period % 2 == 0 { 508us } else { 557us })
  var rig = busy_rig(machine_with(24, 8), motion_with(532us, 0, gaps))
  for _ in 0..gaps.size { rig.step_printing() }
  expect rig.printer.peak_load == 0 and rig.status() == :unsteady(1)
}

test "a missed mark doesn't make a band that never settles look steady" {
  gaps = List.filled_by(400, i => if i / 26 % 2 == 0 { 508us } else { 557us })
  motion = Motion { ..motion_with(532us, 0, gaps), seed: each(0..4) }
  for marks_before in first_change..first_change + 100 {
    var rig = busy_rig(machine_with(24, 8), motion)
    for _ in 0..marks_before { rig.step_printing() }
    expect rig.printer.peak_load == 0

    rig.printer.inject(:missed)
    for _ in 0..100 { rig.step_printing() }
    expect rig.printer.peak_load == 0
  }
}

test "no run of sensor faults gets a band that never settles called ready" (
  glitches: Glitches,
  seed: Int,
) {
  // The mean takes 13 gaps to catch up with each surge, so the next always comes too soon.
  for period in 1..=28 by 3 {
    changes = List.filled_by(2000 / period, i => SpeedChange {
      mark: i * period,
      gap: if i % 2 == 0 { 508us } else { 557us },
    })

    var rig = busy_rig(machine_with(24, 8), Motion { changes, flutter: 0.0, seed })
    rig.run(first_change)
    for glitch in glitches {
      rig.printer.inject(glitch.fault)
      for _ in 0..2 * glitch.marks {
        rig.run(1)
        expect rig.status() is :searching | :unsteady(1)
      }
    }
  }
}

test "a noisy sensor prints without a pause once the machine declares its jitter" (seed: Int) {
  machine = Machine { ..machine_with(24, 8), sensor_jitter: 12us }
  var rig = busy_rig(machine, Motion { flutter: 0.0, jitter: 12us, seed })
  for _ in 0..first_change { rig.step_printing() }
  for _ in 0..300 {
    rig.step_printing()
    expect rig.status() == :ready(1)
  }

  expect rig.printer.paper.size > 0 and rig.printer.paper.all(printed => printed == line)
  expect rig.doubtful_strikes() == 0
}

test "a change of speed isn't taken for jitter, gap after gap" {
  machine = Machine { ..machine_with(24, 8), sensor_jitter: 12us }
  for mark in first_change..first_change + 50 {
    var rig = busy_rig(machine, motion_with(532us, mark, [557us], jitter: 0us))
    rig.printer.allows_clipping = true
    for _ in 0..=mark { rig.step_printing() }

    // At the next mark the band is 50 microseconds behind, and jitter can only explain 24.
    rig.printer.allows_clipping = false
    rig.step_printing()
    expect rig.status() == :unsteady(1)
  }
}

test "whatever the sensor's noise, no clipped letter is ordered once a jolt stands out from it" (
  jitter: Jitter,
  to_spare: Jitter,
  seed: Int,
) {
  declared = (jitter + to_spare).clamp(1, 20) * 1us
  machine = Machine { ..slow_host_machine(), sensor_jitter: Span(declared) }
  for step in -60..=60 by 3 {
    changes = [SpeedChange { mark: first_change, gap: Span(678us + step * 1us) }]
    motion = Motion { gap: 678us, changes, flutter: 0.0, jitter: jitter * 1us, seed }
    var rig = busy_rig(machine, motion)
    for marks in 1 - first_change..20 {
      // Noise at a run's two ends can hide some of the time that the band has gained or lost, and
      // the driver has to allow for more. This gives it until there's twice as much as both.
      gained = max(marks, 0) * step.abs() * 1us
      rig.printer.allows_clipping = gained < 4 * (jitter * 1us + declared)
      rig.step_printing()
    }

    expect rig.printer.clipped_letters <= rig.doubtful_strikes()
  }
}

test "nothing fires if a flight is too long for the sensor to aim" {
  machine = Machine { ..machine_with(24, 8), flight_times: List.filled(24, Span(1s)) }
  var rig = busy_rig(machine, Motion { flutter: 0.0 })
  for _ in 0..3000 { rig.step_printing() }
  expect rig.printer.peak_load == 0 and rig.status() == :unsteady(1)
}
