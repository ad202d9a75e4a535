// The simulated band's speed, as its marks show it.

import ../demo/shop { readme_band, readme_letters, readme_machine }
import ../machine { Span }
import ../simulator { Flutter, Motion, PartOfSlug, Printer, SpeedChange }
import ../src/spinning_band { SpinningBand }
import ./rig { Rig }

type Micros = Int where 1 <= it <= 1_000_000
type Sixteenths = Int where 0 <= it <= 800

// The band moves on by this many sixteenths of a slug, and then changes its speed.
data Shift { after: Sixteenths, gap: Micros }
type Shifts = List<Shift> where it.size <= 8

fn span(micros: Micros) -> Span { Span(Int(micros) * 1us) }

fn changes_for(shifts: [Shift]) -> List<SpeedChange> {
  var place = 0
  shifts.map(shift => {
    place += shift.after
    SpeedChange { mark: place / 16, gap: span(shift.gap), past: PartOfSlug(F64(place % 16) / 16.0) }
  })
}

fn printer_with(motion: Motion) -> Printer { Printer(readme_machine(), readme_band(), motion) }

// The time that the band takes from each mark to the next. The first gap ends at mark 1.
fn gaps(motion: Motion, count: Size) -> List<Duration> {
  var printer = printer_with(motion)
  List.filled_by(count, _ => {
    before = printer.now
    printer.next_mark().at - before
  })
}

test "a band that starts slowly flutters by 1% once it's up to speed, and prints" {
  (start, time_limit) = each((Span(3ms), 1s), (Span(100ms), 2s))
  motion = Motion { gap: start, changes: [SpeedChange { mark: 10, gap: 532us }] }
  expect gaps(motion, 1100)[100..].all(gap => 524us <= gap <= 540us)

  var rig = Rig.from_readme(motion: motion)
  rig.print("CLAIM 4471 PAID")
  expect rig.printer.paper == ["CLAIM 4471 PAID"]
  expect rig.printer.paper_rests_at <= time_limit
}

test "a band that slows down flutters by 1% of its new speed" {
  later = gaps(Motion { changes: [SpeedChange { mark: 10, gap: 5ms }], jitter: 0us }, 1100)[100..]
  expect ((try later.min()) - 4950us).abs() <= 2us and ((try later.max()) - 5050us).abs() <= 2us
}

// Each mark's time is rounded, so two gaps that should be the same can differ by a microsecond.
test "whatever its speeds, a band flutters like one that has always had its present speed" (
  start: Micros,
  shifts: Shifts,
  flutter: Flutter,
) {
  motion = Motion { gap: span(start), changes: changes_for(shifts), flutter, jitter: 0us }
  sensed = gaps(motion, 500)
  for i, mean in gaps(Motion { ..motion, flutter: 0.0 }, 500) {
    expect F64((sensed[i] - mean).abs().micros()) <= flutter * F64(mean.micros() + 1) + 2.0
  }

  for i, change in motion.changes {
    steady = gaps(Motion { ..motion, gap: change.gap, changes: [] }, 500)
    for mark in change.mark + Int(change.past > 0.0)..(motion.changes.get(i + 1)?.mark else 500) {
      expect (sensed[mark] - steady[mark]).abs() <= 1us
    }
  }
}

test "with no flutter, each gap is the time that its slug takes at each of its speeds" (
  start: Micros,
  shifts: Shifts,
) {
  motion = Motion { gap: span(start), changes: changes_for(shifts), flutter: 0.0, jitter: 0us }
  var printer = printer_with(motion), sixteenths_of_time = 0s
  for place in 0..16 * 420 {
    change = motion.changes.last_where(each => F64(each.mark) + each.past <= F64(place) / 16.0)
    sixteenths_of_time += change?.gap else motion.gap
    if place % 16 == 15 {
      expect printer.next_mark().at == (sixteenths_of_time + 8us) / 16
    }
  }
}

test "whatever its speeds, a hammer that's aimed far ahead finds each slug as its mark passes" (
  shifts: Shifts,
  flutter: Flutter,
) {
  // At these speeds, rounding a mark's time moves it by less than a five-hundredth of a slug.
  changes = changes_for(shifts.map(shift => Shift { ..shift, gap: max(shift.gap, 400) }))
  var band = SpinningBand(readme_band(), Motion { changes, flutter, jitter: 0us })
  for _ in 0..10 {
    earlier = copy band
    for _ in 0..42 {
      (letter, off_center) = earlier.letter_at(0.0, band.next_mark().at)
      expect letter == Char(readme_letters[band.slug_at_sensor()]) and off_center < 0.002
    }
  }
}

// Users compare runs, so these sums hold the marks of a seed to what they've always been.
test "a band with no changes of speed has the same marks from one release to the next" {
  (motion, sum) = each(
    (Motion {}, 22_165_992_231_106),
    (Motion { gap: 3ms, flutter: 0.25, jitter: 40us, seed: 7 }, 124_905_006_466_540),
  )

  var printer = printer_with(motion)
  expect List.filled_by(5000, i => i * printer.next_mark().at.micros()).sum() == sum
}

test "no mark comes before the last, however large the jitter is beside the gap" {
  motion = each(
    Motion { jitter: 400us },
    Motion { changes: [SpeedChange { mark: 10, gap: 3us }] },
    Motion { gap: 100ms, changes: [SpeedChange { mark: 10, gap: 532us }] },
  )

  expect gaps(motion, 1000).all(gap => gap >= 0s)
}

test "the timer doesn't go back at the first mark, or after a doubled one" {
  var printer = printer_with(Motion { gap: 1us, jitter: each(0us, 400us), seed: each(0..4) })
  expect printer.next_mark().at >= 0s
  for _ in 0..3 { printer.inject(:doubled) }
  expect List.filled_by(5, _ => printer.next_mark().at).is_sorted()
}

test "a mark that jitter would put before the last has that one's time, and no other mark moves" (
  gap: Micros,
  jitter: Micros,
  seed: Int,
) {
  motion = Motion { gap: span(gap), jitter: span(jitter), seed }
  var printer = printer_with(motion), band = SpinningBand(readme_band(), motion)
  for number in 0..100 {
    if number % 7 == 0 {
      printer.inject(:missed)
      _ = band.next_mark()
    }

    (last, jittered) = (printer.now, band.next_mark().at)
    expect printer.next_mark().at == if jittered < last { last } else { jittered }
  }
}
