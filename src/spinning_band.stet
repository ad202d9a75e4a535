// The simulator's band and its sensor. It shares no arithmetic with the driver, so that each can
// catch the other's mistakes.

import math { tau }
import random
import ../band { Band }
import ../machine { Mark, Span, Timestamp }

pub type Flutter = F64 where 0.0 <= it <= 0.25

pub type PartOfSlug = F64 where 0.0 <= it < 1.0

// From this mark of the run on, or from a part of a slug `past` it, the mean time between two marks
// is `gap`.
pub data SpeedChange { mark: Size, gap: Span, past: PartOfSlug = 0.0 }

// How many slugs the band has moved by then.
fn SpeedChange.place(self) -> F64 { F64(@mark) + @past }

pub data Motion {
  // The mean time between two marks, until the first of `changes`.
  gap: Span = 532us,
  // In the order that they happen. They're fixed at the start, since the simulator works out where
  // a hammer will land as soon as it's ordered.
  changes: List<SpeedChange> = [],
  // How far the speed swings to either side of its mean at the time, as a fraction of that.
  flutter: Flutter = 0.01,
  // The most that the sensor is early or late.
  jitter: Duration = 1us,
  // Decides the jitter, and where the band starts.
  seed: Int = 0,
} where jitter >= 0s and every i in 1..changes.size { changes[i - 1].place() <= changes[i].place() }

// The speed swings up and down once in this many slugs.
const flutter_length = 1000.0

// How far flutter has put the band behind, in mean gaps, once it has moved this many slugs.
fn Motion.sway(self, slugs: F64) -> F64 {
  @flutter * flutter_length / tau * (tau * slugs / flutter_length).sin()
}

// The band's travel from one change of speed to the next. It starts `from` slugs into the run, and
// the band is then `delay` later than if it had always had this mean `gap`, both in microseconds.
data Stretch { from: F64, gap: F64, delay: F64 }

fn Motion.stretches(self) -> List<Stretch> {
  var stretch = Stretch { from: 0.0, gap: F64(@gap.micros()), delay: 0.0 }
  var stretches: List<Stretch> = [stretch]
  for change in @changes {
    (from, gap) = (change.place(), F64(change.gap.micros()))
    delay = stretch.delay + (stretch.gap - gap) * (from + @sway(from))
    stretch = Stretch { from, gap, delay }
    stretches.push(stretch)
  }

  stretches
}

pub type SpinningBand {
  letters: List<Char>,
  is_wide: List<Bool>,
  motion: Motion,
  stretches: List<Stretch>,
  // Which of them the latest mark was in.
  current: Size = 0,
  rng: random.Rng,
  first_slug: Size,
  // How many slugs the band had moved when its latest mark passed the sensor.
  pub readonly marks_passed: Size = 0,
}

pub fn SpinningBand.new(band: Band, motion: Motion) -> SpinningBand {
  var rng = random.new(motion.seed)
  first_slug = rng.below(band.slug_count)
  SpinningBand {
    letters: band.letters,
    is_wide: timing_track(band),
    motion,
    stretches: motion.stretches(),
    rng,
    first_slug,
  }
}

// Puts another band on the same drive, at any position.
pub fn SpinningBand.change(edit self, band: Band) {
  @letters = band.letters
  @is_wide = timing_track(band)
  @first_slug = @rng.below(band.slug_count)
}

// Says for each slug whether its mark is wide.
pub fn timing_track(band: Band) -> List<Bool> {
  var label = "nWWWn"
  for bit in reverse 0..8 {
    label.add(if ((band.id >> bit) & 1) == 1 { "Wn" } else { "nW" })
  }

  var track = List.filled(band.slug_count, false)
  for i, width in label.bytes {
    track[(i + 1 - label.size).floor_mod(track.size)] = width == 'W'
  }

  track
}

// Moves the band on by one slug.
pub fn SpinningBand.next_mark(edit self) -> Mark {
  @marks_passed += 1
  slugs = F64(@marks_passed)
  @current = @stretch_at(slugs, @current)
  micros = @micros_to_move(slugs, @current).round().to_int() else panic("the time overflowed")
  jitter = @rng.between(-@motion.jitter.micros(), @motion.jitter.micros())
  Mark { at: (micros + jitter) * 1us, is_wide: @is_wide[@slug_at_sensor()] }
}

// The slug whose mark passed the sensor last.
pub fn SpinningBand.slug_at_sensor(self) -> Int { (@first_slug + @marks_passed) % @letters.size }

// Returns the letter that's nearest to a point on the print line, and how far off center it is.
// `slugs_from_sensor` and that distance are both measured in slugs.
pub fn SpinningBand.letter_at(self, slugs_from_sensor: F64, at: Timestamp) -> (Char, F64) {
  place = @slugs_moved(F64(at.micros())) + slugs_from_sensor
  nearest = place.round().to_int() else panic("the band's travel overflowed")
  (@letters[(@first_slug + nearest).floor_mod(@letters.size)], (place - place.round()).abs())
}

// Which stretch the band is in once it has moved this far. It only searches on from `earliest`, so
// that a run doesn't slow down as the changes behind it pile up.
fn SpinningBand.stretch_at(self, slugs: F64, earliest: Size) -> Size {
  var stretch = earliest
  while @stretches.get(stretch + 1) is some(next) and next.from <= slugs { stretch += 1 }
  stretch
}

// When the band has moved this far, which has to be within that stretch.
fn SpinningBand.micros_to_move(self, slugs: F64, stretch: Size) -> F64 {
  Stretch { gap, delay, .. } = @stretches[stretch]
  gap * slugs + gap * @motion.sway(slugs) + delay
}

// Inverts micros_to_move, for a time from the latest mark on. The speed is even from each mark or
// change to the next.
fn SpinningBand.slugs_moved(self, micros: F64) -> F64 {
  var from = F64(@marks_passed), stretch = @current
  loop {
    stretch = @stretch_at(from, stretch)
    to = min(from.floor() + 1.0, @stretches.get(stretch + 1)?.from else F64.infinity())
    end = @micros_to_move(to, stretch)
    if micros <= end {
      start = @micros_to_move(from, stretch)
      return from + (to - from) * (micros - start) / (end - start)
    }

    from = to
  }
}
