// Measures the band's speed from the times of its marks, and judges whether that's even enough to
// aim by.

import ../machine { Machine, Span, Timestamp }

// The speed is averaged over this many gaps, which evens out the sensor's jitter. A label is
// longer, so they have all been seen by the time that the position is known.
pub const speed_gaps = 16

// A change of speed is looked for in runs of up to this many of the latest gaps. It adds up along a
// run, and jitter doesn't. A longer run would mostly be compared with itself.
const longest_run = speed_gaps / 2

// The band is steady while the aim is good to a twentieth of a slug. A letter is clipped at an
// eighth, which leaves room for a speed that goes on changing during a flight.
const steady_parts_of_slug = 20

pub type Speed {
  sensor_jitter: Span,
  // The longest from a mark until a hammer that was ordered at it strikes.
  lead_time: Duration,
  // A ring of the latest marks' times, by their numbers.
  pub readonly recent_marks: [Timestamp; speed_gaps] = [0s; speed_gaps],
  // How many more even gaps in a row it takes to make up for the latest uneven one.
  marks_to_settle: Size = 0,
}

pub fn Speed.new(machine: Machine) -> Speed {
  Speed {
    sensor_jitter: machine.sensor_jitter,
    lead_time: machine.longest_gap + (machine.flight_times.max() else 0s),
  }
}

pub fn Speed.is_steady(self) -> Bool { @marks_to_settle == 0 }

// Takes the next mark's time. `number` counts from 0 at the latest mark that was late or early.
// Once that's `speed_gaps` or more, this returns how long that many gaps have just taken.
pub fn Speed.measure(edit self, at: Timestamp, number: Size) -> Duration {
  recent_time = at - @recent_marks[number % speed_gaps]
  if number < speed_gaps {
    // There's no mean to compare this gap with, so it can't show that the band has settled.
    if @marks_to_settle > 0 { @marks_to_settle = speed_gaps }
  } else if not @is_even(at, number, recent_time) {
    @marks_to_settle = speed_gaps
  } else if @marks_to_settle > 0 {
    @marks_to_settle -= 1
  }

  @recent_marks[number % speed_gaps] = at
  recent_time
}

// The driver aims by the mean of the recent gaps. This says whether that aim would be good enough,
// even for the slowest hammer, if the band went on at the speed of any run of gaps that ends `at`.
fn Speed.is_even(self, at: Timestamp, number: Size, recent_time: Duration) -> Bool {
  jitter = @sensor_jitter.micros()
  recent = recent_time.micros()
  for gaps in 1..=longest_run {
    run = (at - @recent_marks[(number - gaps) % speed_gaps]).micros()

    // How far off the recent time could be for that speed, times `gaps`. Jitter at the run's two
    // ends can explain some of the difference, but it also blurs the recent time itself.
    difference = (run * speed_gaps - recent * gaps).abs()
    drift = max(difference - 2 * jitter * speed_gaps, 0) + 2 * jitter * gaps

    // The aim is off by jitter + drift * lead_time / recent, and a slug takes recent / speed_gaps.
    error = jitter * recent * gaps + drift * @lead_time.micros()
    if error * (speed_gaps * steady_parts_of_slug) > recent * recent * gaps { return false }
  }

  true
}
