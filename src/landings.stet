// Checks where each hammer landed, by the marks on either side of its strike. An order can't be
// called back, so a jolt just after one can spoil its letter, and all that can be done is to say
// so.

import ../machine { Machine, Pitch, Span, Timestamp }

// A strike is in doubt if it may be more than a tenth of a slug off center. A letter is clipped at
// an eighth.
const true_parts_of_slug = 10

// `steps` is how far past the latest mark the band should be when the hammer strikes.
data Landing { at: Timestamp, steps: Int }

pub type Landings {
  slug_pitch: Pitch,
  sensor_jitter: Span,
  awaited: List<Landing> = [],
  pub readonly doubtful: Size = 0,
}

pub fn Landings.new(machine: Machine) -> Landings {
  Landings { slug_pitch: machine.slug_pitch, sensor_jitter: machine.sensor_jitter }
}

// How many hammers have been ordered, and not yet checked.
pub fn Landings.unchecked(self) -> Size { @awaited.size }

// Notes a hammer that strikes at `at`, and is aimed this many steps past the latest mark.
pub fn Landings.add(edit self, at: Timestamp, steps: Int) { @awaited.push(Landing { at, steps }) }

// Checks the hammers that struck between two marks, which are one slug apart.
pub fn Landings.check(edit self, previous: Timestamp, latest: Timestamp) {
  gap = (latest - previous).micros()
  allowed = (gap - @sensor_jitter.micros() * true_parts_of_slug) * @slug_pitch
  for index in reverse 0..@awaited.size {
    landing = @awaited[index]
    if landing.at > latest {
      @awaited[index].steps -= @slug_pitch
      continue
    }

    // The strike was this much early or late, times slug_pitch.
    error = (landing.at - previous).micros() * @slug_pitch - gap * landing.steps
    if error.abs() * true_parts_of_slug > allowed { @doubtful += 1 }
    _ = @awaited.swap_remove(index)
  }
}

// After a missed or false mark, nothing shows where the band was when these hammers struck.
pub fn Landings.give_up(edit self) {
  @doubtful += @awaited.size
  @awaited.clear()
}
