// Checks where each hammer landed, by the marks on either side of its strike. An order can't be
// called back, so a jolt just after one can spoil its letter, and all that can be done is to say
// so.

import ../machine { Machine, Pitch, Span, Timestamp }

// A strike is in doubt if it may be more than a tenth of a slug off center. A letter is clipped at
// an eighth.
const true_parts_of_slug = 10

// `steps` is how far past the latest mark the band should be when the hammer strikes, and `gap` is
// the time between marks that it was aimed by.
data Landing { at: Timestamp, steps: Int, gap: Duration }

pub type Landings {
  slug_pitch: Pitch,
  sensor_jitter: Span,
  awaited: List<Landing> = [],
  pub readonly doubtful: Size = 0,
}

pub fn Landings.new(machine: Machine) -> Landings {
  Landings { slug_pitch: machine.slug_pitch, sensor_jitter: machine.sensor_jitter }
}

// How many hammers have been ordered, and not yet checked.
pub fn Landings.unchecked(self) -> Size { @awaited.size }

// Notes a hammer that strikes at `at`, and is aimed this many steps past the latest mark.
pub fn Landings.add(edit self, at: Timestamp, steps: Int, gap: Duration) {
  @awaited.push(Landing { at, steps, gap })
}

// Checks the hammers that struck between two marks, which are one slug apart. Nothing shows when in
// between the band gained or lost time, so a strike is only true if the aim was good at both.
pub fn Landings.check(edit self, previous: Timestamp, latest: Timestamp) {
  for index in reverse 0..@awaited.size {
    landing = @awaited[index]
    if landing.at > latest {
      @awaited[index].steps -= @slug_pitch
      continue
    }

    // By the aim, the first of the two marks was due at this time.
    due = landing.at - landing.gap * landing.steps / @slug_pitch
    error = max((previous - due).abs(), (latest - landing.gap - due).abs())
    if (error + @sensor_jitter) * true_parts_of_slug > landing.gap { @doubtful += 1 }
    _ = @awaited.swap_remove(index)
  }
}

// After a missed or false mark, nothing shows where the band was when these hammers struck.
pub fn Landings.give_up(edit self) {
  @doubtful += @awaited.size
  @awaited.clear()
}
