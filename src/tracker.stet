// Follows the timing marks, to learn which band is installed, where it is and how fast it's moving.

import ./history { has_gaps, has_label, has_no_label, has_no_stop }
import ./label
import ./phase { BadMark, Phase }
import ./speed { Speed, speed_gaps }
import ../machine { Machine, Mark, Span, Timestamp }

// Where the band was at a mark.
pub data Position {
  band_id: u8,
  slug_count: Size,
  // The slug that was in front of column 0.
  slug: Size,
  at: Timestamp,
  // How long the band took to move its last `speed_gaps` slugs.
  recent_time: Duration,
  // Whether its speed has been even enough to aim by.
  is_steady: Bool,
}

pub fn Position.mean_gap(self) -> Duration { @recent_time / speed_gaps }

// How long after the mark the band will have moved this many steps.
pub fn Position.time_to_move(self, steps: Int, machine: Machine) -> Duration {
  @recent_time * steps / (speed_gaps * machine.slug_pitch)
}

// How many steps the band needs to use up this much time, rounded up.
pub fn Position.steps_in(self, time: Duration, machine: Machine) -> Int {
  (time * (speed_gaps * machine.slug_pitch)).micros().ceil_div(@recent_time.micros())
}

pub type Tracker {
  pub readonly shortest_gap: Span,
  pub readonly longest_gap: Span,
  speed: Speed,
  pub readonly last_mark_at: Timestamp? = none,
  // How many marks have come since the last one that was missed or false.
  pub readonly unbroken_marks: Size = 0,
  // Whether a mark has been late or early, and the position hasn't been known since.
  pub readonly is_recovering: Bool = false,
  // A bit for each recent mark, which is 1 for a wide one. The newest is the lowest bit.
  widths: u64 = 0,
  phase: Phase = :unknown,
  // Every mark so far, and how many there were when the band's length was last counted.
  pub readonly marks: ProofOnly<List<Mark>> = proof_only([]),
  measured_at: ProofOnly<Tally> = proof_only(Tally { marks: 0 }),
  // The first of the unbroken marks, if it lost a band that was being followed. The claims still
  // speak of it once the band is found again.
  bad_mark: ProofOnly<BadMark?> = proof_only(none),
}
  claim @last_mark_at == @marks.last()?.at
  claim has_gaps(@marks, @marks.size - @unbroken_marks, @marks.size, @shortest_gap, @longest_gap)
  claim every age in 0..min(@unbroken_marks, speed_gaps) {
    @speed.recent_marks[(@unbroken_marks - 1 - age) % speed_gaps]
      == @marks[@marks.size - 1 - age].at
  }
  claim every age in 0..label.size {
    if age < @marks.size {
      (((@widths >> age) & 1) == 1) == @marks[@marks.size - 1 - age].is_wide
    }
  }

  // What the marks have shown, in each phase.
  claim if @phase is :measuring(id, marks) { @counts_from_label(id, marks) }
  claim if @phase is :following(band, slug) {
    @counts_from_label(band.id, slug)
      and slug < band.slug_count
      and @shows_revolution(band.id, band.slug_count, @measured_at.marks)
      and @shows_label_in_place(band.id, band.slug_count)
  }

  // A band's length only outlasts its position across one bad mark, and until the next whole label.
  claim if @phase is :lost(band, bad_mark) {
    @bad_mark == bad_mark
      and @shows_revolution(band.id, band.slug_count, @measured_at.marks)
      and @shows_bad_mark(band.id)
      and has_no_label(@marks, @marks.size - @unbroken_marks + label.size, @marks.size + 1)
  }

// A count of marks that has no limit, since they can go on for ever. A plain Int in a ProofOnly
// would have to be proved to fit 64 bits.
spec data Tally { marks: Int }

// Says that the latest label had this id, and ended `count` marks ago. It was read whole, with no
// mark missed in it or since.
spec fn Tracker.counts_from_label(self, id: u8, count: Int) -> Bool {
  @unbroken_marks >= label.size + count
    and has_label(@marks, @marks.size - count, id)
    and has_no_label(@marks, @marks.size - count + 1, @marks.size + 1)
}

// Says that the latest label had this id and ended `slug` marks ago, and that every mark from its
// first to the latest came on time.
pub spec fn Tracker.shows_position(self, id: u8, slug: Int) -> Bool {
  end = @marks.size - slug
  has_label(@marks, end, id)
    and has_no_label(@marks, end + 1, @marks.size + 1)
    and has_gaps(@marks, end - label.size, @marks.size, @shortest_gap, @longest_gap)
}

// Says that a label of this id ended at `end`, and another `slug_count` marks before that, with
// none in between and every mark on time. Nor have the marks since stopped for long enough to
// change the band.
pub spec fn Tracker.shows_revolution(self, id: u8, slug_count: Int, end: Int) -> Bool {
  has_label(@marks, end, id)
    and has_label(@marks, end - slug_count, id)
    and has_no_label(@marks, end - slug_count + 1, end)
    and has_gaps(@marks, end - slug_count - label.size, end, @shortest_gap, @longest_gap)
    and has_no_stop(@marks, end - 1, @longest_gap * 2)
}

// Where the last label before the latest bad mark ended.
spec fn Tracker.counted_from(self) -> Int {
  @marks.size - @unbroken_marks - (@bad_mark?.marks_before else 0)
}

// Says that the first of the unbroken marks was late or early, and that before it they had all come
// on time since a whole label of this id began, with no other label.
spec fn Tracker.shows_bad_mark(self, id: u8) -> Bool {
  bad = @marks.size - @unbroken_marks
  from = @counted_from()
  @bad_mark is some(bad_mark)
    and @measured_at.marks <= from
    and 0 < bad < @marks.size
    and has_label(@marks, from, id)
    and has_no_label(@marks, from + 1, bad + 1)
    and has_gaps(@marks, from - label.size, bad, @shortest_gap, @longest_gap)
    and if bad_mark.is_late {
      @marks[bad].at - @marks[bad - 1].at > @longest_gap
    } else {
      @marks[bad].at - @marks[bad - 1].at < @shortest_gap
    }
}

// Says that after the latest bad mark, a label is expected to end at `end`.
spec fn Tracker.expects_label(self, end: Int, slug_count: Int) -> Bool {
  count = end - @counted_from()
  slug_count > 0
    and @bad_mark is some(bad_mark)
    and (count % slug_count == 0
      or (bad_mark.is_late and (count + 1) % slug_count == 0)
      or (not bad_mark.is_late and (count - 1) % slug_count == 0))
}

// Says that the latest label either completed the count of a revolution, or was the first whole one
// after a single bad mark and ended where it was expected.
pub spec fn Tracker.shows_label_in_place(self, id: u8, slug_count: Int) -> Bool {
  bad = @marks.size - @unbroken_marks
  end = @marks.size - @slug()
  end == @measured_at.marks
    or (@shows_bad_mark(id)
      and bad + label.size <= end
      and has_no_label(@marks, bad + label.size, end)
      and @expects_label(end, slug_count))
}

// Says that the marks have identified a band with this id and length, and show where it is now.
pub spec fn Tracker.shows_place_on(self, id: u8, slug_count: Int) -> Bool {
  @shows_position(id, @slug())
    and @shows_revolution(id, slug_count, @measured_at.marks)
    and @shows_label_in_place(id, slug_count)
}

// Says the same of some band.
pub spec fn Tracker.shows_band(self) -> Bool {
  @phase is :following(band, _) and @shows_place_on(band.id, band.slug_count)
}

// The slug that's in front of column 0, if the position is known.
pub spec fn Tracker.slug(self) -> Int {
  if @phase is :following(_, slug) { slug } else { 0 }
}

// Says that the position is known, on a band with this id and length.
pub spec fn Tracker.follows(self, id: u8, slug_count: Int) -> Bool {
  @phase is :following(band, _) and band.id == id and band.slug_count == slug_count
}

// Says that `position` is the one for the latest mark.
pub spec fn Tracker.is_at(self, position: Position) -> Bool {
  @follows(position.band_id, position.slug_count)
    and position.slug == @slug()
    and @marks.size > speed_gaps
    and position.at == @marks[@marks.size - 1].at
    and position.recent_time == position.at - @marks[@marks.size - 1 - speed_gaps].at
}

pub fn Tracker.new(machine: Machine) -> Tracker {
  Tracker {
    shortest_gap: machine.shortest_gap,
    longest_gap: machine.longest_gap,
    speed: Speed(machine),
  }
}

// Takes the next mark, and returns the band's position if that's known.
pub fn Tracker.observe(edit self, mark: Mark) -> Position? {
  claim @unbroken_marks == if (old self).is_on_time(mark.at) { old @unbroken_marks + 1 } else { 1 }
  claim @last_mark_at == mark.at
  claim @shortest_gap == old @shortest_gap and @longest_gap == old @longest_gap
  claim if result is some(position) {
    position.at == mark.at and @unbroken_marks >= label.size + position.slug
  }

  claim @marks == old @marks + [mark]
  claim if result is some(position) {
    @is_at(position)
      and @shows_position(position.band_id, position.slug)
      and @shows_revolution(position.band_id, position.slug_count, @measured_at.marks)
  }

  spec is_bad = old @last_mark_at is not none and not (old self).is_on_time(mark.at)
  claim @is_recovering == (result is none and (is_bad or old @is_recovering))

  // From one known position to the next, it's the same band, and it has moved by one slug.
  claim if result is some(position) {
    every id: u8 {
      every slug_count: Size {
        if (old self).follows(id, slug_count) {
          position.band_id == id
            and if position.slug_count == slug_count {
              position.slug == ((old self).slug() + 1) % slug_count
            }
        }
      }
    }
  }

  // One bad mark doesn't lose the band's length, and nor does the wait for a whole label. If that's
  // the band's own, it gives the position where it's expected, and elsewhere counts for nothing.
  spec is_on_time = (old self).is_on_time(mark.at)
  claim if not is_on_time and not (old self).has_stopped(mark.at) {
    match old @phase {
      :following(band, _) => @phase is :lost(kept, _) and kept == band
      else => @phase == :unknown
    }
  }

  claim if old @phase is :lost(band, _) and is_on_time {
    if @unbroken_marks < label.size or has_no_label(@marks, @marks.size, @marks.size + 1) {
      @phase == old @phase
    } else if has_label(@marks, @marks.size, band.id) {
      if @expects_label(@marks.size, band.slug_count) {
        result is not none and @follows(band.id, band.slug_count)
      } else {
        @phase == :unknown
      }
    }
  }

  if not @is_on_time(mark.at) {
    // A longer silence could hide a change to a band with the same id.
    @phase = if @has_stopped(mark.at) {
      :unknown
    } else {
      @phase.after_bad_mark(@is_overdue(mark.at))
    }

    @bad_mark = proof_only(if @phase is :lost(_, bad_mark) { bad_mark } else { none })
    if @last_mark_at is not none { @is_recovering = true }  // The very first mark isn't a bad one.
    @unbroken_marks = 0
  }

  recent_time = @speed.measure(mark.at, @unbroken_marks)
  @last_mark_at = mark.at
  @marks = proof_only(@marks + [mark])
  proof history.keeps_labels(old @marks, mark)
  @unbroken_marks += 1
  @widths = (@widths <<% 1) | u64(mark.is_wide)
  @phase = @phase.after_mark(@widths)

  if @unbroken_marks >= label.size and label.read_id(u32.wrap(@widths)) is some(id) {
    prove has_label(@marks, @marks.size, id)
    prove not has_no_label(@marks, @marks.size, @marks.size + 1)
    if @phase.marks_since_label(id) is not none {
      @measured_at = proof_only(Tally { marks: @marks.size })
    }

    @phase = @phase.after_label(id, @unbroken_marks)
  } else {
    @phase = @phase.after_no_label()
  }

  :following(band, slug) = @phase else return none
  @is_recovering = false
  Position {
    band_id: band.id,
    slug_count: band.slug_count,
    slug,
    at: mark.at,
    recent_time,
    is_steady: @speed.is_steady(),
  }
}

// A late mark means that one was missed, and an early one that the sensor saw one that isn't there.
pub fn Tracker.is_on_time(self, at: Timestamp) -> Bool {
  @last_mark_at is some(last) and @shortest_gap <= at - last <= @longest_gap
}

// Says whether the next mark should have come by now.
pub fn Tracker.is_overdue(self, now: Timestamp) -> Bool {
  @last_mark_at is some(last) and now - last > @longest_gap
}

// Says whether the sensor was silent for longer than one missed mark can explain.
fn Tracker.has_stopped(self, at: Timestamp) -> Bool {
  @last_mark_at is some(last) and at - last > @longest_gap * 2
}
