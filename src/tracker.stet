// Follows the timing marks, to learn which band is installed, where it is and how fast it's moving.

import ./history { has_gaps, has_label, has_no_label, has_no_stop }
import ./label
import ./speed { Speed, speed_gaps }
import ../machine { Machine, Mark, Span, Timestamp }

// Where the band was at a mark.
pub data Position {
  band_id: u8,
  slug_count: Size,
  // The slug that was in front of column 0.
  slug: Size,
  at: Timestamp,
  // How long the band took to move its last `speed_gaps` slugs.
  recent_time: Duration,
  // Whether its speed has been even enough to aim by.
  is_steady: Bool,
}

pub fn Position.mean_gap(self) -> Duration { @recent_time / speed_gaps }

// How long after the mark the band will have moved this many steps.
pub fn Position.time_to_move(self, steps: Int, machine: Machine) -> Duration {
  @recent_time * steps / (speed_gaps * machine.slug_pitch)
}

// How many steps the band needs to use up this much time, rounded up.
pub fn Position.steps_in(self, time: Duration, machine: Machine) -> Int {
  (time * (speed_gaps * machine.slug_pitch)).micros().ceil_div(@recent_time.micros())
}

// A band's id, and a number of marks since its label.
data Count { band_id: u8, marks: Size }

// A mark that was late or early, and how many came between it and the label before.
data BadMark { is_late: Bool, marks_before: Size }

// Says whether the band's label may end with this many more marks, counting the bad one. A late
// mark may have left the count one short, and an early one may have added one.
fn BadMark.allows_label(self, marks_since: Size, slug_count: Size) -> Bool {
  count = @marks_before + marks_since
  corrected = if @is_late { count + 1 } else { count - 1 }
  count % slug_count == 0 or corrected % slug_count == 0
}

pub type Tracker {
  pub readonly shortest_gap: Span,
  pub readonly longest_gap: Span,
  speed: Speed,
  pub readonly last_mark_at: Timestamp? = none,
  // How many marks have come since the last one that was missed or false.
  pub readonly unbroken_marks: Size = 0,
  // Whether a mark has been late or early, and the position hasn't been known since.
  pub readonly is_recovering: Bool = false,
  widths: u64 = 0,
  since_label: Count? = none,
  // The count from one label to the next. It outlasts a single bad mark, so that one label is then
  // enough to find the position again, if it ends where it's expected.
  revolution: Count? = none,
  // The first of the unbroken marks, if it ended a count from a label.
  bad_mark: BadMark? = none,
  // Every mark so far, and how many there were when `revolution` was counted.
  pub readonly marks: ProofOnly<List<Mark>> = proof_only([]),
  pub readonly measured_at: ProofOnly<Tally> = proof_only(Tally { marks: 0 }),
}
  claim @last_mark_at == @marks.last()?.at
  claim has_gaps(@marks, @marks.size - @unbroken_marks, @marks.size, @shortest_gap, @longest_gap)
  claim every age in 0..min(@unbroken_marks, speed_gaps) {
    @speed.recent_marks[(@unbroken_marks - 1 - age) % speed_gaps]
      == @marks[@marks.size - 1 - age].at
  }
  claim every age in 0..21 {
    if age < @marks.size {
      (((@widths >> age) & 1) == 1) == @marks[@marks.size - 1 - age].is_wide
    }
  }

  // Marks are only counted from a label that was read whole, with none missed in it or since.
  claim if @since_label is some(count) { @unbroken_marks >= label.size + count.marks }
  claim if @since_label is some(count) {
    has_label(@marks, @marks.size - count.marks, count.band_id)
      and has_no_label(@marks, @marks.size - count.marks + 1, @marks.size + 1)
  }
  claim if @revolution is some(count) {
    @shows_revolution(count.band_id, count.marks, @measured_at.marks)
  }
  claim if @since_label is some(count) and @revolution is some(revolution) {
    count.band_id == revolution.band_id and count.marks < revolution.marks
  }

  // A band's length only outlasts its position across one bad mark, and until the next whole label.
  claim if @revolution is some(revolution) and @since_label is none {
    @shows_bad_mark(revolution.band_id)
      and has_no_label(@marks, @marks.size - @unbroken_marks + label.size, @marks.size + 1)
  }
  claim if @revolution is some(revolution) and @since_label is not none {
    @shows_label_in_place(revolution.band_id, revolution.marks)
  }

pub spec data Tally { marks: Int }

// Says that the latest label had this id and ended `slug` marks ago, and that every mark from its
// first to the latest came on time.
pub spec fn Tracker.shows_position(self, id: u8, slug: Int) -> Bool {
  end = @marks.size - slug
  has_label(@marks, end, id)
    and has_no_label(@marks, end + 1, @marks.size + 1)
    and has_gaps(@marks, end - label.size, @marks.size, @shortest_gap, @longest_gap)
}

// Says that a label of this id ended at `end`, and another `slug_count` marks before that, with
// none in between and every mark on time. Nor have the marks since stopped for long enough to
// change the band.
pub spec fn Tracker.shows_revolution(self, id: u8, slug_count: Int, end: Int) -> Bool {
  has_label(@marks, end, id)
    and has_label(@marks, end - slug_count, id)
    and has_no_label(@marks, end - slug_count + 1, end)
    and has_gaps(@marks, end - slug_count - label.size, end, @shortest_gap, @longest_gap)
    and has_no_stop(@marks, end - 1, @longest_gap * 2)
}

// Where the last label before the latest bad mark ended.
spec fn Tracker.counted_from(self) -> Int {
  @marks.size - @unbroken_marks - (@bad_mark?.marks_before else 0)
}

// Says that the first of the unbroken marks was late or early, and that before it they had all come
// on time since a whole label of this id began, with no other label.
spec fn Tracker.shows_bad_mark(self, id: u8) -> Bool {
  bad = @marks.size - @unbroken_marks
  from = @counted_from()
  @bad_mark is some(bad_mark)
    and @measured_at.marks <= from
    and 0 < bad < @marks.size
    and has_label(@marks, from, id)
    and has_no_label(@marks, from + 1, bad + 1)
    and has_gaps(@marks, from - label.size, bad, @shortest_gap, @longest_gap)
    and if bad_mark.is_late {
      @marks[bad].at - @marks[bad - 1].at > @longest_gap
    } else {
      @marks[bad].at - @marks[bad - 1].at < @shortest_gap
    }
}

// Says that after the latest bad mark, a label is expected to end at `end`.
spec fn Tracker.expects_label(self, end: Int, slug_count: Int) -> Bool {
  count = end - @counted_from()
  slug_count > 0
    and @bad_mark is some(bad_mark)
    and (count % slug_count == 0
      or (bad_mark.is_late and (count + 1) % slug_count == 0)
      or (not bad_mark.is_late and (count - 1) % slug_count == 0))
}

// Says that the latest label either completed the count of a revolution, or was the first whole one
// after a single bad mark and ended where it was expected.
pub spec fn Tracker.shows_label_in_place(self, id: u8, slug_count: Int) -> Bool {
  bad = @marks.size - @unbroken_marks
  end = @marks.size - @slug()
  end == @measured_at.marks
    or (@shows_bad_mark(id)
      and bad + label.size <= end
      and has_no_label(@marks, bad + label.size, end)
      and @expects_label(end, slug_count))
}

// Says that the marks have identified a band with this id and length, and show where it is now.
pub spec fn Tracker.shows_place_on(self, id: u8, slug_count: Int) -> Bool {
  @shows_position(id, @slug())
    and @shows_revolution(id, slug_count, @measured_at.marks)
    and @shows_label_in_place(id, slug_count)
}

// Says the same of some band.
pub spec fn Tracker.shows_band(self) -> Bool {
  @revolution is some(count) and @shows_place_on(count.band_id, count.marks)
}

// The slug that's in front of column 0, if the position is known.
pub spec fn Tracker.slug(self) -> Int { @since_label?.marks else 0 }

// Says that the position is known, on a band with this id and length.
pub spec fn Tracker.follows(self, id: u8, slug_count: Int) -> Bool {
  @since_label is not none
    and @revolution is some(count)
    and count.band_id == id
    and count.marks == slug_count
}

// Says that `position` is the one for the latest mark.
pub spec fn Tracker.is_at(self, position: Position) -> Bool {
  @follows(position.band_id, position.slug_count)
    and position.slug == @slug()
    and @marks.size > speed_gaps
    and position.at == @marks[@marks.size - 1].at
    and position.recent_time == position.at - @marks[@marks.size - 1 - speed_gaps].at
}

pub fn Tracker.new(machine: Machine) -> Tracker {
  Tracker {
    shortest_gap: machine.shortest_gap,
    longest_gap: machine.longest_gap,
    speed: Speed(machine),
  }
}

// Takes the next mark, and returns the band's position if that's known.
pub fn Tracker.observe(edit self, mark: Mark) -> Position? {
  claim @unbroken_marks == if (old self).is_on_time(mark.at) { old @unbroken_marks + 1 } else { 1 }
  claim @last_mark_at == mark.at
  claim @shortest_gap == old @shortest_gap and @longest_gap == old @longest_gap
  claim if result is some(position) {
    position.at == mark.at and @unbroken_marks >= label.size + position.slug
  }

  claim @marks == old @marks + [mark]
  claim if result is some(position) {
    @is_at(position)
      and @shows_position(position.band_id, position.slug)
      and @shows_revolution(position.band_id, position.slug_count, @measured_at.marks)
  }

  spec is_bad = old @last_mark_at is not none and not (old self).is_on_time(mark.at)
  claim @is_recovering == (result is none and (is_bad or old @is_recovering))

  // From one known position to the next, it's the same band, and it has moved by one slug.
  claim if result is some(position) {
    every id: u8 {
      every slug_count: Size {
        if (old self).follows(id, slug_count) {
          position.band_id == id
            and if position.slug_count == slug_count {
              position.slug == ((old self).slug() + 1) % slug_count
            }
        }
      }
    }
  }

  // One bad mark doesn't lose the band's length, and nor does the wait for a whole label. If that's
  // the band's own, it gives the position where it's expected, and elsewhere counts for nothing.
  spec is_on_time = (old self).is_on_time(mark.at)
  claim if old @since_label is not none and not is_on_time and not (old self).has_stopped(mark.at) {
    @revolution == old @revolution
  }

  claim if old @revolution is some(band) and old @since_label is none and is_on_time {
    if @unbroken_marks < label.size or has_no_label(@marks, @marks.size, @marks.size + 1) {
      @revolution == band and @since_label is none
    } else if has_label(@marks, @marks.size, band.band_id) {
      if @expects_label(@marks.size, band.marks) {
        result is not none and @revolution == band
      } else {
        @revolution is none and @since_label is none
      }
    }
  }

  if not @is_on_time(mark.at) {
    // A longer silence, or a burst of noise, could hide a change to a band with the same id.
    if @has_stopped(mark.at) or @since_label is none { @revolution = none }
    is_late = @is_overdue(mark.at)
    @bad_mark = @since_label.map(count => BadMark { is_late, marks_before: count.marks })
    if @last_mark_at is not none { @is_recovering = true }  // The very first mark isn't a bad one.
    @unbroken_marks = 0
    @since_label = none
  }

  recent_time = @speed.measure(mark.at, @unbroken_marks)
  @last_mark_at = mark.at
  @marks = proof_only(@marks + [mark])
  proof history.keeps_labels(old @marks, mark)
  @unbroken_marks += 1
  @widths = (@widths <<% 1) | u64(mark.is_wide)
  if edit @since_label is some(count) { count.marks += 1 }

  // Counting on past a label that wasn't read would take two revolutions for one. This looks back
  // by a label's length, so as not to see the start of one that's still arriving.
  if @since_label is some(count)
      and count.marks >= 2 * label.size
      and label.is_likely(u32.wrap(@widths >> label.size)) {
    @since_label = none
    @revolution = none
  }

  if @unbroken_marks >= label.size and label.read_id(u32.wrap(@widths)) is some(band_id) {
    prove has_label(@marks, @marks.size, band_id)
    prove not has_no_label(@marks, @marks.size, @marks.size + 1)
    if @since_label?.band_id == band_id {
      @revolution = @since_label
      @measured_at = proof_only(Tally { marks: @marks.size })
    } else if @revolution is some(known) and known.band_id == band_id {
      bad_mark = @bad_mark else panic("a band's length was kept without a count or a bad mark")
      if not bad_mark.allows_label(@unbroken_marks, known.marks) {
        // Either the label was forged or the count is wrong, so neither can be trusted.
        @revolution = none
        return none
      }
    } else {
      @revolution = none
    }

    @since_label = Count { band_id, marks: 0 }
  }

  count = try @since_label
  revolution = try @revolution
  if count.marks >= revolution.marks {
    // The label didn't come round when it should have, so neither count can be trusted.
    @since_label = none
    @revolution = none
    return none
  }

  @is_recovering = false
  Position {
    band_id: count.band_id,
    slug_count: revolution.marks,
    slug: count.marks,
    at: mark.at,
    recent_time,
    is_steady: @speed.is_steady(),
  }
}

// A late mark means that one was missed, and an early one that the sensor saw one that isn't there.
pub fn Tracker.is_on_time(self, at: Timestamp) -> Bool {
  @last_mark_at is some(last) and @shortest_gap <= at - last <= @longest_gap
}

// Says whether the next mark should have come by now.
pub fn Tracker.is_overdue(self, now: Timestamp) -> Bool {
  @last_mark_at is some(last) and now - last > @longest_gap
}

// Says whether the sensor was silent for longer than one missed mark can explain.
fn Tracker.has_stopped(self, at: Timestamp) -> Bool {
  @last_mark_at is some(last) and at - last > @longest_gap * 2
}
