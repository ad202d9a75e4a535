// A simulated band printer. It puts on the paper whichever letter is in front of a hammer when that
// lands, and it panics if the driver breaks one of the printer's rules.

pub module

import ./band { Band }
import ./machine { Column, LineCount, Machine, Mark, Mechanism, Span, Timestamp }
import ./src/bearings { Bearings }
import ./src/spinning_band { SpinningBand }

pub type Motion = spinning_band.Motion
pub type SpeedChange = spinning_band.SpeedChange
pub type Flutter = spinning_band.Flutter
pub type PartOfSlug = spinning_band.PartOfSlug

// What can go wrong at the sensor. It can miss a mark, misread its width, or report the last one a
// second time.
pub type Fault = missed | misread | doubled

// A letter that's further off center than this, in slugs, is partly cut off.
const clipping_distance = 0.125

const marks_lost_in_change = 100

data Flight { column: Column, fired_at: Timestamp, strikes_at: Timestamp }

pub type Printer {
  machine: Machine,
  band: SpinningBand,
  // A feed takes `feed_time` for its first line, and `slew_time` for each further one.
  feed_time: Span,
  slew_time: Span,
  // The time of the latest mark.
  pub readonly now: Timestamp = 0s,
  // How long after a mark the driver's orders arrive.
  pub latency: Duration = 0s,
  // A jolt can spoil the aim of a hammer that's already ordered. With this set, a clipped letter is
  // counted, and isn't a panic.
  pub allows_clipping: Bool = false,
  pub readonly clipped_letters: Size = 0,
  // With this set, a column may be struck again before the paper moves.
  pub allows_overprinting: Bool = false,
  // The lines that have been fed out, without their trailing spaces. Each has the first letter that
  // was struck in each column, and skipped ones are blank.
  pub readonly paper: List<Text> = [],
  // The most hammers that have been in flight at once.
  pub readonly peak_load: Size = 0,
  // The furthest that a letter has been off center, in slugs.
  pub readonly worst_aim: F64 = 0.0,
  // The longest that the paper has waited after a line's last hammer cleared.
  pub readonly worst_feed_delay: Duration = 0s,
  // When the latest feed ends.
  pub readonly paper_rests_at: Timestamp = 0s,
  // What was struck first in each column of the current line.
  line: List<Char?>,
  // The letters that were struck over another, in order, by their row of the paper and column.
  overprints: Map<(Size, Column), Text> = Map(),
  // The hammers that were ordered since the last feed, less some that have cleared.
  flights: List<Flight> = [],
  faults: Deque<Fault> = Deque(),
  bearings: Bearings = :no_mark(false),
}
  // The timer never goes back.
  claim every method { @now >= old @now }

pub fn Printer.new(
  machine: Machine,
  band: Band,
  motion: Motion = Motion {},
  feed_time: Span = 14ms,
  slew_time: Span = 2ms,
) -> Printer {
  line = List<Char?>.filled(machine.columns(), none)
  Printer { machine, band: SpinningBand(band, motion), feed_time, slew_time, line }
}

// Returns every letter that was struck at one place, in order. `row` is an index of `paper`, or its
// size for the line that hasn't been fed out yet.
pub fn Printer.letters_at(self, row: Size, column: Column) -> Text {
  require row <= @paper.size, column < @line.size

  first = if row == @paper.size { @line[column] } else { @paper[row].chars.get(column) }
  var letters = ""
  if first is some(letter) and letter != ' ' { letters.push_char(letter) }
  if @overprints.get((row, column)) is some(later) { letters.add(later) }
  letters
}

// Makes the next mark go wrong. Several faults go to as many marks in a row.
pub fn Printer.inject(edit self, fault: Fault) { @faults.push_back(fault) }

// Swaps the band, as an operator would. The marks stop while the gate is open.
pub fn Printer.change_band(edit self, band: Band) {
  @band.change(band)
  for _ in 0..marks_lost_in_change { @faults.push_front(:missed) }
}

// Runs the printer until its sensor reports a mark. One that jitter would put before the last has
// that one's time.
pub fn Printer.next_mark(edit self) -> Mark {
  claim result.at == @now

  var fault = @faults.pop_front()
  while fault == :missed {
    _ = @band.next_mark()
    @bearings = @bearings.after_missed_mark()
    fault = @faults.pop_front()
  }

  if fault == :doubled {
    @bearings = @bearings.after_doubled_mark()
    @now += 1us
    return Mark { at: @now, is_wide: false }
  }

  mark = @band.next_mark()
  @now = max(@now, mark.at)
  @bearings = @bearings.after_true_mark(ends_label: @band.slug_at_sensor() == 0)
  Mark { at: @now, is_wide: mark.is_wide != (fault == :misread) }
}

pub Printer is Mechanism {
  fn fire(edit self, column: Column, at: Timestamp) -> Bool {
    if at < @now + @latency { return false }
    if @bearings != :known {
      panic("a hammer was fired while the band's position was unknown")
    }

    if at > @now + @machine.longest_gap { panic("a hammer was set to fire after a mark is due") }
    if at < @paper_rests_at { panic("a hammer was fired at moving paper") }
    is_overprint = @line[column] is not none
    if is_overprint and not @allows_overprinting { panic("column {column} was struck twice") }

    rebound = @machine.rebound_time
    @flights.retain(flight => flight.strikes_at + rebound > @now)
    if @flights.any(flight => flight.column == column and at < flight.strikes_at + rebound) {
      panic("the hammer in column {column} was fired before it had cleared")
    }

    strikes_at = at + @machine.flight_times[column]
    @draw_power(Flight { column, fired_at: at, strikes_at })

    slugs_from_sensor = F64(column * @machine.column_pitch) / F64(@machine.slug_pitch)
    (letter, off_center) = @band.letter_at(slugs_from_sensor, strikes_at)
    if off_center > clipping_distance {
      if not @allows_clipping { panic("the letter in column {column} was clipped") }
      @clipped_letters += 1
    }

    @worst_aim = max(@worst_aim, off_center)
    if is_overprint {
      @overprints.get_or_insert((@paper.size, column), "").push_char(letter)
    } else {
      @line[column] = letter
    }

    true
  }

  fn advance_paper(edit self, lines: LineCount, at: Timestamp) -> Timestamp {
    if @bearings.is_lost() {
      panic("the paper was advanced while the band's position was unknown")
    }

    start = max(at, @now + @latency)
    if start < @paper_rests_at { panic("the paper was advanced while it was still moving") }
    if @flights.map(flight => flight.strikes_at).max() is some(last_strike) {
      delay = start - (last_strike + @machine.rebound_time)
      if delay < 0s { panic("the paper moved before the hammers had cleared") }
      @worst_feed_delay = max(@worst_feed_delay, delay)
    }

    var text = ""
    for struck in @line { text.push_char(struck else ' ') }
    @paper.push(text.trim_end())
    @paper.grow_by(lines - 1, "")
    @line.fill(none)
    @flights.clear()
    @paper_rests_at = start + @feed_time + @slew_time * (lines - 1)
    @paper_rests_at
  }
}

fn Printer.draw_power(edit self, flight: Flight) {
  @flights.push(flight)

  // The load only rises when a hammer is fired.
  for peak in @flights {
    if not (flight.fired_at <= peak.fired_at <= flight.strikes_at) { continue }
    load = @flights.count(other => other.fired_at <= peak.fired_at <= other.strikes_at)
    if load > @machine.power_limit { panic("{load} hammers were in flight at once") }
    @peak_load = max(@peak_load, load)
  }
}
