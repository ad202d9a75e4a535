// The printer as the driver sees it: its measurements, its sensor and its moving parts.

pub module

// A reading of the printer's timer, which never goes back. Its zero can be anywhere.
pub type Timestamp = Duration

// One timing mark, as the sensor saw it. A slug's mark is sensed when that slug is in front of
// column 0.
pub data Mark { at: Timestamp, is_wide: Bool }

// Columns count from 0, and the band moves toward column 0.
pub type Column = Size

// The ranges keep the driver's arithmetic from overflowing, and are far beyond any real printer's.
pub type Span = Duration where 1us <= it <= 1s
pub type Pitch = Int where 1 <= it <= 255

pub type PowerLimit = u16 where it >= 1

// The length of a form, or of one feed of the paper. The longest feed skips a whole form.
pub type LineCount = Int where 1 <= it <= 255

pub data Machine {
  // For each column, the time from firing its hammer until that strikes.
  flight_times: List<Span>,
  // The time from a strike until the hammer is clear of the paper.
  rebound_time: Span,
  // The most hammers that may be in flight at once.
  power_limit: PowerLimit,
  // The spacing of slugs and of columns, as a ratio. Their unit of length is called a step. With 4
  // and 3, three slugs are as wide as four columns, and the band moves 4 steps between marks.
  slug_pitch: Pitch,
  column_pitch: Pitch,
  // The limits on the time between two marks, when the band is up to speed. If one gap could be
  // twice another, a missed mark would look like a slow band.
  shortest_gap: Span,
  longest_gap: Span,
  // The most that a mark's time is early or late, counting the timer's rounding. The driver takes
  // any more than this for a change in the band's speed.
  sensor_jitter: Span = 1us,
} where shortest_gap <= longest_gap and longest_gap < shortest_gap * 2

pub fn Machine.columns(self) -> Size { @flight_times.size }

// The printer's moving parts. Both operations set a hardware timer, and return without waiting.
pub port Mechanism {
  // Fires a column's hammer at `at`. If that time has passed, it does nothing and returns false.
  fire(column: Column, at: Timestamp) -> Bool

  // Feeds this many lines in one movement, starting at `at`, or at once if that time has passed.
  // Returns the time by which the paper will be at rest again. Earlier feeds may still be waiting
  // to start, but `at` is never before they end.
  advance_paper(lines: LineCount, at: Timestamp) -> Timestamp
}
