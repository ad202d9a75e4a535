// A preprinted form, and how far each movement of the paper goes on it.

pub module

import ./machine { LineCount }

const channel_count = 12

// Pages and lines both count from 1.
pub data Place { page: Int, line: LineCount }

pub Place is Shown {
  fn text(self) -> Text { "{@page}:{@line}" }
}

pub type Spacing = Int where 1 <= it <= 3

// The paper can stay where it is, space some lines, or skip to a channel's next stop.
pub type Movement = stay | space(Spacing) | skip(Int)

// How many lines a movement comes to.
pub type Distance = Int where 0 <= it <= 255

// A line at which a skip to this channel ends.
pub data Stop { channel: Int, line: Int }

pub type FormError = bad_length(Int) | bad_channel(Stop) | bad_line(Stop)

FormError is Shown {
  fn text(self) -> Text {
    match self {
      :bad_length(length) => "a form needs 1 to 255 lines, and not {length}"
      :bad_channel(stop) => "channels go from 1 to {channel_count}, so there's no {stop.channel}"
      :bad_line(stop) => "the form has no line {stop.line} for channel {stop.channel} to stop at"
    }
  }
}

pub data NoStop { channel: Int }

pub type Form { pub readonly length: LineCount, pub readonly stops: Set<Stop> }
  claim every stop in @stops { 1 <= stop.line <= @length }

// `length` is the number of lines on a page.
pub fn Form.new(length: Int, stops: [Stop]) -> Form fails FormError {
  claim never panics
  claim succeeds
    == (1 <= length <= 255
      and every stop in stops { 1 <= stop.channel <= 12 and 1 <= stop.line <= length })
  claim if succeeds {
    result.length == length and every stop: Stop { result.stops.has(stop) == stops.has(stop) }
  }

  lines = LineCount.of(length) else fail :bad_length(length)
  for stop in stops {
    if not (1 <= stop.channel <= channel_count) { fail :bad_channel(stop) }
    if not (1 <= stop.line <= length) { fail :bad_line(stop) }
  }

  Form { length: lines, stops: Set.of(stops) }
}

// The form that a driver starts with.
pub fn Form.default() -> Form {
  Form { length: 66, stops: Set.of([Stop { channel: 1, line: 1 }]) }
}

// How many lines there are between the top of page 1 and a place.
pub spec fn Form.row_of(self, place: Place) -> Int { (place.page - 1) * @length + place.line - 1 }

// Returns the place that's this many lines further on.
pub fn Form.place_after(self, place: Place, lines: Distance) -> Place {
  claim @row_of(result) == @row_of(place) + lines and result.line <= @length

  lines_above = place.line - 1 + lines
  Place { page: place.page + lines_above / @length, line: lines_above % @length + 1 }
}

// Returns how far it is from a line to line 1 of the next page.
pub fn Form.distance_to_next_page(self, from: LineCount) -> LineCount {
  require from <= @length

  @length - from + 1
}

// Says that a movement isn't a skip to a channel with no stop.
pub spec fn Form.allows(self, movement: Movement) -> Bool {
  :skip(channel) = movement else return true
  any stop in @stops { stop.channel == channel }
}

// Says that a channel stops at a line, whose number keeps counting into the next page.
spec fn Form.stops_at(self, channel: Int, line: Int) -> Bool {
  any stop in @stops {
    stop.channel == channel and (stop.line == line or stop.line + @length == line)
  }
}

// Says that a movement from a line comes to this many lines.
pub spec fn Form.moves_by(self, from: Int, movement: Movement, lines: Int) -> Bool {
  match movement {
    :stay => lines == 0
    :space(spacing) => lines == spacing
    :skip(channel) => lines >= 1
      and @stops_at(channel, from + lines)
      and every line in from + 1..from + lines { not @stops_at(channel, line) }
  }
}

// Returns how far a movement goes from a line. Line 0 is the one before a page's first.
pub fn Form.distance(self, from: Size, movement: Movement) -> Distance fails NoStop {
  require from <= @length

  claim succeeds == @allows(movement)
  claim if succeeds { @moves_by(from, movement, result) }

  match movement {
    :stay => 0
    :space(lines) => lines
    :skip(channel) => @distance_to_stop(from, channel) else fail NoStop { channel }
  }
}

fn Form.distance_to_stop(self, from: Size, channel: Int) -> Distance? {
  proved require from <= @length

  for lines in 1..@length + 1 {
    invariant every stop in @stops {
      stop.channel != channel
        or not (from < stop.line < from + lines or from < stop.line + @length < from + lines)
    }

    line = if from + lines <= @length { from + lines } else { from + lines - @length }
    if @stops.has(Stop { channel, line }) { return lines }
  }

  none
}
