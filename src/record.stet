// Reads the carriage control at the start of a mainframe's print record.

import ../form { Movement }

// `movement` comes before the text is printed.
pub data Record { movement: Movement, unknown_control: Char?, text: Str }

table movement_for(control: Char) -> Movement? {
  ' '       => :space(1)
  '0'       => :space(2)
  '-'       => :space(3)
  '+'       => :stay
  '1'..='9' => :skip(Int(control) - Int('0'))
  'A'..='C' => :skip(Int(control) - Int('A') + 10)
  else      => none
}

// A control that's unknown, or absent, counts as a space.
pub fn Record.new(record: Str) -> Record {
  control = record.chars.first()
    else return Record { movement: :space(1), unknown_control: none, text: record }

  text = record[control.utf8_size()..]
  match movement_for(control) {
    some(movement) => Record { movement, unknown_control: none, text }
    none => Record { movement: :space(1), unknown_control: control, text }
  }
}
