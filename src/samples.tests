// A machine and a form for the tests to share.

import ../form { Form, Stop }
import ../machine { Machine, PowerLimit, Span }

// Its hammers take from 1,050 to 1,350 microseconds.
pub fn machine_with(columns: Size, power_limit: PowerLimit) -> Machine {
  Machine {
    flight_times: List.filled_by(columns, column => Span(1050us + (column * 97 % 301) * 1us)),
    rebound_time: 800us,
    power_limit,
    slug_pitch: 4,
    column_pitch: 3,
    shortest_gap: 505us,
    longest_gap: 560us,
  }
}

pub fn short_form() -> Form {
  Form(10, [(1, 1), (2, 4), (2, 7), (12, 9)].map(((channel, line)) => Stop { channel, line }))
}
