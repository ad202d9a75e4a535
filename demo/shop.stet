// The insurer's printer and its bands, for the demo, the benchmark and the tests.

import ../band { Band }
import ../machine { Machine, PowerLimit, Span }

const common = "ABCDEFGHIJKLMNOPQRSTUVWXYZ0123456789.,-/"
const symbols = ["$*&#%@'+", "=():;<>?", "£¢!\"_|[]", "^~\\`§±°¬"]

// The band in README.md has eight of each of 48 letters.
pub const readme_letters = (common + symbols[0]).repeat(8)

// Its hammers have worn unevenly, and take from 1,050 to 1,350 microseconds.
pub fn machine_with(columns: Size, power_limit: PowerLimit) -> Machine {
  Machine {
    flight_times: List.filled_by(columns, column => Span(1050us + (column * 97 % 301) * 1us)),
    rebound_time: 800us,
    power_limit,
    slug_pitch: 4,
    column_pitch: 3,
    shortest_gap: 505us,
    longest_gap: 560us,
  }
}

pub fn machine(power_limit: PowerLimit) -> Machine { machine_with(132, power_limit) }

// The machine in README.md has hammers that are all alike.
pub fn readme_machine() -> Machine {
  Machine { ..machine(8), flight_times: List.filled(132, Span(1200us)) }
}

pub fn readme_band(id: u8 = 48) -> Band { Band(id, readme_letters) }

// Both have 384 slugs. The second has more symbols, with only two of each.
pub fn bands() -> List<Band> {
  [readme_band(), Band(72, symbols.map(group => common + group).join("").repeat(2))]
}
