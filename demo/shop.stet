// The insurer's printer and its bands.

import ../band { Band }
import ../machine { Machine, PowerLimit, Span }

const common = "ABCDEFGHIJKLMNOPQRSTUVWXYZ0123456789.,-/"

// 132 columns, with hammers that have worn unevenly.
pub fn machine(power_limit: PowerLimit) -> Machine {
  Machine {
    flight_times: List.filled_by(132, column => Span(1050us + (column * 97 % 301) * 1us)),
    rebound_time: 800us,
    power_limit,
    slug_pitch: 4,
    column_pitch: 3,
    shortest_gap: 505us,
    longest_gap: 560us,
  }
}

// Both have 384 slugs. The first has eight of each letter. The second has more symbols, with only
// two of each.
pub fn bands() -> List<Band> {
  symbols = ["$*&#%@'+", "=():;<>?", "£¢!\"_|[]", "^~\\`§±°¬"]
  [
    Band(48, (common + symbols[0]).repeat(8)),
    Band(72, symbols.map(group => common + group).join("").repeat(2)),
  ]
}
