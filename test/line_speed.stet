// Holds the driver to the README's table. The time is simulated, so each run gives the same
// figures. This prints fewer lines than the table did, so its means may be up to 1% worse.

import ../bench/pace
import ../demo/shop
import ../machine { PowerLimit }

table Row | power_limit: PowerLimit | lines_a_minute: Int | worst_revolutions: F64 {
  two     | 2                       | 388                 | 1.49
  four    | 4                       | 675                 | 0.74
  eight   | 8                       | 996                 | 0.39
  sixteen | 16                      | 1447                | 0.26
}

fn main() {
  for row in Row.all {
    measured = pace.measure(shop.readme_band(), row.power_limit, 5000)
    if measured.lines_a_minute * 100 < row.lines_a_minute * 99
        or measured.worst_revolutions > row.worst_revolutions {
      panic("a power limit of {row.power_limit} is slower than the README says: {measured}")
    }
  }
}
