// The only code that moves the printer. The planner proposes strikes, and this refuses any that
// would strike a column twice, overload the power supply or hit moving paper.

import ../machine { Column, Machine, Mechanism, Timestamp }

// A character that wasn't printed, because the band doesn't have it.
pub data Missing { column: Column, letter: Char }

const long_ago: Timestamp = -(1 << 60) * 1us

pub type Interlock {
  pub readonly machine: Machine,
  // The current line, with a space in place of each letter whose hammer has been fired.
  pub readonly unstruck: List<Char> = [],
  pub readonly last_strike_at: Timestamp = long_ago,
  pub readonly paper_rests_at: Timestamp = long_ago,
  pub readonly late_orders: Size = 0,
  // The power supply has a share for each hammer that it can drive. This has the time at which the
  // latest hammer on each share strikes.
  busy_until: List<Timestamp>,
}

pub fn Interlock.new(machine: Machine) -> Interlock {
  Interlock { machine, busy_until: List.filled(machine.power_limit, long_ago) }
}

pub fn Interlock.start_line(edit self, line: Str) {
  @unstruck.clear()
  for letter in line.chars { @unstruck.push(letter) }
}

// Fires a hammer at `at` if that's safe, and returns whether it did.
pub fn Interlock.fire(edit self, column: Column, at: Timestamp) -> Bool {
  require column < @unstruck.size, column < @machine.columns()

  if @unstruck[column] == ' ' or at < @paper_rests_at { return false }
  share = @busy_until.find_where(until => until < at) else return false
  if not Mechanism.fire(column, at) {
    @late_orders += 1
    return false
  }

  strikes_at = at + @machine.flight_times[column]
  @busy_until[share] = strikes_at
  @last_strike_at = max(@last_strike_at, strikes_at)
  @unstruck[column] = ' '
  true
}

// Advances the paper as soon as the last hammer clears, and returns the letters that are left.
pub fn Interlock.finish_line(edit self, now: Timestamp) -> List<Missing> {
  clears_at = @last_strike_at + @machine.rebound_time
  @paper_rests_at = Mechanism.advance_paper(max(now, max(clears_at, @paper_rests_at)))

  var missing = List<Missing>()
  for column, letter in @unstruck {
    if letter != ' ' { missing.push(Missing { column, letter }) }
  }

  @unstruck.clear()
  missing
}
