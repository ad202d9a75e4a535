// The only code that moves the printer. The planner proposes strikes, and this refuses any that
// would strike a column twice in a line, fire a hammer that hasn't cleared, overload the power
// supply or hit moving paper.

import ../machine { Column, LineCount, Machine, Mechanism, Timestamp }

// A character that wasn't printed, because the band doesn't have it.
pub data Missing { column: Column, letter: Char }

pub data Flight { column: Column, fired_at: Timestamp, strikes_at: Timestamp }

const long_ago: Timestamp = -(1 << 60) * 1us

pub type Interlock {
  pub readonly machine: Machine,
  // The current line, with a space in place of each letter whose hammer has been fired.
  pub readonly unstruck: List<Char> = [],
  pub readonly last_strike_at: Timestamp = long_ago,
  pub readonly paper_rests_at: Timestamp = long_ago,
  pub readonly late_orders: Size = 0,
  // The power supply has a share for each hammer that it can drive. This has the time at which the
  // latest hammer on each share strikes.
  busy_until: List<Timestamp>,
  // For each column, when its hammer has cleared from its last strike.
  clears_at: List<Timestamp>,
  // Every hammer that has ever been fired.
  pub readonly flights: ProofOnly<List<Flight>> = proof_only([]),
  // The current line as it was loaded, and the columns of it that have been fired.
  pub readonly line: ProofOnly<List<Char>> = proof_only([]),
  pub readonly fired: ProofOnly<List<Column>> = proof_only([]),
}
  // There's no moment at which more hammers are in flight than the power limit allows.
  claim every time: Timestamp { in_flight(@flights, time) <= @machine.power_limit }
  claim every time: Timestamp {
    in_flight(@flights, time) <= @busy_until.count(until => until >= time)
  }
  claim @busy_until.size == @machine.power_limit
  claim every flight in @flights { flight.strikes_at <= @last_strike_at }
  claim @last_strike_at == long_ago
    or any flight in @flights { flight.strikes_at == @last_strike_at }

  // No hammer has ever been fired before it had cleared from its own earlier strikes.
  claim every i in 0..@flights.size {
    every j in 0..i {
      @flights[j].column != @flights[i].column
        or @flights[j].strikes_at + @machine.rebound_time <= @flights[i].fired_at
    }
  }
  claim @clears_at.size == @machine.columns()
  claim every flight in @flights {
    flight.column < @clears_at.size
      and flight.strikes_at + @machine.rebound_time <= @clears_at[flight.column]
  }

  // A column is either untouched, or it had a letter and has been fired exactly once.
  claim @unstruck.size == @line.size
  claim every column in @fired { column < @line.size }
  claim every column in 0..@line.size {
    if @unstruck[column] == @line[column] {
      @times_fired(column) == 0
    } else {
      @times_fired(column) == 1 and @unstruck[column] == ' '
    }
  }

spec fn in_flight(flights: [Flight], time: Timestamp) -> Int {
  flights.count(flight => flight.fired_at <= time <= flight.strikes_at)
}

pub spec fn Interlock.times_fired(self, column: Int) -> Int { @fired.count(each => each == column) }

// Says that the records have only been added to since `earlier`.
pub spec fn Interlock.keeps_records_of(self, earlier: Interlock) -> Bool {
  extends(@flights, earlier.flights) and extends(@fired, earlier.fired)
}

spec fn extends<T: Exact>(items: [T], start: [T]) -> Bool {
  start.size <= items.size and every i in 0..start.size { identical(items[i], start[i]) }
}

pub fn Interlock.new(machine: Machine) -> Interlock {
  Interlock {
    machine,
    busy_until: List.filled(machine.power_limit, long_ago),
    clears_at: List.filled(machine.columns(), long_ago),
  }
}

// The soonest that a column's hammer may be fired: once it has cleared, and the paper is at rest.
pub fn Interlock.ready_at(self, column: Column) -> Timestamp {
  require column < @machine.columns()

  max(@clears_at[column], @paper_rests_at)
}

pub fn Interlock.start_line(edit self, line: Str) {
  claim @line == line.char_list() and @fired.size == 0
  claim @flights == old @flights and @paper_rests_at == old @paper_rests_at

  @unstruck.clear()
  for letter in line.chars { @unstruck.push(letter) }
  @line = proof_only(@unstruck)
  @fired = proof_only([])
}

// Fires a hammer at `at` if that's safe, and returns whether it did.
pub fn Interlock.fire(edit self, column: Column, at: Timestamp) -> Bool {
  require column < @unstruck.size, column < @machine.columns()

  // The records that the type's claims speak of are exactly the orders that the mechanism took.
  claim Mechanism.fire.calls.size <= 1
  claim before Mechanism.fire(ordered, ordered_at) { ordered == column and ordered_at == at }
  claim result == (Mechanism.fire returned true)
  claim @line == old @line
  claim if result {
    flight = Flight { column, fired_at: at, strikes_at: at + @machine.flight_times[column] }
    @flights == old @flights + [flight] and @fired == old @fired + [column]
  } else {
    @flights == old @flights and @fired == old @fired
  }

  claim every other in 0..@unstruck.size {
    other == column or @unstruck[other] == old @unstruck[other]
  }

  // It only refuses for a reason.
  claim (Mechanism.fire called)
    == (old @unstruck[column] != ' '
      and at >= old @paper_rests_at
      and at >= old @clears_at[column]
      and any until in old @busy_until { until < at })

  claim before Mechanism.fire(_, ordered_at) { ordered_at >= old @paper_rests_at }
  claim Mechanism.advance_paper never called and @paper_rests_at == old @paper_rests_at

  if @unstruck[column] == ' ' or at < @ready_at(column) { return false }
  share = @busy_until.find_where(until => until < at) else return false
  if not Mechanism.fire(column, at) {
    @late_orders += 1
    return false
  }

  strikes_at = at + @machine.flight_times[column]
  @busy_until[share] = strikes_at
  @clears_at[column] = strikes_at + @machine.rebound_time
  @last_strike_at = max(@last_strike_at, strikes_at)
  @unstruck[column] = ' '
  @flights = proof_only(@flights + [Flight { column, fired_at: at, strikes_at }])
  @fired = proof_only(@fired + [column])
  true
}

// Advances the paper as soon as the last hammer clears.
pub fn Interlock.feed(edit self, lines: LineCount, now: Timestamp) {
  claim before Mechanism.advance_paper(_, at) {
    every flight in old @flights { at >= flight.strikes_at + old @machine.rebound_time }
  }

  claim before Mechanism.advance_paper(ordered, at) {
    ordered == lines and at >= old @paper_rests_at
  }

  // It waits for nothing but the last hammer and the feed before.
  claim before Mechanism.advance_paper(_, at) {
    at == now or at == old @paper_rests_at or at == old @last_strike_at + old @machine.rebound_time
  }

  claim Mechanism.advance_paper.calls.size == 1 and Mechanism.fire never called
  claim last Mechanism.advance_paper returned rests_at and @paper_rests_at == rests_at
  claim @flights == old @flights and @fired == old @fired and @line == old @line
  claim @unstruck == old @unstruck

  clears_at = @last_strike_at + @machine.rebound_time
  @paper_rests_at = Mechanism.advance_paper(lines, max(now, max(clears_at, @paper_rests_at)))
}

// Returns the letters of the current line whose hammers haven't been fired.
pub fn Interlock.letters_left(self) -> List<Missing> {
  claim lists_letters(result, @unstruck)

  var missing = List<Missing>()
  for column, letter in @unstruck {
    if letter != ' ' { missing.push(Missing { column, letter }) }
  }

  missing
}

// Says that `missing` has each letter of `line` that isn't a space, in its column, and no others.
pub spec fn lists_letters(missing: [Missing], line: [Char]) -> Bool {
  (every each in missing {
    each.column < line.size and each.letter == line[each.column] and each.letter != ' '
  })
    and every column in 0..line.size {
      line[column] == ' ' or any each in missing { each.column == column }
    }
}
