import ../demo/shop { machine_with }
import ../machine { Pitch, PowerLimit, Span }

// A is common, D appears once, and Z not at all.
const band_letters = "ABACABACABACABACABACABAD"

type Letter = Char where it is 'A'..='D' | 'Z' | ' '
type Line = List<Letter> where it.size <= 40
type Few = u16 where 1 <= it <= 4
type SmallPitch = Pitch where it <= 7

data Case { line: Line, limit: Few, slug_pitch: SmallPitch, column_pitch: SmallPitch, origin: u8 }

fn Case.machine(self) -> Machine {
  Machine { ..machine_with(40, @limit), slug_pitch: @slug_pitch, column_pitch: @column_pitch }
}

fn planned(machine: Machine, line: [Char], origin: Size, start: Size) -> List<Strike> {
  var planner = Planner(machine)
  planner.plan(line, Band(1, band_letters), origin, _ => start)
  planner.strikes
}

// The plain version has no index. It returns the letter that's exactly in front of a column.
fn letter_at(machine: Machine, origin: Size, column: Size, step: Int) -> Char? {
  place = origin * machine.slug_pitch + step + column * machine.column_pitch
  if place % machine.slug_pitch != 0 { return none }
  Char(band_letters[place / machine.slug_pitch % band_letters.size])
}

// The first whole step after firing, for a strike at `step` on a band that's at its fastest.
fn first_step_of(machine: Machine, column: Size, step: Int) -> Int {
  flight = machine.flight_times[column] + 1us  // This allows for the timer's rounding.
  var first = step
  while machine.shortest_gap * (step - first + 1) <= flight * machine.slug_pitch { first -= 1 }

  first
}

test "each letter gets one strike, on the right slug and within the power limit" (
  case: Case,
  start: u8,
) {
  machine = case.machine()
  line = case.line.map(letter => Char(letter))
  strikes = planned(machine, line, case.origin, start)
  expect strikes.map(strike => -strike.first_step).is_sorted()
  for column, letter in line {
    expect strikes.count(strike => strike.column == column) == Int(letter is 'A'..='D')
  }

  for strike in strikes {
    expect letter_at(machine, case.origin, strike.column, strike.step) == line[strike.column]
    expect start <= strike.first_step == first_step_of(machine, strike.column, strike.step)
    expect strikes.count(other => other.first_step <= strike.step <= other.step) <= case.limit
  }
}

test "a letter is only let past when there's no power for it" (case: Case, start: u8) {
  machine = case.machine()
  line = case.line.map(letter => Char(letter))
  strikes = planned(machine, line, case.origin, start)
  for strike in strikes {
    for step in 0..strike.step {
      if letter_at(machine, case.origin, strike.column, step) != line[strike.column] { continue }
      first = first_step_of(machine, strike.column, step)
      if first < start { continue }

      others = strikes.filter(other => other.column != strike.column)
      flight = List.filled_by(step - first + 1, i => first + i)
      expect flight.any(
        at => others.count(other => other.first_step <= at <= other.step) == case.limit
      )
    }
  }
}

test "a rare letter goes before a common one that would block it" {
  // The A could be struck at step 88, but the only D comes by at step 89.
  strikes = planned(machine_with(2, 1), ['A', 'D'], 0, 80)
  expect strikes.map(strike => (strike.column, strike.step)) == [(0, 104), (1, 89)]
}

test "a column that has to wait doesn't hold up the others" {
  var planner = Planner(machine_with(2, 2))
  planner.plan(['A', 'A'], Band(1, band_letters), 0, column => if column == 0 { 100 } else { 0 })
  expect planner.strikes.map(strike => (strike.column, strike.step)) == [(0, 112), (1, 13)]
}

test "a plan leaves nothing behind for the next one" {
  machine = machine_with(4, 1)
  var planner = Planner(machine)
  for _ in 0..2 {
    planner.plan("ABCD".char_list(), Band(1, band_letters), 3, _ => 5)
  }

  expect planner.strikes == planned(machine, "ABCD".char_list(), 3, 5)
}

test "a line is planned with each limit at either end" {
  flight = each(Span(1us), Span(1s))
  gap = each(Span(1us), Span(1s))
  machine = Machine {
    flight_times: List.filled(132, flight),
    rebound_time: 1s,
    power_limit: each(PowerLimit(1), PowerLimit(65535)),
    slug_pitch: each(Pitch(1), Pitch(255)),
    column_pitch: each(Pitch(1), Pitch(255)),
    shortest_gap: gap,
    longest_gap: gap,
  }

  for slug_count in [21, 65536] {
    band = Band(1, "A".repeat(slug_count - 1) + "B")
    for letter in ['A', 'B'] {
      var planner = Planner(machine)
      planner.plan(List<Char>.filled(132, letter), band, slug_count - 1, _ => 1)
      strikes = planner.strikes
      expect strikes.map(strike => strike.column).sorted() == List.filled_by(132, i => Size(i))
      for strike in strikes {
        place = strike.step + strike.column * machine.column_pitch
        expect place % machine.slug_pitch == 0
        expect (place / machine.slug_pitch % slug_count == 0) == (letter == 'B')
        load = strikes.count(other => other.first_step <= strike.step <= other.step)
        expect load <= machine.power_limit
      }
    }
  }
}
