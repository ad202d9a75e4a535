// Chooses when to strike each column of a line.
//
// Plans are made in steps of the band's travel and not in time, so they stay good as its speed
// drifts. A letter only ever meets a column on a whole step, so the most hammers are in flight on
// whole steps too, and it's enough to count them there.

import ../band { Band }
import ./load { Load }
import ../machine { Column, Machine }

// The hammer is in flight from `first_step` to `step`, when its letter is in front of it. Steps
// count from the mark at which the plan was made.
pub data Strike { column: Column, first_step: Int, step: Int }

// A column that has yet to be given a strike.
data Request {
  column: Column,
  // The first slug with its letter that it can reach.
  slug: Size,
  // When it would be struck if it had to let that slug pass.
  second_chance: Int,
}

spec fn is_for_letter(request: Request, line: [Char], band: Band) -> Bool {
  request.column < line.size
    and line[request.column] != ' '
    and band.letter_on(request.slug) == line[request.column]
}

pub type Planner {
  pub readonly machine: Machine,
  // For each column, how many whole steps pass during a flight, when the band is at its fastest.
  flight_steps: List<Size>,
  // What's left of the plan. The earliest first_step is last, where it's cheap to remove.
  pub readonly strikes: List<Strike> = [],
  // These are only kept so that each line can reuse their memory.
  requests: List<Request> = [],
  load: Load,
}

// Says that a letter is exactly in front of a column, this many steps after slug `origin` was in
// front of column 0.
pub spec fn is_in_front(
  letter: Char,
  column: Int,
  steps: Int,
  origin: Int,
  band: Band,
  machine: Machine,
) -> Bool {
  place = origin * machine.slug_pitch + steps + column * machine.column_pitch
  place.floor_mod(machine.slug_pitch) == 0
    and band.letter_on(place.floor_div(machine.slug_pitch)) == letter
}

// Steps can as well be counted from the next slug, even where that starts another revolution.
pub proof fn counts_from_next_slug(
  letter: Char,
  column: Int,
  steps: Int,
  origin: Int,
  band: Band,
  machine: Machine,
) {
  require 0 <= origin < band.slug_count, is_in_front(letter, column, steps, origin, band, machine)

  claim is_in_front(
    letter,
    column,
    steps - machine.slug_pitch,
    (origin + 1) % band.slug_count,
    band,
    machine,
  )

  if origin + 1 == band.slug_count {
    place = origin * machine.slug_pitch + steps + column * machine.column_pitch
    slug = place.floor_div(machine.slug_pitch)
    prove steps - machine.slug_pitch + column * machine.column_pitch
      == (slug - band.slug_count) * machine.slug_pitch
    prove band.letter_on(slug - band.slug_count) == band.letter_on(slug)
  }
}

pub fn Planner.new(machine: Machine) -> Planner {
  // The timer rounds to a microsecond, which could otherwise make two planned flights touch.
  flights = machine.flight_times.map(time => time + 1us)
  flight_steps = flights.map(time => Size(time * machine.slug_pitch / machine.shortest_gap))
  Planner { machine, flight_steps, load: Load(machine.power_limit) }
}

// Plans a strike for each letter of `line` that the band has. `origin` is the slug that's in front
// of column 0 at step 0, and no hammer is in flight before step `start(column)`.
pub fn Planner.plan(
  edit self,
  line: [Char],
  band: Band,
  origin: Size,
  start: pure fn(Column) -> Size,
) {
  require line.size <= @flight_steps.size

  claim @machine == old @machine
  claim every strike in @strikes {
    strike.column < line.size
      and line[strike.column] != ' '
      and is_in_front(line[strike.column], strike.column, strike.step, origin, band, @machine)
  }

  claim every column, letter in line {
    @strikes.count(strike => strike.column == column)
      == Int(letter != ' ' and band.letters.has(letter))
  }

  @requests.clear()
  for column, letter in line {
    invariant every request in @requests { is_for_letter(request, line, band) }
    invariant every each in 0..line.size {
      @requests.count(request => request.column == each)
        == Int(each < column and line[each] != ' ' and band.letters.has(line[each]))
    }

    if letter == ' ' { continue }
    soonest = origin + @slugs_to_reach(column, start(column))
    slug = band.next_slug_with(letter, soonest) else continue
    second_chance = @meeting_step(next_pass(band, letter, slug + 1) - origin, column)
    @requests.push(Request { column, slug, second_chance })
  }

  // The columns that would hold the line up longest get the first pick of the power. Otherwise a
  // common letter could make a rare one wait for a whole revolution.
  @requests.sort_by_int(request => -request.second_chance)

  @strikes.clear()
  @load.clear()
  for i in 0..@requests.size {
    invariant every each in 0..line.size {
      @strikes.count(strike => strike.column == each)
        == @requests[..i].count(request => request.column == each)
    }

    request = @requests[i]
    strike = @reserve(request, line[request.column], band, origin)
    @strikes.push(strike)
  }

  @strikes.sort_by_int(strike => -strike.first_step)
}

pub spec fn Planner.strikes_for(self, column: Int) -> Int {
  @strikes.count(strike => strike.column == column)
}

pub fn Planner.remove(edit self, index: Size) {
  require index < @strikes.size

  claim every column: Int {
    @strikes_for(column)
      == (old self).strikes_for(column) - Int(column == old @strikes[index].column)
  }

  @strikes.remove(index)
}

pub fn Planner.clear(edit self) { @strikes.clear() }

// When a column meets the slug that's this many behind the origin.
fn Planner.meeting_step(self, slugs_behind: Int, column: Column) -> Int {
  slugs_behind * @machine.slug_pitch - column * @machine.column_pitch
}

// How far behind the origin the first slug is that a column can strike, if its hammer isn't in
// flight before step `start`.
fn Planner.slugs_to_reach(self, column: Column, start: Int) -> Int {
  (start + @flight_steps[column] + column * @machine.column_pitch).ceil_div(@machine.slug_pitch)
}

// Reserves power for the first pass of a letter at which there's enough for the whole flight.
fn Planner.reserve(edit self, request: Request, letter: Char, band: Band, origin: Size) -> Strike {
  proved require band.letter_on(request.slug) == letter

  claim identical(self, Planner { ..old self, load: @load })
  claim result.column == request.column
  claim is_in_front(letter, result.column, result.step, origin, band, @machine)

  column = request.column
  var slug = request.slug
  loop {
    invariant band.letter_on(slug) == letter

    step = @meeting_step(slug - origin, column)
    first_step = step - @flight_steps[column]
    free_step = @load.reserve(first_step, step) else return Strike { column, first_step, step }
    slug = next_pass(band, letter, origin + @slugs_to_reach(column, free_step))
  }
}

fn next_pass(band: Band, letter: Char, from: Size) -> Size {
  band.next_slug_with(letter, from) else panic("a letter that came by once will come again")
}
