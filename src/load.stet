// Counts the hammers that a plan has in flight at each step.
//
// An ordinary plan is short, and a count for each step is quickest. But one can span billions of
// steps, so beyond `near_steps` only the changes in the count are stored, two for each flight.

import ../machine { PowerLimit }

// That's ten revolutions of an ordinary band. Any number would give the same plans.
const ordinary_steps = 1 << 14

// This many hammers are in flight, from this step until the next level's.
data Level { from: Size, hammers: u16 }

pub type Load {
  limit: PowerLimit,
  near_steps: Size,
  near: List<u16> = [],
  // In rising order of `from`. The last has no hammers.
  far: List<Level> = [Level { from: 0, hammers: 0 }],
}

pub fn Load.new(limit: PowerLimit, near_steps: Size = ordinary_steps) -> Load {
  Load { limit, near_steps }
}

pub fn Load.clear(edit self) {
  @near.clear()
  @far.clear()
  @far.push(Level { from: 0, hammers: 0 })
}

// Adds a flight that lasts from step `first` to step `last`, and returns none. If there's no power
// for some of it, this adds nothing, and returns the step after one such shortage.
pub fn Load.reserve(edit self, first: Size, last: Size) -> Int? {
  require first <= last

  (start, end) = (min(first, @near_steps), min(last + 1, @near_steps))
  @near.grow_to(end, 0)
  if @near[start..end].find_last(@limit) is some(full) { return start + full + 1 }
  if last >= @near_steps and @reserve_far(max(first, @near_steps), last) is some(free) {
    return free
  }

  for edit hammers in @near[start..end] { hammers += 1 }
  none
}

fn Load.reserve_far(edit self, first: Size, last: Size) -> Int? {
  var start = @far.partition_point(level => level.from <= first) - 1, end = start
  while end < @far.size and @far[end].from <= last {
    if @far[end].hammers == @limit { return @far[end + 1].from }
    end += 1
  }

  if @far.get(end)?.from != last + 1 { @far.insert(end, Level { ..@far[end - 1], from: last + 1 }) }
  if @far[start].from != first {
    @far.insert(start + 1, Level { ..@far[start], from: first })
    start += 1
    end += 1
  }

  for edit level in @far[start..end] { level.hammers += 1 }
  none
}
