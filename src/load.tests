type Few = u16 where 1 <= it <= 3
type Step = Int where 0 <= it <= 20
type Length = Int where 1 <= it <= 8
type Action = reserve(Step, Length) | clear

test "a load agrees with a count for every step, wherever its two parts meet" (
  actions: List<Action>,
  limit: Few,
  near_steps: Step,
) {
  var load = Load(limit, near_steps), counts = [0; 30]
  for action in actions {
    match action {
      :reserve(first, length) => {
        last = first + length - 1
        free = load.reserve(first, last)
        expect (free is none) == counts[first..=last].all(count => count < limit)
        if free is some(step) {
          // The planner skips to this step, so no flight that starts before it may fit.
          expect step > first
          for skipped in first..step { expect counts[skipped..].first_items(length).has(limit) }
        } else {
          for edit count in counts[first..=last] { count += 1 }
        }
      }
      :clear => {
        load.clear()
        counts.fill(0)
      }
    }
  }
}

test "a load's memory depends on its flights, and not on their steps" {
  var load = Load(1)
  for i in 0..132 { expect load.reserve(i << 40, (i << 40) + (1 << 30)) is none }
  expect load.near.size <= ordinary_steps and load.far.size <= 2 * 132 + 1
}
