import ../band { Band }
import ./samples { machine_with }
import ./spinning_band { Motion, SpinningBand }

const slug_count = 48

type InGap = Int where 0 <= it <= 532

fn spinning(id: u8, seed: Int, slugs: Size = slug_count) -> SpinningBand {
  SpinningBand(Band(id, "A".repeat(slugs)), Motion { seed })
}

// Passes on marks until the position is known, and returns it and how many that took.
fn Tracker.find(edit self, edit band: SpinningBand) -> (Position, Int) {
  for marks in 1..1000 {
    if @observe(band.next_mark()) is some(position) { return (position, marks) }
  }

  panic("the position was never found")
}

test "a band is identified by two labels, and followed from then on" (id: u8, seed: Int) {
  var band = spinning(id, seed), tracker = Tracker(machine_with(1, 1))
  (first, marks) = tracker.find(edit band)
  expect first.band_id == id and first.slug_count == slug_count and first.slug == 0
  expect slug_count + 21 <= marks < 2 * slug_count + 21

  for _ in 0..3 * slug_count {
    expect tracker.observe(band.next_mark())?.slug == band.slug_at_sensor()
  }
}

test "after a missed mark, the position is unknown until a whole label has passed" {
  missed_slug = each(1..slug_count)
  var band = spinning(7, 0), tracker = Tracker(machine_with(1, 1))
  _ = tracker.find(edit band)
  for _ in 1..missed_slug { _ = tracker.observe(band.next_mark()) }
  _ = band.next_mark()

  (position, marks) = tracker.find(edit band)
  rest = slug_count - missed_slug
  expect position.slug == 0
  expect marks == if rest >= 21 { rest } else { rest + slug_count }
}

test "a gap is accepted right up to the machine's limits, and no further" {
  gap = each(-532us, 0us, 504us, 505us, 560us, 561us, 1h)
  var band = spinning(7, 0), tracker = Tracker(machine_with(1, 1))
  (position, _) = tracker.find(edit band)
  next = tracker.observe(Mark { at: position.at + gap, is_wide: false })
  expect (next is not none) == (gap == 505us or gap == 560us)
}

test "a band that takes another's place is measured afresh" {
  id = each(u8(7), u8(8))
  var tracker = Tracker(machine_with(1, 1)), first = spinning(7, 0), second = spinning(id, 1, 60)
  _ = tracker.find(edit first)

  // The marks stop while the band is changed.
  while second.marks_passed < first.marks_passed + 100 { _ = second.next_mark() }

  (position, _) = tracker.find(edit second)
  expect position.band_id == id and position.slug_count == 60
}

test "the band is measured again after two missed marks, in a row or not" {
  marks_between = each(0, 1, 10)
  var band = spinning(7, 0), tracker = Tracker(machine_with(1, 1))
  _ = tracker.find(edit band)
  _ = band.next_mark()
  for _ in 0..marks_between { _ = tracker.observe(band.next_mark()) }
  _ = band.next_mark()

  (position, marks) = tracker.find(edit band)
  expect position.slug == 0 and marks == 2 * slug_count - marks_between - 2
}

test "a false mark anywhere in a gap never gives a wrong position" (is_wide: Bool, after: InGap) {
  for false_slug in 0..slug_count {
    var band = SpinningBand(Band(7, "A".repeat(slug_count)), Motion { flutter: 0.0, jitter: 0us })
    var tracker = Tracker(machine_with(1, 1))
    (start, _) = tracker.find(edit band)
    for _ in 0..false_slug { _ = tracker.observe(band.next_mark()) }
    _ = tracker.observe(Mark { at: start.at + 532us * false_slug + after * 1us, is_wide })

    (position, marks) = tracker.find(edit band)
    expect position.slug == 0 and band.slug_at_sensor() == 0 and position.slug_count == slug_count

    // Unless it's close to a true mark, it makes two gaps too short, and so takes two labels.
    rest = slug_count - false_slug
    if rest > 21 {
      expect marks == if 27 < after < 505 { rest + slug_count } else { rest }
    }
  }
}

test "the speed is measured from the marks" {
  machine = machine_with(1, 1)
  var band = SpinningBand(Band(1, "A".repeat(30)), Motion { gap: 520us, flutter: 0.0, jitter: 0us })
  var tracker = Tracker(machine)
  (position, _) = tracker.find(edit band)
  expect position.time_to_move(10, machine) == 1300us
  expect position.steps_in(1300us, machine) == 10 and position.steps_in(1301us, machine) == 11
}
