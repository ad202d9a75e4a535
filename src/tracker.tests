import ../band { Band }
import ../demo/shop { machine_with }
import ./spinning_band { Motion, SpinningBand, timing_track }

const slug_count = 48

type InGap = Int where 0 <= it <= 532
type ShortLength = Int where 21 <= it <= 64

fn spinning(id: u8, seed: Int, slugs: Size = slug_count) -> SpinningBand {
  SpinningBand(Band(id, "A".repeat(slugs)), Motion { seed })
}

// Passes on marks until the position is known, and returns it and how many that took.
fn Tracker.find(edit self, edit band: SpinningBand) -> (Position, Int) {
  for marks in 1..1000 {
    if @observe(band.next_mark()) is some(position) { return (position, marks) }
  }

  panic("the position was never found")
}

// Passes on a mark that comes this long after the last.
fn Tracker.observe_after(edit self, gap: Duration, is_wide: Bool = false) -> Position? {
  @observe(Mark { at: (@last_mark_at else 0s) + gap, is_wide })
}

// Passes on this many marks, all on time, which end with a label and are otherwise narrow. Says
// whether the position is known at the last. It mustn't be known before.
fn Tracker.is_found_by_label(edit self, id: u8, marks: Int) -> Bool {
  track = timing_track(Band(id, "A".repeat(marks)))
  for is_wide in track[1..] { expect @observe_after(532us, is_wide) is none }
  @observe_after(532us, track[0]) is not none
}

// A tracker that has identified a band, and followed it to this slug.
fn tracker_at(slug: Int, id: u8, slugs: Int) -> Tracker {
  var tracker = Tracker(machine_with(1, 1))
  expect not tracker.is_found_by_label(id, slugs)
  expect tracker.is_found_by_label(id, slugs)
  for passed in 1..=slug { expect tracker.observe_after(532us)?.slug == passed }
  tracker
}

test "a band is identified by two labels, and followed from then on" (id: u8, seed: Int) {
  var band = spinning(id, seed), tracker = Tracker(machine_with(1, 1))
  (first, marks) = tracker.find(edit band)
  expect first.band_id == id and first.slug_count == slug_count and first.slug == 0
  expect slug_count + 21 <= marks < 2 * slug_count + 21

  for _ in 0..3 * slug_count {
    expect tracker.observe(band.next_mark())?.slug == band.slug_at_sensor()
  }
}

test "after a missed mark, the position is unknown until a whole label has passed" {
  missed_slug = each(1..slug_count)
  var band = spinning(7, 0), tracker = Tracker(machine_with(1, 1))
  _ = tracker.find(edit band)
  for _ in 1..missed_slug { _ = tracker.observe(band.next_mark()) }
  _ = band.next_mark()

  (position, marks) = tracker.find(edit band)
  rest = slug_count - missed_slug
  expect position.slug == 0
  expect marks == if rest >= 21 { rest } else { rest + slug_count }
}

test "after a bad mark, one label is enough where it's expected, and elsewhere it takes two more" (
  id: u8,
  slugs: ShortLength,
  is_late: Bool,
  last_good: u8,
) {
  var lost = tracker_at(last_good % slugs, id, slugs)
  expect lost.observe_after(if is_late { 561us } else { 504us }) is none
  counted = last_good % slugs + 1

  var expected = List<Int>()
  for revolutions in 1..=3 {
    expected.push(revolutions * slugs)
    expected.push(revolutions * slugs + if is_late { -1 } else { 1 })
  }

  for count in counted + 21..=3 * slugs + 2 {
    var tracker = copy lost
    expect tracker.is_found_by_label(id, count - counted) == expected.has(count)
    if not expected.has(count) {
      expect not tracker.is_found_by_label(id, slugs)
      expect tracker.is_found_by_label(id, slugs)
    }
  }
}

test "after a bad mark, another band's label is the first of the two that identify it" {
  var tracker = tracker_at(0, 7, slug_count)
  _ = tracker.observe_after(each(504us, 561us))
  expect not tracker.is_found_by_label(8, each(21..=slug_count))
  expect tracker.is_found_by_label(8, 60)
}

test "a label where it's expected isn't enough once another band's has come" {
  var tracker = tracker_at(0, 7, slug_count)
  _ = tracker.observe_after(each(504us, 561us))
  expect not tracker.is_found_by_label(8, 21)
  expect not tracker.is_found_by_label(7, slug_count - 22)
  expect tracker.is_found_by_label(7, slug_count)
}

test "each bad mark is judged by its own count, from the label that ended the one before" {
  var tracker = tracker_at(0, 7, slug_count)
  for (gap, extra_marks) in [(1064us, -1), (1064us, -1), (1us, 1), (1us, 1), (1us, 1), (565us, 0)] {
    expect tracker.observe_after(gap) is none
    expect tracker.is_found_by_label(7, slug_count + extra_marks - 1)
  }
}

test "a gap is accepted right up to the machine's limits, and no further" {
  gap = each(-532us, 0us, 504us, 505us, 560us, 561us, 1h)
  var band = spinning(7, 0), tracker = Tracker(machine_with(1, 1))
  (position, _) = tracker.find(edit band)
  next = tracker.observe(Mark { at: position.at + gap, is_wide: false })
  expect (next is not none) == (gap == 505us or gap == 560us)
}

test "a band that takes another's place is measured afresh" {
  id = each(u8(7), u8(8))
  var tracker = Tracker(machine_with(1, 1)), first = spinning(7, 0), second = spinning(id, 1, 60)
  _ = tracker.find(edit first)

  // The marks stop while the band is changed.
  while second.marks_passed < first.marks_passed + 100 { _ = second.next_mark() }

  (position, _) = tracker.find(edit second)
  expect position.band_id == id and position.slug_count == 60
}

test "the band is measured again after two missed marks, in a row or not" {
  marks_between = each(0, 1, 10)
  var band = spinning(7, 0), tracker = Tracker(machine_with(1, 1))
  _ = tracker.find(edit band)
  _ = band.next_mark()
  for _ in 0..marks_between { _ = tracker.observe(band.next_mark()) }
  _ = band.next_mark()

  (position, marks) = tracker.find(edit band)
  expect position.slug == 0 and marks == 2 * slug_count - marks_between - 2
}

test "a false mark anywhere in a gap never gives a wrong position" (is_wide: Bool, after: InGap) {
  for false_slug in 0..slug_count {
    var band = SpinningBand(Band(7, "A".repeat(slug_count)), Motion { flutter: 0.0, jitter: 0us })
    var tracker = Tracker(machine_with(1, 1))
    (start, _) = tracker.find(edit band)
    for _ in 0..false_slug { _ = tracker.observe(band.next_mark()) }
    _ = tracker.observe(Mark { at: start.at + 532us * false_slug + after * 1us, is_wide })

    (position, marks) = tracker.find(edit band)
    expect position.slug == 0 and band.slug_at_sensor() == 0 and position.slug_count == slug_count

    // Unless it's close to a true mark, it makes two gaps too short, and so takes two labels.
    rest = slug_count - false_slug
    if rest > 21 {
      expect marks == if 27 < after < 505 { rest + slug_count } else { rest }
    }
  }
}

test "the speed is measured from the marks" {
  machine = machine_with(1, 1)
  var band = SpinningBand(Band(1, "A".repeat(30)), Motion { gap: 520us, flutter: 0.0, jitter: 0us })
  var tracker = Tracker(machine)
  (position, _) = tracker.find(edit band)
  expect position.time_to_move(10, machine) == 1300us
  expect position.steps_in(1300us, machine) == 10 and position.steps_in(1301us, machine) == 11
}
