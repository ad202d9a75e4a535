// One mark is late or early, and the driver has to find the band's position again. Mark 0 ends a
// label while the band is ready and printing. Marks are numbered by their slugs from there,
// counting on through later revolutions.

import ../band { Band }
import ../bandprinter { Status }
import ../demo/shop { machine_with, readme_band, readme_letters, readme_machine }
import ../machine { Machine }
import ../simulator { Motion, SpeedChange }
import ../src/label
import ../src/spinning_band { timing_track }
import ./rig { Rig }
import ./schedule { Schedule }

// A slow mark takes 565 microseconds to arrive, so it's late though none was lost.
type Mishap = missed | doubled | slow

data Trouble { mishap: Mishap, bad_mark: Size, misread: List<Int> = [] }

// It starts a revolution before mark 0. A slow mark is up to the band's motion.
fn Trouble.schedule(self, band: Band) -> Schedule {
  Schedule {
    missed: if @mishap == :missed { @bad_mark } else { none },
    doubled: if @mishap == :doubled { @bad_mark } else { none },
    misread: @misread,
    latest: -band.slug_count,
  }
}

// `statuses` has each mark at which the status changed, and what it changed to.
data Outcome { paper: List<Text>, statuses: List<(Int, Status)> }

type ShortLength = Int where 21 <= it <= 48

const even_motion = Motion { flutter: 0.0, jitter: 0us }

// Returns a rig whose band has just been identified, one revolution before mark 0.
fn identified_rig(machine: Machine, band: Band, trouble: Trouble) -> Rig {
  var rig = Rig(machine, even_motion, band), counted = Schedule {}
  while rig.status() == :searching { rig.step_by(edit counted) }
  if trouble.mishap != :slow { return rig }

  // A band's changes of speed are fixed at the start, so this takes a second run.
  mark = counted.latest + band.slug_count + trouble.bad_mark
  changes = [SpeedChange { mark: mark - 1, gap: 565us }, SpeedChange { mark, gap: 532us }]
  rig = Rig(machine, Motion { ..even_motion, changes }, band)
  rig.run(counted.latest)
  rig
}

// Prints copies of a line, starting a revolution before mark 0.
fn print_through(
  trouble: Trouble,
  machine: Machine,
  band: Band,
  line: Str,
  copies: Size,
) -> Outcome {
  var rig = identified_rig(machine, band, trouble), schedule = trouble.schedule(band)
  var statuses = List<(Int, Status)>()
  while rig.reports.size < copies {
    expect schedule.latest < 100_000
    if not rig.driver.is_busy { rig.driver.load(line) }
    rig.step_by(edit schedule)
    status = rig.status()
    if status != (statuses.last()?.1 else :ready(band.id)) {
      statuses.push((schedule.latest, status))
    }
  }

  expect rig.reports.all(report => report.missing.is_empty())
  Outcome { paper: rig.printer.paper, statuses }
}

// Returns the mark at which the band was ready again. The status has to have been `searching` from
// the late or early mark until then, and `ready` at every other mark.
fn Outcome.ready_at(self, trouble: Trouble, id: u8) -> Int {
  noticed_at = trouble.bad_mark + Int(trouble.mishap == :missed)
  ready_at = @statuses[1].0
  expect @statuses == [(noticed_at, :searching), (ready_at, :ready(id))]
  ready_at
}

// Prints 30 claims on the README's machine and letters, and expects them all to come out right.
// Returns the mark at which the band was ready again.
fn print_claims(id: u8, mishap: Mishap, bad_mark: Size, misread: [Int] = []) -> Int {
  line = "CLAIM 4471 PAID $1,250.00"
  trouble = Trouble { mishap, bad_mark, misread }
  outcome = print_through(trouble, readme_machine(), readme_band(id), line, 30)
  expect outcome.paper == List<Text>.filled(30, line)
  outcome.ready_at(trouble, id)
}

test "a label that seems to end two slugs early after a missed mark counts for nothing" {
  expect print_claims(255, :missed, 100, misread: [363, 364, 366]) == 1152
}

test "a late mark doesn't excuse a count that's one too many" {
  expect print_claims(0, :missed, 100, misread: [366, 368, 369, 370, 386]) == 1152
}

test "an early mark doesn't excuse a count that's one too few" {
  expect print_claims(255, :doubled, 100, misread: [363, 364, 366]) == 1152
}

test "after a label in the middle of the band, the next two identify it" {
  misread = [181, 182, 183, 186, 188, 189, 191, 194, 196, 198, 200]
  expect print_claims(48, :missed, 100, misread) == 768
}

test "with nothing else wrong, printing resumes at the next label" {
  expect print_claims(255, each(Mishap.all), 100) == 384
}

test "if the missed mark is in a label, printing resumes at the one after" {
  expect print_claims(255, :missed, 370) == 768
}

// This is a limit, and README.md warns of it. The label always seems to end two slugs early.
test "dirt that stays on three marks garbles a line, and nothing warns of it" {
  var rig = Rig(readme_machine(), band: readme_band(255))
  rig.wait_until_ready()
  for revolution in 1..=7 {
    if revolution == 6 { rig.driver.load("CLAIM 4471 PAID $1,250.00") }
    var dirt = Schedule { misread: [363, 364, 366] }
    while dirt.latest < 384 {
      rig.step_by(edit dirt)
      if revolution >= 6 {
        expect rig.status() == :ready(255) and not rig.driver.is_stalled()
      }
    }
  }

  expect rig.printer.paper == ["AJ'GK 225Z N'GB -Z903Y8YY"] and rig.reports[0].missing.is_empty()
  expect rig.doubtful_strikes() == 0
}

// The marks that have to be misread for the band's label to seem to end at mark `end`.
fn forgery(band: Band, end: Int) -> List<Int> {
  track = timing_track(band)
  var misread = List<Int>()
  for mark in end + 1 - label.size..=end {
    is_wide = track[(mark - end).floor_mod(track.size)]
    if track[mark.floor_mod(track.size)] != is_wide { misread.push(mark) }
  }

  misread
}

test "wherever else a label is forged after a bad mark, every line comes out right" (
  id: u8,
  slug_count: ShortLength,
  mishap: Mishap,
  bad_slug: u8,
) {
  band = Band(id, readme_letters[..slug_count])
  bad_mark = 1 + bad_slug % slug_count

  // A label that ends at this slug is where it's expected, so no driver could tell it's forged.
  blind_spot = if mishap == :missed { 1 } else { slug_count - 1 }
  for end in bad_mark + label.size..=bad_mark + label.size + slug_count {
    if end % slug_count == blind_spot { continue }
    trouble = Trouble { mishap, bad_mark, misread: forgery(band, end) }
    outcome = print_through(trouble, machine_with(4, 4), band, "PAID", 5)
    expect outcome.paper == List<Text>.filled(5, "PAID")
    expect outcome.statuses.last()?.1 == :ready(id)
    expect outcome.statuses.all(((mark, status)) => status != :ready(id) or mark % slug_count == 0)
  }
}

test "a bad mark anywhere, with nothing else wrong, only costs the wait for a whole label" (
  id: u8,
  slug_count: ShortLength,
  mishap: Mishap,
) {
  band = Band(id, readme_letters[..slug_count])
  for bad_mark in 1..=slug_count {
    trouble = Trouble { mishap, bad_mark }
    outcome = print_through(trouble, machine_with(4, 4), band, "PAID", 5)
    expect outcome.paper == List<Text>.filled(5, "PAID")

    // The late or early mark can be the label's first.
    soonest = bad_mark + Int(mishap == :missed) + label.size - 1
    expect outcome.ready_at(trouble, id) == soonest.round_up(slug_count)
  }
}
