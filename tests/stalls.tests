// A mark goes wrong in every revolution. Revolutions are counted from the mark at which the band is
// first ready, which is slug 0's.

import ../band { Band }
import ../bandprinter { Driver, Missing }
import ../demo/shop { machine_with, readme_band, readme_letters, readme_machine }
import ../simulator { Fault, Motion, SpeedChange }
import ./rig { Rig }
import ./schedule { Schedule }

const line = "CLAIM 4471 PAID $1,250.00"

const clean = Schedule {}

fn missed(slug: Int) -> Schedule { Schedule { missed: slug } }

fn ready_rig(band: Band = readme_band()) -> Rig {
  var rig = Rig(readme_machine(), Motion {}, band)
  rig.wait_until_ready()
  rig
}

// Runs from one mark of slug 0 to the next, and loads each of `lines` once the printer is free.
// Returns whether the line was stalled, at each mark that was sensed.
fn revolve(
  edit rig: Rig,
  take schedule: Schedule,
  slug_count: Size = 384,
  lines: [Text] = [],
) -> List<Bool> {
  var is_stalled = List<Bool>()
  while schedule.latest < slug_count {
    if not rig.driver.is_busy and lines.get(rig.reports.size) is some(next) {
      rig.driver.load(next)
    }

    rig.step_by(edit schedule)
    is_stalled.push(rig.driver.is_stalled())
  }

  is_stalled
}

test "a mark that's missed in every revolution stalls a line in the third, until it's mended" {
  var rig = ready_rig()
  rig.driver.load(line)
  for _ in 1..=2 { expect not revolve(edit rig, missed(10)).has(true) }

  expect revolve(edit rig, missed(10)) == List.filled_by(383, mark => mark >= 9)
  for _ in 4..=100 { expect not revolve(edit rig, missed(10)).has(false) }

  expect rig.driver.is_busy and rig.status() == :ready(48)

  _ = revolve(edit rig, clean)
  expect rig.reports.size == 1
  expect rig.printer.paper == [line] and not rig.driver.is_stalled()
}

test "a mark that's slightly out of place in every revolution stalls a line, until it's mended" {
  var letters = ""
  for code in u8('!')..=u8('~') { letters.push(code) }
  var rig = ready_rig(Band(96, letters + "£¢"))
  displaced = Schedule { displaced: 1 }
  rig.driver.load("CLAIM 4471: PAID")
  for _ in 1..=4 { _ = revolve(edit rig, displaced, 96) }
  expect rig.driver.is_stalled()
  for _ in 5..=100 { _ = revolve(edit rig, displaced, 96) }
  expect rig.driver.is_stalled() and rig.driver.is_busy

  _ = revolve(edit rig, clean, 96)
  expect rig.reports.size == 1
  expect rig.printer.paper == ["CLAIM 4471: PAID"] and not rig.driver.is_stalled()
}

test "lines that get on between one missed mark and the next are never stalled" {
  lines = List<Text>.filled(30, line)
  var rig = ready_rig()
  for _ in 0..30 {
    expect not revolve(edit rig, missed(200), lines: lines).has(true)
  }

  expect rig.printer.paper == lines
}

test "marks that are missed with no line loaded don't count against the next" {
  var rig = ready_rig()
  for _ in 0..5 { expect not revolve(edit rig, missed(10)).has(true) }

  for _ in 0..5 { expect not revolve(edit rig, clean).has(true) }
  expect not revolve(edit rig, clean, lines: [line]).has(true)
  expect rig.printer.paper == [line]
}

test "a line that waits for a band that's never ready isn't stalled" {
  machine = readme_machine()
  var rig = Rig.with_bands(machine, [readme_band()], readme_band(7))

  rig.driver.load(line)
  for _ in 0..100 { expect not revolve(edit rig, clean).has(true) }
  expect rig.driver.is_busy and rig.status() == :unknown_band(7)
}

test "an order that's too late doesn't end a stall, and one that fires does" {
  var rig = ready_rig()
  rig.printer.latency = 1ms
  rig.driver.load(line)
  for _ in 0..3 { _ = revolve(edit rig, missed(200)) }
  late_orders = rig.driver.late_orders()
  expect not revolve(edit rig, clean).has(false)
  expect rig.driver.late_orders() > late_orders

  rig.printer.latency = 0s
  while rig.printer.peak_load == 0 {
    expect rig.driver.is_stalled()
    rig.run(1)
  }

  expect rig.driver.is_busy and not rig.driver.is_stalled()
}

test "a record can only stall once it's started, and its report ends that with no hammer" {
  var rig = ready_rig()
  rig.driver.add_record("0")
  for _ in 0..3 { expect not revolve(edit rig, missed(1)).has(true) }

  // The feed before it is ordered at a label, and the band is lost again at the next mark.
  rig.driver.end_job()
  rig.printer.latency = 1s
  for _ in 0..2 { expect not revolve(edit rig, missed(1)).has(true) }

  expect not revolve(edit rig, missed(1)).has(false)

  _ = rig.finish()
  expect rig.printer.peak_load == 0 and not rig.driver.is_stalled()
}

test "an eject waits behind a stalled line, and follows it once it's mended" {
  var rig = ready_rig()
  rig.driver.load(line)
  for _ in 0..5 { _ = revolve(edit rig, missed(10)) }
  expect rig.driver.is_stalled()

  rig.driver.eject()
  for _ in 0..5 { expect not revolve(edit rig, missed(10)).has(false) }

  expect rig.printer.paper.is_empty()

  rig.wait()
  expect rig.feeds() == [1, 65] and rig.printer.paper == [line] + List<Text>.filled(65, "")
  rig.print("B")
  expect rig.places() == "1:1 2:1" and rig.reports[0].missing.is_empty()
}

test "a line stays stalled through a change of band, until the new one fires a hammer" {
  machine = readme_machine()
  bands = [readme_band(), Band(49, readme_letters.replace("$", "="))]
  var rig = Rig.with_bands(machine, bands, bands[0])
  rig.wait_until_ready()
  rig.driver.load(line)
  for _ in 0..5 { _ = revolve(edit rig, missed(10)) }

  rig.printer.change_band(bands[1])
  rig.run(1)
  while rig.status() == :searching {
    expect rig.driver.is_stalled()
    rig.run(1)
  }

  expect rig.status() == :ready(49) and rig.driver.is_stalled()
  expect rig.finish().missing == [Missing { column: 16, letter: '$' }]
  expect rig.printer.paper == ["CLAIM 4471 PAID  1,250.00"] and not rig.driver.is_stalled()
  rig.run(384)
}

type Call = load(Bool) | add_record(Bool) | end_job | eject

// After any call, a turn runs until the band is ready and for some marks more, and then meets any
// fault. A slow host's orders are all too late.
data Turn { call: Call?, is_slow: Bool, marks: SmallCount, fault: Fault? }
type Turns = List<Turn> where it.size <= 40
type SmallCount = Int where 0 <= it <= 30

// What has happened to the line that's being printed, if there is one.
type Event = broken_off | fired
data Watch { events: List<Event>? = none, has_record: Bool = false }

// Makes a call that may be refused. Its Bool says whether the text is blank.
fn Watch.make(edit self, call: Call, edit driver: Driver) {
  starts_line = call is :load(_) or (call != :eject and @has_record)
  {
    match call {
      :load(is_blank) => driver.load(if is_blank { "" } else { "EAZ" })
      :add_record(is_blank) => driver.add_record(if is_blank { "0" } else { "+CAB" })
      :end_job => driver.end_job()
      :eject => driver.eject()
    }
  } catch _ {
    return
  }

  if starts_line { @events = [] }
  @has_record = call is :add_record(_)
}

fn Watch.step(edit self, edit rig: Rig) {
  (was_ready, firings, reports) = (rig.is_ready(), rig.orders.firings.size, rig.reports.size)
  rig.step()
  if edit @events is some(events) {
    if was_ready and not rig.is_ready() { events.push(:broken_off) }
    if rig.orders.firings.size > firings { events.push(:fired) }
  }

  if rig.reports.size > reports { @events = none }
  expect rig.driver.is_stalled() == @shows_stall()
}

fn Watch.shows_stall(self) -> Bool {
  @events is some(events) and events.last_items(3) == [:broken_off, :broken_off, :broken_off]
}

test "among any calls, faults and jolts, a line is stalled just when its history says so" (
  turns: Turns,
  jolts: SmallCount,
  seed: Int,
) {
  changes = List.filled_by(jolts, i => SpeedChange {
    mark: 70 * i,
    gap: if i % 2 == 0 { 520us } else { 545us },
  })

  var rig = Rig(machine_with(3, 1), Motion { changes, seed }, Band(48, "AAAAABBBBBCCCCCDDDDDEEEEE"))
  var watch = Watch {}
  rig.printer.allows_clipping = true
  rig.printer.allows_overprinting = true
  for turn in turns {
    if turn.call is some(call) { watch.make(call, edit rig.driver) }
    expect rig.driver.is_stalled() == watch.shows_stall()

    rig.printer.latency = if turn.is_slow { 1ms } else { 0s }
    while not rig.is_ready() { watch.step(edit rig) }
    for _ in 0..turn.marks { watch.step(edit rig) }
    if turn.fault is some(fault) { rig.printer.inject(fault) }
    watch.step(edit rig)
  }
}
