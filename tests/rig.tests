// A driver that's wired to a simulated printer. It keeps the reports, and the orders that the
// hardware got.

import ../band { Band }
import ../bandprinter { Driver, Report, Status }
import ../demo/shop { readme_band, readme_machine }
import ../form { Form, Movement }
import ../machine { Column, LineCount, Machine, Mark, Mechanism, Span, Timestamp }
import ../simulator { Motion, Printer }
import ./schedule { Schedule }

// A short band keeps the tests quick. It has no Z.
pub const letters = "ETAOINSHRDLU£0123456789ETAOIN.,BCFGJKMPQVWXY-"

pub data Firing { column: Column, at: Timestamp }

// `firings` is how many had been ordered before it.
pub data Feed { lines: Int, at: Timestamp, rests_at: Timestamp, firings: Size }

pub data Orders { firings: List<Firing> = [], feeds: List<Feed> = [] }

Orders is Mechanism {
  fn fire(edit self, column: Column, at: Timestamp) -> Bool {
    if not Mechanism.fire(column, at) { return false }
    @firings.push(Firing { column, at })
    true
  }

  fn advance_paper(edit self, lines: LineCount, at: Timestamp) -> Timestamp {
    rests_at = Mechanism.advance_paper(lines, at)
    @feeds.push(Feed { lines, at, rests_at, firings: @firings.size })
    rests_at
  }
}

pub data Rig {
  machine: Machine,
  driver: Driver,
  printer: Printer,
  orders: Orders = Orders {},
  reports: List<Report> = [],
  last_mark_at: Timestamp? = none,
  // Whether the status has been `searching` ever since a mark that was late or early.
  awaits_label: Bool = false,
}

pub fn Rig.new(
  machine: Machine,
  motion: Motion = Motion {},
  band: Band = Band(1, letters),
  feed_time: Span = 14ms,
) -> Rig {
  Rig {
    machine,
    driver: Driver(machine, [band]),
    printer: Printer(machine, band, motion, feed_time),
  }
}

// The driver is given `bands`, which needn't include the one that's installed.
pub fn Rig.with_bands(
  machine: Machine,
  bands: [Band],
  installed: Band,
  motion: Motion = Motion {},
) -> Rig {
  Rig { machine, driver: Driver(machine, bands), printer: Printer(machine, installed, motion) }
}

pub fn Rig.from_readme(machine: Machine = readme_machine(), motion: Motion = Motion {}) -> Rig {
  Rig(machine, motion, readme_band())
}

pub fn Rig.on_form(form: Form) -> Rig {
  var rig = Rig.from_readme()
  rig.driver.set_form(form)
  rig
}

// Passes the printer's next mark to the driver.
pub fn Rig.step(edit self) { @pass(@printer.next_mark()) }

pub fn Rig.step_by(edit self, edit schedule: Schedule) { @pass(schedule.next_mark(edit @printer)) }

// Expects no feed to be ordered while a label is awaited, and none but an eject's unless the band
// is ready.
fn Rig.pass(edit self, mark: Mark) {
  feeds = @orders.feeds.size
  done = with Mechanism = edit @printer {
    with Mechanism = edit @orders { @driver.on_mark(mark) }
  }

  // A line's feed either comes with its report, or leaves it still to be printed.
  is_eject = done is none and not @driver.is_busy
  if done is some(report) { @reports.push(report) }

  is_bad = @last_mark_at is some(last)
    and not (@machine.shortest_gap <= mark.at - last <= @machine.longest_gap)
  @last_mark_at = mark.at
  @awaits_label = is_bad or (@awaits_label and @status() == :searching)
  if @orders.feeds.size == feeds { return }

  expect not @awaits_label and (is_eject or @is_ready())
}

// Passes on this many marks, none of which may finish a line.
pub fn Rig.run(edit self, marks: Int) {
  reports = @reports.size
  for _ in 0..marks { @step() }
  expect @reports.size == reports
}

pub fn Rig.step_until(edit self, is_done: fn(Rig) -> Bool) {
  for _ in 0..100_000 {
    if is_done(self) { return }
    @step()
  }

  panic("the wait never ended")
}

// Runs until the printer is free.
pub fn Rig.wait(edit self) { @step_until(rig => not rig.driver.is_busy) }

pub fn Rig.wait_until_ready(edit self) { @step_until(rig => rig.is_ready()) }

// Runs until the printer is free, the band is ready, and the paper and the hammers are at rest.
pub fn Rig.rest(edit self) {
  @wait()
  cleared_at = @orders.firings.map(firing => @clears_at(firing)).max() else 0s
  rests_at = max(cleared_at, @printer.paper_rests_at)
  @step_until(rig => rig.printer.now >= rests_at and rig.is_ready())
}

// Waits for the line that's been started, which has to get one report.
pub fn Rig.finish(edit self) -> Report {
  reports = @reports.size
  @wait()
  expect @reports.size == reports + 1
  @reports[reports]
}

pub fn Rig.print(edit self, line: Str, movement: Movement = :space(1)) {
  @driver.load(line, movement)
  _ = @finish()
}

pub fn Rig.add_record(edit self, record: Str) {
  @driver.add_record(record)
  @wait()
}

pub fn Rig.end_job(edit self) {
  @driver.end_job()
  @wait()
}

pub fn Rig.print_job(edit self, records: [Str]) {
  for record in records { @add_record(record) }
  @end_job()
}

pub fn Rig.eject(edit self) {
  @driver.eject()
  @wait()
}

pub fn Rig.status(self) -> Status { @driver.status(@printer.now) }

pub fn Rig.is_ready(self) -> Bool { @status() is :ready(_) }

pub fn Rig.doubtful_strikes(self) -> Int { @driver.doubtful_strikes(@printer.now) }

// The places in the reports, as in "1:1 2:4".
pub fn Rig.places(self) -> Text { @reports.map(report => "{report.place}").join(" ") }

pub fn Rig.feeds(self) -> List<Int> { @orders.feeds.map(feed => feed.lines) }

// When the last of the hammers that were ordered between this feed and the one before has cleared.
pub fn Rig.clear_before(self, feed: Size) -> Timestamp? {
  from = if feed == 0 { 0 } else { @orders.feeds[feed - 1].firings }
  @orders.firings[from..@orders.feeds[feed].firings].map(firing => @clears_at(firing)).max()
}

pub fn Rig.clears_at(self, firing: Firing) -> Timestamp {
  firing.at + @machine.flight_times[firing.column] + @machine.rebound_time
}
