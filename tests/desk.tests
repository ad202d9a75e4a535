// An operator's desk. It gives a rig each line as soon as that will take it, and keeps the reports
// and the orders that the hardware got.

import ../band { Band }
import ../bandprinter { Report }
import ../demo/shop { readme_letters, readme_machine }
import ../form { Movement }
import ../machine { Column, LineCount, Machine, Mechanism, Span, Timestamp }
import ../simulator { Motion }
import ../src/samples { short_form }
import ./rig { Rig }

pub data Firing { column: Column, at: Timestamp }

// `firings` is how many had been ordered before it.
pub data Feed { lines: Int, at: Timestamp, rests_at: Timestamp, firings: Size }

pub data Orders { firings: List<Firing> = [], feeds: List<Feed> = [] }

Orders is Mechanism {
  fn fire(edit self, column: Column, at: Timestamp) -> Bool {
    if not Mechanism.fire(column, at) { return false }
    @firings.push(Firing { column, at })
    true
  }

  fn advance_paper(edit self, lines: LineCount, at: Timestamp) -> Timestamp {
    rests_at = Mechanism.advance_paper(lines, at)
    @feeds.push(Feed { lines, at, rests_at, firings: @firings.size })
    rests_at
  }
}

pub data Desk {
  machine: Machine,
  rig: Rig,
  orders: Orders = Orders {},
  reports: List<Report> = [],
  last_mark_at: Timestamp? = none,
  // Whether the status has been `searching` ever since a mark that was late or early.
  awaits_label: Bool = false,
}

pub fn Desk.new(
  machine: Machine = readme_machine(),
  motion: Motion = Motion {},
  letters: Str = readme_letters,
) -> Desk {
  var rig = Rig(machine, motion, Band(48, letters))
  rig.printer.allows_overprinting = true
  Desk { machine, rig }
}

pub fn Desk.on_short_form() -> Desk {
  var desk = Desk()
  desk.rig.driver.set_form(short_form())
  desk
}

// Passes on one mark. It expects no feed to be ordered while a label is awaited, and none but an
// eject's unless the band is ready.
pub fn Desk.step(edit self) {
  feeds = @orders.feeds.size
  mark = @rig.printer.next_mark()
  done = with Mechanism = edit @rig.printer {
    with Mechanism = edit @orders { @rig.driver.on_mark(mark) }
  }

  if done is some(report) { @reports.push(report) }
  status = @rig.driver.status(mark.at)
  is_bad = @last_mark_at is some(last)
    and not (@machine.shortest_gap <= mark.at - last <= @machine.longest_gap)
  @last_mark_at = mark.at
  @awaits_label = is_bad or (@awaits_label and status == :searching)
  if @orders.feeds.size == feeds { return }

  // A line's feed either comes with its report, or leaves it still to be printed.
  is_eject = done is none and not @rig.driver.is_busy
  expect not @awaits_label and (is_eject or status is :ready(_))
}

pub fn Desk.wait(edit self) {
  for _ in 0..100_000 {
    if not @rig.driver.is_busy { return }
    @step()
  }

  panic("the printer stayed busy")
}

pub fn Desk.print(edit self, line: Str, movement: Movement) {
  @rig.driver.load(line, movement)
  @wait()
}

pub fn Desk.print_plain(edit self, line: Str) {
  @rig.driver.load(line)
  @wait()
}

pub fn Desk.add_record(edit self, record: Str) {
  @rig.driver.add_record(record)
  @wait()
}

pub fn Desk.end_job(edit self) {
  @rig.driver.end_job()
  @wait()
}

pub fn Desk.eject(edit self) {
  @rig.driver.eject()
  @wait()
}

// Runs until the band is ready, and the paper and the hammers are at rest.
pub fn Desk.rest(edit self) {
  @wait()
  cleared_at = @orders.firings.map(firing => @clears_at(firing)).max() else 0s
  while @rig.printer.now < max(cleared_at, @rig.printer.paper_rests_at)
      or @rig.driver.status(@rig.printer.now) is not :ready(_) {
    @step()
  }
}

pub fn Desk.print_job(edit self, records: [Str]) {
  for record in records { @add_record(record) }
  @end_job()
}

// The places in the reports, as in "1:1 2:4".
pub fn Desk.places(self) -> Text { @reports.map(report => "{report.place}").join(" ") }

pub fn Desk.feeds(self) -> List<Int> { @orders.feeds.map(feed => feed.lines) }

// When the last of the hammers that were ordered between this feed and the one before has cleared.
pub fn Desk.clear_before(self, feed: Size) -> Timestamp? {
  from = if feed == 0 { 0 } else { @orders.feeds[feed - 1].firings }
  @orders.firings[from..@orders.feeds[feed].firings].map(firing => @clears_at(firing)).max()
}

pub fn Desk.clears_at(self, firing: Firing) -> Timestamp {
  firing.at + @machine.flight_times[firing.column] + @machine.rebound_time
}
