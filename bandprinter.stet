// A driver for a line printer whose letters circle on a steel band.
//
// Load a line or add a job's records, and pass the driver every timing mark. At each one it orders
// the hammers that have to fire before the next is overdue, and no others. So if a mark is missed,
// there are no orders to cancel: firing just stops.

pub module

import ./band { Band }
import ./form { Distance, Form, Movement, Place }
import ./machine { Machine, Mark, Mechanism, Timestamp }
import ./src/interlock { Interlock }
import ./src/label
import ./src/landings { Landings }
import ./src/planner { Planner, is_in_front }
import ./src/record { Record }
import ./src/tracker { Position, Tracker }

// No other call moves the printer, so on_mark's claims cover all that the driver does to it.
claim never uses Mechanism except [Driver.on_mark]

pub type Missing = interlock.Missing

// How a line came out. Every character of it that isn't in `missing` or a space was struck, on the
// page and line in `place`. A record's control is in `unknown_control` if it had no meaning, and
// so was taken for a space.
pub data Report { place: Place, missing: List<Missing>, unknown_control: Char? }

// What the driver knows about the installed band. Each number is the id in its label.
pub type Status =
  // The band's position isn't known, as at the start or after a missed mark.
  | searching
  | ready(u8)
  // Its speed is changing too quickly to aim by, or its marks are too noisy.
  | unsteady(u8)
  // The driver wasn't given a band with this id.
  | unknown_band(u8)
  // It was given one, but with another number of slugs than the installed band has.
  | wrong_length(u8)

pub data DuplicateBand { id: u8 }

DuplicateBand is Shown {
  fn text(self) -> Text { "two bands have the id {@id}" }
}

// Why a line, a record, a job's end, a form or an eject was refused. A refusal changes nothing.
pub type LoadError = busy | too_long | no_stop(Int) | job_open

LoadError is Shown {
  fn text(self) -> Text {
    match self {
      :busy => "a line is still being printed, or a page is still to be ejected"
      :too_long => "the line has more characters than the printer has columns"
      :no_stop(channel) => "the form has no stop for channel {channel}"
      :job_open => "a job has been started, and not ended"
    }
  }
}

// A line that's been accepted. It can be started once the movement after it is known. Only a job's
// first has a `feed_before`, which is how far the paper has yet to move before it's struck.
data Entry { text: Text, feed_before: Distance = 0, unknown_control: Char? = none }

// A line that's been started, and not yet reported. `breaks` is how often it has been broken off
// since its start or its latest hammer.
data Line { entry: Entry, feed_after: Distance, breaks: Size = 0 }

const first_place = Place { page: 1, line: 1 }

const breaks_to_stall = 3

pub type Driver {
  bands: List<Band>,
  tracker: Tracker,
  planner: Planner,
  interlock: Interlock,
  landings: Landings,
  status_at_last_mark: Status = :searching,
  // The line that's being printed. A held record hasn't been started.
  line: Line? = none,
  // Whether an eject has been accepted, and its feed not yet ordered.
  is_ejecting: Bool = false,
  // Whether there's a line or an eject to finish. It's a field because importers read it as one,
  // and `set_work` keeps it in step with those two.
  pub readonly is_busy: Bool = false,
  form: Form = Form.default(),
  // Where the paper is, once the feeds that have been ordered are over.
  place: Place = first_place,
  // The latest record of a job. A job is open for just as long as there is one.
  held: Entry? = none,
  // How far the band has moved since the plan was made.
  steps_moved: Size = 0,
}
  claim @tracker.shortest_gap == @interlock.machine.shortest_gap
  claim @tracker.longest_gap == @interlock.machine.longest_gap
  claim @planner.machine == @interlock.machine
  claim every i in 0..@bands.size {
    every j in 0..i { @bands[i].id != @bands[j].id }
  }

  claim @place.line <= @form.length
  claim @is_busy == (@line is not none or @is_ejecting)

  // Each line starts with no breaks, and only a mark can add one or start the count again.
  claim every pub method except [on_mark] {
    @breaks() == (old self).breaks() and @status_at_last_mark == old @status_at_last_mark
  }

  // A plan is for the current line, once the paper has been fed to that. It's for the band that's
  // installed, from where that is now.
  claim if not @planner.strikes.is_empty() {
    @line is some(line) and line.entry.feed_before == 0 and any band in @bands {
      @tracker.follows(band.id, band.slug_count) and @is_aimed_at(band)
    }
  }

  // It has at most one strike for a column, and only for one that's still to be struck.
  claim every column: Int { @planner.strikes_for(column) <= 1 }
  claim every strike in @planner.strikes {
    strike.column < @interlock.unstruck.size and @interlock.unstruck[strike.column] != ' '
  }

spec fn Driver.breaks(self) -> Int { @line?.breaks else 0 }

// The driver's band that the latest mark showed to be ready, if there is one.
spec fn Driver.ready_band(self) -> Band? {
  @bands.first_where(band => @status_at_last_mark == :ready(band.id))
}

// Says that the band that's ready has this letter.
spec fn Driver.can_strike(self, letter: Char) -> Bool {
  @ready_band() is some(band) and band.letters.has(letter)
}

// Says that each planned strike will find its column's letter in front of it.
spec fn Driver.is_aimed_at(self, band: Band) -> Bool {
  every strike in @planner.strikes {
    strike.column < @interlock.line.size
      and is_in_front(
        @interlock.line[strike.column],
        strike.column,
        strike.step - @steps_moved,
        @tracker.slug(),
        band,
        @interlock.machine,
      )
  }
}

// Says that the band is `@bands[installed]`, and that `position` is where it is now.
spec fn Driver.is_at(self, installed: Int, position: Position) -> Bool {
  0 <= installed < @bands.size
    and @tracker.is_at(position)
    and @bands[installed].id == position.band_id
    and @bands[installed].slug_count == position.slug_count
}

// Says that nothing that's known of the band, the hammers or the last feed has changed.
spec fn Driver.knows_same_as(self, earlier: Driver) -> Bool {
  identical(@tracker, earlier.tracker)
    and identical(@bands, earlier.bands)
    and @interlock.flights == earlier.interlock.flights
    and @interlock.machine == earlier.interlock.machine
    and @interlock.paper_rests_at == earlier.interlock.paper_rests_at
}

// Says that an entry is the current line, and that none of it has been struck.
spec fn Driver.has_started(self, entry: Entry) -> Bool {
  @line?.entry == entry and @interlock.line == entry.text.char_list() and @interlock.fired.size == 0
}

// `bands` has every band that an operator might install.
pub fn Driver.new(machine: Machine, bands: [Band]) -> Driver fails DuplicateBand {
  claim fails == any i in 0..bands.size {
    any j in 0..i { bands[i].id == bands[j].id }
  }

  claim if succeeds {
    result.interlock.machine == machine and identical(result.bands, bands)
  }

  claim if succeeds { not result.is_busy and not result.tracker.is_recovering }

  for i, band in bands {
    if bands[..i].any(other => other.id == band.id) { fail DuplicateBand { id: band.id } }
  }

  Driver {
    bands,
    tracker: Tracker(machine),
    planner: Planner(machine),
    interlock: Interlock(machine),
    landings: Landings(machine),
  }
}

// This takes the time, because a band that has stopped sends no mark to say so.
pub fn Driver.status(self, now: Timestamp) -> Status {
  if @tracker.is_overdue(now) { :searching } else { @status_at_last_mark }
}

// How many hammers may have clipped their letter or struck another, because the band jolted or a
// mark was missed after they were ordered. Each is counted by the first mark after it lands, which
// can be after its line's report. If this rises, check the last two lines that aren't blank.
pub fn Driver.doubtful_strikes(self, now: Timestamp) -> Int {
  @landings.doubtful + if @tracker.is_overdue(now) { @landings.unchecked() } else { 0 }
}

// How many orders reached the mechanism too late to fire. Each is tried again, so a few only cost
// time. If the host is always that slow, this keeps rising and the line never finishes.
pub fn Driver.late_orders(self) -> Size { @interlock.late_orders }

// Whether the line has been broken off three times with no hammer fired in between, each time by a
// mark that took the status from `ready` to anything else. It's kept, and resumes when it can, but
// a mark that's bad in every revolution can hold it up for good. So show this to the operator.
pub fn Driver.is_stalled(self) -> Bool {
  claim result == (@breaks() >= 3)

  // The operator is never called to a printer that has no line to print.
  claim if result { @line is not none and @is_busy }

  @line is some(line) and line.breaks >= breaks_to_stall
}

// Takes the paper to be at the top of this form's first page. Nothing moves.
pub fn Driver.set_form(edit self, take form: Form) fails LoadError {
  claim fails == (old @is_busy or old @held is not none)
  claim if fails { identical(self, old self) }
  claim if succeeds {
    identical(self, Driver { ..old self, form: old form, place: Place { page: 1, line: 1 } })
  }

  if @held is not none { fail :job_open }
  if @is_busy { fail :busy }

  @form = form
  @place = first_place
}

// Sets the next line to print, with one character for each column, and the movement that follows
// it. Whitespace at its end is ignored. It waits, if need be, until the band is ready.
pub fn Driver.load(edit self, line: Str, movement: Movement = :space(1)) fails LoadError {
  claim fails
    == (old @is_busy
      or old @held is not none
      or line.trim_end().char_count() > @interlock.machine.columns()
      or not @form.allows(movement))
  claim if succeeds {
    @line is some(started)
      and @has_started(started.entry)
      and started.entry.text == line.trim_end()
      and started.entry.feed_before == 0
      and @form.moves_by(@place.line, movement, started.feed_after)
  }

  claim if fails { identical(self, old self) }
  claim @knows_same_as(old self) and identical(@form, old @form) and @place == old @place
  claim @held == old @held and @is_ejecting == old @is_ejecting

  if @held is not none { fail :job_open }
  if @is_busy { fail :busy }

  text = @fit(line)
  feed_after = @distance(@place.line, movement)
  @start(Entry { text }, feed_after)
}

// Adds a record to the open job, or opens one with it. Its first character says how the paper moves
// before the rest is printed. It's held until the next record is accepted or the job is ended, so
// that the feed after it can be ordered with its last hammer.
pub fn Driver.add_record(edit self, record: Str) fails LoadError {
  spec given = Record(record)
  claim fails
    == (old @is_busy
      or given.text.trim_end().char_count() > @interlock.machine.columns()
      or not @form.allows(given.movement))
  claim if fails { identical(self, old self) }
  claim @knows_same_as(old self) and identical(@form, old @form) and @place == old @place
  claim @is_ejecting == old @is_ejecting
  claim if succeeds {
    @held is some(held)
      and held.text == given.text.trim_end()
      and held.unknown_control == given.unknown_control
  }

  // Its movement follows the record that it releases, and counts from where that will be printed.
  claim if succeeds and old @held is some(released) and @held is some(held) {
    from = @form.place_after(@place, released.feed_before)
    @has_started(released)
      and @line is some(started)
      and @form.moves_by(from.line, given.movement, started.feed_after)
      and held.feed_before == 0
  }

  claim if succeeds and old @held is none and @held is some(first) {
    not @is_busy
      and if given.movement == :stay {
        first.feed_before == 0
      } else {
        @form.moves_by(@place.line - 1, given.movement, first.feed_before + 1)
      }
  }

  if @is_busy { fail :busy }

  Record { movement, unknown_control, text: rest } = Record(record)
  var entry = Entry { text: @fit(rest), unknown_control }
  if @held is some(held) {
    held_at = @form.place_after(@place, held.feed_before)
    feed_after = @distance(held_at.line, movement)
    @start(held, feed_after)
  } else {
    // A job's first record counts from the line before the paper's, but never goes back.
    entry.feed_before = max(@distance(@place.line - 1, movement) - 1, 0)
  }

  @held = entry
}

// Starts the open job's last record, and follows it with one line.
pub fn Driver.end_job(edit self) fails LoadError {
  claim fails == old @is_busy
  claim if succeeds and old @held is some(last) {
    @has_started(last) and @line?.feed_after == 1 and @held is none
  } else {
    identical(self, old self)
  }

  claim @knows_same_as(old self) and identical(@form, old @form) and @place == old @place
  claim @is_ejecting == old @is_ejecting

  if @is_busy { fail :busy }

  if @held.take() is some(held) { @start(held, 1) }
}

// Takes the paper to line 1 of the next page, with one feed that's ordered at the next mark. If a
// line is being printed, that and its movement go first, and after a late or early mark it waits
// for the label. Until the feed is ordered, the printer is busy, and another eject adds nothing.
pub fn Driver.eject(edit self) fails LoadError {
  claim fails == (old @held is not none)
  claim if fails or old @is_ejecting { identical(self, old self) }
  claim if succeeds {
    identical(self, Driver { ..old self, is_ejecting: true, is_busy: true })
  }

  if @held is not none { fail :job_open }

  @set_work(@line, is_ejecting: true)
}

// Returns a line without the whitespace at its end, if that fits the printer.
fn Driver.fit(self, line: Str) -> Text fails LoadError {
  text = line.trim_end()
  if text.char_count() > @interlock.machine.columns() { fail :too_long }
  text
}

fn Driver.distance(self, from: Size, movement: Movement) -> Distance fails LoadError {
  @form.distance(from, movement) catch e { fail :no_stop(e.channel) }
}

fn Driver.start(edit self, take entry: Entry, feed_after: Distance) {
  proved require not @is_busy

  @interlock.start_line(entry.text)
  @set_work(Line { entry, feed_after }, is_ejecting: false)
}

// Every line and eject begins and ends here.
fn Driver.set_work(edit self, take line: Line?, is_ejecting: Bool) {
  proved require @planner.strikes.is_empty() or line == @line

  @line = line
  @is_ejecting = is_ejecting
  @is_busy = @line is not none or is_ejecting
}

// Call this for every mark, even between lines. Returns a report once the line's last hammer and
// any paper feed have been ordered, and the next line can then be loaded, unless an eject is
// waiting.
pub fn Driver.on_mark(edit self, mark: Mark) -> Report? uses Mechanism {
  // The interlock. Every order goes through it. Its claims speak of its records, so those must
  // never be started afresh.
  claim never uses Mechanism except [Interlock.fire, Interlock.feed]
  claim @interlock.keeps_records_of(old @interlock)
  claim @interlock.line == old @interlock.line and @interlock.machine == old @interlock.machine
  claim if Mechanism.advance_paper never called {
    @interlock.paper_rests_at == old @interlock.paper_rests_at
  }

  // Knowing the band. It's only ready if it's one of the driver's, and the marks have shown its
  // label, at its own length, since they last stopped. After a late or early mark, that label has
  // to end where it's expected, or the band has to be identified afresh.
  claim @tracker.marks == old @tracker.marks + [mark] and identical(@bands, old @bands)
  claim @status(mark.at) == @status_at_last_mark
  claim if @status_at_last_mark != :searching { @tracker.shows_band() }
  claim if @status_at_last_mark is :ready(_) {
    @ready_band() is some(band) and @tracker.shows_place_on(band.id, band.slug_count)
  }

  // Nothing is printed unless the band is ready. Only an eject's feed doesn't need it.
  spec is_eject_next = old @is_ejecting and old @line is none
  claim if Mechanism.fire called
      or (Mechanism.advance_paper called and not is_eject_next)
      or result is not none {
    @status_at_last_mark is :ready(_)
  }

  // Late and early marks. One starts the count of unbroken marks again. Nothing fires until that
  // count is as long as a label, or is ever set to fire after the next mark would be overdue.
  spec gap_is_right = old @tracker.last_mark_at is some(previous)
    and old @interlock.machine.shortest_gap
      <= mark.at - previous
      <= old @interlock.machine.longest_gap
  spec unbroken_marks = if gap_is_right { old @tracker.unbroken_marks + 1 } else { 1 }
  claim @tracker.unbroken_marks == unbroken_marks
  claim before Mechanism.fire(_, at) {
    unbroken_marks >= label.size and at <= mark.at + old @interlock.machine.longest_gap
  }

  // No feed follows such a mark, not even an eject's, until the marks show where a band is again.
  spec is_bad = old @tracker.last_mark_at is not none and not gap_is_right
  claim @tracker.is_recovering
    == (@status_at_last_mark == :searching and (is_bad or old @tracker.is_recovering))
  claim if @tracker.is_recovering { Mechanism.advance_paper never called }

  // Hammers. They're only fired by the method that claims their aim, for a line that the paper has
  // been fed to, and for letters that the band has.
  spec feed_before = old @line?.entry.feed_before else 0
  claim never uses Mechanism except [Driver.fire_due_hammers, Interlock.feed]
  claim before Mechanism.fire(_, _) {
    old @line is not none and feed_before == 0 and Mechanism.advance_paper never called
  }

  claim every Mechanism.fire(column, _) returned _ {
    column < @interlock.line.size and @can_strike(@interlock.line[column])
  }

  // Reports. A line stays as it was given, but for its first feed, until its one report.
  claim identical(@form, old @form) and @held == old @held
  claim if result is none { (@line is none) == (old @line is none) } else { @line is none }
  claim if @line is some(line) and old @line is some(earlier) {
    line.feed_after == earlier.feed_after
      and line.entry.unknown_control == earlier.entry.unknown_control
      and (line.entry.feed_before == 0 or line.entry.feed_before == feed_before)
  }

  claim if result is some(report) {
    old @line is some(line)
      and feed_before == 0
      and report.place == old @place
      and report.unknown_control == line.entry.unknown_control
  }

  // By then each of its letters was either fired exactly once or reported, and a letter is only
  // reported if the band lacks it.
  claim if result is some(report) {
    every column, letter in @interlock.line {
      is_reported = any each in report.missing { each.column == column and each.letter == letter }
      @interlock.times_fired(column) == Int(letter != ' ' and not is_reported)
    }
  }

  claim if result is some(report) {
    every each in report.missing { not @can_strike(each.letter) }
  }

  // Feeds. Each is one order for the whole of the movement that's next, and the place follows it.
  spec feed_after = old @line?.feed_after else 0
  spec line_feed = if feed_before > 0 { feed_before } else { feed_after }
  spec next_feed = if is_eject_next { old @form.length + 1 - old @place.line } else { line_feed }
  claim before Interlock.feed(_, _, now) { now == mark.at }
  claim before Mechanism.advance_paper(lines, _) { lines == next_feed and old @is_busy }
  claim @form.row_of(@place)
    == @form.row_of(old @place) + if Mechanism.advance_paper called { next_feed } else { 0 }

  // The feed before a line is made once. The one after it comes with its report, unless it stays.
  claim if not is_eject_next {
    has_fed_to_line = @line is some(line) and line.entry.feed_before != feed_before
    Mechanism.advance_paper.calls.size
      == Int(if result is none { has_fed_to_line } else { feed_after > 0 })
  }

  // That's at the same mark as its last hammer. If a hammer was fired and the line isn't done, it's
  // because a letter that the band has is still to be struck.
  claim if Mechanism.fire called and result is none {
    any letter in @interlock.unstruck { letter != ' ' and @can_strike(letter) }
  }

  // Ejects. One only waits for a line, or after a late or early mark. Then one feed takes the paper
  // to a new page.
  claim @is_ejecting == if is_eject_next { @tracker.is_recovering } else { old @is_ejecting }
  claim if is_eject_next and not @tracker.is_recovering {
    Mechanism.advance_paper.calls.size == 1
      and @place.page == old @place.page + 1
      and @place.line == 1
  }

  // Stalls. A line is broken off whenever a mark takes the status from ready to anything else. The
  // count of those starts again at its report, and at a hammer that the mechanism really fires.
  spec was_ready_with_line = old @line is not none and old @status_at_last_mark is :ready(_)
  claim if Mechanism.fire returned true or result is not none {
    @breaks() == 0
  } else {
    @breaks()
      == (old self).breaks() + Int(was_ready_with_line and @status(mark.at) is not :ready(_))
  }

  @check_landings(mark.at)
  ready = @follow_band(mark)
  if @line is none {
    @eject_if_due(mark.at)
    return none
  }

  (position, installed) = try ready
  @fire_due_hammers(installed, position)
  if not @planner.strikes.is_empty() {
    // Any strike that's left shows that the line isn't done.
    spec column = @planner.strikes[0].column
    prove @is_aimed_at(@bands[installed])
    prove @interlock.unstruck[column] != ' '
      and @bands[installed].letters.has(@interlock.unstruck[column])
    return none
  }

  // Waiting for the paper keeps a plan's start close to the mark that it's measured from.
  if @interlock.paper_rests_at > mark.at + @tracker.longest_gap * 2 { return none }
  if @feed_to_line(mark.at) { return none }
  if @interlock.unstruck.any(letter => letter != ' ' and @bands[installed].has(letter)) {
    @plan(installed, position)
    return none
  }

  @finish_line(mark.at)
}

// Checks the hammers that have struck since the last mark, before the tracker forgets its time.
fn Driver.check_landings(edit self, now: Timestamp) {
  if @tracker.last_mark_at is some(previous) and @tracker.is_on_time(now) {
    @landings.check(previous, now)
  } else {
    @landings.give_up()
  }
}

// Brings the status and the plan up to this mark. If the band is ready, it returns the position and
// which of `bands` is installed.
fn Driver.follow_band(edit self, mark: Mark) -> (Position, Size)? {
  (position, installed) = locate(edit @tracker, mark, @bands) catch status {
    // The line is broken off. The interlock still knows which columns are left, so it can resume.
    if @status_at_last_mark is :ready(_) and edit @line is some(line) { line.breaks += 1 }
    @status_at_last_mark = status
    @planner.clear()
    return none
  }

  @status_at_last_mark = :ready(position.band_id)
  @steps_moved += @interlock.machine.slug_pitch

  // The band and the plan have both moved on by one slug, so the plan still fits.
  prove every strike in @planner.strikes {
    is_in_front(
      @interlock.line[strike.column],
      strike.column,
      strike.step - @steps_moved,
      @tracker.slug(),
      @bands[installed],
      @interlock.machine,
    )
  } by {
    planner.counts_from_next_slug(
      @interlock.line[strike.column],
      strike.column,
      strike.step - old @steps_moved,
      (old self).tracker.slug(),
      @bands[installed],
      @interlock.machine,
    )
  }

  (position, installed)
}

// Passes a mark to the tracker, and returns the position and which of `bands` is installed. If
// nothing may be printed, it fails with the reason.
fn locate(edit tracker: Tracker, mark: Mark, bands: [Band]) -> (Position, Size) fails Status {
  position = tracker.observe(mark) else fail :searching
  id = position.band_id
  installed = bands.find_where(band => band.id == id) else fail :unknown_band(id)
  if bands[installed].slug_count != position.slug_count { fail :wrong_length(id) }
  if not position.is_steady { fail :unsteady(id) }
  (position, installed)
}

// An eject aims at nothing, so it needs no band. But no feed may follow a late or early mark.
fn Driver.eject_if_due(edit self, now: Timestamp) {
  proved require @line is none

  if not @is_ejecting or @tracker.is_recovering { return }

  @move_paper(@form.distance_to_next_page(@place.line), now)
  @set_work(none, is_ejecting: false)
}

// Orders each hammer that has to fire before the next mark is overdue. One that can't be fired
// leaves its column unstruck, for the next plan.
fn Driver.fire_due_hammers(edit self, installed: Size, position: Position) {
  proved require @is_at(installed, position)

  // Each hammer is timed to land just as a slug with its column's letter is in front of it, if the
  // band keeps the mean speed of its last 16 gaps.
  spec machine = old @interlock.machine
  claim before Mechanism.fire(column, at) {
    column < old @interlock.line.size and any steps: Int {
      is_in_front(
        old @interlock.line[column],
        column,
        steps,
        position.slug,
        old @bands[installed],
        machine,
      )
        and at
          == position.at
            + position.recent_time * steps / (16 * machine.slug_pitch)
            - machine.flight_times[column]
    }
  }

  claim every Mechanism.fire(column, _) returned _ {
    column < @interlock.line.size and @bands[installed].letters.has(@interlock.line[column])
  }

  claim identical(@tracker, old @tracker) and identical(@bands, old @bands)
  claim before Mechanism.fire(_, at) { at <= position.at + old @tracker.longest_gap }
  claim if old @line?.entry.feed_before != 0 { Mechanism.fire never called }
  claim if Mechanism.fire called {
    @interlock.paper_rests_at <= position.at + @tracker.longest_gap
  }

  claim @interlock.line == old @interlock.line and @interlock.machine == old @interlock.machine
  claim @interlock.keeps_records_of(old @interlock)
  claim @interlock.paper_rests_at == old @interlock.paper_rests_at
  claim @line?.entry == old @line?.entry and @line?.feed_after == old @line?.feed_after
  claim @breaks() == if Mechanism.fire returned true { 0 } else { (old self).breaks() }

  deadline = position.at + @tracker.longest_gap

  // A hammer is fired less than a step before its first_step, so none beyond this is due.
  horizon = @steps_moved + position.steps_in(@tracker.longest_gap, @interlock.machine)
  for index in reverse 0..@planner.strikes.size {
    invariant index <= @planner.strikes.size
    invariant @planner.strikes.is_empty() or @is_aimed_at(@bands[installed])
    invariant every column: Int { @planner.strikes_for(column) <= 1 }
    invariant every each in @planner.strikes {
      each.column < @interlock.unstruck.size and @interlock.unstruck[each.column] != ' '
    }

    strike = @planner.strikes[index]
    if strike.first_step > horizon { break }

    steps = strike.step - @steps_moved
    strikes_at = position.at + position.time_to_move(steps, @interlock.machine)
    at = strikes_at - @interlock.machine.flight_times[strike.column]
    if at > deadline { continue }

    if at < @interlock.ready_at(strike.column) {
      // The band is a little ahead of the plan. Starting again costs about a gap, and leaving this
      // column until the others are done could cost a revolution.
      @planner.clear()
      return
    }

    if @interlock.fire(strike.column, at) {
      @landings.add(strikes_at, steps, position.mean_gap())
      if edit @line is some(line) { line.breaks = 0 }
    }

    @planner.remove(index)
    prove @planner.strikes_for(strike.column) == 0
  }
}

// Orders the feed that comes before the line, if that's still to be made. Returns whether it did.
fn Driver.feed_to_line(edit self, now: Timestamp) -> Bool {
  edit line = @line else return false
  lines = replace(edit line.entry.feed_before, 0)
  @move_paper(lines, now)
  lines > 0
}

// Plans the columns that are left. The plan starts after the next mark, so the time that it takes
// to make delays no hammer.
fn Driver.plan(edit self, installed: Size, position: Position) {
  proved require @line?.entry.feed_before == 0 and @is_at(installed, position)

  is_still_at = max(@interlock.paper_rests_at, @interlock.last_strike_at)
  wait = max(is_still_at - position.at, @tracker.longest_gap)

  // A hammer is fired up to a step before the first one that's counted in its flight.
  start = position.steps_in(wait, @interlock.machine) + 1
  @planner.plan(@interlock.unstruck, @bands[installed], position.slug, column => {
    // After a line that stayed, some hammers may need longer to clear.
    own_wait = @interlock.ready_at(column) - position.at
    if own_wait <= wait { start } else { position.steps_in(own_wait, @interlock.machine) + 1 }
  })

  @steps_moved = 0
}

// Reports the line, and orders the feed that follows it.
fn Driver.finish_line(edit self, now: Timestamp) -> Report? {
  proved require @planner.strikes.is_empty()

  line = try @line
  missing = @interlock.letters_left()
  report = Report { place: @place, missing, unknown_control: line.entry.unknown_control }
  @move_paper(line.feed_after, now)
  @set_work(none, @is_ejecting)
  report
}

fn Driver.move_paper(edit self, lines: Distance, now: Timestamp) {
  if lines == 0 { return }

  @interlock.feed(lines, now)
  @place = @form.place_after(@place, lines)
}
