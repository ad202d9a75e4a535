// Runs the driver beside a plain model of forms, jobs and ejects, which moves the paper a line at a
// time and obeys each call as soon as it's accepted. Calls come at any moment, and among faults.

import ../band { Band }
import ../bandprinter { LoadError }
import ../demo/shop { machine_with }
import ../form { Form, Movement, Stop }
import ../machine { Machine, Span }
import ../simulator { Fault, Motion }
import ./rig { Rig }

const columns = 3

// `row` counts the lines of paper before this one, whatever forms they were.
data Printed { row: Size, place: Text, text: Text, unknown_control: Char? }

data Model {
  length: Int = 66,
  stops: List<Stop> = [Stop { channel: 1, line: 1 }],
  page: Int = 1,
  line: Int = 1,
  is_in_job: Bool = false,
  feeds: List<Int> = [],
  printed: List<Printed> = [],
  // How many feeds there were, once the latest eject had been made.
  feeds_at_eject: Size = 0,
}

fn Model.is_printing(self, rig: Rig) -> Bool { rig.reports.size < @printed.size - Int(@is_in_job) }

fn Model.is_ejecting(self, rig: Rig) -> Bool { rig.orders.feeds.size < @feeds_at_eject }

// Returns why a line would be refused, by a printer that's free to take one.
fn Model.objection(self, text: Str, movement: Movement) -> LoadError? {
  if text.trim_end().size > columns { return :too_long }
  :skip(channel) = movement else return none
  if @stops.any(stop => stop.channel == channel) { none } else { :no_stop(channel) }
}

// `head_start` is how many lines of the movement count as made already.
fn Model.move(edit self, movement: Movement, head_start: Int = 0) {
  var lines = 0
  while not @has_arrived(movement, head_start + lines) {
    lines += 1
    @next_line()
  }

  if lines > 0 { @feeds.push(lines) }
}

fn Model.eject(edit self) {
  page = @page
  var lines = 0
  while @page == page {
    lines += 1
    @next_line()
  }

  @feeds.push(lines)
  @feeds_at_eject = @feeds.size
}

fn Model.next_line(edit self) {
  @line += 1
  if @line > @length {
    @page += 1
    @line = 1
  }
}

fn Model.has_arrived(self, movement: Movement, moved: Int) -> Bool {
  match movement {
    :stay => true
    :space(lines) => moved == lines
    :skip(channel) => moved > 0 and @stops.has(Stop { channel, line: @line })
  }
}

fn Model.print(edit self, text: Str, unknown_control: Char? = none) {
  @printed.push(Printed { row: @feeds.sum(), place: "{@page}:{@line}", text, unknown_control })
}

table Control | letter: Char | movement: Movement {
  single      | ' '          | :space(1)
  double      | '0'          | :space(2)
  triple      | '-'          | :space(3)
  over        | '+'          | :stay
  top         | '1'          | :skip(1)
  middle      | '2'          | :skip(2)
  bottom      | 'C'          | :skip(12)
  unknown     | 'é'          | :space(1)
}

table Words | text: Str {
  full      | "ABC"
  left      | "D"
  right     | " EA  "
  blank     | ""
  long      | "ABCD"
}

type Length = Int where 1 <= it <= 9
type Channel = Int where it is 1 | 2 | 12
type Holes = List<(Channel, u8)> where it.size <= 6
type Rebound = Int where 1 <= it <= 30_000
type Few = u16 where 1 <= it <= 3

type Call =
  | load(Words, Control)
  | add_record(Control, Words)
  | end_job
  | set_form(Length, Holes)
  | eject

// After its call, a turn runs for some marks, meets any fault, and may then wait for the printer.
data Turn { call: Call, marks: u8, fault: Fault?, latency: u8, is_hasty: Bool }
type Turns = List<Turn> where it.size <= 40

fn refusal(call: fn() fails LoadError) -> LoadError? {
  call() catch reason { return reason }
  none
}

// Makes a call on both the driver and the model, and expects the same answer.
fn make(call: Call, edit rig: Rig, edit model: Model) {
  is_ejecting = model.is_ejecting(rig)
  is_busy = model.is_printing(rig) or is_ejecting
  busy: LoadError? = if is_busy { :busy } else { none }
  in_use: LoadError? = if model.is_in_job { :job_open } else { busy }
  edit driver = rig.driver
  expect driver.is_busy == is_busy

  match call {
    :load(words, control) => {
      expected = in_use else model.objection(words.text, control.movement)
      expect refusal(() => driver.load(words.text, control.movement)) == expected
      if expected is not none { return }
      model.print(words.text)
      model.move(control.movement)
    }
    :add_record(control, words) => {
      expected = busy else model.objection(words.text, control.movement)
      expect refusal(() => driver.add_record("{control.letter}{words.text}")) == expected
      if expected is not none { return }
      model.move(control.movement, head_start: Int(not model.is_in_job))
      model.print(words.text, if control == :unknown { control.letter } else { none })
      model.is_in_job = true
    }
    :end_job => {
      expect refusal(() => driver.end_job()) == busy
      if is_busy or not model.is_in_job { return }
      model.move(:space(1))
      model.is_in_job = false
    }
    :set_form(length, holes) => {
      stops = holes.map(((channel, hole)) => Stop { channel, line: 1 + hole % length })
      form = Form(length, stops)
      expect refusal(() => driver.set_form(form)) == in_use
      if in_use is none { model = Model { ..model, length, stops, page: 1, line: 1 } }
    }
    :eject => {
      expected: LoadError? = if model.is_in_job { :job_open } else { none }
      expect refusal(() => driver.eject()) == expected
      if expected is none and not is_ejecting { model.eject() }
    }
  }
}

// Passes on one mark, and expects it to order an eject that has nothing to wait for.
fn step(edit rig: Rig, model: Model) {
  was_printing = model.is_printing(rig)
  rig.step()
  expect not model.is_ejecting(rig) or was_printing or rig.awaits_label
}

test "any run of lines, jobs, forms, ejects and faults comes out as the plain model says" (
  length: Length,
  holes: Holes,
  turns: Turns,
  limit: Few,
  rebound: Rebound,
  seed: Int,
) {
  machine = Machine { ..machine_with(columns, limit), rebound_time: Span(rebound * 1us) }
  var rig = Rig(machine, Motion { seed }, Band(48, "ABCDE".repeat(5))), model = Model {}
  rig.printer.allows_overprinting = true
  make(:set_form(length, holes), edit rig, edit model)
  for turn in turns {
    make(turn.call, edit rig, edit model)
    rig.printer.latency = Int(turn.latency) * 1us
    for _ in 0..turn.marks { step(edit rig, model) }
    rig.printer.latency = 0s
    if turn.fault is some(fault) { rig.printer.inject(fault) }
    if not turn.is_hasty { rig.wait() }
  }

  rig.wait()
  make(:end_job, edit rig, edit model)
  rig.wait()

  expect rig.feeds() == model.feeds
  expect rig.reports.map(report => ("{report.place}", report.unknown_control))
    == model.printed.map(line => (line.place, line.unknown_control))
  for row in 0..=model.feeds.sum() {
    for column in 0..columns {
      var letters = ""
      for line in model.printed {
        letter = line.text.get(column) else continue
        if line.row == row and letter != ' ' { letters.push_char(Char(letter)) }
      }

      expect rig.printer.letters_at(row, column) == letters
    }
  }
}
