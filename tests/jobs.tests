import ../bandprinter { Missing }
import ../form { Form }
import ../simulator { Fault }
import ./desk { Desk }

const claims = ["1CLAIMS", "+------", "0POLICY", " 4471", "", "-TOTAL", "1PAGE 2"]

fn expect_claims(desk: Desk) {
  expect desk.places() == "1:1 1:1 1:3 1:4 1:5 1:8 2:1" and desk.feeds() == [2, 1, 1, 3, 59, 1]
  expect desk.reports.all(report => report.missing.is_empty() and report.unknown_control is none)

  top: List<Text> = ["CLAIMS", "", "POLICY", "4471", "", "", "", "TOTAL"]
  expect desk.rig.printer.paper == top + List<Text>.filled(58, "") + ["PAGE 2"]
  for column, letter in "CLAIMS".char_list() {
    expect desk.rig.printer.letters_at(0, column) == "{letter}-"
  }

  // That accounts for every strike, so nothing else was overprinted.
  expect desk.orders.firings.size == 32
}

test "a job's records are printed where their controls put them" {
  var desk = Desk()
  desk.print_job(claims)
  expect_claims(desk)
}

// The job of claims, partway through. `given` counts the records that were taken, and then its end.
data Run { desk: Desk, given: Size = 0 }

fn Run.is_done(self) -> Bool { @desk.reports.size == claims.size }

// Gives the printer all that it will take, and passes on one mark.
fn Run.step(edit self) {
  edit driver = @desk.rig.driver
  while not driver.is_busy {
    if @given < claims.size { driver.add_record(claims[@given]) } else { driver.end_job() }
    @given += 1
  }

  @desk.step()
}

test "a job comes out the same, whichever of its marks is missed or doubled" {
  fault = each(Fault.missed, Fault.doubled)
  var clean = Run { desk: Desk() }
  while not clean.is_done() {
    var run = copy clean
    run.desk.rig.printer.inject(fault)
    while not run.is_done() { run.step() }
    expect_claims(run.desk)
    clean.step()
  }
}

test "nothing is struck or fed for a record that's held, and the printer isn't busy" {
  var desk = Desk()
  desk.rig.driver.add_record(each("1CLAIMS", "-CLAIMS"))
  expect not desk.rig.driver.is_busy
  for _ in 0..1500 { desk.step() }
  expect desk.orders.firings.is_empty() and desk.feeds().is_empty() and desk.reports.is_empty()

  desk.add_record("+------")
  expect desk.orders.firings.size == 6 and desk.reports.size == 1
}

test "a job's first record counts from the line before the paper's" {
  (record, line) = each((" A", 1), ("+A", 1), ("1A", 1), ("0A", 2), ("-A", 3), ("2A", 4), ("CA", 9))
  var desk = Desk.on_short_form()
  desk.print_job([record])
  feeds: List<Int> = if line == 1 { [1] } else { [line - 1, 1] }
  expect desk.places() == "1:{line}" and desk.feeds() == feeds
  expect desk.rig.printer.paper == List<Text>.filled(line - 1, "") + ["A"]
}

test "a second job skips to the top of the next page" {
  var desk = Desk.on_short_form()
  desk.print_job(["1A"])
  desk.print_job(["1B"])
  expect desk.places() == "1:1 2:1" and desk.feeds() == [1, 9, 1]
  expect desk.orders.feeds[1].at == desk.orders.feeds[0].rests_at
}

test "a job's first record is struck over a line that stayed at its stop" {
  var desk = Desk()
  desk.print("OLD", :stay)
  desk.print_job(["1NEW"])
  expect desk.places() == "1:1 1:1" and desk.feeds() == [1] and desk.rig.printer.paper == ["OLD"]
  for column, letters in ["ON", "LE", "DW"] {
    expect desk.rig.printer.letters_at(0, column) == letters
  }
}

test "a job goes on after refusals as if they hadn't happened" {
  var desk = Desk.on_short_form()
  desk.add_record(" A")
  expect desk.rig.driver.add_record("5B") fails :no_stop(5)
  expect desk.rig.driver.add_record(" " + "B".repeat(133)) fails :too_long
  expect desk.rig.driver.load("B") fails :job_open
  expect desk.rig.driver.set_form(Form.default()) fails :job_open

  desk.print_job(["XC:", "0" + "D".repeat(132)])
  expect desk.places() == "1:1 1:2 1:4" and desk.feeds() == [1, 2, 1]
  expect desk.rig.printer.paper == ["A", "C", "", "D".repeat(132)]
  expect desk.reports[1].missing == [Missing { column: 1, letter: ':' }]

  desk.rig.driver.set_form(Form.default())
  for _ in 0..100 { desk.step() }
  expect desk.feeds() == [1, 2, 1]
  desk.print_plain("E")
  expect desk.places() == "1:1 1:2 1:4 1:1"
  expect desk.reports.map(report => report.unknown_control) == [none, 'X', none, none]
}

test "a busy printer refuses records and a job's end" {
  var desk = Desk()
  desk.rig.driver.load("A")
  expect desk.rig.driver.add_record(" X") fails :busy
  expect desk.rig.driver.end_job() fails :busy
  desk.wait()

  for record in [" B", " C"] { desk.rig.driver.add_record(record) }
  expect desk.rig.driver.add_record(" X") fails :busy
  expect desk.rig.driver.end_job() fails :busy
  expect desk.rig.driver.load("X") fails :job_open
  desk.wait()

  desk.rig.driver.end_job()
  expect desk.rig.driver.load("X") fails :busy
  expect desk.rig.driver.set_form(Form.default()) fails :busy
  desk.wait()
  expect desk.rig.printer.paper == ["A", "B", "C"]
}

test "a refused record opens no job, and ending a job with no records does nothing" {
  var desk = Desk()
  expect desk.rig.driver.add_record("2A") fails :no_stop(2)
  desk.print_plain("B")
  desk.end_job()
  desk.print_plain("C")
  expect desk.places() == "1:1 1:2" and desk.feeds() == [1, 1]
}

test "in 100 statements, the paper never waits for its movement" {
  var desk = Desk()
  for number in 1..=100 {
    desk.add_record("1STATEMENT {number}")
    for item in 1..=11 { desk.add_record(" ITEM {item}") }
  }

  desk.end_job()
  expect desk.reports.size == 1200 and desk.places().ends_with(" 100:12")
  feeds = desk.orders.feeds
  expect feeds.size == 1200 and feeds.count(feed => feed.lines == 1) == 1101
  expect feeds.count(feed => feed.lines == 55 and feed.rests_at - feed.at == 122ms) == 99
  for i, feed in feeds { expect feed.at == desk.clear_before(i) }
  expect desk.rig.printer.worst_feed_delay == 0s
}
