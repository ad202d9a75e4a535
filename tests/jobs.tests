import ../bandprinter { Missing }
import ../form { Form }
import ../simulator { Fault }
import ../src/samples { short_form }
import ./rig { Rig }

const claims = ["1CLAIMS", "+------", "0POLICY", " 4471", "", "-TOTAL", "1PAGE 2"]

fn overprinting_rig() -> Rig {
  var rig = Rig.from_readme()
  rig.printer.allows_overprinting = true
  rig
}

fn expect_claims(rig: Rig) {
  expect rig.places() == "1:1 1:1 1:3 1:4 1:5 1:8 2:1" and rig.feeds() == [2, 1, 1, 3, 59, 1]
  expect rig.reports.all(report => report.missing.is_empty() and report.unknown_control is none)

  top: List<Text> = ["CLAIMS", "", "POLICY", "4471", "", "", "", "TOTAL"]
  expect rig.printer.paper == top + List<Text>.filled(58, "") + ["PAGE 2"]
  for column, letter in "CLAIMS".char_list() {
    expect rig.printer.letters_at(0, column) == "{letter}-"
  }

  // That accounts for every strike, so nothing else was overprinted.
  expect rig.orders.firings.size == 32
}

test "a job's records are printed where their controls put them" {
  var rig = overprinting_rig()
  rig.print_job(claims)
  expect_claims(rig)
}

// The job of claims, partway through. `given` counts the records that were taken, and then its end.
data Run { rig: Rig, given: Size = 0 }

fn Run.is_done(self) -> Bool { @rig.reports.size == claims.size }

// Gives the printer all that it will take, and passes on one mark.
fn Run.step(edit self) {
  edit driver = @rig.driver
  while not driver.is_busy {
    if @given < claims.size { driver.add_record(claims[@given]) } else { driver.end_job() }
    @given += 1
  }

  @rig.step()
}

test "a job comes out the same, whichever of its marks is missed or doubled" {
  fault = each(Fault.missed, Fault.doubled)
  var clean = Run { rig: overprinting_rig() }
  while not clean.is_done() {
    var run = copy clean
    run.rig.printer.inject(fault)
    while not run.is_done() { run.step() }
    expect_claims(run.rig)
    clean.step()
  }
}

test "nothing is struck or fed for a record that's held, and the printer isn't busy" {
  var rig = Rig.from_readme()
  rig.driver.add_record(each("1CLAIMS", "-CLAIMS"))
  expect not rig.driver.is_busy
  for _ in 0..1500 { rig.step() }
  expect rig.orders.firings.is_empty() and rig.feeds().is_empty() and rig.reports.is_empty()

  rig.add_record("+------")
  expect rig.orders.firings.size == 6 and rig.reports.size == 1
}

test "a job's first record counts from the line before the paper's" {
  (record, line) = each((" A", 1), ("+A", 1), ("1A", 1), ("0A", 2), ("-A", 3), ("2A", 4), ("CA", 9))
  var rig = Rig.on_form(short_form())
  rig.print_job([record])
  feeds: List<Int> = if line == 1 { [1] } else { [line - 1, 1] }
  expect rig.places() == "1:{line}" and rig.feeds() == feeds
  expect rig.printer.paper == List<Text>.filled(line - 1, "") + ["A"]
}

test "a second job skips to the top of the next page" {
  var rig = Rig.on_form(short_form())
  rig.print_job(["1A"])
  rig.print_job(["1B"])
  expect rig.places() == "1:1 2:1" and rig.feeds() == [1, 9, 1]
  expect rig.orders.feeds[1].at == rig.orders.feeds[0].rests_at
}

test "a job's first record is struck over a line that stayed at its stop" {
  var rig = overprinting_rig()
  rig.print("OLD", :stay)
  rig.print_job(["1NEW"])
  expect rig.places() == "1:1 1:1" and rig.feeds() == [1] and rig.printer.paper == ["OLD"]
  for column, letters in ["ON", "LE", "DW"] { expect rig.printer.letters_at(0, column) == letters }
}

test "a job goes on after refusals as if they hadn't happened" {
  var rig = Rig.on_form(short_form())
  rig.add_record(" A")
  expect rig.driver.add_record("5B") fails :no_stop(5)
  expect rig.driver.add_record(" " + "B".repeat(133)) fails :too_long
  expect rig.driver.load("B") fails :job_open
  expect rig.driver.set_form(Form.default()) fails :job_open

  rig.print_job(["XC:", "0" + "D".repeat(132)])
  expect rig.places() == "1:1 1:2 1:4" and rig.feeds() == [1, 2, 1]
  expect rig.printer.paper == ["A", "C", "", "D".repeat(132)]
  expect rig.reports[1].missing == [Missing { column: 1, letter: ':' }]

  rig.driver.set_form(Form.default())
  for _ in 0..100 { rig.step() }
  expect rig.feeds() == [1, 2, 1]
  rig.print("E")
  expect rig.places() == "1:1 1:2 1:4 1:1"
  expect rig.reports.map(report => report.unknown_control) == [none, 'X', none, none]
}

test "a busy printer refuses records and a job's end" {
  var rig = Rig.from_readme()
  rig.driver.load("A")
  expect rig.driver.add_record(" X") fails :busy
  expect rig.driver.end_job() fails :busy
  rig.wait()

  for record in [" B", " C"] { rig.driver.add_record(record) }
  expect rig.driver.add_record(" X") fails :busy
  expect rig.driver.end_job() fails :busy
  expect rig.driver.load("X") fails :job_open
  rig.wait()

  rig.driver.end_job()
  expect rig.driver.load("X") fails :busy
  expect rig.driver.set_form(Form.default()) fails :busy
  rig.wait()
  expect rig.printer.paper == ["A", "B", "C"]
}

test "a refused record opens no job, and ending a job with no records does nothing" {
  var rig = Rig.from_readme()
  expect rig.driver.add_record("2A") fails :no_stop(2)
  rig.print("B")
  rig.end_job()
  rig.print("C")
  expect rig.places() == "1:1 1:2" and rig.feeds() == [1, 1]
}

test "in 100 statements, the paper never waits for its movement" {
  var rig = Rig.from_readme()
  for number in 1..=100 {
    rig.add_record("1STATEMENT {number}")
    for item in 1..=11 { rig.add_record(" ITEM {item}") }
  }

  rig.end_job()
  expect rig.reports.size == 1200 and rig.places().ends_with(" 100:12")
  feeds = rig.orders.feeds
  expect feeds.size == 1200 and feeds.count(feed => feed.lines == 1) == 1101
  expect feeds.count(feed => feed.lines == 55 and feed.rests_at - feed.at == 122ms) == 99
  for i, feed in feeds { expect feed.at == rig.clear_before(i) }
  expect rig.printer.worst_feed_delay == 0s
}
