import ../band { Band }
import ../bandprinter { Status }
import ../demo/shop { readme_machine }
import ../form { Form, Movement, Stop }
import ../machine { Machine }
import ../simulator { Fault, Motion }
import ./rig { Rig }

type Step = line(Text) | line_with(Text, Movement) | job(Text) | eject

// Takes each step once a fresh printer has come to rest from the one before.
fn after(steps: [Step], form: Form = Form.default()) -> Rig {
  var rig = Rig.on_form(form)
  rig.rest()
  for step in steps {
    match step {
      :line(text) => rig.print(text)
      :line_with(text, movement) => rig.print(text, movement)
      :job(record) => rig.print_job([record])
      :eject => eject_at_next_mark(edit rig)
    }

    rig.rest()
  }

  rig
}

// Expects the next mark to order one feed and no hammer, and to give no report.
fn eject_at_next_mark(edit rig: Rig) {
  (feeds, firings, reports) = (rig.orders.feeds.size, rig.orders.firings.size, rig.reports.size)
  rig.driver.eject()
  expect rig.driver.is_busy and rig.orders.feeds.size == feeds

  rig.step()
  expect not rig.driver.is_busy and rig.orders.feeds.size == feeds + 1
  expect rig.orders.firings.size == firings and rig.reports.size == reports
}

test "an eject feeds out the rest of the page, at the next mark" {
  var rig = after([:line("A"), :line("B")])
  eject_at_next_mark(edit rig)
  feed = rig.orders.feeds[2]
  expect feed.at == rig.printer.now and feed.rests_at - feed.at == 140ms

  rig.rest()
  rig.print("C")
  expect rig.places() == "1:1 1:2 2:1" and rig.feeds() == [1, 1, 64, 1]
  expect rig.printer.paper == ["A", "B"] + List<Text>.filled(64, "") + ["C"]
}

test "from line 1, an eject moves a whole page" {
  rig = after([:eject, :eject, :line("A")])
  expect rig.places() == "3:1" and rig.feeds() == [66, 66, 1]
}

test "an eject goes to line 1, whatever stops the form has" {
  form = Form(10, [Stop { channel: 1, line: 4 }])
  with_stop = after([:line_with("A", :space(2)), :eject, :job("1B")], form)
  expect with_stop.places() == "1:1 2:4" and with_stop.feeds() == [2, 8, 3, 1]

  with_none = after([:line_with("A", :space(2)), :eject, :line("B")], Form(10, []))
  expect with_none.places() == "1:1 2:1" and with_none.feeds() == [2, 8, 1]
}

test "a line that stayed goes out with its page" {
  rig = after([:line_with("A", :stay), :eject, :line("B")])
  expect rig.places() == "1:1 2:1" and rig.feeds() == [66, 1]
  expect rig.printer.letters_at(0, 0) == "A" and rig.printer.letters_at(66, 0) == "B"
}

test "an eject is refused while a job is open" {
  var rig = after([])
  rig.add_record(" A")
  expect rig.driver.eject() fails :job_open
  expect not rig.driver.is_busy

  rig.driver.add_record(" B")
  expect rig.driver.eject() fails :job_open
  rig.rest()
  rig.end_job()
  rig.rest()
  eject_at_next_mark(edit rig)
  rig.rest()
  rig.print_job(["1C"])
  expect rig.places() == "1:1 1:2 2:1" and rig.feeds() == [1, 1, 64, 1]
}

test "until its feed is ordered, an eject keeps the printer busy, and more presses add nothing" {
  var rig = after([:line("A")])
  for _ in 0..3 { rig.driver.eject() }
  expect rig.driver.load("X") fails :busy
  expect rig.driver.add_record(" X") fails :busy
  expect rig.driver.set_form(Form(10, [])) fails :busy
  expect rig.driver.end_job() fails :busy

  rig.step()
  expect not rig.driver.is_busy
  rig.rest()
  rig.print("B")
  expect rig.places() == "1:1 2:1" and rig.feeds() == [1, 65, 1]
}

test "an eject works on the shortest form and the longest" {
  shortest = after([:eject, :line("A")], Form(1, []))
  expect shortest.places() == "2:1" and shortest.feeds() == [1, 1]

  form = Form(255, [Stop { channel: 2, line: 255 }])
  longest = after([:eject, :line_with("A", :skip(2)), :eject, :line("B")], form)
  expect longest.places() == "2:1 3:1" and longest.feeds() == [255, 254, 1, 1]
  expect longest.orders.feeds[0].rests_at - longest.orders.feeds[0].at == 522ms
}

test "an eject is ordered while the hammers or the paper still move, and starts when they stop" {
  var rig = Rig.from_readme(Machine { ..readme_machine(), rebound_time: 50ms })
  rig.print("A", :stay)
  for _ in 0..2 { eject_at_next_mark(edit rig) }
  expect rig.orders.feeds[0].at == rig.clear_before(0)
  expect rig.orders.feeds[1].at == rig.orders.feeds[0].rests_at

  rig.print("B")
  expect rig.places() == "1:1 3:1" and rig.feeds() == [66, 66, 1]
}

test "an eject at any mark of a line follows that line and its movement, and delays neither" {
  (movement, feeds) =
    each<(Movement, List<Int>)>((:stay, [66]), (:space(2), [2, 64]), (:skip(1), [66, 66]))

  var clean = after([])
  clean.driver.load("CLAIM 4471", movement)
  var undisturbed = copy clean
  undisturbed.wait()
  while clean.driver.is_busy {
    var rig = copy clean
    while rig.reports.is_empty() {
      rig.driver.eject()
      rig.step()
    }

    expect rig.orders == undisturbed.orders and rig.reports == undisturbed.reports
    expect rig.driver.load("X") fails :busy
    rig.step()
    expect not rig.driver.is_busy and rig.feeds() == feeds
    expect rig.printer.paper[0] == "CLAIM 4471" and rig.places() == "1:1"
    clean.step()
  }
}

test "an eject just after a job's end follows its last record, and both of its feeds" {
  var rig = after([])
  rig.driver.add_record("-A")
  rig.driver.end_job()
  rig.eject()
  rig.print_job([" B"])
  expect rig.places() == "1:3 2:1" and rig.feeds() == [2, 1, 63, 1]
}

test "an eject doesn't wait for the first band to be identified" {
  var rig = Rig.from_readme()
  for _ in 0..each(0, 1, 200) { rig.step() }
  eject_at_next_mark(edit rig)
  expect rig.status() == :searching

  rig.print("A")
  expect rig.places() == "2:1" and rig.feeds() == [66, 1]
}

test "an eject goes at the first mark that's sensed, whatever went wrong before there was one" {
  var rig = Rig.from_readme()
  for fault in each<List<Fault>>([], [:missed], [:missed, :missed], [:doubled]) {
    rig.printer.inject(fault)
  }

  eject_at_next_mark(edit rig)
  expect rig.feeds() == [66] and rig.printer.paper.size == 66
}

test "an eject doesn't wait for a noisy band to be steady" {
  var rig = Rig.from_readme(Machine { ..readme_machine(), sensor_jitter: 20us })
  rig.step_until(each => each.status() != :searching)
  eject_at_next_mark(edit rig)
  expect rig.status() == :unsteady(48) and rig.feeds() == [66]
}

test "an eject doesn't wait for a band that was lost by misreading, with every mark on time" {
  var rig = after([])
  while rig.status() != :searching {
    rig.printer.inject(:misread)
    rig.step()
  }

  eject_at_next_mark(edit rig)
  expect rig.status() == :searching and rig.feeds() == [66]
}

// Expects nothing to be fed for as long as the status is `searching`, and the page to go out at the
// mark that ends that.
fn expect_eject_at_label(edit rig: Rig) {
  feeds = rig.orders.feeds.size
  rig.step()
  expect rig.status() == :searching
  while rig.status() == :searching {
    expect rig.driver.is_busy and rig.orders.feeds.size == feeds
    rig.driver.eject()
    rig.step()
  }

  expect not rig.driver.is_busy and rig.orders.feeds.size == feeds + 1
}

test "after a late or early mark, an eject waits for the label" {
  var rig = each(Rig.from_readme(), after([]))
  rig.step()
  rig.printer.inject(each(Fault.missed, Fault.doubled))
  for _ in 0..each(0, 1, 10) { rig.step() }
  rig.driver.eject()
  expect_eject_at_label(edit rig)

  rig.print("A")
  expect rig.places() == "2:1" and rig.feeds() == [66, 1]
}

test "after a change of band, an eject waits until that's identified, even if it can't print" {
  (id, status) = each((u8(7), Status.unknown_band(7)), (u8(48), Status.wrong_length(48)))
  var rig = after([:line("A")])
  rig.printer.change_band(Band(id, "Z".repeat(30)))
  rig.driver.eject()
  expect_eject_at_label(edit rig)
  expect rig.status() == status

  eject_at_next_mark(edit rig)
  expect rig.feeds() == [1, 65, 66]
}

test "an eject never goes out on a band that's too slow or too fast, once its marks show that" {
  var rig = Rig.from_readme(motion: Motion { gap: each(490us, 580us) })
  rig.step()
  rig.driver.eject()
  for _ in 0..1000 { rig.step() }
  expect rig.driver.is_busy and rig.feeds().is_empty()
}

test "an eject doesn't overtake a line that's waiting for the band" {
  var rig = Rig.from_readme()
  rig.driver.load("A")
  rig.eject()
  expect rig.places() == "1:1" and rig.feeds() == [1, 65] and rig.printer.paper[0] == "A"
}
