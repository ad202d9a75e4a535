import ../band { Band }
import ../bandprinter { Status }
import ../demo/shop { readme_machine }
import ../form { Form, Movement, Stop }
import ../machine { Machine }
import ../simulator { Fault, Motion }
import ./desk { Desk }

type Step = line(Text) | line_with(Text, Movement) | job(Text) | eject

// Takes each step once a fresh printer has come to rest from the one before.
fn after(steps: [Step], form: Form = Form.default()) -> Desk {
  var desk = Desk()
  desk.rig.driver.set_form(form)
  desk.rest()
  for step in steps {
    match step {
      :line(text) => desk.print_plain(text)
      :line_with(text, movement) => desk.print(text, movement)
      :job(record) => desk.print_job([record])
      :eject => eject_at_next_mark(edit desk)
    }

    desk.rest()
  }

  desk
}

// Expects the next mark to order one feed and no hammer, and to give no report.
fn eject_at_next_mark(edit desk: Desk) {
  (feeds, firings, reports) = (desk.orders.feeds.size, desk.orders.firings.size, desk.reports.size)
  desk.rig.driver.eject()
  expect desk.rig.driver.is_busy and desk.orders.feeds.size == feeds

  desk.step()
  expect not desk.rig.driver.is_busy and desk.orders.feeds.size == feeds + 1
  expect desk.orders.firings.size == firings and desk.reports.size == reports
}

test "an eject feeds out the rest of the page, at the next mark" {
  var desk = after([:line("A"), :line("B")])
  eject_at_next_mark(edit desk)
  feed = desk.orders.feeds[2]
  expect feed.at == desk.rig.printer.now and feed.rests_at - feed.at == 140ms

  desk.rest()
  desk.print_plain("C")
  expect desk.places() == "1:1 1:2 2:1" and desk.feeds() == [1, 1, 64, 1]
  expect desk.rig.printer.paper == ["A", "B"] + List<Text>.filled(64, "") + ["C"]
}

test "from line 1, an eject moves a whole page" {
  desk = after([:eject, :eject, :line("A")])
  expect desk.places() == "3:1" and desk.feeds() == [66, 66, 1]
}

test "an eject goes to line 1, whatever stops the form has" {
  form = Form(10, [Stop { channel: 1, line: 4 }])
  with_stop = after([:line_with("A", :space(2)), :eject, :job("1B")], form)
  expect with_stop.places() == "1:1 2:4" and with_stop.feeds() == [2, 8, 3, 1]

  with_none = after([:line_with("A", :space(2)), :eject, :line("B")], Form(10, []))
  expect with_none.places() == "1:1 2:1" and with_none.feeds() == [2, 8, 1]
}

test "a line that stayed goes out with its page" {
  desk = after([:line_with("A", :stay), :eject, :line("B")])
  expect desk.places() == "1:1 2:1" and desk.feeds() == [66, 1]
  expect desk.rig.printer.letters_at(0, 0) == "A" and desk.rig.printer.letters_at(66, 0) == "B"
}

test "an eject is refused while a job is open" {
  var desk = after([])
  desk.add_record(" A")
  expect desk.rig.driver.eject() fails :job_open
  expect not desk.rig.driver.is_busy

  desk.rig.driver.add_record(" B")
  expect desk.rig.driver.eject() fails :job_open
  desk.rest()
  desk.end_job()
  desk.rest()
  eject_at_next_mark(edit desk)
  desk.rest()
  desk.print_job(["1C"])
  expect desk.places() == "1:1 1:2 2:1" and desk.feeds() == [1, 1, 64, 1]
}

test "until its feed is ordered, an eject keeps the printer busy, and more presses add nothing" {
  var desk = after([:line("A")])
  for _ in 0..3 { desk.rig.driver.eject() }
  expect desk.rig.driver.load("X") fails :busy
  expect desk.rig.driver.add_record(" X") fails :busy
  expect desk.rig.driver.set_form(Form(10, [])) fails :busy
  expect desk.rig.driver.end_job() fails :busy

  desk.step()
  expect not desk.rig.driver.is_busy
  desk.rest()
  desk.print_plain("B")
  expect desk.places() == "1:1 2:1" and desk.feeds() == [1, 65, 1]
}

test "an eject works on the shortest form and the longest" {
  shortest = after([:eject, :line("A")], Form(1, []))
  expect shortest.places() == "2:1" and shortest.feeds() == [1, 1]

  form = Form(255, [Stop { channel: 2, line: 255 }])
  longest = after([:eject, :line_with("A", :skip(2)), :eject, :line("B")], form)
  expect longest.places() == "2:1 3:1" and longest.feeds() == [255, 254, 1, 1]
  expect longest.orders.feeds[0].rests_at - longest.orders.feeds[0].at == 522ms
}

test "an eject is ordered while the hammers or the paper still move, and starts when they stop" {
  var desk = Desk(Machine { ..readme_machine(), rebound_time: 50ms })
  desk.print("A", :stay)
  for _ in 0..2 { eject_at_next_mark(edit desk) }
  expect desk.orders.feeds[0].at == desk.clear_before(0)
  expect desk.orders.feeds[1].at == desk.orders.feeds[0].rests_at

  desk.print_plain("B")
  expect desk.places() == "1:1 3:1" and desk.feeds() == [66, 66, 1]
}

test "an eject at any mark of a line follows that line and its movement, and delays neither" {
  (movement, feeds) =
    each<(Movement, List<Int>)>((:stay, [66]), (:space(2), [2, 64]), (:skip(1), [66, 66]))

  var clean = after([])
  clean.rig.driver.load("CLAIM 4471", movement)
  var undisturbed = copy clean
  undisturbed.wait()
  while clean.rig.driver.is_busy {
    var desk = copy clean
    while desk.reports.is_empty() {
      desk.rig.driver.eject()
      desk.step()
    }

    expect desk.orders == undisturbed.orders and desk.reports == undisturbed.reports
    expect desk.rig.driver.load("X") fails :busy
    desk.step()
    expect not desk.rig.driver.is_busy and desk.feeds() == feeds
    expect desk.rig.printer.paper[0] == "CLAIM 4471" and desk.places() == "1:1"
    clean.step()
  }
}

test "an eject just after a job's end follows its last record, and both of its feeds" {
  var desk = after([])
  desk.rig.driver.add_record("-A")
  desk.rig.driver.end_job()
  desk.eject()
  desk.print_job([" B"])
  expect desk.places() == "1:3 2:1" and desk.feeds() == [2, 1, 63, 1]
}

fn status_of(desk: Desk) -> Status { desk.rig.driver.status(desk.rig.printer.now) }

test "an eject doesn't wait for the first band to be identified" {
  var desk = Desk()
  for _ in 0..each(0, 1, 200) { desk.step() }
  eject_at_next_mark(edit desk)
  expect status_of(desk) == :searching

  desk.print_plain("A")
  expect desk.places() == "2:1" and desk.feeds() == [66, 1]
}

test "an eject goes at the first mark that's sensed, whatever went wrong before there was one" {
  var desk = Desk()
  for fault in each<List<Fault>>([], [:missed], [:missed, :missed], [:doubled]) {
    desk.rig.printer.inject(fault)
  }

  eject_at_next_mark(edit desk)
  expect desk.feeds() == [66] and desk.rig.printer.paper.size == 66
}

test "an eject doesn't wait for a noisy band to be steady" {
  var desk = Desk(Machine { ..readme_machine(), sensor_jitter: 20us })
  while status_of(desk) == :searching { desk.step() }
  eject_at_next_mark(edit desk)
  expect status_of(desk) == :unsteady(48) and desk.feeds() == [66]
}

test "an eject doesn't wait for a band that was lost by misreading, with every mark on time" {
  var desk = after([])
  while status_of(desk) != :searching {
    desk.rig.printer.inject(:misread)
    desk.step()
  }

  eject_at_next_mark(edit desk)
  expect status_of(desk) == :searching and desk.feeds() == [66]
}

// Expects nothing to be fed for as long as the status is `searching`, and the page to go out at the
// mark that ends that.
fn expect_eject_at_label(edit desk: Desk) {
  feeds = desk.orders.feeds.size
  desk.step()
  expect status_of(desk) == :searching
  while status_of(desk) == :searching {
    expect desk.rig.driver.is_busy and desk.orders.feeds.size == feeds
    desk.rig.driver.eject()
    desk.step()
  }

  expect not desk.rig.driver.is_busy and desk.orders.feeds.size == feeds + 1
}

test "after a late or early mark, an eject waits for the label" {
  var desk = each(Desk(), after([]))
  desk.step()
  desk.rig.printer.inject(each(Fault.missed, Fault.doubled))
  for _ in 0..each(0, 1, 10) { desk.step() }
  desk.rig.driver.eject()
  expect_eject_at_label(edit desk)

  desk.print_plain("A")
  expect desk.places() == "2:1" and desk.feeds() == [66, 1]
}

test "after a change of band, an eject waits until that's identified, even if it can't print" {
  (id, status) = each((u8(7), Status.unknown_band(7)), (u8(48), Status.wrong_length(48)))
  var desk = after([:line("A")])
  desk.rig.printer.change_band(Band(id, "Z".repeat(30)))
  desk.rig.driver.eject()
  expect_eject_at_label(edit desk)
  expect status_of(desk) == status

  eject_at_next_mark(edit desk)
  expect desk.feeds() == [1, 65, 66]
}

test "an eject never goes out on a band that's too slow or too fast, once its marks show that" {
  var desk = Desk(motion: Motion { gap: each(490us, 580us) })
  desk.step()
  desk.rig.driver.eject()
  for _ in 0..1000 { desk.step() }
  expect desk.rig.driver.is_busy and desk.feeds().is_empty()
}

test "an eject doesn't overtake a line that's waiting for the band" {
  var desk = Desk()
  desk.rig.driver.load("A")
  desk.eject()
  expect desk.places() == "1:1" and desk.feeds() == [1, 65] and desk.rig.printer.paper[0] == "A"
}
