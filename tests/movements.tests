import ../form { Form }
import ../machine { Machine }
import ./desk { Desk, readme_machine }

test "each line is followed by its movement, in one feed" {
  var desk = Desk()
  desk.print_plain("A")
  desk.print("B", :space(3))
  desk.print("C", :skip(1))
  desk.print_plain("D")
  expect desk.places() == "1:1 1:2 1:5 2:1" and desk.feeds() == [1, 3, 62, 1]
  expect desk.orders.feeds.map(feed => feed.rests_at - feed.at) == [14ms, 18ms, 136ms, 14ms]
  expect desk.rig.printer.paper == ["A", "B", "", "", "C"] + List<Text>.filled(61, "") + ["D"]
}

test "a skip goes to the channel's next stop, and is refused if there's none" {
  var desk = Desk.on_short_form()
  for line in ["A", "B", "C"] { desk.print(line, :skip(2)) }
  for line in ["D", "E"] { desk.print(line, :skip(12)) }
  expect desk.places() == "1:1 1:4 1:7 2:4 2:9" and desk.feeds() == [3, 3, 7, 5, 10]

  expect desk.rig.driver.load("F", :skip(5)) fails :no_stop(5)
  desk.print_plain("G")
  expect desk.places().ends_with(" 2:9 3:9") and desk.rig.printer.paper[28] == "G"
}

test "after a line that stays, the next is struck over it" {
  var desk = Desk(Machine { ..readme_machine(), power_limit: 1, rebound_time: 50ms })
  desk.print("PAID 100", :stay)
  desk.print("PAID ---", :stay)
  desk.print("", :space(1))
  expect desk.places() == "1:1 1:1 1:1" and desk.rig.printer.paper == ["PAID 100"]
  for column, letters in ["PP", "AA", "II", "DD", "", "1-", "0-", "0-"] {
    expect desk.rig.printer.letters_at(0, column) == letters
    if letters.is_empty() { continue }
    firings = desk.orders.firings.filter(firing => firing.column == column)
    expect firings[1].at >= firings[0].at + 1200us + 50ms
  }

  expect desk.feeds() == [1] and desk.orders.feeds[0].at == desk.clear_before(0)
}

test "setting a form starts the count again and moves nothing, unless a line is unreported" {
  var desk = Desk.on_short_form()
  desk.print("A", :space(2))
  desk.rig.driver.load("B", :skip(1))
  expect desk.rig.driver.set_form(Form.default()) fails :busy
  desk.wait()

  desk.print("C", :stay)
  desk.rig.driver.set_form(Form.default())
  desk.print("D", :skip(1))
  expect desk.places() == "1:1 1:3 2:1 1:1" and desk.feeds() == [2, 8, 66]
  expect desk.rig.printer.letters_at(10, 0) == "CD"
}
