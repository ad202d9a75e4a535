import random
import ../band { Band }
import ../demo/shop { readme_machine }
import ../form { Form }
import ../machine { Machine, Pitch, Span }
import ../simulator { Motion }
import ../src/samples { short_form }
import ./rig { Rig }

type Flight = Int where 1 <= it <= 1500
type Rebound = Int where 1 <= it <= 200_000

test "each line is followed by its movement, in one feed" {
  var rig = Rig.from_readme()
  rig.driver.load("A")  // The default is one line.
  rig.wait()
  rig.print("B", :space(3))
  rig.print("C", :skip(1))
  rig.print("D")
  expect rig.places() == "1:1 1:2 1:5 2:1" and rig.feeds() == [1, 3, 62, 1]
  expect rig.orders.feeds.map(feed => feed.rests_at - feed.at) == [14ms, 18ms, 136ms, 14ms]
  expect rig.printer.paper == ["A", "B", "", "", "C"] + List<Text>.filled(61, "") + ["D"]
}

test "a skip goes to the channel's next stop, and is refused if there's none" {
  var rig = Rig.on_form(short_form())
  for line in ["A", "B", "C"] { rig.print(line, :skip(2)) }
  for line in ["D", "E"] { rig.print(line, :skip(12)) }
  expect rig.places() == "1:1 1:4 1:7 2:4 2:9" and rig.feeds() == [3, 3, 7, 5, 10]

  expect rig.driver.load("F", :skip(5)) fails :no_stop(5)
  rig.print("G")
  expect rig.places().ends_with(" 2:9 3:9") and rig.printer.paper[28] == "G"
}

test "after a line that stays, the next is struck over it" {
  var rig = Rig.from_readme(Machine { ..readme_machine(), power_limit: 1, rebound_time: 50ms })
  rig.printer.allows_overprinting = true
  rig.print("PAID 100", :stay)
  rig.print("PAID ---", :stay)
  rig.print("", :space(1))
  expect rig.places() == "1:1 1:1 1:1" and rig.printer.paper == ["PAID 100"]
  for column, letters in ["PP", "AA", "II", "DD", "", "1-", "0-", "0-"] {
    expect rig.printer.letters_at(0, column) == letters
    if letters.is_empty() { continue }
    firings = rig.orders.firings.filter(firing => firing.column == column)
    expect firings[1].at >= firings[0].at + 1200us + 50ms
  }

  expect rig.feeds() == [1] and rig.orders.feeds[0].at == rig.clear_before(0)
}

test "an overprint doesn't wait for hammers that it doesn't use" {
  var rig = Rig.from_readme(Machine { ..readme_machine(), rebound_time: 1s })
  rig.printer.allows_overprinting = true
  rig.print("PAID", :stay)
  rig.print("     100")
  firings = rig.orders.firings
  expect firings.all(firing => firing.at < rig.clears_at(firings[0]))
  expect rig.printer.paper == ["PAID 100"] and rig.printer.worst_feed_delay == 0s
}

// The band has one of each letter, so one that's let past costs a revolution.
test "with power to spare, an overprint takes one revolution from when its hammers clear" (
  flight: Flight,
  rebound: Rebound,
  slug_pitch: Pitch,
  seed: Int,
) {
  machine = Machine {
    ..readme_machine(),
    flight_times: List.filled(132, Span(flight * 1us)),
    rebound_time: Span(rebound * 1us),
    power_limit: 132,
    slug_pitch,
    column_pitch: 101,
  }

  letters = "ABCDEFGHIJKLMNOPQRSTUVWXYZ0123456789"
  var rig = Rig(machine, Motion { seed }, Band(48, letters)), rng = random.new(seed)
  rig.printer.allows_overprinting = true
  rig.print("A", :stay)
  for _ in 0..5 {
    var line = ""
    for _ in 0..132 { line.push_char(Char(letters[rng.below(letters.size)])) }
    cleared_at = try rig.orders.firings.map(firing => rig.clears_at(firing)).max()
    rig.print(line, :stay)

    // It has two flights and three gaps to get going, and the speed can drift by 2% while it waits.
    allowance = 2 * flight * 1us + 3 * 538us + machine.rebound_time / 50
    fired_at = try rig.orders.firings.map(firing => firing.at).max()
    expect fired_at - cleared_at <= 538us * letters.size + allowance
  }

  expect rig.orders.firings.size == 1 + 5 * 132
  expect rig.doubtful_strikes() == 0
}

test "setting a form starts the count again and moves nothing, unless a line is unreported" {
  var rig = Rig.on_form(short_form())
  rig.printer.allows_overprinting = true
  rig.print("A", :space(2))
  rig.driver.load("B", :skip(1))
  expect rig.driver.set_form(Form.default()) fails :busy
  rig.wait()

  rig.print("C", :stay)
  rig.driver.set_form(Form.default())
  rig.print("D", :skip(1))
  expect rig.places() == "1:1 1:3 2:1 1:1" and rig.feeds() == [2, 8, 66]
  expect rig.printer.letters_at(10, 0) == "CD"
}
