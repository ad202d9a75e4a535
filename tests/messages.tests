// Hosts show a refusal to the operator as it reads, so these hold each one to its words.

import ../band { Band }
import ../bandprinter { Driver, LoadError }
import ../demo/shop { readme_band, readme_letters, readme_machine }
import ../form { Form, Stop }

// The message that a call is refused with, if it is.
fn message_of(call: fn() fails LoadError) -> Text? {
  call() catch reason { return "{reason}" }
  none
}

fn form_message(length: Int, stops: [Stop]) -> Text? {
  _ = Form(length, stops) catch reason { return "{reason}" }
  none
}

// The message for a driver with a band of this many slugs for each id.
fn bands_message(ids: [u8], slug_count: Size) -> Text? {
  _ = Driver(readme_machine(), ids.map(id => Band(id, readme_letters[..slug_count]))) catch reason {
    return "{reason}"
  }

  none
}

test "a refused line or eject says why" {
  var driver = Driver(readme_machine(), [readme_band()])
  expect message_of(() => driver.load("A".repeat(133)))
    == "the line has more characters than the printer has columns"
  expect message_of(() => driver.load("A", :skip(5))) == "the form has no stop for channel 5"

  var printing = copy driver
  printing.load("A")
  expect message_of(() => printing.load("B"))
    == "a line is still being printed, or a page is still to be ejected"

  driver.add_record(" A")
  expect message_of(() => driver.eject()) == "a job has been started, and not ended"
}

test "a refused form says why" {
  expect form_message(0, []) == "a form needs 1 to 255 lines, and not 0"
  expect form_message(66, [Stop { channel: 13, line: 1 }])
    == "channels go from 1 to 12, so there's no 13"
  expect form_message(10, [Stop { channel: 2, line: 11 }])
    == "the form has no line 11 for channel 2 to stop at"
}

test "a refused band says why" {
  expect bands_message([48], 20) == "a band needs 21 to 65536 slugs, and not 20"
  expect bands_message([48, 48], 384) == "two bands have the id 48"
}
