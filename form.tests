import ./src/samples { short_form }

test "a form's length, channels and lines have to be in range" {
  for length in [0, 256, -1, Int.min_value(), Int.max_value()] {
    expect Form(length, []) fails :bad_length(_)
  }

  for line in [0, 11, Int.min_value(), Int.max_value()] {
    expect Form(10, [Stop { channel: 1, line: 1 }, Stop { channel: 1, line }]) fails :bad_line(_)
  }

  for channel in [0, 13, Int.min_value(), Int.max_value()] {
    expect Form(10, [Stop { channel, line: 1 }]) fails :bad_channel(_)
  }

  expect Form(1, []).length == 1
  expect Form(255, [Stop { channel: 12, line: 255 }]).length == 255
}

test "the default form has 66 lines, and one stop" {
  form = Form.default()
  expect form.length == 66 and form.stops.keys() == [Stop { channel: 1, line: 1 }]
}

fn on_short_form(from: Size, movement: Movement) -> Distance? {
  short_form().distance(from, movement) catch _ { return none }
}

test on_short_form {
  4, :stay     => 0
  9, :space(3) => 3
  1, :skip(2)  => 3
  4, :skip(2)  => 3
  7, :skip(2)  => 7
  9, :skip(12) => 10
  10, :skip(1) => 1
  0, :skip(1)  => 1
  1, :skip(5)  => none
  1, :skip(13) => none
}

test "stops can come in any order, repeat, and share a line" {
  stops = [(3, 200), (3, 2), (4, 2), (3, 2)].map(((channel, line)) => Stop { channel, line })
  form = Form(255, stops)
  expect form.distance(1, :skip(3)) == 1 and form.distance(2, :skip(3)) == 198
  expect form.distance(2, :skip(4)) == 255
}

test "the count of lines runs on into later pages" {
  expect "{short_form().place_after(Place { page: 1, line: 9 }, 1)}" == "1:10"
  expect "{short_form().place_after(Place { page: 1, line: 9 }, 3)}" == "2:2"
  expect "{Form(1, []).place_after(Place { page: 1, line: 1 }, 3)}" == "4:1"
}
