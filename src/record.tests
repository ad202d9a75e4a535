test "a record's first character is its movement" {
  movements: List<Movement> = [:stay, :space(1), :space(2), :space(3)]
  skips = List.filled_by(12, i => Movement.skip(i + 1))
  for i, control in "+ 0-123456789ABC".char_list() {
    expect Record("{control} 1A")
      == Record { movement: (movements + skips)[i], unknown_control: none, text: " 1A" }
  }
}

test "any other control counts as a space, and is named" {
  for control in "DXa/:@\t\n£€😀".chars {
    expect Record("{control}£1")
      == Record { movement: :space(1), unknown_control: control, text: "£1" }
  }
}

expect Record("") == Record(" ")
