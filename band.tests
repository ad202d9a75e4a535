type Letter = Char where it is 'A'..='E' | '£' | '¢'

test "the index lists every slug that carries a letter" {
  band = Band(1, "AB£CAB¢C".repeat(3))
  expect band.slugs_with('A') == [0, 4, 8, 12, 16, 20]
  expect band.slugs_with('£') == [2, 10, 18]
  expect not band.has('Z') and not band.has('€')
}

test "a band has from 21 to 65536 slugs" {
  expect Band(1, "A".repeat(20)) fails BadBandLength { slug_count: 20 }
  expect Band(1, "£".repeat(21)).slug_count == 21
  expect Band(1, "A".repeat(65535) + "B").slugs_with('B') == [65535]
  expect Band(1, "A".repeat(65537)) fails BadBandLength { slug_count: 65537 }
}

test "the index agrees with a walk along the band" (start: List<Letter>, wanted: Letter, from: u8) {
  var letters = ""
  for letter in start { letters.push_char(letter) }
  letters.add("A".repeat(21))

  chars = letters.char_list()
  revolution = List.filled_by(chars.size, i => from + i)
  walked = revolution.first_where(at => chars[at % chars.size] == wanted)
  expect Band(1, letters).next_slug_with(wanted, from) == walked
}
