const letters = "ABCDEFGHIJKLMNOPQRSTUVWXYZ"

test "the label ends on slug 0's mark" {
  track = timing_track(Band(0b1010_0011, letters))
  widths = track.map(is_wide => if is_wide { "W" } else { "n" }).join("")
  expect widths == "n" + "nnnnn" + "nWWWn" + "WnnWWnnWnWnWWnW"
}

test "each mark is sensed as its slug passes, however the speed swings" (seed: Int) {
  var band = SpinningBand(Band(1, letters), Motion { flutter: 0.25, jitter: 0us, seed })
  for _ in 0..1000 {
    mark = band.next_mark()
    (letter, off_center) = band.letter_at(2.0, mark.at)
    expect letter == Char(letters[(band.slug_at_sensor() + 2) % 26])
    expect off_center < 0.002
  }
}
