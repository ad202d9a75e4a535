const letters = "ABCDEFGHIJKLMNOPQRSTUVWXYZ"

test "the label ends on slug 0's mark" {
  track = timing_track(Band(0b1010_0011, letters))
  widths = track.map(is_wide => if is_wide { "W" } else { "n" }).join("")
  expect widths == "n" + "nnnnn" + "nWWWn" + "WnnWWnnWnWnWWnW"
}

test "each mark is sensed as its slug passes, however the speed swings" (seed: Int) {
  var band = SpinningBand(Band(1, letters), Motion { flutter: 0.25, jitter: 0us, seed })
  for _ in 0..1000 {
    mark = band.next_mark()
    (letter, off_center) = band.letter_at(2.0, mark.at)
    expect letter == Char(letters[(band.slug_at_sensor() + 2) % 26])
    expect off_center < 0.002
  }
}

test "the band changes speed at a mark, and a letter's place allows for that beforehand" {
  changes = [SpeedChange { mark: 2, gap: 800us }, SpeedChange { mark: 3, gap: 400us }]
  motion = Motion { gap: 500us, changes, flutter: 0.0, jitter: 0us }
  var band = SpinningBand(Band(1, letters), motion)
  expect band.letter_at(0.0, 1200us) == (Char(letters[(band.slug_at_sensor() + 2) % 26]), 0.25)
  expect band.letter_at(0.0, 2100us) == (Char(letters[(band.slug_at_sensor() + 4) % 26]), 0.25)
  expect List.filled_by(5, _ => band.next_mark().at) == [500us, 1000us, 1800us, 2200us, 2600us]
}

test "the band can change speed between two marks" {
  changes = [
    SpeedChange { mark: 1, gap: 800us, past: 0.25 },
    SpeedChange { mark: 1, gap: 400us, past: 0.5 },
  ]

  motion = Motion { gap: 400us, changes, flutter: 0.0, jitter: 0us }
  var band = SpinningBand(Band(1, letters), motion)
  expect [450us, 600us, 750us, 850us].map(at => band.letter_at(0.0, at).1)
    == [0.125, 0.375, 0.375, 0.125]
  expect List.filled_by(3, _ => band.next_mark().at) == [400us, 900us, 1300us]
}
