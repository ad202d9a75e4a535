import ../band { Band }
import ./spinning_band { timing_track }

// Returns each slug at which a label is read, and its id.
fn labels_read(track: [Bool]) -> List<(Int, u8)> {
  var widths: u32 = 0, found = List<(Int, u8)>()
  for at in 0..track.size * 2 {
    widths = (widths <<% 1) | u32(track[at % track.size])
    if at >= track.size and read_id(widths) is some(id) { found.push((at - track.size, id)) }
  }

  found
}

test read_id {
  0b01110_10_01_10_01_01_01_10_10 => 0b1010_0011
  0b01110_10_01_10_01_01_01_10_11 => none
  0b11110_10_01_10_01_01_01_10_10 => none
  0                               => none
}

test "a label is read once a revolution, and one misread mark never forges another" {
  slug_count = each(21, 22, 23, 24, 25, 26, 48)
  for id in 0..256 {
    var track = timing_track(Band(u8(id), "A".repeat(slug_count)))
    expect labels_read(track) == [(0, u8(id))]

    for misread in 0..slug_count {
      track[misread] = not track[misread]
      expect labels_read(track).all(found => found == (0, u8(id)))
      track[misread] = not track[misread]
    }
  }
}
