// The label is the run of timing marks that spells a band's id. Its last mark is slug 0's, and all
// the marks outside it are narrow. With `W` for wide and `n` for narrow, it is `nWWWn`, and then
// the id's eight bits from the highest, each as `Wn` for 1 or `nW` for 0.
//
// The bits never put three wide marks in a row, so they can't look like the start. And no single
// misread mark makes a label appear with another id, or in another place.

// Five marks for the start, and two for each bit of the id.
pub const size = 5 + 2 * 8

const start: u32 = 0b01110

// Says whether a mark of an id's label is wide. `age` is 0 for its last mark, and 20 for its first.
pub spec fn is_wide(id: u8, age: Int) -> Bool {
  if 0 <= age < 16 { (((id >> (age / 2)) & 1) == 1) == (age % 2 == 1) } else { 17 <= age <= 19 }
}

// Returns the id, if a label has just ended. `widths` has a bit for each recent mark, which is 1
// for a wide one. The newest is the lowest bit.
pub fn read_id(widths: u32) -> u8? {
  claim every id: u8 {
    (result == id) == every age in 0..size { (((widths >> age) & 1) == 1) == is_wide(id, age) }
  }

  if ((widths >> 16) & 0b11111) != start { return none }
  if ((widths ^ (widths >> 1)) & 0x5555) != 0x5555 { return none }

  // Each pair's first mark is its bit. This packs those together.
  var bits = (widths >> 1) & 0x5555
  bits = (bits | (bits >> 1)) & 0x3333
  bits = (bits | (bits >> 2)) & 0x0f0f
  u8((bits | (bits >> 4)) & 0xff)
}

// Says whether the last `size` marks could be a label with a few marks misread. A whole one has 11
// wide marks, and the rest of the band has none.
pub fn is_likely(widths: u32) -> Bool { (widths & ((1 << size) - 1)).count_ones() > 11 / 2 }
