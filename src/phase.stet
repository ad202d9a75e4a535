// How far the tracker has got with the band, and how each mark and label changes that.

import ./label

// All that its marks show of a band: the id in its label, and the count from one label to the next.
pub data Identity { id: u8, slug_count: Size }

// A mark that was late or early, and how many came between it and the label before.
pub data BadMark { is_late: Bool, marks_before: Size }

pub type Phase =
  | unknown
  // A label with this id ended this many marks ago. The next will give the band's length.
  | measuring(id: u8, marks: Size)
  // The band is identified, and this slug is in front of column 0.
  | following(band: Identity, slug: Size)
  // A single bad mark has lost the position. One label will find it, if it ends where it's
  // expected.
  | lost(band: Identity, bad_mark: BadMark)

// A second bad mark, or a burst of noise, could hide a change to a band with the same id.
pub fn Phase.after_bad_mark(self, is_late: Bool) -> Phase {
  :following(band, slug) = self else return :unknown
  :lost(band, BadMark { is_late, marks_before: slug })
}

// Counts one more mark since the label. `widths` ends with that mark's.
pub fn Phase.after_mark(self, widths: u64) -> Phase {
  match self {
    :measuring(id, marks) if not hides_label(widths, marks + 1) => :measuring(id, marks + 1)
    :following(band, slug) if not hides_label(widths, slug + 1) => :following(band, slug + 1)
    :measuring(_, _) | :following(_, _) => :unknown
    :unknown | :lost(_, _) => self
  }
}

// Counting on past a label that wasn't read would take two revolutions for one. This looks back by
// a label's length, so as not to see the start of one that's still arriving.
fn hides_label(widths: u64, marks_since_label: Size) -> Bool {
  marks_since_label >= 2 * label.size and label.is_likely(u32.wrap(widths >> label.size))
}

// The mark that was just counted ends a whole label. `unbroken_marks` counts from the last bad one.
pub fn Phase.after_label(self, id: u8, unbroken_marks: Size) -> Phase {
  if @marks_since_label(id) is some(slug_count) {
    return :following(Identity { id, slug_count }, 0)
  }

  if self is :lost(band, bad_mark) and band.id == id {
    // Anywhere else, either the label was forged or the count is wrong, so neither can be trusted.
    is_expected = bad_mark.allows_label(unbroken_marks, band.slug_count)
    return if is_expected { :following(band, 0) } else { :unknown }
  }

  :measuring(id, 0)
}

// The mark that was just counted ends no label. If it should have, the count can't be trusted.
pub fn Phase.after_no_label(self) -> Phase {
  if self is :following(band, slug) and slug >= band.slug_count { :unknown } else { self }
}

// The count of marks since the latest label, if there's a count and that label had this id.
pub fn Phase.marks_since_label(self, id: u8) -> Size? {
  match self {
    :measuring(counted_id, marks) if counted_id == id => marks
    :following(band, slug) if band.id == id => slug
    else => none
  }
}

// Says whether the band's label may end with this many more marks, counting the bad one. A late
// mark may have left the count one short, and an early one may have added one.
fn BadMark.allows_label(self, marks_since: Size, slug_count: Size) -> Bool {
  count = @marks_before + marks_since
  corrected = if @is_late { count + 1 } else { count - 1 }
  count % slug_count == 0 or corrected % slug_count == 0
}
