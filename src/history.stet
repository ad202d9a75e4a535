// Terms for claims about what the sensor has shown. `marks` is every mark so far, oldest first, and
// a label's `end` is the number of marks up to and including its last.

import ./label
import ../machine { Mark }

// Says that the marks before `end` spell the label of an id.
pub spec fn has_label(marks: [Mark], end: Int, id: u8) -> Bool {
  label.size <= end <= marks.size
    and every age in 0..label.size { marks[end - 1 - age].is_wide == label.is_wide(id, age) }
}

// Says that no label of any id has its end in `from..to`.
pub spec fn has_no_label(marks: [Mark], from: Int, to: Int) -> Bool {
  every end in from..to {
    every id: u8 { not has_label(marks, end, id) }
  }
}

// A new mark doesn't change which labels ended before it.
pub proof fn keeps_labels(marks: [Mark], mark: Mark) {
  claim every end in 0..=marks.size {
    every id: u8 {
      has_label(marks + [mark], end, id) == has_label(marks, end, id)
    }
  }
}

// Says that each gap between the marks in `from..to` is from `shortest` to `longest`.
pub spec fn has_gaps(
  marks: [Mark],
  from: Int,
  to: Int,
  shortest: Duration,
  longest: Duration,
) -> Bool {
  0 <= from
    and to <= marks.size
    and every i in from + 1..to { shortest <= marks[i].at - marks[i - 1].at <= longest }
}

// Says that the marks have never stopped for longer than `longest`, from number `from` on.
pub spec fn has_no_stop(marks: [Mark], from: Int, longest: Duration) -> Bool {
  0 <= from and every i in from + 1..marks.size { marks[i].at - marks[i - 1].at <= longest }
}
