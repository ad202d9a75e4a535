// What the simulator's sensor can have told a driver of the band's position. It goes by the faults
// that really happened, and shares nothing with the driver's tracker, which it's there to check.

import ./label

// Each `marks` counts an unbroken run, from the very first mark or the latest late or early one.
pub type Bearings =
  // Nothing has been sensed, so nothing can show that the next mark is late or early.
  | no_mark(has_missed_one: Bool)
  // No fault has shown, but nor has a whole label.
  | no_label(marks: Size)
  | known
  // A mark has been missed, so the next true one will be late. Until then the sensor can only
  // double a mark, and that shows a fault unless it's the first thing to be sensed.
  | late_mark_due(has_shown_fault: Bool)
  // A mark has been missed or doubled, and no whole label has come since.
  | lost(marks: Size)

pub fn Bearings.is_lost(self) -> Bool { self is :lost(_) | :late_mark_due(true) }

pub fn Bearings.after_missed_mark(self) -> Bearings {
  if self is :no_mark(_) { :no_mark(true) } else { :late_mark_due(true) }
}

// A doubled mark starts a new run, in place of the true mark that it repeats, so it can be a
// label's first. But it's no substitute for a mark that was missed: the next true one is still
// late.
pub fn Bearings.after_doubled_mark(self) -> Bearings {
  match self {
    :no_mark(false) => :no_label(1)
    :no_mark(true) => :late_mark_due(false)
    :late_mark_due(_) => :late_mark_due(true)
    :no_label(_) | :known | :lost(_) => :lost(1)
  }
}

// `ends_label` says that it's slug 0's mark.
pub fn Bearings.after_true_mark(self, ends_label: Bool) -> Bearings {
  match self {
    :known => :known
    :no_mark(_) => :no_label(1)
    :late_mark_due(_) => :lost(1)
    :no_label(marks) | :lost(marks) if ends_label and marks + 1 >= label.size => :known
    :no_label(marks) => :no_label(marks + 1)
    :lost(marks) => :lost(marks + 1)
  }
}
