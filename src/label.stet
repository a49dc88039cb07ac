// A chord name on a line of music.
import ./canvas { Rect }
import ./staff { Staff }

// `bounds` is the name's ink, in the page's columns and in rows from the baseline.
pub data Label { name: Text, bounds: Rect }

// Whether the labels go from left to right between these columns, a space or more apart.
pub spec fn are_apart(staff: Staff, labels: [Label], left: Int, right: Int) -> Bool {
  every index, label in labels {
    left <= label.bounds.left
      and label.bounds.right < right
      and (index == 0 or labels[index - 1].bounds.right + staff.space <= label.bounds.left)
  }
}
