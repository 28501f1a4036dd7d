// Decides which of a tree's cut records can be trusted.
import ./stems { Cut }

pub type Fault =
  | no_length  // It ends where it starts, or before.
  | beyond_trunk
  | overlaps(Size)  // This is the other log's position among the tree's cuts.

// Logs that only meet at a cut don't overlap.
fn overlap(a: Cut, b: Cut) -> Bool { max(a.start, b.start) < min(a.end, b.end) }

// The centimeter of trunk that begins at `position` is part of this log.
pub spec fn covers(cut: Cut, position: Int) -> Bool { cut.start <= position < cut.end }

pub spec fn is_sound(cuts: [Cut], at: Int, trunk_cm: Int) -> Bool {
  0 <= at < cuts.size and cuts[at].start < cuts[at].end <= trunk_cm and every i, other in cuts {
    i == at
      or other.end <= other.start
      or other.end <= cuts[at].start
      or other.start >= cuts[at].end
  }
}

// The log `cuts[at]` really has this fault.
pub spec fn has_fault(cuts: [Cut], at: Int, trunk_cm: Int, fault: Fault) -> Bool {
  cut = cuts.get(at) else return false
  match fault {
    :no_length => cut.end <= cut.start
    :beyond_trunk => cut.end > trunk_cm
    :overlaps(i) => i != at
      and cuts.get(i) is some(other)
      and cut.start < cut.end
      and other.start < other.end
      and other.start < cut.end
      and cut.start < other.end
  }
}

// Returns what's wrong with the log `cuts[at]`, if anything. When two logs overlap, nothing says
// which record is the wrong one, so both are at fault.
pub fn fault(cuts: [Cut], at: Size, trunk_cm: Int) -> Fault? {
  require at < cuts.size

  claim (result is none) == is_sound(cuts, at, trunk_cm)
  claim if result is some(found) { has_fault(cuts, at, trunk_cm, found) }

  cut = cuts[at]
  if cut.end <= cut.start { return :no_length }
  if cut.end > trunk_cm { return :beyond_trunk }
  for i, other in cuts {
    if i != at and overlap(cut, other) { return :overlaps(i) }
  }

  none
}

// No truck is sent for wood that isn't there: each centimeter of an accepted log is on the trunk,
// and is in no other log.
pub proof fn no_wood_is_invented(cuts: [Cut], trunk_cm: Int, a: Size, b: Size, position: Int) {
  require a < cuts.size, b < cuts.size, a != b

  claim if fault(cuts, a, trunk_cm) is none and covers(cuts[a], position) {
    0 <= position < trunk_cm and not covers(cuts[b], position)
  }
}
