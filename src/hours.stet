// What the hours of an office or of the gate mean, for claims. This is slow and plain, and shares
// nothing with Calendar.

import ./calendar { Shift }

pub spec fn is_open(hours: [Shift], minute: Int) -> Bool {
  opaque

  any shift in hours {
    (minute - shift.opens).floor_mod(10_080) < shift.closes - shift.opens
  }
}

// A gate that has no shifts is always open.
pub spec fn is_gate_open(hours: [Shift], minute: Int) -> Bool {
  hours.size == 0 or is_open(hours, minute)
}

pub spec fn is_open_throughout(hours: [Shift], from: Int, to: Int) -> Bool {
  every minute in from..to { is_open(hours, minute) }
}

// How many of the minutes from `from` up to `to` are open.
pub spec fn open_minutes(hours: [Shift], from: Int, to: Int) -> Int {
  claim result >= 0
  decreases to - from

  if to <= from {
    0
  } else {
    open_minutes(hours, from, to - 1) + Int(is_open(hours, to - 1))
  }
}
