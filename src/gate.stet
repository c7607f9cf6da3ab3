// The yard's way out, which keeps hours as an office does.

import ./calendar { Calendar, Shift }

pub type Gate { calendar: Calendar? }  // It has none if it was given no shifts.

// With no shifts, the gate is always open.
pub fn Gate.of(shifts: [Shift]) -> Gate {
  if shifts.is_empty() { return Gate { calendar: none } }
  calendar = Calendar.of(shifts) else panic("a shift lasts at least a minute")
  Gate { calendar }
}

pub fn Gate.is_open(self, minute: Int) -> Bool {
  if @calendar is some(calendar) { calendar.is_open(minute) } else { true }
}

// When a gate that's shut in this minute next opens.
pub fn Gate.next_opening(self, minute: Int) -> Int {
  require not @is_open(minute)

  @calendar?.next_change(minute) else panic("a gate that shuts also opens")
}

// When a gate that's shut in this minute was shut.
pub fn Gate.last_closing(self, minute: Int) -> Int {
  require not @is_open(minute)

  @calendar?.last_change(minute) else panic("a gate that shuts also opens")
}
