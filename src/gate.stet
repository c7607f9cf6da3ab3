// The yard's way out, which keeps hours as an office does.

import ./calendar { Calendar, Shift }
import ./hours { is_gate_open }

pub type Gate { pub readonly hours: ProofOnly<List<Shift>>, calendar: Calendar? }
  claim (@calendar is none) == (@hours.size == 0)
  claim if @calendar is some(calendar) { calendar.hours == @hours }

// With no shifts, the gate is always open.
pub fn Gate.of(shifts: [Shift]) -> Gate {
  claim result.hours == shifts

  if shifts.is_empty() { return Gate { hours: proof_only(shifts), calendar: none } }
  calendar = Calendar.of(shifts) else panic("a shift lasts at least a minute")
  Gate { hours: proof_only(shifts), calendar }
}

pub fn Gate.is_open(self, minute: Int) -> Bool {
  claim result == is_gate_open(@hours, minute)

  if @calendar is some(calendar) { calendar.is_open(minute) } else { true }
}

// When a gate that's shut in this minute next opens.
pub fn Gate.next_opening(self, minute: Int) -> Int {
  require not @is_open(minute)
  claim result > minute

  @calendar?.next_change(minute) else panic("a gate that shuts also opens")
}

// When a gate that's shut in this minute was shut.
pub fn Gate.last_closing(self, minute: Int) -> Int {
  require not @is_open(minute)
  claim every other in result..=minute { not is_gate_open(@hours, other) }

  @calendar?.last_change(minute) else panic("a gate that shuts also opens")
}
