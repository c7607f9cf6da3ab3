// The opening hours of an office or of the gate, which repeat every week.

part proofs/calendar

import ./hours { is_open, is_open_throughout, open_minutes }
import ./proofs/minutes { repeats_weekly, steady_minutes, whole_weeks_minutes }

pub const week = 7 * 24 * 60

// A time when an office or the gate is open, in minutes from the start of the week. It includes
// `opens` and not `closes`, and may run on into the next week.
pub data Shift { opens: Int, closes: Int }

// When one office, or the gate, is open.
pub type Calendar {
  pub readonly hours: ProofOnly<List<Shift>>,
  is_open_at: List<Bool>,  // For each minute of the week.
  changes: List<Int>,      // The minutes of the week when it opens or closes, in order.
  weekly_minutes: Int,
} where is_open_at.size == week, weekly_minutes > 0
  claim every minute in 0..week { @is_open_at[minute] == is_open(@hours, minute) }
  claim lists_changes(@changes, @is_open_at, week)
  claim @weekly_minutes == open_minutes(@hours, 0, week)

// The list has the minutes before `to` that differ from the one before, in order.
spec fn lists_changes(changes: [Int], is_open_at: [Bool], to: Int) -> Bool {
  is_open_at.size == week
    and to <= week
    and changes.is_sorted()
    and (every change in changes { 0 <= change < to })
    and every minute in 0..to {
      changes.has(minute) == (is_open_at[minute] != is_open_at[(minute - 1).floor_mod(week)])
    }
}

// Shifts that touch or overlap make one opening. Returns none if there would be no opening at all.
pub fn Calendar.of(shifts: [Shift]) -> Calendar? {
  claim if result is some(calendar) { calendar.hours == shifts }

  var is_open_at = List.filled(week, false)
  for done, shift in shifts {
    for minute in shift.opens..shift.closes {
      invariant every at in 0..week {
        is_open_at[at]
          == (is_open(shifts[..done], at)
            or (at - shift.opens).floor_mod(week) < minute - shift.opens)
      }

      is_open_at[minute.floor_mod(week)] = true
    }
  }

  var changes = List<Int>()
  for minute in 0..week {
    invariant lists_changes(changes, is_open_at, minute)

    if is_open_at[minute] != is_open_at[(minute - 1).floor_mod(week)] { changes.push(minute) }
  }

  weekly_minutes = is_open_at.count(flag => flag)
  proof counts_open_minutes(shifts, is_open_at, week)
  if weekly_minutes == 0 { return none }
  Calendar { hours: proof_only(shifts), is_open_at, changes, weekly_minutes }
}

pub fn Calendar.is_open(self, minute: Int) -> Bool {
  claim result == is_open(@hours, minute)

  @is_open_at[minute.floor_mod(week)]
}

// The first time after `minute` that it opens or closes, or none if it's always open.
pub fn Calendar.next_change(self, minute: Int) -> Int? {
  claim if result is some(change) { change > minute and is_steady(@hours, minute, change) } by {
    if result is some(change) { steady_between_changes(self, minute, change) }
  }

  claim (result is none) == @changes.is_empty()

  first = try @changes.first()
  offset = minute.floor_mod(week)
  passed = @changes.partition_point(change => change <= offset)
  minute - offset + (@changes.get(passed) else (first + week))
}

// The last time up to `minute` that it opened or closed, or none if it's always open.
pub fn Calendar.last_change(self, minute: Int) -> Int? {
  claim if result is some(change) {
    change <= minute and is_steady(@hours, change, minute + 1)
  } by {
    if result is some(change) { steady_between_changes(self, change, minute + 1) }
  }

  claim if result is none {
    every other: Int { is_open(@hours, other) }
  } by {
    open_without_changes(self)
  }

  last = try @changes.last()
  offset = minute.floor_mod(week)
  passed = @changes.partition_point(change => change <= offset)
  minute - offset + (@changes.get(passed - 1) else (last - week))
}

// The first time after `minute` that it opens, or none if it never closes.
pub fn Calendar.next_opening(self, minute: Int) -> Int? {
  claim if result is some(opening) { opening > minute }

  change = try @next_change(minute)
  if @is_open(change) { change } else { @next_change(change) }
}

// Whether it's open for `minutes` from `start` without a break.
pub fn Calendar.stays_open(self, start: Int, minutes: Int) -> Bool {
  claim if result { is_open_throughout(@hours, start, start + minutes) } by {
    open_without_changes(self)
  }

  closing = @next_change(start) else return true
  @is_open(start) and start + minutes <= closing
}

// Whether some opening lasts at least `minutes`.
pub fn Calendar.ever_stays_open(self, minutes: Int) -> Bool {
  @changes.is_empty() or @changes.any(change => @stays_open(change, minutes))
}

// When `minutes` of work that begins at `start` ends, if the work pauses between openings.
pub fn Calendar.finish(self, start: Int, minutes: Int) -> Int {
  require minutes > 0
  claim result > start
    and open_minutes(@hours, start, result) == minutes
    and is_open(@hours, result - 1)

  whole_weeks = (minutes - 1) / @weekly_minutes
  var now = start + whole_weeks * week, left = minutes - whole_weeks * @weekly_minutes
  proof whole_weeks_minutes(@hours, start, whole_weeks)
  while not @stays_open(now, left) {
    invariant now >= start and left > 0 and open_minutes(@hours, start, now) + left == minutes

    change = @next_change(now) else panic("an office that never closes stays open")
    proof steady_minutes(@hours, now, change)
    if @is_open(now) { left -= change - now }
    now = change
  }

  proof steady_minutes(@hours, now, now + left)
  now + left
}

// The hours have no opening or closing between these times.
pub spec fn is_steady(hours: [Shift], from: Int, to: Int) -> Bool {
  every minute in from..to { is_open(hours, minute) == is_open(hours, from) }
}
