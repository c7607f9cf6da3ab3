// An office's opening hours, which repeat every week.

pub const week = 7 * 24 * 60

// A time when an office is open, in minutes from the start of the week. It includes `opens` and not
// `closes`, and may run on into the next week.
pub data Shift { opens: Int, closes: Int }

pub type Calendar {
  is_open_at: List<Bool>,  // For each minute of the week.
  changes: List<Int>,      // The minutes of the week when the office opens or closes, in order.
  weekly_minutes: Int,
} where is_open_at.size == week, weekly_minutes > 0

// Shifts that touch or overlap make one opening. Returns none if the office would never open.
pub fn Calendar.of(shifts: [Shift]) -> Calendar? {
  var is_open_at = List.filled(week, false)
  for shift in shifts {
    for minute in shift.opens..shift.closes { is_open_at[minute.floor_mod(week)] = true }
  }

  var changes = List<Int>()
  for minute in 0..week {
    if is_open_at[minute] != is_open_at[(minute - 1).floor_mod(week)] { changes.push(minute) }
  }

  weekly_minutes = is_open_at.count(is_open => is_open)
  if weekly_minutes == 0 { return none }
  Calendar { is_open_at, changes, weekly_minutes }
}

pub fn Calendar.is_open(self, minute: Int) -> Bool { @is_open_at[minute.floor_mod(week)] }

// The first time after `minute` that the office opens or closes, or none if it's always open.
pub fn Calendar.next_change(self, minute: Int) -> Int? {
  first = try @changes.first()
  offset = minute.floor_mod(week)
  passed = @changes.partition_point(change => change <= offset)
  minute - offset + (@changes.get(passed) else (first + week))
}

// The last time up to `minute` that the office opened or closed, or none if it's always open.
pub fn Calendar.last_change(self, minute: Int) -> Int? {
  last = try @changes.last()
  offset = minute.floor_mod(week)
  passed = @changes.partition_point(change => change <= offset)
  minute - offset + (@changes.get(passed - 1) else (last - week))
}

// The first time after `minute` that the office opens, or none if it never closes.
pub fn Calendar.next_opening(self, minute: Int) -> Int? {
  change = try @next_change(minute)
  if @is_open(change) { change } else { @next_change(change) }
}

// Whether the office is open for `minutes` from `start` without a break.
pub fn Calendar.stays_open(self, start: Int, minutes: Int) -> Bool {
  closing = @next_change(start) else return true
  @is_open(start) and start + minutes <= closing
}

// Whether some opening lasts at least `minutes`.
pub fn Calendar.ever_stays_open(self, minutes: Int) -> Bool {
  @changes.is_empty() or @changes.any(change => @stays_open(change, minutes))
}

// When `minutes` of work that begins at `start` ends, if it pauses while the office is closed.
pub fn Calendar.finish(self, start: Int, minutes: Int) -> Int {
  require minutes > 0

  whole_weeks = (minutes - 1) / @weekly_minutes
  var now = start + whole_weeks * week, left = minutes - whole_weeks * @weekly_minutes
  while not @stays_open(now, left) {
    change = @next_change(now) else panic("an office that never closes stays open")
    if @is_open(now) { left -= change - now }
    now = change
  }

  now + left
}
