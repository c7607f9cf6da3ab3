// Why a Calendar's tables agree with its hours.

part of calendar

proof fn steady_between_changes(calendar: Calendar, from: Int, to: Int) {
  require every minute in from + 1..to { not calendar.changes.has(minute.floor_mod(week)) }
  claim is_steady(calendar.hours, from, to)
  decreases to - from

  if to <= from + 1 { return }
  steady_between_changes(calendar, from, to - 1)
  repeats_weekly(calendar.hours, to - 2)
}

proof fn open_without_changes(calendar: Calendar) {
  claim if calendar.changes.is_empty() {
    every minute: Int { is_open(calendar.hours, minute) }
  }

  if not calendar.changes.is_empty() { return }
  steady_between_changes(calendar, 0, week)
  prove every minute: Int { is_open(calendar.hours, minute) } by {
    repeats_weekly(calendar.hours, minute)
  }
}

proof fn counts_open_minutes(hours: [Shift], flags: [Bool], to: Int) {
  require 0 <= to <= flags.size, every minute in 0..to { flags[minute] == is_open(hours, minute) }
  claim flags[..to].count(flag => flag) == open_minutes(hours, 0, to)
  decreases to

  if to > 0 { counts_open_minutes(hours, flags, to - 1) }
}
