// The history of a value, as it stood at the end of each minute from minute 0.

pub type Timeline<T: Plain + Equal> { changes: List<(Int, T)> } where changes.size > 0

// A stretch of time with one value. `to` is none if the value hasn't changed since.
pub data Span<T: Plain + Equal> { from: Int, to: Int?, value: T }

pub fn Timeline.new(initial: T) -> Timeline<T> { Timeline { changes: [(0, initial)] } }

// A value that's replaced within a minute leaves no trace.
pub fn Timeline.set(edit self, now: Int, value: T) {
  require @changes[@changes.size - 1].0 <= now

  last = @changes.size - 1
  (since, current) = @changes[last]
  if value == current { return }
  if since < now {
    @changes.push((now, value))
  } else if last > 0 and @changes[last - 1].1 == value {
    @changes.truncate(last)
  } else {
    @changes[last] = (now, value)
  }
}

pub fn Timeline.span_at(self, minute: Int) -> Span<T> {
  require minute >= 0

  @span(@changes.partition_point(((since, _)) => since <= minute) - 1)
}

pub fn Timeline.spans(self) -> List<Span<T>> {
  List.filled_by(@changes.size, index => @span(index))
}

fn Timeline.span(self, index: Int) -> Span<T> {
  (from, value) = @changes[index]
  Span { from, to: @changes.get(index + 1).map(((since, _)) => since), value }
}
