test "spans are the runs of each minute's last value" (minutes: List<List<Bool>>) {
  var timeline = Timeline.new(false), current = false, values = List<Bool>()
  for now, settings in minutes {
    for value in settings {
      timeline.set(now, value)
      current = value
    }

    values.push(current)
  }

  for now, value in values {
    from = values[..now].find_last_where(other => other != value).map(at => at + 1) else 0
    to = values[now..].find(not value).map(at => now + at)
    expect timeline.span_at(now) == Span { from, to, value }
    expect timeline.spans().has(Span { from, to, value })
  }
}
