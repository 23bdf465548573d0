part of spans

proof fn time_in_grows(spans: [Span], start: Moment, reached: Moment, from: Moment, to: Moment) {
  require start <= reached <= from <= to
  require every time in reached.micros()..to.micros() {
    is_in(spans, time) == (time >= from.micros())
  }

  claim time_in(spans, start, to) == time_in(spans, start, reached) + to.micros() - from.micros()

  counting.count_range_between(
    reached.micros(),
    to.micros(),
    from.micros(),
    to.micros(),
    time => is_in(spans, time),
  )
}
