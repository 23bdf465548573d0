// Measures stretches of time that may overlap.

part proofs/spans

import ./period { Period }
import ./proofs/counting

pub data Span { from: Moment, to: Moment }

pub spec fn Span.has(self, time: Int) -> Bool { @from.micros() <= time < @to.micros() }

pub spec fn is_in(spans: [Span], time: Int) -> Bool {
  any span in spans { span.has(time) }
}

pub spec fn time_in(spans: [Span], start: Moment, end: Moment) -> Int {
  range_list(start.micros(), end.micros()).count(time => is_in(spans, time))
}

pub fn Span.within(self, period: Period) -> Span {
  Span { from: period.clip(@from), to: period.clip(@to) }
}

// Returns how much of the time after `start` is in at least one span.
pub fn covered(spans: [Span], start: Moment) -> Duration {
  proved require every span in spans { span.from <= span.to }
  claim every end: Moment {
    if start <= end and spans.all(span => span.to <= end) {
      result.micros() == time_in(spans, start, end)
    }
  }

  var total = 0s, reached = start
  ordered = spans.sorted_by(span => span.from)
  for at, span in ordered {
    invariant start <= reached and total.micros() == time_in(spans, start, reached)

    // The spans so far are all counted, as none goes past `reached`.
    invariant every done in ordered[..at] { done.to <= reached }
    invariant reached == start or any done in spans { done.to == reached }

    if span.to <= reached { continue }

    // No span covers the gap before this one, as each is either over or begins later.
    prove every other in spans { other.to <= reached or span.from <= other.from }
    proof time_in_grows(spans, start, reached, max(span.from, reached), span.to)
    total += span.to - max(span.from, reached)
    reached = span.to
  }

  prove every end: Moment {
    if reached <= end { time_in(spans, start, end) == time_in(spans, start, reached) }
  } by {
    time_in_grows(spans, start, reached, end, end)
  }

  total
}
