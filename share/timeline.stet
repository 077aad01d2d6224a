// Sets of minutes. Each claim here is about single minutes, so it doesn't depend on how they're
// grouped into spans.
import ./span { Minute, Span, last_minute }

pub spec fn covers(spans: [Span], minute: Int) -> Bool {
  any span in spans { span.start <= minute < span.end }
}

pub type Timeline { pub readonly spans: List<Span> }
  // The spans are in order, and no two overlap or touch.
  claim are_apart(@spans)

pub spec fn are_apart(spans: [Span]) -> Bool {
  every later in 0..spans.size {
    every earlier in 0..later { spans[earlier].end < spans[later].start }
  }
}

// No two spans touch, so each whole run of covered minutes is one of them.
pub proof fn whole_run_is_a_span(spans: [Span], run: Span) {
  require are_apart(spans)
  require every minute in run.start..run.end { covers(spans, minute) }
  require not covers(spans, run.start - 1) and not covers(spans, run.end)
  claim spans.has(run)

  // Some span has the run's first minute.
  prove covers(spans, run.start)
  prove every span in spans { not covers(spans, span.end) }

  // That span can neither stop short of the run nor go past it.
  prove every span in spans {
    if span.start <= run.start < span.end { span == run }
  }
}

// Joins the spans that overlap or touch.
pub fn merged(spans: [Span]) -> Timeline {
  claim every minute: Int { covers(result.spans, minute) == covers(spans, minute) }

  in_order = spans.sorted_by(span => span.start)
  var joined = List<Span>()
  for done, span in in_order {
    // What's joined so far is apart, and starts first, so the next span can only meet the last one.
    invariant are_apart(joined)
    invariant every kept in joined {
      every i in done..in_order.size { kept.start <= in_order[i].start }
    }

    invariant every minute: Int { covers(joined, minute) == covers(in_order[..done], minute) }

    last = joined.size - 1
    if last >= 0 and span.start <= joined[last].end {
      joined[last] = Span { start: joined[last].start, end: max(joined[last].end, span.end) }
    } else {
      joined.push(span)
    }
  }

  Timeline { spans: joined }
}

pub fn Timeline.without(self, cuts: [Span]) -> Timeline {
  claim every minute: Int {
    covers(result.spans, minute) == (covers(@spans, minute) and not covers(cuts, minute))
  }

  var left = copy self
  for cut in cuts { left = left.without_one(cut) }

  left
}

fn Timeline.without_one(self, cut: Span) -> Timeline {
  claim every minute: Int {
    covers(result.spans, minute) == (covers(@spans, minute) and not cut.has(minute))
  }

  var left = List<Span>()
  for span in @spans {
    invariant are_apart(left)

    if span.start < cut.start {
      left.push(Span { start: span.start, end: min(span.end, cut.start) })
    }

    if cut.end < span.end {
      left.push(Span { start: max(span.start, cut.end), end: span.end })
    }
  }

  Timeline { spans: left }
}

// Drops the first `length` minutes of each span.
pub fn Timeline.without_openings(self, length: Minute) -> Timeline {
  claim every minute: Int {
    covers(result.spans, minute) == any span in @spans { span.start + length <= minute < span.end }
  }

  var left = List<Span>()
  for span in @spans {
    invariant are_apart(left)

    if length < span.length() {
      left.push(Span { start: span.start + length, end: span.end })
    }
  }

  Timeline { spans: left }
}

// Counts the minutes.
pub fn Timeline.length(self) -> Minute {
  claim result == count_before(@spans, last_minute)

  proof lengths_count_each_minute_once(@spans, last_minute)
  @spans.sum(span => span.length())
}

// How many different minutes before `limit` are in at least one of the spans.
pub spec fn count_before(spans: [Span], limit: Int) -> Int {
  claim 0 <= result <= max(limit, 0)

  if limit <= 0 { return 0 }
  count_before(spans, limit - 1) + (if covers(spans, limit - 1) { 1 } else { 0 })
}

proof fn lengths_count_each_minute_once(spans: [Span], limit: Int) {
  require are_apart(spans)
  require every span in spans { span.end <= limit }
  claim spans.sum(span => span.length()) == count_before(spans, limit)

  if not spans.is_empty() {
    lengths_count_each_minute_once(spans[..spans.size - 1], limit)
    last_span_adds_its_minutes(spans, limit)
  }
}

proof fn last_span_adds_its_minutes(spans: [Span], limit: Int) {
  require are_apart(spans) and not spans.is_empty()

  spec last = spans[spans.size - 1]
  claim count_before(spans, limit)
    == count_before(spans[..spans.size - 1], limit) + max(0, min(limit, last.end) - last.start)

  if limit > 0 { last_span_adds_its_minutes(spans, limit - 1) }
}
