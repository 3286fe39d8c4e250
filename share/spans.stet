// Stretches of time, and the one operation on them that the hours are worked out with.
import ./oman_time { Minute }

// It includes `start` and not `end`, so two spans that meet share no minute.
pub data Span { start: Minute, end: Minute } where start < end

pub fn Span.minutes(self) -> Int { @end - @start }

pub fn Span.has(self, minute: Int) -> Bool { @start <= minute < @end }

pub fn Span.overlaps(self, other: Span) -> Bool { @start < other.end and other.start < @end }

pub fn total_minutes(spans: [Span]) -> Int { spans.sum(span => span.minutes()) }

pub spec fn covers(spans: [Span], minute: Int) -> Bool {
  any span in spans { span.start <= minute < span.end }
}

// They're in order, with at least a minute between any two.
pub spec fn are_apart(spans: [Span]) -> Bool {
  every i in 0..spans.size {
    every j in i + 1..spans.size { spans[i].end < spans[j].start }
  }
}

// Returns the parts of `window` that none of `spans` covers. Those may overlap, and be in any
// order.
pub fn gaps(spans: [Span], window: Span) -> List<Span> {
  claim every minute: Int {
    covers(result, minute) == (window.has(minute) and not covers(spans, minute))
  }

  claim are_apart(result)

  in_order = spans.sorted_by(span => span.start)
  var found = List<Span>(), reached: Minute = window.start
  for done, span in in_order {
    invariant window.start <= reached and are_apart(found)
    invariant every gap in found { gap.end < reached or gap.end == window.end <= reached }
    invariant every i in 0..done { in_order[i].end <= reached }
    invariant every minute: Int {
      covers(found, minute)
        == (window.has(minute) and minute < reached and not covers(in_order, minute))
    }

    gap_end = min(span.start, window.end)
    if reached < gap_end { found.push(Span { start: reached, end: gap_end }) }
    reached = max(reached, span.end)
  }

  if reached < window.end { found.push(Span { start: reached, end: window.end }) }
  found
}

// Returns the parts of `window` that any of `spans` covers, joined wherever they overlap or meet.
pub fn merged(spans: [Span], window: Span) -> List<Span> {
  claim every minute: Int {
    covers(result, minute) == (window.has(minute) and covers(spans, minute))
  }

  claim are_apart(result)

  gaps(gaps(spans, window), window)
}

// Counts the minutes of `window` that any of `spans` covers, and none of `others` does.
pub fn minutes_outside(spans: [Span], others: [Span], window: Span) -> Int {
  claim result == range_list(window.start, window.end)
    .count(minute => covers(spans, minute) and not covers(others, minute))

  outside = gaps(gaps(spans, window) + others, window)
  prove every span in outside {
    covers(outside, span.start) and covers(outside, span.end - 1)
  }

  proof total_counts_each_minute_once(outside, window.start, window.end)
  total_minutes(outside)
}

// The total of spans that are apart is the number of minutes that they cover, each counted once.
pub proof fn total_counts_each_minute_once(spans: [Span], start: Minute, end: Minute) {
  require are_apart(spans) and start <= end
  require every span in spans { start <= span.start and span.end <= end }
  claim spans.sum(span => span.minutes())
    == range_list(start, end).count(minute => covers(spans, minute))

  if spans.size == 0 {
    count_range(range_list(start, end), minute => covers(spans, minute))
    return
  }

  // The range is counted in three parts: up to the last span, in it, and after it.
  (earlier, last) = (spans[..spans.size - 1], spans[spans.size - 1])
  (during, later) = (range_list(last.start, last.end), range_list(last.end, end))
  total_counts_each_minute_once(earlier, start, last.start)
  prove during.count(minute => covers(spans, minute)) == last.minutes()
  prove later.count(minute => covers(spans, minute)) == 0
}

// There's only one way to list some minutes as spans that are apart.
pub proof fn same_minutes_same_spans(a: [Span], b: [Span]) {
  require are_apart(a) and are_apart(b)
  require every minute: Int { covers(a, minute) == covers(b, minute) }
  claim a == b

  prove every span in a { covers(b, span.start) and covers(b, span.end - 1) }
  prove every span in b { covers(a, span.start) and covers(a, span.end - 1) }

  if a.size == 0 or b.size == 0 { return }

  // The last spans are the same, since both end after the last covered minute, and begin after the
  // last gap before it.
  (x, y) = (a[a.size - 1], b[b.size - 1])
  prove not covers(a, x.start - 1) and not covers(b, y.start - 1)
  same_minutes_same_spans(a[..a.size - 1], b[..b.size - 1])
}
