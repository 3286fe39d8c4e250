pub fn span(start: Minute, end: Minute) -> Span { Span { start, end } }

const window = Span { start: 10, end: 50 }

test "spans that overlap, nest, repeat or meet are merged, in whatever order they come" {
  spans = [span(30, 35), span(12, 20), span(14, 16), span(18, 22), span(12, 20), span(22, 25)]
  expect merged(spans, window) == [span(12, 25), span(30, 35)]
  expect total_minutes(merged(spans, window)) == 18
  expect gaps(spans, window) == [span(10, 12), span(25, 30), span(35, 50)]
}

test "only what's inside the window is kept" {
  spans = [span(0, 10), span(5, 11), span(49, 60), span(70, 80)]
  expect merged(spans, window) == [span(10, 11), span(49, 50)]
  expect gaps([span(0, 99)], window).is_empty()
  expect gaps([], window) == [window]
}

test "minutes outside other spans are counted once, and only in the window" {
  (some_spans, others) = ([span(0, 20), span(15, 30)], [span(12, 14), span(28, 40)])
  expect minutes_outside(some_spans, others, window) == 16
  expect minutes_outside(others, some_spans, window) == 10
}
