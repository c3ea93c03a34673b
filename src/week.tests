fn week_of(spans: [(Int, Int)]) -> Week? {
  Week.from_spans(spans.map(((start, end)) => Span { start, end }))
}

test "spans may touch and come in any order, but not overlap" {
  expect week_of([(20, 30), (10, 20)]) is not none
  expect week_of([(19, 30), (10, 20)]) is none
  expect week_of([(10, 20), (10, 20)]) is none
  expect week_of([]) is none
}

test "a wait pauses between spans, and goes on into later weeks" {
  week = week_of([(10, 20), (30, 40)]) else panic("these are apart")
  expect week.worked(15, 35) == 10
  expect week.worked(-week_ms, week_ms) == 40
  expect week.end_of_wait(15, 5, 3 * week_ms) == 20
  expect week.end_of_wait(15, 6, 3 * week_ms) == 31
  expect week.end_of_wait(15, 36, 3 * week_ms) == 2 * week_ms + 11
}
