// Arithmetic on working hours that repeat every week, on a clock that's never set forward or back.
// A time here is a count of milliseconds since some Monday began. schedule.stet adds time zones.

pub const week_ms = 7 * 24 * 60 * 60 * 1000

// A stretch of work within one week. It includes `start`, and doesn't include `end`.
pub data Span { start: Int, end: Int } where 0 <= start < end <= week_ms

pub type Week { spans: List<Span> }
  claim @spans.size > 0 and are_apart(@spans)

spec fn are_apart(spans: [Span]) -> Bool {
  every later in 0..spans.size {
    every earlier in 0..later { spans[earlier].end <= spans[later].start }
  }
}

// Returns none if there are no spans, or if two of them overlap.
pub fn Week.from_spans(unsorted: [Span]) -> Week? {
  claim if result is some(week) { is_permutation(week.spans, unsorted) }

  spans = unsorted.sorted_by(span => span.start)
  if spans.is_empty() { return none }
  for at in 1..spans.size {
    if spans[at - 1].end > spans[at].start { return none }
  }

  Week { spans }
}

spec fn covers(spans: [Span], offset: Int) -> Bool {
  any span in spans { span.start <= offset < span.end }
}

// Whether the millisecond that begins at `time` is in working hours.
pub spec fn Week.is_working(self, time: Int) -> Bool { covers(@spans, time.floor_mod(week_ms)) }

// What waiting time means: the working milliseconds from one time to another, counted one by one.
pub spec fn Week.counted(self, from: Int, to: Int) -> Int {
  decreases max(to - from, 0)

  if to <= from { return 0 }
  @counted(from, to - 1) + if @is_working(to - 1) { 1 } else { 0 }
}

// Returns how many milliseconds of work there are from one time to another.
pub fn Week.worked(self, from: Int, to: Int) -> Int {
  require from <= to
  claim result == @counted(from, to)

  proof totals_count_each_ms(self, from, to)
  @worked_before(to) - @worked_before(from)
}

// Returns the earliest time by which `wait` milliseconds have been worked since `from`. That has to
// be no later than `latest`.
pub fn Week.end_of_wait(self, from: Int, wait: Int, latest: Int) -> Int {
  require from <= latest and 0 < wait <= @worked(from, latest)
  claim @counted(from, result) == wait and @is_working(result - 1)
  claim from < result <= latest

  var too_soon = from, enough = latest
  while enough - too_soon > 1 {
    invariant @counted(from, too_soon) < wait <= @counted(from, enough)

    middle = too_soon + (enough - too_soon) / 2
    if @worked(from, middle) < wait { too_soon = middle } else { enough = middle }
  }

  enough
}

// The running total of work since time 0.
fn Week.worked_before(self, time: Int) -> Int {
  claim result == total_at(@spans, time)

  time.floor_div(week_ms) * @worked_in_week(week_ms) + @worked_in_week(time.floor_mod(week_ms))
}

fn Week.worked_in_week(self, offset: Int) -> Int {
  claim result == total_in_week(@spans, offset)

  @spans.sum(span => offset.clamp(span.start, span.end) - span.start)
}

// The rest is the proof that subtracting two running totals is the same as counting.

spec fn total_in_week(spans: [Span], offset: Int) -> Int {
  spans.sum(span => max(min(offset, span.end) - span.start, 0))
}

spec fn total_at(spans: [Span], time: Int) -> Int {
  time.floor_div(week_ms) * total_in_week(spans, week_ms)
    + total_in_week(spans, time.floor_mod(week_ms))
}

proof fn one_more_ms(spans: [Span], offset: Int) {
  require are_apart(spans)
  claim total_in_week(spans, offset + 1)
    == total_in_week(spans, offset) + if covers(spans, offset) { 1 } else { 0 }
  claim total_in_week(spans, 0) == 0

  if spans.size > 0 { one_more_ms(spans[..spans.size - 1], offset) }
}

proof fn totals_count_each_ms(week: Week, from: Int, to: Int) {
  require from <= to
  claim total_at(week.spans, to) - total_at(week.spans, from) == week.counted(from, to)
  decreases to - from

  if from < to {
    totals_count_each_ms(week, from, to - 1)
    one_more_ms(week.spans, (to - 1).floor_mod(week_ms))
  }
}
