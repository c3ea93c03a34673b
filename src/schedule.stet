// A person's working hours. They're at work whenever the clock in their time zone shows a time in
// one of their shifts, so a shift is longer or shorter on the night that the clocks change.
import json { Json }
import time { TimeOfDay }
import tzdata
import zone { Zone }
import ./week { Span, Week, week_ms }

const day_ms = week_ms / 7
const first_monday_ms = 4 * day_ms  // 1970 began on a Thursday.
const max_shifts = 28

pub type Day = mon | tue | wed | thu | fri | sat | sun

pub type ShiftTime = TimeOfDay where it.second == 0 and it.ms == 0, "must be a whole minute"

// A shift begins on each of its days. It ends on the next day unless `to` is after `from`.
pub data Shift { days: List<Day>, from: ShiftTime, to: ShiftTime }

pub type Shifts = List<Shift>
  where it.size <= max_shifts and week_of(it) is not none, "must be 1 to 28 that don't overlap"

pub type ZoneName = Text
  where tzdata.load(it) is not none, "must be a time zone such as Europe/Berlin"

pub data Hours is Json { zone: ZoneName, shifts: Shifts }

pub fn office_hours(zone_name: ZoneName) -> Hours {
  shift = Shift {
    days: [:mon, :tue, :wed, :thu, :fri],
    from: TimeOfDay { hour: 9, minute: 0, second: 0, ms: 0 },
    to: TimeOfDay { hour: 17, minute: 0, second: 0, ms: 0 },
  }

  Hours { zone: zone_name, shifts: [shift] }
}

fn week_of(shifts: [Shift]) -> Week? {
  var spans = List<Span>()
  for shift in shifts {
    (from, to) = (shift.from.ms_since_midnight(), shift.to.ms_since_midnight())
    length = if from < to { to - from } else { to + day_ms - from }
    for day in shift.days {
      start = Int(day) * day_ms + from
      end = start + length
      spans.push(Span { start, end: min(end, week_ms) })
      if end > week_ms { spans.push(Span { start: 0, end: end - week_ms }) }  // Sunday night
    }
  }

  Week.from_spans(spans)
}

// Hours, in the form that's needed to calculate with them.
pub type Schedule { local: Zone, weekly: Week }

pub fn Schedule.new(hours: Hours) -> Schedule {
  Schedule {
    local: tzdata.load(hours.zone) else panic("a ZoneName names a zone"),
    weekly: week_of(hours.shifts) else panic("Shifts make a week"),
  }
}

// Returns how much of the time between two moments is in working hours.
pub fn Schedule.worked(self, from: Moment, to: Moment) -> Duration {
  var total = 0, at = from
  while at < to {
    stretch = @steady_stretch(at, to)
    total += @weekly.worked(stretch.local_start, stretch.local_end)
    at = stretch.end
  }

  Duration.from_ms(total)
}

// Returns the earliest moment by which `wait` has been worked since `from`.
pub fn Schedule.end_of_wait(self, from: Moment, wait: Duration) -> Moment {
  var left = wait.ms(), at = from
  if left <= 0 { return from }
  loop {
    stretch = @steady_stretch(at, at + 24h * 365)
    available = @weekly.worked(stretch.local_start, stretch.local_end)
    if left <= available {
      end = @weekly.end_of_wait(stretch.local_start, left, stretch.local_end)
      return at + Duration.from_ms(end - stretch.local_start)
    }

    left -= available
    at = stretch.end
  }
}

// Returns 0s for someone who is at work now.
pub fn Schedule.time_until_work(self, now: Moment) -> Duration {
  @end_of_wait(now, 1ms) - now - 1ms
}

// A period in which the clocks don't change. Its local times are counted as a Week's are.
data Stretch { end: Moment, local_start: Int, local_end: Int }

fn Schedule.steady_stretch(self, start: Moment, latest_end: Moment) -> Stretch {
  end = min(@local.next_change(start) else latest_end, latest_end)
  offset = @local.offset_at(start).seconds * 1000 - first_monday_ms
  Stretch { end, local_start: start.ms() + offset, local_end: end.ms() + offset }
}
