fn utc(text: Str) -> Moment { time.parse("{text}:00Z") else panic("bad time in a test") }

fn hours_of(zone_name: Str, day: Str, from: Str, to: Str) -> Hours {
  shift = json.object().put("days", [day]).put("from", from).put("to", to).finish()
  json.decode<Hours>("\{\"zone\":\"{zone_name}\",\"shifts\":[{shift}]}")
}

test "a wait skips the night and the weekend" {
  office = Schedule(office_hours("UTC"))
  expect office.end_of_wait(utc("2027-03-01T13:00"), 4h) == utc("2027-03-01T17:00")
  expect office.end_of_wait(utc("2027-03-01T16:00"), 4h) == utc("2027-03-02T12:00")
  expect office.end_of_wait(utc("2027-03-05T16:00"), 4h) == utc("2027-03-08T12:00")
  expect office.worked(utc("2027-03-05T17:00"), utc("2027-03-08T09:00")) == 0s
  expect office.worked(utc("2027-03-02T12:00"), utc("2027-03-01T12:00")) == 0s
}

test "work starts by the local clock, even once that has changed" {
  berlin = Schedule(office_hours("Europe/Berlin"))
  expect berlin.time_until_work(utc("2027-03-26T07:00")) == 1h
  expect berlin.time_until_work(utc("2027-03-26T08:00")) == 0s
  expect berlin.time_until_work(utc("2027-03-26T16:00")) == 63h
}

test "a night shift is as long as the time that really passes" {
  nights = Schedule(hours_of("Europe/Berlin", "sat", "22:00", "06:00"))
  expect nights.worked(utc("2027-03-27T00:00"), utc("2027-03-29T00:00")) == 7h
  expect nights.worked(utc("2027-10-30T00:00"), utc("2027-11-01T00:00")) == 9h
}

test "a shift on Sunday night goes on into Monday" {
  nights = Schedule(hours_of("UTC", "sun", "22:00", "06:00"))
  expect nights.end_of_wait(utc("2027-03-06T12:00"), 8h) == utc("2027-03-08T06:00")
}

test "a week's wait ends even for someone who works a minute a week" {
  rare = Schedule(hours_of("UTC", "mon", "09:00", "09:01"))
  start = utc("2027-03-01T09:00")
  expect rare.end_of_wait(start, 168h) == start + 168h * 10_079 + 1m
}

test "bad hours are refused" {
  expect hours_of("Mars/Olympus", "mon", "09:00", "17:00") fails json.Error { path: "zone", .. }
  expect hours_of("UTC", "mon", "09:00", "09:00:00.001") fails json.Error { .. }

  shifts = each(
    "",
    `{"days":[],"from":"09:00","to":"17:00"}`,
    `{"days":["mon","mon"],"from":"09:00","to":"17:00"}`,
    `{"days":["sun"],"from":"22:00","to":"06:00"},{"days":["mon"],"from":"05:00","to":"09:00"}`,
  )

  expect json.decode<Hours>(`{"zone":"UTC","shifts":[` + shifts + "]}") fails json.Error {
    path: "shifts",
    ..,
  }
}

type QuarterHour = Int where 0 <= it < 96

// Each begins a few days before its zone's clocks change. Samoa skipped a whole day.
table Place | zone_name: Str        | start: Str {
  berlin    | "Europe/Berlin"       | "2027-03-25T00:00"
  new_york  | "America/New_York"    | "2027-11-04T00:00"
  lord_howe | "Australia/Lord_Howe" | "2027-04-01T00:00"
  samoa     | "Pacific/Apia"        | "2011-12-27T00:00"
}

fn is_on_shift(shift: Shift, clock: zone.LocalTime) -> Bool {
  today = shift.days.has(Day.all[clock.date.weekday() - 1])
  yesterday = shift.days.has(Day.all[(clock.date.weekday() + 5) % 7])
  if shift.from < shift.to {
    return today and shift.from <= clock.time and clock.time < shift.to
  }

  (today and shift.from <= clock.time) or (yesterday and clock.time < shift.to)
}

test "agrees with looking at the local clock every quarter of an hour" (
  place: Place,
  days: [Day; 5],
  from: QuarterHour,
  to: QuarterHour,
) {
  shift = Shift {
    days: Day.all.filter(day => days.has(day)),
    from: TimeOfDay.from_ms_since_midnight(from * 900_000),
    to: TimeOfDay.from_ms_since_midnight(to * 900_000),
  }

  tested = Schedule(Hours { zone: place.zone_name, shifts: [shift] })
  start = utc(place.start)
  var counted = 0s
  for quarter in 0..96 * 8 {
    at = start + 15m * quarter
    is_working = is_on_shift(shift, tested.local.to_local(at))
    expect tested.worked(start, at) == counted
    expect (tested.time_until_work(at) == 0s) == is_working
    if is_working {
      counted += 15m
      expect tested.end_of_wait(start, counted) == at + 15m
    }
  }
}
