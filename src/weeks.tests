import tzdata

fn calendar_in(place: Str, cutoff_day: Weekday, cutoff_time: Str) -> Calendar {
  Calendar {
    time_zone: tzdata.load(place) else panic("that's a time zone"),
    cutoff_day,
    cutoff_time: time.TimeOfDay.parse(cutoff_time) else panic("that's a time of day"),
  }
}

fn at(text: Str) -> Moment { time.parse(text) else panic("that's a time") }

fn Calendar.week_at(self, text: Str) -> Text { "{@week_of(at(text))}" }

test "the instant of the cutoff begins the new week" {
  calendar = calendar_in("America/New_York", :monday, "06:00")
  expect calendar.week_at("2027-01-04T05:59:59.999999-05:00") == "2026-12-28"
  expect calendar.week_at("2027-01-04T06:00:00-05:00") == "2027-01-04"
  expect calendar.week_at("2027-01-10T23:00:00-05:00") == "2027-01-04"
}

test "the last week to have ended changes at the cutoff" {
  calendar = calendar_in("UTC", :friday, "17:00")
  expect "{calendar.last_ended_week(at("2027-01-08T16:59:59Z"))}" == "2026-12-25"
  expect "{calendar.last_ended_week(at("2027-01-08T17:00:00Z"))}" == "2027-01-01"
}

test "a cutoff that the clocks skip or repeat still happens once" {
  calendar = calendar_in("Europe/London", :sunday, "01:30")
  expect calendar.week_at("2027-03-28T02:29:00+01:00") == "2027-03-21"
  expect calendar.week_at("2027-03-28T02:30:00+01:00") == "2027-03-28"
  expect calendar.week_at("2027-10-31T01:29:00+01:00") == "2027-10-24"
  expect calendar.week_at("2027-10-31T01:10:00+00:00") == "2027-10-31"
}

test "the earliest and latest events have a week" {
  calendar = calendar_in(each("Pacific/Kiritimati", "Etc/GMT+12"), each(Weekday.all), "00:00")
  moment = at(each("0001-01-01T00:00:00Z", "9998-12-31T23:59:59Z"))
  expect calendar.end(calendar.week_of(moment)) - moment <= 168h
}

// Apia skipped all of Friday 30 December 2011.
test "each hour is in the week of the hour before, or in the next one" {
  calendar = calendar_in(each("Pacific/Apia", "America/Sao_Paulo"), each(:friday, :sunday), "00:00")
  first = at("2011-09-01T00:00:00Z")
  for hours in 0..24 * 180 {
    week = calendar.week_of(first + 1h * hours)
    expect week.weekday() == Int(calendar.cutoff_day) + 1
    expect time.days_between(week, calendar.week_of(first + 1h * (hours + 1))) is 0 | 7
  }
}

test "in every time zone, a cutoff just before the clocks change begins its week" {
  for place in tzdata.names() {
    var calendar = calendar_in(place, :sunday, "00:00"), since = at("0001-01-01T00:00:00Z")
    while calendar.time_zone.next_change(since) is some(change) and time.date(change).year < 2040 {
      wall = calendar.time_zone.to_local(change - 1ms)
      calendar.cutoff_day = Weekday.all[wall.date.weekday() - 1]
      calendar.cutoff_time = wall.time
      expect calendar.week_of(change - 1ms) == wall.date
      expect calendar.week_of(change) == wall.date
      since = change
    }
  }
}
