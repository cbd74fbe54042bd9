// The weeks that the cutoff divides time into. A week is named by the local date on which it
// begins.
import time { Date }
import zone

pub type Weekday = monday | tuesday | wednesday | thursday | friday | saturday | sunday

// The cutoff is a time on the building's clocks, so a week in which they change isn't 168 hours.
pub data Calendar { time_zone: zone.Zone, cutoff_day: Weekday, cutoff_time: time.TimeOfDay }

// A week holds its start, and not its end.
pub data Bounds { start: Moment, end: Moment }

// A week begins on the cutoff's day, so other dates name none.
pub spec fn Calendar.is_week(self, date: Date) -> Bool { date.weekday() == Int(@cutoff_day) + 1 }

// An event at the very instant of a cutoff is in the week that begins then.
pub fn Calendar.week_of(self, moment: Moment) -> Date {
  claim @is_week(result)
  claim @start(result) <= moment < @end(result)

  // The local date is only a first guess, as the cutoff may be later that day, or a clock change
  // may have moved it over midnight.
  var week = @week_from(@time_zone.to_local(moment).date)
  while moment < @start(week) { week = plus_days(week, -7) }
  while moment >= @end(week) { week = plus_days(week, 7) }
  week
}

// No moment is in two weeks.
pub proof fn weeks_never_overlap(calendar: Calendar, earlier: Date, later: Date) {
  require calendar.is_week(earlier), calendar.is_week(later), earlier < later
  claim if calendar.end(earlier) returns end and calendar.start(later) returns start {
    end <= start
  }
}

// A moment that's in a week is never put in another.
pub proof fn week_is_the_only_one(calendar: Calendar, week: Date, moment: Moment) {
  require calendar.is_week(week)
  claim if calendar.week_of(moment) returns found
      and calendar.end(found) returns _
      and calendar.start(found) returns _
      and calendar.start(week) returns start
      and calendar.end(week) returns end {
    if start <= moment < end { found == week }
  }

  // Any other week would end before this one began, or begin after it ended.
  if calendar.week_of(moment) returns found {
    if found < week { weeks_never_overlap(calendar, found, week) }
    if week < found { weeks_never_overlap(calendar, week, found) }
  }
}

// Returns the week that begins on this date, or in the six days before it.
pub fn Calendar.week_from(self, date: Date) -> Date {
  claim @is_week(result) and result <= date and time.days_between(result, date) <= 6

  plus_days(date, -(date.weekday() - 1 - Int(@cutoff_day)).floor_mod(7))
}

pub fn Calendar.last_ended_week(self, now: Moment) -> Date {
  claim @is_week(result) and @end(result) == @start(@week_of(now))

  plus_days(@week_of(now), -7)
}

// Returns the weeks that begin after `earlier` and before `later`, the last of them first.
pub fn Calendar.weeks_between(self, earlier: Date, later: Date) -> List<Date> {
  claim every week: Date {
    result.has(week) == (@is_week(week) and earlier < week < later)
  }

  var weeks = List<Date>(), week = @week_from(later)
  while week > earlier {
    invariant @is_week(week) and week <= later
    invariant every other: Date {
      weeks.has(other) == (@is_week(other) and earlier < other < later and week < other)
    }

    if week < later { weeks.push(week) }
    week = plus_days(week, -7)
  }

  weeks
}

// If the clocks show the cutoff twice, the first counts. If they skip it, it comes as much later as
// they jumped.
pub fn Calendar.start(self, week: Date) -> Moment {
  claim -24h <= result - week.at(@cutoff_time) <= 24h

  cutoff = match @time_zone.to_moment(zone.LocalTime { date: week, time: @cutoff_time }) {
    :unique(moment) | :ambiguous(moment, _) | :skipped(_, moment) => moment
  }

  // This keeps the cutoffs in order. A Zone's own limits would let two weeks overlap.
  is_near = -24h <= cutoff - week.at(@cutoff_time) <= 24h
  if not is_near { panic("no time zone is more than a day from UTC") }
  cutoff
}

pub fn Calendar.end(self, week: Date) -> Moment { @start(plus_days(week, 7)) }

pub fn Calendar.bounds(self, week: Date) -> Bounds {
  Bounds { start: @start(week), end: @end(week) }
}

fn plus_days(date: Date, days: Int) -> Date {
  claim time.epoch_day(result) == time.epoch_day(date) + days

  date.plus_days(days) else panic("dates are kept a year from either end of the calendar")
}
