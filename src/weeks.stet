// The weeks that the cutoff divides time into. A week is named by the local date on which it
// begins.
import time { Date }
import zone

pub type Weekday = monday | tuesday | wednesday | thursday | friday | saturday | sunday

// The cutoff is a time on the building's clocks, so a week in which they change isn't 168 hours.
pub data Calendar { time_zone: zone.Zone, cutoff_day: Weekday, cutoff_time: time.TimeOfDay }

// An event at the very instant of a cutoff is in the week that begins then.
pub fn Calendar.week_of(self, moment: Moment) -> Date {
  claim @start(result) <= moment < @end(result)

  // The local date is only a first guess, as the cutoff may be later that day, or a clock change
  // may have moved it over midnight.
  var week = @week_from(@time_zone.to_local(moment).date)
  while moment < @start(week) { week = plus_days(week, -7) }
  while moment >= @end(week) { week = plus_days(week, 7) }
  week
}

// Returns the week that begins on this date, or in the six days before it.
pub fn Calendar.week_from(self, date: Date) -> Date {
  plus_days(date, -(date.weekday() - 1 - Int(@cutoff_day)).floor_mod(7))
}

pub fn Calendar.last_ended_week(self, now: Moment) -> Date { plus_days(@week_of(now), -7) }

// If the clocks show the cutoff twice, the first counts. If they skip it, it comes as much later as
// they jumped.
pub fn Calendar.start(self, week: Date) -> Moment {
  match @time_zone.to_moment(zone.LocalTime { date: week, time: @cutoff_time }) {
    :unique(moment) | :ambiguous(moment, _) | :skipped(_, moment) => moment
  }
}

pub fn Calendar.end(self, week: Date) -> Moment { @start(plus_days(week, 7)) }

fn plus_days(date: Date, days: Int) -> Date {
  date.plus_days(days) else panic("dates are kept a year from either end of the calendar")
}
