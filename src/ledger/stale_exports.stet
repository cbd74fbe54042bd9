// Finds a week whose rows stop too soon, as they do if a run is given an older export.
part of ledger

// These are the weeks after the latest queued one, up to `asked`. A first run has only its own.
spec fn Ledger.has_to_check(self, week: Date, asked: Date, site: Site) -> Bool {
  opaque
  site.sensors.size > 0
    and (every other: Date {
      if @has_opened(other) { other < week }
    })
    and (week == asked
      or (site.calendar.is_week(week) and week < asked and any other: Date { @has_opened(other) }))
}

spec fn Ledger.is_unheard(self, end: Moment, events: [Event], site: Site) -> Bool {
  opaque
  (every row in @check_ins { row.time >= end or end - row.time > site.silence_limit })
    and every row: Event {
      if @remembers(row) or events.has(row) {
        row.time >= end or end - row.time > site.silence_limit
      }
    }
}

// Returns the earliest week that has no row from any sensor in its last hours, of those that a run
// for `asked` has to check.
pub fn Ledger.stale_week(self, site: Site, events: [Event], asked: Date) -> Date? {
  claim if result is some(week) {
    @has_to_check(week, asked, site) and @is_unheard(site.calendar.end(week), events, site)
  }

  claim every week: Date {
    if @has_to_check(week, asked, site) and @is_unheard(site.calendar.end(week), events, site) {
      result is some(earliest) and earliest <= week
    }
  }

  weeks = @weeks_to_check(asked, site)
  if weeks.is_empty() { return none }
  @unheard_weeks(weeks, events, site).min()
}

fn Ledger.weeks_to_check(self, asked: Date, site: Site) -> List<Date> {
  claim every week: Date { result.has(week) == @has_to_check(week, asked, site) }

  if site.sensors.is_empty() { return [] }

  latest = @latest_week() else return [asked]
  if latest >= asked { [] } else { site.calendar.weeks_between(latest, asked) + [asked] }
}

fn Ledger.unheard_weeks(self, weeks: [Date], events: [Event], site: Site) -> List<Date> {
  claim every week: Date {
    result.has(week) == (weeks.has(week) and @is_unheard(site.calendar.end(week), events, site))
  }

  times = @check_ins.map(row => row.time) + @known_with(events).map(row => row.time)
  prove every end: Moment {
    @is_unheard(end, events, site) == not has_last_hours(times, end, site)
  }

  weeks.filter(week => not has_last_hours(times, site.calendar.end(week), site))
}

fn has_last_hours(times: [Moment], end: Moment, site: Site) -> Bool {
  times.any(time => 0s < end - time <= site.silence_limit)
}
