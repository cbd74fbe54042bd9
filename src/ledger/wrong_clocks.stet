// Events that are dated too early or too late to report.
part of ledger

// The claims below spell this out for themselves, so that they check it.
fn is_ahead(event: Event, now: Moment) -> Bool { event.time - now > 24h }

// Returns the known events that are dated ahead.
pub fn Ledger.dated_ahead(self, events: [Event], now: Moment) -> Set<Event> {
  claim every event: Event {
    result.has(event) == ((@remembers(event) or events.has(event)) and event.time - now > 24h)
  }

  var ahead = @settled.filter(event => is_ahead(event, now))
  ahead.add_all(@waiting.filter(event => is_ahead(event, now)))
  ahead.extend(events.filter(event => is_ahead(event, now)))
  ahead
}

// Forgets and returns the unreported events of removed zones that are dated ahead, or before the
// earliest week that was asked for. They might hold their zones for good.
pub fn Ledger.forget_misdated(edit self, site: Site, week: Date, now: Moment) -> Set<Event> {
  claim if (old self).first_week(week, site) returns first
      and site.calendar.start(first) returns start {
    every event: Event {
      result.has(event)
        == ((old @waiting).has(event)
          and not @settled.has(event)
          and not site.floor_by_zone.has(event.zone)
          and (event.time - now > 24h or event.time < start))
    }
  }

  // Nothing else changes.
  claim every event: Event {
    @waiting.has(event) == ((old @waiting).has(event) and not result.has(event))
  }

  claim identical(self, Ledger { ..old self, waiting: @waiting })

  // No leak is forgotten that has happened since the start of a week that was asked for.
  claim every event in result, asked: Date {
    if (asked == week or @has_opened(asked))
        and site.calendar.is_week(asked)
        and event.time <= now {
      if site.calendar.start(asked) returns start { event.time < start }
    }
  }

  start = site.calendar.start(@first_week(week, site))
  forgotten = @waiting.filter(event => {
    (is_ahead(event, now) or event.time < start)
      and not site.floor_by_zone.has(event.zone)
      and not @settled.has(event)
  })

  if not forgotten.is_empty() { @waiting = @waiting.difference(forgotten) }
  forgotten
}
