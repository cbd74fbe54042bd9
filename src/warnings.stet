// What a digest says of the long episodes that began before its week.
import time { Date }
import ./episodes { Episode }
import ./events { Event }
import ./site { Site }
import ./weeks { Bounds }

// One row of a warning.
pub data WetSensor {
  zone: Text,
  sensor: Text,
  first: Moment,
  last: Moment,
  probe_trips: Size,
  humidity_rises: Size,
}

// Whether it's one of the week's events, from an earlier episode of over 24 hours. A zone that has
// left the site is on nobody's floor.
spec fn is_lingering(event: Event, week: Bounds, merged: [Episode], site: Site) -> Bool {
  week.start <= event.time < week.end
    and site.floor_by_zone.has(event.zone)
    and any episode in merged {
      episode.events.has(event)
        and episode.start() < week.start
        and episode.end() - episode.start() > 24h
    }
}

pub spec fn has_warning(week: Bounds, merged: [Episode], site: Site) -> Bool {
  opaque
  any event: Event { is_lingering(event, week, merged, site) }
}

// Returns the week's rows for all of the site's floors.
pub fn warning_for(week: Bounds, merged: [Episode], site: Site) -> List<WetSensor> {
  claim if lingering_events(week, merged, site) returns events {
    is_tally_of(result, events.keys())
  }

  tally(lingering_events(week, merged, site).keys())
}

pub fn weeks_with_warning(weeks: [Date], merged: [Episode], site: Site) -> List<Date> {
  claim every week: Date {
    result.has(week) == (weeks.has(week) and has_warning(site.calendar.bounds(week), merged, site))
  }

  if weeks.is_empty() { return [] }

  // There may be decades of weeks, so the short episodes are set aside just once.
  long = merged.filter(episode => is_long(episode))
  prove every week: Bounds {
    has_warning(week, long, site) == has_warning(week, merged, site)
  }

  weeks.filter(week => not lingering_events(site.calendar.bounds(week), long, site).is_empty())
}

fn is_long(episode: Episode) -> Bool { episode.end() - episode.start() > 24h }

fn lingering_events(week: Bounds, merged: [Episode], site: Site) -> Set<Event> {
  claim every event: Event { result.has(event) == is_lingering(event, week, merged, site) }
  claim result.is_empty() != has_warning(week, merged, site)

  Set.of(merged.flat_map(episode => {
    if episode.start() >= week.start or not is_long(episode) { return [] }
    episode.events.filter(
      event => week.start <= event.time < week.end and site.floor_by_zone.has(event.zone)
    )
  }))
}

spec fn WetSensor.is_source_of(self, event: Event) -> Bool {
  event.zone == @zone and event.sensor == @sensor
}

// Whether each of the events is counted in exactly one row, and nothing else is.
spec fn is_tally_of(rows: [WetSensor], events: [Event]) -> Bool {
  (every event in events {
    any row in rows { row.is_source_of(event) }
  })
    and (every j in 0..rows.size, i in 0..j {
      rows[i].zone != rows[j].zone or rows[i].sensor != rows[j].sensor
    })
    and every row in rows {
      (any event in events { row.is_source_of(event) })
        and row.probe_trips
          == events.count(event => row.is_source_of(event) and event.kind is :probe_trip)
        and row.humidity_rises
          == events.count(event => row.is_source_of(event) and event.kind is :humidity_rise)
    }
}

fn tally(events: [Event]) -> List<WetSensor> {
  claim is_tally_of(result, events)

  // A sensor's events may be from several episodes, so they aren't in order of time.
  rows = events
    .group_by(event => (event.zone, event.sensor))
    .map(((zone, sensor), fired) => WetSensor {
      zone,
      sensor,
      first: fired.map(event => event.time).min() else panic("no group is empty"),
      last: fired.map(event => event.time).max() else panic("no group is empty"),
      probe_trips: fired.count(event => event.kind is :probe_trip),
      humidity_rises: fired.count(event => event.kind is :humidity_rise),
    })

  rows.sorted_by(row => (row.zone[..], row.sensor[..]))
}
