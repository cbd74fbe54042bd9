// Which of the site's sensors went unheard for too long in a week.
part proofs/silences

import time { Date }
import ./events { CheckIn, Event }
import ./site { Sensor, SilenceLimit, Site }
import ./weeks { Bounds }

// One row of a digest's list.
pub data Silence {
  sensor: Sensor,
  last_heard: Moment?,   // With none, it's measured from the week's start.
  heard_again: Moment?,  // With none, it runs to the week's end.
}

spec fn was_heard(sensor: Sensor, time: Moment, events: [Event], check_ins: [CheckIn]) -> Bool {
  opaque
  (any row in events {
    row.zone == sensor.zone and row.sensor == sensor.name and row.time == time
  }) or any row in check_ins { is_from(row, sensor) and row.time == time }
}

spec fn is_from(row: CheckIn, sensor: Sensor) -> Bool {
  row.zone == sensor.zone and row.sensor == sensor.name
}

spec fn has_checked_in(sensor: Sensor, before: Moment, check_ins: [CheckIn]) -> Bool {
  opaque
  any row in check_ins { is_from(row, sensor) and row.time < before }
}

// Whether the row belongs in the week's list, by these events and check-ins.
pub spec fn is_silence(
  row: Silence,
  week: Bounds,
  site: Site,
  events: [Event],
  check_ins: [CheckIn],
  checked_until: Moment?,
) -> Bool {
  opaque
  (start, end) = (row.last_heard else week.start, row.heard_again else week.end)
  is_from_week_start = not has_checked_in(row.sensor, week.start, check_ins)
  site.sensors.has(row.sensor)
    and end - start > site.silence_limit
    and end > week.start
    and (if checked_until is some(checked) { end > checked })
    and (every time: Moment {
      if was_heard(row.sensor, time, events, check_ins) { time <= start or time >= end }
    })
    and (if row.last_heard is some(time) {
      was_heard(row.sensor, time, events, check_ins)
        and (time >= week.start or not is_from_week_start)
    } else {
      is_from_week_start and not was_heard(row.sensor, week.start, events, check_ins)
    })
    and if row.heard_again is some(time) {
      was_heard(row.sensor, time, events, check_ins) and time < week.end
    }
}

// When each listed sensor was heard. A run may check years of weeks, so this is worked out once.
pub type Watch { histories: List<History>, limit: SilenceLimit, checked_until: Moment? }
  claim every j in 0..@histories.size, i in 0..j { @histories[i].sensor != @histories[j].sensor }

type History { sensor: Sensor, times: List<Moment>, first_check_in: Moment? }
  claim @times.is_sorted()
  claim if @first_check_in is some(time) { @times.has(time) }

// It finds no silence that ends by `checked_until`.
pub fn Watch.new(
  site: Site,
  events: [Event],
  check_ins: [CheckIn],
  checked_until: Moment?,
) -> Watch {
  claim every row: Silence, week: Bounds {
    result.finds(row, week) == is_silence(row, week, site, events, check_ins, checked_until)
  }

  if site.sensors.is_empty() {
    return Watch { histories: [], limit: site.silence_limit, checked_until }
  }

  Watch {
    histories: histories_of(site.sensors, events, check_ins),
    limit: site.silence_limit,
    checked_until,
  }
}

fn histories_of(sensors: Set<Sensor>, events: [Event], check_ins: [CheckIn]) -> List<History> {
  claim every sensor: Sensor {
    sensors.has(sensor) == any history in result { history.sensor == sensor }
  }

  claim every j in 0..result.size, i in 0..j { result[i].sensor != result[j].sensor }
  claim every history in result { history.is_of(events, check_ins) }

  events_by_sensor = events.group_by(row => Sensor { zone: row.zone, name: row.sensor })
  check_ins_by_sensor = check_ins.group_by(row => Sensor { zone: row.zone, name: row.sensor })
  sensors.keys().sorted_by(sensor => (sensor.zone[..], sensor.name[..])).map(sensor => {
    fired = events_by_sensor.get(sensor) else []
    checked_in = check_ins_by_sensor.get(sensor) else []
    prove every row: Event {
      fired.has(row) == (events.has(row) and row.zone == sensor.zone and row.sensor == sensor.name)
    }

    prove every row: CheckIn {
      checked_in.has(row) == (check_ins.has(row) and is_from(row, sensor))
    }

    history = History(sensor, fired, checked_in)
    prove history.is_of(events, check_ins)
    history
  })
}

// The rows are all this sensor's.
fn History.new(sensor: Sensor, events: [Event], check_ins: [CheckIn]) -> History {
  claim result.sensor == sensor
  claim every time: Moment {
    result.times.has(time)
      == ((any row in events { row.time == time }) or any row in check_ins { row.time == time })
  }

  claim every time: Moment {
    result.has_checked_in(time) == any row in check_ins { row.time < time }
  }

  checked_in = check_ins.map(row => row.time)
  times = events.map(row => row.time) + checked_in
  History { sensor, times: times.sorted(), first_check_in: checked_in.min() }
}

fn History.has_checked_in(self, before: Moment) -> Bool {
  @first_check_in is some(time) and time < before
}

// Returns the week's silences for all of the site's floors, by zone, sensor and time.
pub fn Watch.silences(self, week: Bounds) -> List<Silence> {
  claim every row: Silence { result.has(row) == @finds(row, week) }
  claim result.is_empty() != @finds_any(week)
  claim has_no_repeats(result)

  after = max(week.start, @checked_until else week.start)
  @histories.flat_map(history => history.silences(week, @limit, after))
}

pub fn Watch.weeks_with_silence(self, weeks: [Date], site: Site) -> List<Date> {
  claim every week: Date {
    result.has(week) == (weeks.has(week) and @finds_any(site.calendar.bounds(week)))
  }

  weeks.filter(week => not @silences(site.calendar.bounds(week)).is_empty())
}

fn History.silences(self, week: Bounds, limit: SilenceLimit, after: Moment) -> List<Silence> {
  proved require after >= week.start
  claim every row: Silence { result.has(row) == @finds(row, week, limit, after) }
  claim has_no_repeats(result)

  first = @times.partition_point(time => time < week.start)
  stop = @times.partition_point(time => time < week.end)

  // A sensor that hadn't checked in yet may be new, or only just set up to, so its old events don't
  // begin a silence.
  var last_heard: Moment? = if @has_checked_in(week.start) { @times[first - 1] } else { none }

  var silences = List<Silence>()
  for at in first..stop + 1 {
    invariant if at <= stop {
      last_heard == if at > first or @has_checked_in(week.start) { @times[at - 1] } else { none }
    }

    invariant every row: Silence {
      silences.has(row)
        == (@finds(row, week, limit, after)
          and (at > stop or (at > first and (row.heard_again else week.end) <= @times[at - 1])))
    }

    invariant has_no_repeats(silences)

    heard_again: Moment? = if at < stop { @times[at] } else { none }
    (start, end) = (last_heard else week.start, heard_again else week.end)
    if end - start > limit and end > after {
      silences.push(Silence { sensor: @sensor, last_heard, heard_again })
    }

    last_heard = heard_again
  }

  silences
}

pub spec fn has_no_repeats(rows: [Silence]) -> Bool {
  every j in 0..rows.size, i in 0..j { rows[i] != rows[j] }
}

// Of the check-ins before `checked_until`, only each sensor's last can bear on a silence that ends
// after it.
pub fn still_needed(check_ins: Set<CheckIn>, checked_until: Moment) -> Set<CheckIn> {
  claim every row: CheckIn {
    result.has(row)
      == (check_ins.has(row) and not any later in check_ins {
        later.zone == row.zone
          and later.sensor == row.sensor
          and row.time < later.time < checked_until
      })
  }

  claim every row in check_ins {
    result.has(row) or any later in result {
      later.zone == row.zone
        and later.sensor == row.sensor
        and row.time < later.time < checked_until
    }
  }

  var latest = Map<Sensor, Moment>()
  for row in check_ins {
    invariant every sensor, time in latest {
      time < checked_until
        and check_ins.has(CheckIn { time, zone: sensor.zone, sensor: sensor.name })
    }

    invariant every done in check_ins {
      if not _rest.has(done) and done.time < checked_until {
        latest.get(Sensor { zone: done.zone, name: done.sensor }) is some(time)
          and done.time <= time
      }
    }

    sensor = Sensor { zone: row.zone, name: row.sensor }
    if row.time < checked_until {
      latest[sensor] = max(row.time, latest.get(sensor) else row.time)
    }
  }

  check_ins.filter(row => {
    row.time >= checked_until or latest.get(Sensor { zone: row.zone, name: row.sensor }) == row.time
  })
}

// Dropping check-ins changes no silence that may still be queued, whatever rows come afterward.
pub proof fn dropped_check_ins_change_no_silence(
  saved: Set<CheckIn>,
  dropped_until: Moment,
  all: [CheckIn],
  kept: [CheckIn],
  added: [CheckIn],
  row: Silence,
  week: Bounds,
  site: Site,
  events: [Event],
  checked_until: Moment,
) {
  require dropped_until <= checked_until
  claim if still_needed(saved, dropped_until) returns needed
      and (every other: CheckIn { all.has(other) == (saved.has(other) or added.has(other)) })
      and (every other: CheckIn { kept.has(other) == (needed.has(other) or added.has(other)) }) {
    is_silence(row, week, site, events, kept, checked_until)
      == is_silence(row, week, site, events, all, checked_until)
  }

  if still_needed(saved, dropped_until) returns needed
      and (every other: CheckIn { all.has(other) == (saved.has(other) or added.has(other)) })
      and (every other: CheckIn { kept.has(other) == (needed.has(other) or added.has(other)) }) {
    superseded_check_ins_change_no_silence(all, kept, row, week, site, events, checked_until)
  }
}
