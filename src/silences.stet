// Which of the site's sensors went unheard for too long in a week.
import ./events { CheckIn, Event }
import ./site { Sensor, SilenceLimit, Site }
import ./weeks { Bounds }

// One row of a digest's list.
pub data Silence {
  sensor: Sensor,
  last_heard: Moment?,   // With none, it's measured from the week's start.
  heard_again: Moment?,  // With none, it runs to the week's end.
}

// When each listed sensor was heard. A run may check years of weeks, so this is worked out once.
pub type Watch { histories: List<History>, limit: SilenceLimit, checked_until: Moment? }

data History { sensor: Sensor, times: List<Moment>, first_check_in: Moment? }

// It finds no silence that ends by `checked_until`.
pub fn Watch.new(
  site: Site,
  events: [Event],
  check_ins: [CheckIn],
  checked_until: Moment?,
) -> Watch {
  if site.sensors.is_empty() {
    return Watch { histories: [], limit: site.silence_limit, checked_until }
  }

  events_by_sensor = events.group_by(row => Sensor { zone: row.zone, name: row.sensor })
  check_ins_by_sensor = check_ins.group_by(row => Sensor { zone: row.zone, name: row.sensor })
  sensors = site.sensors.keys().sorted_by(sensor => (sensor.zone[..], sensor.name[..]))
  histories = sensors.map(sensor => {
    fired = (events_by_sensor.get(sensor) else []).map(row => row.time)
    checked_in = (check_ins_by_sensor.get(sensor) else []).map(row => row.time)
    History { sensor, times: (fired + checked_in).sorted(), first_check_in: checked_in.min() }
  })

  Watch { histories, limit: site.silence_limit, checked_until }
}

// Returns the week's silences for all of the site's floors, by zone, sensor and time.
pub fn Watch.silences(self, week: Bounds) -> List<Silence> {
  after = max(week.start, @checked_until else week.start)
  @histories.flat_map(history => history.silences(week, @limit, after))
}

fn History.silences(self, week: Bounds, limit: SilenceLimit, after: Moment) -> List<Silence> {
  first = @times.partition_point(time => time < week.start)
  stop = @times.partition_point(time => time < week.end)

  // A sensor that hadn't checked in may be new, and an old event says nothing of when it began to.
  had_checked_in = @first_check_in is some(time) and time < week.start
  var last_heard: Moment? = if had_checked_in { @times[first - 1] } else { none }

  var silences = List<Silence>()
  for at in first..=stop {
    heard_again: Moment? = if at < stop { @times[at] } else { none }
    (start, end) = (last_heard else week.start, heard_again else week.end)
    if end - start > limit and end > after {
      silences.push(Silence { sensor: @sensor, last_heard, heard_again })
    }

    last_heard = heard_again
  }

  silences
}

// Of the check-ins before `checked_until`, only each sensor's last can bear on a silence that ends
// after it.
pub fn still_needed(check_ins: Set<CheckIn>, checked_until: Moment) -> Set<CheckIn> {
  var latest = Map<Sensor, Moment>()
  for row in check_ins {
    sensor = Sensor { zone: row.zone, name: row.sensor }
    if row.time < checked_until {
      latest[sensor] = max(row.time, latest.get(sensor) else row.time)
    }
  }

  check_ins.filter(row => {
    row.time >= checked_until or latest.get(Sensor { zone: row.zone, name: row.sensor }) == row.time
  })
}
