import ./samples { at, harbour_house, january, trip }

// The warning for the week of the 11th. Each list is one episode.
fn warning_of(stories: [List<Event>], site: Site = harbour_house()) -> List<WetSensor> {
  warning_for(site.calendar.bounds(january(11)), stories.map(events => Episode { events }), site)
}

test "only an episode of over 24 hours is warned of" {
  (first, last) = (trip("1-lobby", 10, "18:00"), trip("1-lobby", 11, "18:00"))
  expect warning_of([[first, last]]) == []
  expect warning_of([[first, Event { ..last, time: last.time + 1us }]]).size == 1
}

test "an episode that began at the cutoff, or later, isn't warned of" {
  expect warning_of([[trip("1-lobby", 11, "06:00"), trip("1-lobby", 14, "06:00")]]) == []
}

test "a row counts the events from one cutoff up to the next" {
  long = [(11, "05:59"), (11, "06:00"), (18, "05:59"), (18, "06:00")].map(
    ((day, clock)) => trip("1-lobby", day, clock)
  )
  expect warning_of([long]) == [
    WetSensor {
      zone: "1-lobby",
      sensor: "probe",
      first: at(11, "06:00"),
      last: at(18, "05:59"),
      probe_trips: 2,
      humidity_rises: 0,
    },
  ]
}

test "a sensor that fired in two earlier episodes has one row" {
  damp = Event { ..trip("2-hall", 12, "10:00"), kind: :humidity_rise }
  [row] = warning_of([
    [trip("1-lobby", 5, "10:00"), trip("2-hall", 15, "10:00")],
    [trip("3-plant", 6, "10:00"), damp],
  ]) else panic("there's one row")
  expect (row.first, row.last) == (at(12, "10:00"), at(15, "10:00"))
  expect (row.probe_trips, row.humidity_rises) == (1, 1)
}

test "rows are sorted by zone and then sensor" {
  fired = [("2-hall", "a"), ("1-lobby", "z"), ("1-lobby", "b"), ("1-office", "a")].map(
    ((zone, sensor)) => Event { ..trip(zone, 12, "10:00"), sensor }
  )
  rows = warning_of([[trip("2-hall", 5, "10:00")] + fired])
  expect rows.map(row => "{row.zone} {row.sensor}")
    == ["1-lobby b", "1-lobby z", "1-office a", "2-hall a"]
}

test "a zone that has left the site has no row" {
  var site = harbour_house()
  _ = site.floor_by_zone.swap_remove("3-plant")
  expect warning_of([[trip("3-plant", 5, "10:00"), trip("3-plant", 12, "10:00")]], site) == []
}
