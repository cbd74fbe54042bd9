import ./samples { at, check_in, january, trip, watching }

// When each silence of the lobby's probe begins and ends, in the week of the 11th and with a limit
// of five days.
fn spans(check_ins: [CheckIn], events: [Event] = []) -> List<(Moment?, Moment?)> {
  site = Site { ..watching(["1-lobby"]), silence_limit: 120h }
  Watch(site, events, check_ins, none)
    .silences(site.calendar.bounds(january(11)))
    .map(silence => (silence.last_heard, silence.heard_again))
}

fn lobby(day: Int, clock: Str) -> CheckIn { check_in("1-lobby", day, clock) }

test "a silence lasts for more than the limit" {
  (first, last) = (lobby(12, "10:00"), lobby(17, "10:00"))
  expect spans([first, last]) == []
  expect spans([CheckIn { ..last, time: last.time + 1us }, first, first])
    == [(first.time, last.time + 1us)]
}

test "an event is heard as a check-in is, but no other sensor's row is" {
  rows = [lobby(12, "10:00"), lobby(17, "11:00")]
  expect spans(rows, [trip("1-lobby", 14, "10:00")]) == []

  others = [check_in("1-office", 14, "10:00"), CheckIn { ..lobby(14, "10:00"), sensor: "damp" }]
  expect spans(rows[..] + others, [trip("1-office", 14, "10:00")]) == [(rows[0].time, rows[1].time)]
}

test "a silence stops at the week's end, and a row at that instant isn't in the week" {
  expect spans([lobby(13, "06:00"), lobby(25, "06:00")]) == []
  expect spans([lobby(13, "05:59"), lobby(18, "06:00")]) == [(at(13, "05:59"), none)]
}

test "a silence from an earlier week is listed if it ends after this one's start" {
  later = lobby(15, "06:00")
  expect spans([lobby(2, "06:00"), lobby(11, "06:00"), later]) == []
  expect spans([lobby(2, "06:00"), lobby(11, "06:01"), later])
    == [(at(2, "06:00"), at(11, "06:01"))]
}

test "with no check-in from before the week, a sensor is measured from the week's start" {
  old_trip = [trip("1-lobby", 3, "10:00")]
  expect spans([], old_trip) == [(none, none)]
  expect spans([lobby(16, "06:00")], old_trip) == []
  expect spans([lobby(16, "06:01")], old_trip) == [(none, at(16, "06:01"))]
  expect spans([lobby(11, "06:00")], old_trip) == [(at(11, "06:00"), none)]

  // With one, it's measured from its last row of any kind.
  expect spans([lobby(1, "10:00")], old_trip) == [(at(3, "10:00"), none)]
}

test "only listed sensors are silent, in order of zone, sensor and time" {
  var site = watching(["2-hall", "1-lobby"])
  site.sensors.add(Sensor { zone: "1-lobby", name: "damp" })
  silences = Watch(site, [], [lobby(14, "10:00"), check_in("3-plant", 14, "10:00")], none)
    .silences(site.calendar.bounds(january(11)))
  expect silences.map(row => (row.sensor.zone, row.sensor.name, row.last_heard)) == [
    ("1-lobby", "damp", none),
    ("1-lobby", "probe", none),
    ("1-lobby", "probe", at(14, "10:00")),
    ("2-hall", "probe", none),
  ]
}
