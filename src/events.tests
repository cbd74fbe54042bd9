fn only_hall(name: Str) -> Text? {
  if name == "hall" { name } else { none }
}

fn read(text: Str) -> List<Event> { parse(text, only_hall).events }

// What's said of a file whose third line is `row`.
fn complaint(row: Str) -> Text {
  _ = read("time,zone,sensor,kind\n2027-01-04T09:30:00Z,hall,p1,probe_trip\n{row}\n") catch e {
    return "{e.line}: {e.reason}"
  }

  "accepted"
}

test "columns are found by name, and others are ignored" {
  expect read(
    "kind,note,sensor,zone,time\r\nhumidity_rise,\"a, b\", h1 ,hall,1970-01-01T01:01:00+01:00\r\n"
  ) == [Event { time: Moment.epoch() + 1m, zone: "hall", sensor: "h1", kind: :humidity_rise }]
}

test "a dry week is a header with no rows, and not an empty file" {
  expect read("time,zone,sensor,kind\n").is_empty()
  expect read("") fails InvalidFile { line: 1, .. }
  expect read("time,zone,kind\n") fails InvalidFile {
    line: 1,
    reason: "the header has no column named sensor",
  }
}

test "a check-in isn't an event" {
  expect parse("time,zone,sensor,kind\n1970-01-01T00:00:00Z,hall,p1, check_in \n", only_hall)
    == Rows { check_ins: [CheckIn { time: Moment.epoch(), zone: "hall", sensor: "p1" }] }
}

test "a bad row is refused, with its line" {
  kind = each("probe_trip", "check_in")
  expect complaint("2027-01-04T09:30:00,hall,p1,{kind}")
    .starts_with(`3: the time "2027-01-04T09:30:00" isn't like`)
  expect complaint("9999-12-31T00:00:00Z,hall,p1,{kind}")
    == `3: the time "9999-12-31T00:00:00Z" isn't in the years 1 to 9998`
  expect complaint("2027-01-04T09:30:00Z,Hall,p1,{kind}")
    == `3: the zone "Hall" isn't in the site file`
  expect complaint("2027-01-04T09:30:00Z,hall, ,{kind}") == `3: the sensor "" is blank`
  expect complaint("2027-01-04T09:30:00Z,hall,p1,smoke")
    == `3: the kind "smoke" isn't probe_trip, humidity_rise or check_in`
  expect complaint("2027-01-04T09:30:00Z,hall").starts_with("3: ")
}
