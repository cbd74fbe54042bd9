const example: Str = embed "../example/site.json"

// What's said of the example after one edit.
fn complaint(before: Str, after: Str) -> Text {
  _ = parse(example.replace(before, after)) catch e { return e.reason }
  "accepted"
}

test "the example is read, and adjacency goes both ways" {
  site = parse(example)
  expect site.gap == 15m and site.calendar.cutoff_day == :monday
  expect "{site.calendar.cutoff_time}".starts_with("06:00")
  expect site.adjacency.around("1-office") == ["1-office", "1-lobby", "2-kitchen"]
  expect site.wardens.map(warden => site.is_on_floor_of("2-hall", warden)) == [false, true, false]
}

test "a floor may have two wardens, and a warden two floors" {
  expect complaint(`["3"]`, `["2", "3"]`) == "accepted"
}

test complaint {
  `["3"]`, `["2"]`          => `the floor "3" has no warden`
  `["3"]`, `["3", "4"]`     => `Cy has the floor "4", which has no zones`
  `["3"]`, `[]`             => "Cy has no floors"
  "cy@", "ANN@"             => "ANN@example.com is listed twice: give one warden all of its floors"
  "cy@example.com", "cy"    => `"cy" isn't an email address`
  `["2-hall"]`, `["hall"]`  => `"3-plant" is adjacent to "hall", which isn't a zone`
  "3-plant", "1-lobby"      => `the zone "1-lobby" is listed twice`
  "Europe/London", "London" => `"London" isn't a time zone such as Europe/London`
}

test "a misspelled field, a negative gap and a name of two lines are refused" {
  expect complaint("adjacent", "adjacant").contains("adjacant")
  expect complaint("15", "-1").contains("gap_minutes")
  expect complaint("Harbour House", `a\nBcc: eve`).contains("must be one line")
}

test "a sensor is known by its zone and name, and is listed once" {
  expect parse(example).sensors.is_empty()
  expect parse(example.replace(`"floor": "1"`, `"floor": "1", "sensors": ["p"]`)).sensors.keys()
    == ["1-lobby", "1-office"].map(zone => Sensor { zone, name: "p" })
  expect complaint(`"floor": "3"`, `"floor": "3", "sensors": ["p", "q", "p"]`)
    == `the sensor "p" is listed twice in "3-plant"`

  // No row could ever be from one of these.
  expect complaint(`"floor": "3"`, `"floor": "3", "sensors": ` + each(`[""]`, `["p "]`))
    .contains("must be one line")
}

test "silence_hours is a whole number from 1 to 120, and 24 by default" {
  expect parse(example).silence_limit == 24h

  hours = each(1, 120)
  expect parse(example.replace("15", "15, \"silence_hours\": {hours}")).silence_limit == 1h * hours

  other = each("0", "121", "-1", "1.5", `"24"`, "null", "true")
  expect complaint("15", "15, \"silence_hours\": {other}").contains("silence_hours")
}

// The example, with these as the former names of both zones on floor 1.
fn complaint_of_floor_1(names: Str) -> Text {
  complaint(`"floor": "1"`, `"floor": "1", "formerly": ` + names)
}

fn complaint_of_plant(names: Str) -> Text {
  complaint(`"floor": "3"`, `"floor": "3", "formerly": ` + names)
}

test "each former name stands for its zone, and is matched exactly" {
  site = parse(example.replace(`"floor": "3"`, `"floor": "3", "formerly": ["3-tank", "3-Plant"]`))
  names: List<Text> = ["3-tank", "3-Plant", "3-plant", "3-Tank", "1-lobby"]
  expect names.map(name => site.current_name(name))
    == ["3-plant", "3-plant", "3-plant", "3-Tank", "1-lobby"]

  expect complaint_of_floor_1("[]") == "accepted"
  expect complaint_of_plant(each(`[""]`, `["tank "]`, `["a\nb"]`)).contains("must be one line")
}

test "a former name is no zone's current name, and is listed once" {
  current = each("3-plant", "1-lobby")
  expect complaint_of_plant("[\"{current}\"]")
    == "the former name \"{current}\" is also a zone's current name"
  expect complaint_of_floor_1(`["3-plant"]`)
    == `the former name "3-plant" is also a zone's current name`

  expect complaint_of_plant(`["store", "tank", "store"]`)
    == `the former name "store" is listed twice`
  expect complaint_of_floor_1(`["store"]`) == `the former name "store" is listed twice`
}

test "a neighbor is given by its current name" {
  expect complaint(`"name": "1-office"`, `"name": "1-annex", "formerly": ["1-office"]`)
    == `"1-lobby" is adjacent to "1-office", which isn't a zone`
}
