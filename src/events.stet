// Sensor events and check-ins, and the CSV files that they come in.
import csv
import time

pub type Kind = probe_trip | humidity_rise

// Two rows that agree in every field are the same event, so exports may overlap.
pub data Event { time: Moment, zone: Text, sensor: Text, kind: Kind }

// It shows that a sensor is working, and says nothing about water.
pub data CheckIn { time: Moment, zone: Text, sensor: Text }

pub data Rows { events: List<Event> = [], check_ins: List<CheckIn> = [] }

pub data InvalidFile { line: Int, reason: Text }

const columns: List<Text> = ["time", "zone", "sensor", "kind"]

// Refuses the whole file for one bad row, since a row that was skipped could be a leak. Each row
// gets the name that `zone_named` returns for its zone.
pub fn parse(text: Str, zone_named: fn(Str) -> Text?) -> Rows {
  parse_rows(text, zone_named) catch csv.ParseError(e) {
    fail InvalidFile { line: e.line, reason: "{e.kind.message()}" }
  }
}

fn parse_rows(text: Str, zone_named: fn(Str) -> Text?) -> Rows {
  var rows = csv.named_reader(text, ',')
  if columns.first_where(name => not rows.names.has(name)) is some(missing) {
    fail InvalidFile { line: 1, reason: "the header has no column named {missing}" }
  }

  var parsed = Rows {}
  while rows.next() { parsed.add(rows, zone_named) }
  parsed
}

fn Rows.add(edit self, row: csv.Reader, zone_named: fn(Str) -> Text?) {
  moment = time.parse(cell(row, "time")) else fail invalid_cell(
    row,
    "time",
    "isn't like 2027-01-04T09:30:00Z or 2027-01-04T10:30:00+01:00",
  )

  // The year at each end is left out, so that the event's whole week is on the calendar.
  if time.date(moment).year is 0 | 9999 {
    fail invalid_cell(row, "time", "isn't in the years 1 to 9998")
  }

  zone = zone_named(cell(row, "zone")) else fail invalid_cell(row, "zone", "isn't in the site file")

  sensor = cell(row, "sensor")
  if sensor.is_empty() { fail invalid_cell(row, "sensor", "is blank") }

  if cell(row, "kind") == "check_in" {
    @check_ins.push(CheckIn { time: moment, zone, sensor })
    return
  }

  kind = Kind.from_name(cell(row, "kind"))
    else fail invalid_cell(row, "kind", "isn't probe_trip, humidity_rise or check_in")

  @events.push(Event { time: moment, zone, sensor, kind })
}

fn cell(row: csv.Reader, column: Str) -> Str {
  (row.get(column) else panic("the header has every column")).trim()
}

fn invalid_cell(row: csv.Reader, column: Str, complaint: Str) -> InvalidFile {
  InvalidFile { line: row.line, reason: "the {column} \"{cell(row, column)}\" {complaint}" }
}
