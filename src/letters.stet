// Words a digest as an email.
import codec
import sha256
import smtp
import unicode
import ./digests { Digest }
import ./reports { Report }
import ./silences { Silence }
import ./site { Site }
import ./warnings { WetSensor }

pub fn compose(digest: Digest, site: Site) -> smtp.Mail {
  // It goes to its warden, and to nobody else.
  claim result.to.size == 1 and result.to[0].address == digest.warden.address
  claim result.cc.is_empty() and result.bcc.is_empty()

  subject = "{site.name}, {headline(digest)}"
  text = body_of(digest, site)

  // A retry of the same mail has the same id, so that a mailbox can hide a second copy.
  fingerprint = sha256.sha256("{digest.batch}\n{digest.warden.id()}\n{subject}\n{text}")
  smtp.Mail {
    sender: smtp.Mailbox { name: site.name, address: site.sender },
    to: [smtp.Mailbox { name: digest.warden.name, address: digest.warden.address }],
    subject,
    text,
    message_id: "{codec.hex(fingerprint[..16])}@wet-digest.invalid",
  }
}

pub fn headline(digest: Digest) -> Text {
  addition = if digest.is_addition { " (addition)" } else { "" }
  sensors = Set.of(digest.silences.map(row => row.sensor))
  silent = if sensors.is_empty() { "" } else { ", {sensors.size.with_noun("sensor")} silent" }
  "week of {digest.week}{addition}: {summary_of(digest)}{silent}"
}

fn summary_of(digest: Digest) -> Text {
  // It counts "new" episodes if there were others, which it doesn't list.
  has_others = not digest.warning.is_empty() or is_told_elsewhere(digest)
  count = count_of(digest.reports, if has_others { "new wet episode" } else { "wet episode" })
  if digest.warning.is_empty() { return count }

  warned_zones = Set.of(digest.warning.map(row => row.zone))
  "{count}, {warned_zones.size.with_noun("zone")} still wet"
}

// Weeks overlap once the cutoff has moved, and the later one leaves out what the earlier one told.
fn is_told_elsewhere(digest: Digest) -> Bool { digest.was_wet and digest.reports.is_empty() }

fn count_of(reports: [Report], noun: Str) -> Text {
  if reports.is_empty() { "no {noun}s" } else { reports.size.with_noun(noun) }
}

fn body_of(digest: Digest, site: Site) -> Text {
  floors = digest.warden.floors
  var text = """
    Hello {digest.warden.name},

    Building: {site.name}
    {if floors.size == 1 { "Floor: " } else { "Floors:" }}   {floors.join(", ")}
    Week:     {long_time(digest.bounds.start, site)} to {long_time(digest.bounds.end, site)}

    """

  if digest.is_addition {
    text.add("\nThis adds to that week's digest, from events that have come in since.\n")
  }

  if is_told_elsewhere(digest) {
    text.add(
      "\nEach wet episode that began in this week and is known to have touched your zones is in another week's digest.\n"
    )
  } else if digest.reports.is_empty() {
    text.add("\nNo wet episode that began in this week is known to have touched your zones.\n")
  }

  for at, report in digest.reports { text.add("\n{at + 1}. {describe(report, digest, site)}") }
  if not digest.warning.is_empty() { text.add("\n{describe_warning(digest.warning, site)}") }
  if not digest.silences.is_empty() { text.add("\n{describe_silences(digest.silences, site)}") }
  text
}

fn describe(report: Report, digest: Digest, site: Site) -> Text {
  var text = "Began {long_time(report.start, site)}, last event {long_time(report.end, site)}\n"
  if report.end >= digest.bounds.end {
    text.add("   It ran past the weekly cutoff, and is reported only under this week.\n")
  }

  if report.may_continue {
    text.add("   It may still be going, and won't be reported to you again.\n")
  }

  var rows: List<List<Text>> = [
    ["Zone", "Floor", "First", "Last", "Probe trips", "Humidity rises", "Sensors"],
  ]
  for zone in report.zones {
    rows.push([
      zone.name,
      floor_of(zone.name, site),
      time_within(report, zone.first, site),
      time_within(report, zone.last, site),
      "{zone.probe_trips}",
      "{zone.humidity_rises}",
      zone.sensors.join(", "),
    ])
  }

  "{text}\n{indented_table(rows, [:left, :left, :left, :left, :right, :right])}"
}

fn describe_warning(warning: [WetSensor], site: Site) -> Text {
  var rows: List<List<Text>> = [
    ["Zone", "Floor", "Sensor", "First", "Last", "Probe trips", "Humidity rises"],
  ]
  for row in warning {
    rows.push([
      row.zone,
      floor_of(row.zone, site),
      row.sensor,
      long_time(row.first, site),
      long_time(row.last, site),
      "{row.probe_trips}",
      "{row.humidity_rises}",
    ])
  }

  """
    Still wet: these sensors fired this week, in an episode that began earlier. Check each for a new leak.

    {indented_table(rows, [:left, :left, :left, :left, :left, :right, :right])}
    """
}

fn describe_silences(silences: [Silence], site: Site) -> Text {
  var rows: List<List<Text>> = [["Zone", "Floor", "Sensor", "Last heard", "Heard again"]]
  for row in silences {
    rows.push([
      row.sensor.zone,
      floor_of(row.sensor.zone, site),
      row.sensor.name,
      time_heard(row.last_heard, site),
      time_heard(row.heard_again, site),
    ])
  }

  """
    Silent: these sensors went unheard for too long, so a leak could have been missed. Check each one and its zone.

    {indented_table(rows, [])}
    """
}

fn time_heard(heard: Moment?, site: Site) -> Text {
  if heard is some(moment) { long_time(moment, site) } else { "not this week" }
}

fn indented_table(rows: [List<Text>], alignments: [unicode.Align]) -> Text {
  unicode.format_table(rows, alignments).lines().map(line => "   {line}\n").join("")
}

fn floor_of(zone: Text, site: Site) -> Text {
  site.floor_by_zone.get(zone) else panic("planning refuses a retired zone")
}

fn long_time(moment: Moment, site: Site) -> Text {
  site.calendar.time_zone.format("%a %-d %b %H:%M %Z", moment)
}

// The day of the week is enough for a short episode, whose dates are in its heading.
fn time_within(report: Report, moment: Moment, site: Site) -> Text {
  if report.end - report.start > 24h { return long_time(moment, site) }
  site.calendar.time_zone.format("%a %H:%M", moment)
}
