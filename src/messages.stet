// What the command says on standard error.
import system
import time { Date }
import ./events { Event }
import ./job { Reason }
import ./site { Site }

pub fn line(message: Str) -> LogLine { "wet-digest: {system.unquoted_line(message)}" }

pub fn note(message: Str) { Log.line(line(message)) }

pub fn of_refusal(reason: Reason, site: Site) -> Text {
  match reason {
    :stale_export(week) => {
      hours = (site.silence_limit.seconds() / 3600).with_noun("hour")
      "no sensor was heard in the last {hours} of the week of {week}, so the export may be stale: give a newer one, or add --allow-silence if there was a real outage"
    }
    :retired_zone(zone) => {
      unreported = if zone.has_silence { "a silence that isn't" } else { "events that aren't" }
      "the zone \"{zone.name}\" has {unreported} reported yet, so it has to stay in the site file"
    }
  }
}

pub fn note_forgotten(forgotten: [Event]) {
  for zone, dropped in forgotten.sorted_by(event => event.zone[..]).group_by(event => event.zone) {
    count = dropped.size.with_noun("event")
    note(
      "the zone \"{zone}\" has left the site file, so a real run forgets its {count} dated too early or too late to report"
    )
  }
}

pub fn note_dated_ahead(ahead: [Event], site: Site) {
  latest = ahead.max_by(event => (event.time, event.zone[..], event.sensor[..])) else return
  count = ahead.size.with_noun("event is", "events are")
  date = site.calendar.time_zone.format("%F %H:%M %Z", latest.time)
  note(
    "{count} dated more than 24 hours ahead, so a clock may be wrong: the latest is {date}, in {latest.zone}, from {latest.sensor}"
  )
}

// `weeks` has one entry for each episode.
pub fn note_left_out(weeks: [Date]) {
  (some(earliest), some(latest)) = (weeks.min(), weeks.max()) else return
  note(
    "episodes that began before the first reported week are left out ({weeks.size} in all, the latest in the week of {latest}): to mail them, start with --week {earliest}"
  )
}
