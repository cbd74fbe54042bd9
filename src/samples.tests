// What the tests of several modules start from.
import json
import time { Date }
import ./digests { Digest, digest_for, digests_of }
import ./events { CheckIn, Event }
import ./ledger { Batch, Ledger }
import ./site { Sensor, Site, Warden }

pub const site_json: Str = embed "../example/site.json"

// Its weeks begin on Mondays at 06:00 London time, which is UTC in January, and its gap is 15
// minutes. Its zones form a line: 1-lobby, 1-office, 2-kitchen, 2-hall, 3-plant. Ann has floor 1,
// Bo floor 2 and Cy floor 3.
pub fn harbour_house() -> Site {
  site.parse(site_json) catch _ { panic("the example is valid") }
}

// A day of January 2027, whose Mondays are the 4th, 11th, 18th and 25th.
pub fn january(day: Int) -> Date { Date.of(2027, 1, day) else panic("that's a date") }

pub fn at(day: Int, clock: Str) -> Moment {
  january(day).at(time.TimeOfDay.parse(clock) else panic("that's a time of day"))
}

pub fn trip(zone: Str, day: Int, clock: Str) -> Event {
  Event { time: at(day, clock), zone, sensor: "probe", kind: :probe_trip }
}

// The first digest of the week of the 4th, with nothing in it.
pub fn dry_digest(warden: Warden) -> Digest {
  batch = Batch { number: 1, week: january(4), is_addition: false, reports: [] }
  digest_for(warden, batch, harbour_house()) else panic("everyone gets a first digest")
}

pub fn check_in(zone: Str, day: Int, clock: Str) -> CheckIn {
  CheckIn { time: at(day, clock), zone, sensor: "probe" }
}

// Harbour House, with a sensor named "probe" listed in each of these zones.
pub fn watching(zones: [Str]) -> Site {
  Site { ..harbour_house(), sensors: Set.of(zones.map(zone => Sensor { zone, name: "probe" })) }
}

// Plans the week that begins on this day of January, at a time when all of January's weeks are
// over. Returns the digests that this queued.
pub fn queue_week(edit ledger: Ledger, site: Site, day: Int, events: [Event]) -> List<Digest> {
  earlier = ledger.unsent.size
  _ = ledger.plan(site, events, january(day), at(31, "06:00") + 24h * 8)
  ledger.unsent_weeks().flat_map(week => digests_of(week, ledger.unsent[earlier..], site))
}

pub fn accept_mail(edit ledger: Ledger, site: Site) {
  for week in ledger.unsent_weeks() {
    ledger.mark_reported(week, digests_of(week, ledger.unsent, site))
  }
}

// Queues a week, has all the unsent mail accepted, and returns the digests that were queued.
pub fn mail_week(edit ledger: Ledger, site: Site, day: Int, events: [Event]) -> List<Digest> {
  queued = queue_week(edit ledger, site, day, events)
  accept_mail(edit ledger, site)
  queued
}

// older_state.stet lists the formats.
type RecentFormat = Int where 7 <= it <= 9

// Returns today's ledger.json without the fields that were added after this format.
pub fn ledger_in_format(format: RecentFormat, saved: Str) -> Text {
  var file = json.Tree.read_json(saved) else panic("a run has saved it")
  for i in 0..json.parse(saved).at("ledger").at("unsent").items().count() {
    expect file.remove_at(["ledger", "unsent", "{i}", "wet_zones"]) is not none
  }

  if format < 9 { expect file.remove("building") is not none }
  if format < 8 {
    expect file.remove("stamps") is not none and file.remove("early_batch_count") is not none
  }

  file.json()
}
