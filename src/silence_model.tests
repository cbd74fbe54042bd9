// Compares the silences of several runs with a model. The model forgets no row, and calls none of
// the program's rules.
import time { Date }
import ./digests { Digest }
import ./events { CheckIn, Event }
import ./ledger { Ledger }
import ./reports { Report }
import ./samples { accept_mail, at, harbour_house, january, queue_week }
import ./silences { Silence }
import ./site { Sensor, Site }
import ./warnings { WetSensor }
import ./weeks { Weekday }

// Time is counted in half days from 06:00 on Monday the 4th.
const week_length = 14

fn moment_of(tick: Int) -> Moment { at(4, "06:00") + 12h * tick }

// These are in the order of a digest's rows.
table Source | zone: Str | sensor: Str {
  lobby_a    | "1-lobby" | "a"
  lobby_b    | "1-lobby" | "b"
  hall_a     | "2-hall"  | "a"
}

type Week = Int where 0 <= it <= 3
type Offset = Int where -6 <= it <= 8
type Limit = Int where 1 <= it <= 10

// A row at some offset from the start of a week.
data Row { source: Source, near: Week, offset: Offset, is_event: Bool }

fn Row.tick(self) -> Int { week_length * @near + @offset }

table Cutoff | day: Weekday | clock: Str | days_later: Int | ticks_later: Int {
  usual      | :monday      | "06:00"    | 0               | 0
  evening    | :monday      | "18:00"    | 0               | 1
  thursday   | :thursday    | "06:00"    | 3               | 6
}

// Its rows may be early, late or repeated, and any part of the site may have changed.
data Run {
  week: Week,
  rows: List<Row>,
  cutoff: Cutoff,
  limit: Limit,
  unlisted: Source?,
  is_held: Bool,
}

fn Run.day(self, week: Int) -> Int { 4 + 7 * week + @cutoff.days_later }

fn Run.start(self, week: Int) -> Int { week_length * week + @cutoff.ticks_later }

fn Run.listed(self) -> List<Source> { Source.all.filter(source => source != @unlisted) }

// Returns the week's rows for all the floors, by stepping through time.
fn Run.model_silences(self, week: Int, known: [Row], queued_ends: [Int]) -> List<Silence> {
  (start, end) = (@start(week), @start(week + 1))
  var silences = List<Silence>()
  for source in @listed() {
    rows = known.filter(row => row.source == source and row.tick() < end)
    from = if rows.any(row => not row.is_event and row.tick() < start) { -6 } else { start }
    var last_heard: Int? = none
    for tick in from..=end {
      is_heard = rows.any(row => row.tick() == tick)
      if not is_heard and tick < end { continue }

      is_long = tick - (last_heard else start) > @limit
      if is_long and tick > start and queued_ends.all(queued => tick > queued) {
        silences.push(Silence {
          sensor: Sensor { zone: source.zone, name: source.sensor },
          last_heard: last_heard.map(heard => moment_of(heard)),
          heard_again: if is_heard { moment_of(tick) } else { none },
        })
      }

      last_heard = tick
    }
  }

  silences
}

fn Run.model_stale_week(self, known: [Row], latest_day: Int?) -> Date? {
  for week in 0..=@week {
    is_checked = if latest_day is some(latest) { latest < @day(week) } else { week == @week }
    end = @start(week + 1)
    if is_checked and not known.any(row => end - @limit <= row.tick() < end) {
      return january(@day(week))
    }
  }

  none
}

fn Run.site(self) -> Site {
  var site = harbour_house()
  site.gap = 96h
  site.calendar.cutoff_day = @cutoff.day
  site.calendar.cutoff_time = time.TimeOfDay.parse(@cutoff.clock) else panic("that's a time")
  site.sensors = Set.of(@listed().map(source => Sensor { zone: source.zone, name: source.sensor }))
  site.silence_limit = 12h * @limit
  site
}

fn Run.check_ins(self) -> List<CheckIn> {
  @rows.filter(row => not row.is_event).map(row => CheckIn {
    time: moment_of(row.tick()),
    zone: row.source.zone,
    sensor: row.source.sensor,
  })
}

fn Run.events(self) -> List<Event> {
  @rows.filter(row => row.is_event).map(row => Event {
    time: moment_of(row.tick()),
    zone: row.source.zone,
    sensor: row.source.sensor,
    kind: :probe_trip,
  })
}

// Returns the digests that the run queues.
fn Run.apply_to(self, edit ledger: Ledger, site: Site) -> List<Digest> {
  queued = queue_week(edit ledger, site, @day(@week), @events())
  if not @is_held { accept_mail(edit ledger, site) }
  queued
}

fn wet_parts(digests: [Digest]) -> List<(Text, List<Report>, List<WetSensor>)> {
  digests
    .filter(digest => not digest.reports.is_empty() or not digest.warning.is_empty())
    .map(digest => ("{digest.week} {digest.warden.name}", digest.reports, digest.warning))
}

type Runs = List<Run> where it.size <= 5 and it.all(run => run.rows.size <= 16)

test "however the rows are split, each week has just the model's silences" (runs: Runs) {
  var ledger = Ledger {}, known = List<Row>(), queued_days = Set<Int>(), queued_ends = List<Int>()
  for run in runs {
    known.extend(run.rows)
    ledger.check_ins.extend(run.check_ins())

    latest_day = queued_days.keys().max()
    expect ledger.stale_week(run.site(), run.events(), january(run.day(run.week)))
      == run.model_stale_week(known, latest_day)

    var unwatched = Ledger { ..ledger, check_ins: Set() }
    queued = run.apply_to(edit ledger, run.site())
    expect wet_parts(queued)
      == wet_parts(run.apply_to(edit unwatched, Site { ..run.site(), sensors: Set() }))

    earlier_ends = copy queued_ends
    for week in -1..=run.week {
      digests = queued.filter(digest => digest.week == january(4).plus_days(run.day(week) - 4))
      if queued_days.has(run.day(week)) {
        expect digests.all(digest => digest.silences.is_empty())
        continue
      }

      rows = run.model_silences(week, known, earlier_ends)
      is_missed = latest_day is some(latest) and latest < run.day(week)
      is_due =
        week == run.week or (is_missed and not rows.is_empty()) or not wet_parts(digests).is_empty()
      expect digests.size == if is_due { 3 } else { 0 }
      for digest in digests {
        expect digest.silences
          == rows.filter(row => row.sensor.zone.starts_with(digest.warden.floors[0]))
      }

      if is_due {
        queued_days.add(run.day(week))
        queued_ends.push(run.start(week + 1))
      }
    }

    spent =
      ledger.check_ins.keys().filter(row => queued_ends.any(tick => row.time < moment_of(tick)))
    expect Set.of(spent.map(row => (row.zone, row.sensor))).size == spent.size
  }
}

test "after the stale check, each week past the latest queued one has a row in its last hours" (
  runs: Runs,
) {
  var ledger = Ledger {}, known = List<Row>(), latest: Date? = none
  for run in runs {
    known.extend(run.rows)
    ledger.check_ins.extend(run.check_ins())
    is_fresh = ledger.stale_week(run.site(), run.events(), january(run.day(run.week))) is none

    // A run that doesn't pass goes ahead too, as with --allow-silence.
    queued = run.apply_to(edit ledger, run.site())
    for digest in queued {
      if not is_fresh or (latest is some(week) and digest.week <= week) { continue }

      end = digest.bounds.end
      expect known.any(row => end - 12h * run.limit <= moment_of(row.tick()) < end)
    }

    for digest in queued { latest = max(digest.week, latest else digest.week) }
  }
}
