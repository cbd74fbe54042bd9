// wet-digest --site FILE --state FOLDER [--week DATE] EVENTS...
import cli
import io
import system
import time { Date }
import ./digests { digests_of }
import ./events { Event }
import ./ledger
import ./letters
import ./site { Site }
import ./state { State }
import ./delivery { receipt_for }

// Merges sensor events into wet episodes, and prints each floor warden's weekly digest.
data Options {
  site: cli.File,      // the JSON file of zones, wardens and the cutoff
  state: cli.File,     // the folder that remembers what has been reported
  week: WeekDate?,     // the date on which the week began (default: the last week to have ended)
  events: EventFiles,  // CSV files with the columns time, zone, sensor and kind
}

Options is cli.Cli {
  state as "--state FOLDER", week as "--week DATE", events as "EVENTS"
}

type WeekDate = Date where 1 <= it.year <= 9998, "must be in the years 1 to 9998"
type EventFiles = List<cli.File> where it.size > 0

// The ways that a run can fail. Each one holds the message for the user.
type Failure = bad_input(Text) | bad_state(Text)

fn main() -> u8 {
  options = cli.read<Options>("wet-digest") catch e { return cli.report(e) }
  run(options) catch failure {
    return match failure {
      :bad_input(message) => report_error(2, message)
      :bad_state(message) => report_error(3, message)
    }
  }

  0
}

fn report_error(exit_code: u8, message: Str) -> u8 {
  io.report(exit_code, "wet-digest: {system.unquoted_line(message)}")
}

fn run(options: Options) { preview(read_job(options), options.state.path()) }

// All that a run is asked to do, once it has been checked.
data Job { site: Site, events: List<Event>, week: Date, now: Moment }

fn read_job(options: Options) -> Job {
  // No week is reported before it's over.
  claim if succeeds { result.site.calendar.end(result.week) <= result.now }

  building = site.parse(read_input(options.site)) catch site.InvalidSite { reason } {
    fail Failure.bad_input("{options.site.text()}: {reason}")
  }

  now = Clock.now()
  calendar = building.calendar
  week = options.week.map(date => calendar.week_from(date)) else calendar.last_ended_week(now)
  if calendar.end(week) > now {
    cutoff = calendar.time_zone.format("%F %H:%M %Z", calendar.end(week))
    fail Failure.bad_input("the week of {week} doesn't end until {cutoff}")
  }

  all_events = options.events.flat_map(file => read_events(file, building))
  Job { site: building, events: all_events, week, now }
}

fn read_events(file: cli.File, building: Site) -> List<Event> {
  events.parse(
    read_input(file),
    zone => building.floor_by_zone.has(zone),
  ) catch events.InvalidFile { line, reason } {
    fail Failure.bad_input("{file.text()}: line {line}: {reason}")
  }
}

fn read_input(file: cli.File) -> Text {
  io.read_text(file.path()) catch e { fail Failure.bad_input("{e.unquoted()}") }
}

// Returns the saved state with this run's batches added. Nothing is saved yet.
fn plan(job: Job, folder: Path) -> State {
  var planned = state.load(folder) catch e {
    fail Failure.bad_state(match e {
      io.Error(problem) => "{problem.unquoted()}"
      state.Damaged { file, reason } => "the state folder's {file} is damaged: {reason}"
    })
  }

  left_out = planned.ledger.plan(
    job.site, job.events, job.week, job.now,
  ) catch ledger.RetiredZone { name } {
    fail Failure.bad_input(
      "the zone \"{name}\" has events that aren't reported yet, so it has to stay in the site file"
    )
  }

  if left_out.first() is some(earliest) {
    Log.line(
      "wet-digest: episodes that began before the first reported week are left out: to mail them, start with --week {earliest}"
    )
  }

  planned
}

fn preview(job: Job, folder: Path) {
  planned = plan(job, folder)
  for week in planned.ledger.unsent_weeks() {
    for digest in digests_of(week, planned.ledger.unsent, job.site) {
      if planned.receipts.has(receipt_for(digest)) { continue }

      mail = letters.compose(digest, job.site)
      Console.print("To: {digest.warden.address.as_str()}\nSubject: {mail.subject}\n\n{mail.text}")
    }
  }
}
