// wet-digest --site FILE --state FOLDER [--week DATE] [--dry-run] [--allow-silence] EVENTS...
import cli
import io
import time { Date }
import ./delivery { Post, Records }
import ./digests { Digest, digests_of }
import ./events { Rows }
import ./job { Job }
import ./ledger
import ./letters
import ./messages
import ./receipts { in_force, receipt_for }
import ./relay { Mailer }
import ./site { Site }
import ./state { State }

// Merges sensor events into wet episodes, and mails each floor warden their weekly digest through
// the relay in SMTP (HOST:PORT). If that needs a login, set SMTP_LOGIN to USER:PASSWORD@HOST.
data Options {
  site: cli.File,       // the JSON file of zones, wardens and the cutoff
  state: cli.File,      // the folder that remembers what has been reported
  week: WeekDate?,      // the date on which the week began (default: the last week to have ended)
  dry_run: Bool,        // print the digests, and neither send nor save anything
  allow_silence: Bool,  // go ahead even if no sensor was heard in a week's last silence_hours
  events: EventFiles,   // CSV files with the columns time, zone, sensor and kind
}

Options is cli.Cli {
  state as "--state FOLDER", week as "--week DATE", events as "EVENTS"
}

// Events are in the years 1 to 9998, so the first one's week may begin in the December before.
type WeekDate = Date
  where (0, 12) <= (it.year, it.month) and it.year <= 9998, "must be from 0000-12-01 to 9998-12-31"

type EventFiles = List<cli.File> where it.size > 0

// Mail goes out, and weeks are marked, only by way of `deliver` and its claims.
claim never uses Post except [delivery.deliver]
claim never uses Records except [delivery.deliver]
claim never uses ledger.Ledger.mark_reported except [delivery.deliver]
claim never uses delivery.deliver except [send]

// The ways that a run can fail. Each one holds the message for the user.
type Failure = not_delivered(Text) | bad_input(Text) | bad_state(Text)

fn main() -> u8 {
  options = cli.read<Options>("wet-digest") catch e { return cli.report(e) }
  run(options) catch failure {
    return match failure {
      :not_delivered(message) => io.report(1, messages.line(message))
      :bad_input(message) => io.report(2, messages.line(message))
      :bad_state(message) => io.report(3, messages.line(message))
    }
  }

  0
}

fn run(options: Options) {
  claim if options.dry_run { Post.send never called and io.save never called }

  job = read_job(options)
  if options.dry_run { preview(job, options.state.path()) } else { send(job, options.state.path()) }
}

fn read_job(options: Options) -> Job {
  // No week is reported before it's over.
  claim if succeeds { result.site.calendar.end(result.week) <= result.now }
  claim if succeeds { result.site.calendar.is_week(result.week) }
  claim if succeeds {
    last site.parse returned parsed and identical(result.site, parsed)
  }

  site = read_site(options.site)
  now = Clock.now()
  calendar = site.calendar
  week = options.week.map(date => calendar.week_from(date)) else calendar.last_ended_week(now)
  if calendar.end(week) > now {
    cutoff = calendar.time_zone.format("%F %H:%M %Z", calendar.end(week))
    fail Failure.bad_input("the week of {week} doesn't end until {cutoff}")
  }

  var rows = Rows {}
  for file in options.events {
    Rows { events: more_events, check_ins } = read_rows(file, site)
    rows.events.append(more_events)
    rows.check_ins.append(check_ins)
  }

  Job {
    site,
    events: rows.events,
    check_ins: rows.check_ins,
    week,
    now,
    allows_silence: options.allow_silence,
  }
}

fn read_site(file: cli.File) -> Site {
  site.parse(read_input(file)) catch site.InvalidSite { reason } {
    fail Failure.bad_input("{file.text()}: {reason}")
  }
}

fn read_rows(file: cli.File, site: Site) -> Rows {
  events.parse(
    read_input(file),
    name => site.zone_named(name),
  ) catch events.InvalidFile { line, reason } {
    fail Failure.bad_input("{file.text()}: line {line}: {reason}")
  }
}

fn read_input(file: cli.File) -> Text {
  io.read_text(file.path()) catch e { fail Failure.bad_input("{e.unquoted()}") }
}

// Returns the saved state with this run's batches added, and gives the run's notices. Nothing is
// saved yet.
fn prepare(job: Job, folder: Path) -> State {
  // The job is applied once, to this building's state.
  claim before Job.apply_to(applied, _) {
    identical(applied, job)
      and not Job.apply_to called
      and last state.load(_, given_site) returned _
      and identical(given_site, job.site)
  }

  claim never uses ledger.Ledger.plan except [Job.apply_to]
  claim never uses ledger.Ledger.forget_misdated except [Job.apply_to]
  claim if succeeds {
    any Job.apply_to(_, planned) returned _ { identical(result.ledger, planned.ledger) }
  }

  var saved = load_state(folder, job.site)
  notices = job.apply_to(edit saved) catch refusal {
    messages.note_dated_ahead(refusal.dated_ahead.keys(), job.site)
    fail Failure.bad_input(messages.of_refusal(refusal.reason, job.site))
  }

  messages.note_forgotten(notices.forgotten.keys())
  messages.note_dated_ahead(notices.dated_ahead.keys(), job.site)
  messages.note_left_out(notices.left_out)
  saved
}

fn load_state(folder: Path, site: Site) -> State {
  state.load(folder, site) catch e {
    fail Failure.bad_state(match e {
      io.Error(problem) => "{problem.unquoted()}"
      state.Damaged { file, reason } => "the state folder's {file} is damaged: {reason}"
      state.LostLedger(_) => "the state folder has receipts.json but no ledger.json: put that back, or empty the folder to start afresh and mail the week again"
      state.OtherBuilding { name } => "the state folder belongs to \"{name}\", not \"{site.name}\": give each building its own, or if this one was renamed, list its old name in the site file's \"formerly\""
    })
  }
}

fn preview(job: Job, folder: Path) {
  planned = prepare(job, folder)
  receipts = in_force(planned.receipts, planned.ledger, job.site)
  for week in planned.ledger.unsent_weeks() {
    for digest in digests_of(week, planned.ledger.unsent, job.site) {
      if receipts.has(receipt_for(digest)) { continue }

      mail = letters.compose(digest, job.site)
      Console.print("To: {digest.warden.address.as_str()}\nSubject: {mail.subject}\n\n{mail.text}")
    }
  }
}

fn send(job: Job, folder: Path) {
  // `deliver` is handed all of a week's planned digests, and the receipts that are in force.
  claim before delivery.deliver(week, digests, receipts, _) {
    last prepare returned planned
      and digests == digests_of(week, planned.ledger.unsent, job.site)
      and receipts == in_force(planned.receipts, planned.ledger, job.site)
  }

  claim before delivery.deliver(_, _, _, _) { State.save_ledger returned _ }
  claim before State.save_ledger(_) { prepare returned _ }
  claim before prepare(planned_job, _) { identical(planned_job, job) and io.lock returned _ }

  // A run succeeds only if every week that had something queued is reported.
  claim if succeeds {
    last prepare returned planned
      and every batch in planned.ledger.unsent { delivery.deliver(week: batch.week) returned true }
  }

  // A week with a refused mail holds up no other week.
  claim if fails :not_delivered(_) {
    delivery.deliver failed _
      or (last prepare returned planned
        and every batch in planned.ledger.unsent { delivery.deliver(week: batch.week) called })
  }

  mailer = Mailer.from_env(job.site) catch e { fail Failure.bad_input("{e}") }

  io.make_folders(folder) catch e { fail state_failure(e) }
  _lock = io.lock("{folder}/") catch e { fail state_failure(e) }
  var planned = prepare(job, folder)

  // The batches are saved before any mail goes, so that a later run can finish them.
  planned.save_ledger() catch e { fail state_failure(e) }

  weeks = planned.ledger.unsent_weeks()
  batches = planned.ledger.unsent
  receipts = in_force(planned.receipts, planned.ledger, job.site)
  if weeks.is_empty() { Console.print("The week of {job.week} is already reported.") }

  var unreported = List<Date>()
  with Post = mailer, Records = edit planned {
    for at, week in weeks {
      // A week that isn't reported is noted, and fails the run once the others have had their turn.
      invariant every done in weeks[..at] {
        not unreported.is_empty() or delivery.deliver(week: done) returned true
      }

      invariant every done in weeks[..at] { delivery.deliver(week: done) called }

      is_reported = delivery.deliver(
        week,
        digests_of(week, batches, job.site),
        receipts,
        print_answer,
      ) catch halt {
        fail halt_failure(halt)
      }

      if is_reported {
        Console.print("The week of {week} is reported.")
      } else {
        unreported.push(week)
      }
    }
  }

  if unreported.first() is some(week) {
    fail Failure.not_delivered(
      "the week of {week} isn't reported yet: run again to send what's left"
    )
  }
}

fn print_answer(digest: Digest, refusal: Text?) {
  address = digest.warden.address.as_str()
  if refusal is some(reason) {
    messages.note("the week of {digest.week} wasn't accepted for {address}: {reason}")
  } else {
    Console.print("Sent to {address}: {letters.headline(digest)}")
  }
}

fn halt_failure(halt: delivery.Halt) -> Failure {
  match halt {
    :relay_down(reason) => :not_delivered("can't use the mail relay: {reason}")
    :interrupted => :not_delivered("interrupted: run again to send what's left")
    :not_saved(e) => state_failure(e)
  }
}

fn state_failure(e: io.Error) -> Failure { :bad_state("{e.unquoted()}") }
