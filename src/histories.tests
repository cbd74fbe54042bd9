// Compares several runs with the model, through the real state folder and the real delivery.
import io
import system { FakeDisk }
import time { Date }
import ./building_model { Building, Change, Cutoff, Person, Trip, all_changes, zones }
import ./delivery { Post }
import ./digests { Digest, digests_of }
import ./events { Event }
import ./job { Job, Notices }
import ./letters
import ./receipts { in_force, receipt_for }
import ./reports { Report }
import ./samples { at, january }
import ./state

with Fs, Disk, FileInfo, FileControl = FakeDisk.new()

type Outage = refuses(Person) | is_down

type FakeRelay { outage: Outage?, accepted: List<Digest> = [] }

FakeRelay is Post {
  fn send(edit self, digest: Digest) -> Post.send {
    match @outage {
      some(:is_down) => return :relay_down("nothing is listening")
      some(:refuses(person)) if person.name == digest.warden.name => return :not_accepted("550")
      else => @accepted.push(digest)
    }

    :accepted
  }
}

// One run of the command. It's given new trips, which may be early or late.
data Run { trips: List<Trip>, is_next_week: Bool = false, outage: Outage? = none }

type Runs = List<Run> where it.size <= 5 and it.all(run => run.trips.size <= 4)

// One episode in one mail that the relay accepted. `trips` has their positions.
data Telling { person: Person, week: Date, batch: Size, trips: List<Int> }

data History {
  building: Building = Building {},
  day: Int = 4,
  trips: List<Trip> = [],
  tellings: List<Telling> = [],
  mailed: Set<(Person, Size)> = Set(),  // Who has had a mail from each batch.
  weeks_mailed: Set<(Person, Date)> = Set(),
  given_count: Size = 0,  // How many of the trips the state folder is sure to have been given.
  empty_digests: List<(Building, Digest)> = [],  // Each has the site that it was sent under.
  past: List<PastRun> = [],
}

// A run's site, and how many of the trips, tellings and batches there were by its end.
data PastRun { building: Building, trip_count: Size, telling_count: Size, batch_count: Size }

fn positions_in(report: Report) -> List<Int> {
  report.zones
    .flat_map(zone => zone.sensors)
    .map(sensor => sensor.to_int() else panic("a sensor is named by its position"))
    .sorted()
}

fn reader_of(digest: Digest) -> Person {
  Person.from_name(digest.warden.name) else panic("only the model's people are mailed")
}

// Checks that the relay has taken mail for this warden and week, and each of these episodes.
fn History.expect_was_accepted(self, digest: Digest) {
  person = reader_of(digest)
  expect @weeks_mailed.has((person, digest.week))
  expect digest.reports.all(report => not @weeks_told(person, positions_in(report)).is_empty())
}

// Takes the command's own steps, delivers to a fake relay, and checks each episode that's queued or
// mailed. The model lists no sensor and removes no zone, so no run may be refused or forget
// anything.
fn History.run(edit self, run: Run) {
  if run.is_next_week and not @past.is_empty() { @day = min(@day + 7, 25) }

  @trips.extend(run.trips)
  var events = List<Event>()
  for i in @given_count..@trips.size { events.push(@trips[i].event(i, @building)) }
  @given_count = @trips.size

  site = @building.site()
  io.make_folders("state")
  var saved = state.load("state", site)
  queued_count = saved.ledger.unsent.size
  week = site.calendar.week_from(january(@day))
  now = at(31, "12:00") + 48h
  job = Job { site, events, check_ins: [], week, now, allows_silence: false }
  expect job.apply_to(edit saved) == Notices {}
  saved.save_ledger()

  for batch in saved.ledger.unsent[queued_count..] {
    for report in batch.reports {
      members = positions_in(report)
      expect members == @building.episode(@trips, members[0])
      expect batch.week == @building.week_of(@trips, members) and batch.week <= week
    }
  }

  (weeks, batches) = (saved.ledger.unsent_weeks(), saved.ledger.unsent)
  receipts = in_force(saved.receipts, saved.ledger, site)
  for digest in weeks.flat_map(unsent => digests_of(unsent, batches, site)) {
    if receipts.has(receipt_for(digest)) { @expect_was_accepted(digest) }
  }

  var relay = FakeRelay { outage: run.outage }
  with Post = edit relay, delivery.Records = edit saved {
    for unsent in weeks {
      digests = digests_of(unsent, batches, site)
      _ = delivery.deliver(unsent, digests, receipts, (_, _) => {}) catch :relay_down(_) { break }
    }
  }

  if run.outage is none { expect saved.ledger.unsent.is_empty() }

  for digest in relay.accepted {
    person = reader_of(digest)
    tellings = digest.reports.map(report => Telling {
      person,
      week: digest.week,
      batch: digest.batch,
      trips: positions_in(report),
    })

    for telling in tellings {
      expect telling.trips.any(i => @building.has_zone(person, @trips[i].zone))
    }

    // Whatever has changed, a digest only comes again if it has something new.
    if @mailed.has((person, digest.batch)) {
      expect tellings.any(telling => not @tellings.has(telling))
    }

    @mailed.add((person, digest.batch))
    @weeks_mailed.add((person, digest.week))
    @tellings.append(tellings)
    if digest.reports.is_empty() { @empty_digests.push((@building, digest)) }
  }

  @past.push(PastRun {
    building: @building,
    trip_count: @trips.size,
    telling_count: @tellings.size,
    batch_count: saved.ledger.batch_count,
  })
}

// Ends with a run that all the trips are due for, and a relay that works.
fn History.finish(edit self) {
  if @past.is_empty() { @run(Run { trips: [] }) }
  @day = 25
  @run(Run { trips: [] })
}

// The weeks under which this person was told of any of these trips, once for each time.
fn History.weeks_told(self, person: Person, members: [Int]) -> List<Date> {
  @tellings
    .filter(telling => telling.person == person and members.any(i => telling.trips.has(i)))
    .map(telling => telling.week)
}

fn history_in(layout: [Change]) -> History {
  var history = History {}
  for change in layout { history.building.apply(change) }
  history
}

test "with the whole log, each warden is told of each episode once, whatever is refused" (
  layout: List<Change>,
  runs: Runs,
) {
  var history = history_in(layout)
  for i, run in runs {
    history.run(Run { ..run, trips: if i == 0 { runs.flat_map(other => other.trips) } else { [] } })
  }

  history.finish()

  for first in 0..history.trips.size {
    members = history.building.episode(history.trips, first)
    began = history.building.week_of(history.trips, members)
    for person in Person.all {
      is_theirs = members.any(i => history.building.has_zone(person, history.trips[i].zone))
      expect history.weeks_told(person, members) == if is_theirs { [began] } else { [] }
    }
  }
}

test "with late events and refused mail, a warden hears of all their episodes, and none twice" (
  layout: List<Change>,
  runs: Runs,
) {
  var history = history_in(layout)
  for run in runs { history.run(run) }
  history.finish()

  for first in 0..history.trips.size {
    members = history.building.episode(history.trips, first)
    for person in Person.all {
      is_theirs = members.any(i => history.building.has_zone(person, history.trips[i].zone))
      expect history.weeks_told(person, members).is_empty() != is_theirs
      expect history.weeks_told(person, [first]).size <= 1
    }
  }
}

// A run, and the edits that were made to the site file before it.
type Edits = List<(List<Change>, Run)>
  where it.size <= 5 and it.all(((changes, run)) => changes.size <= 3 and run.trips.size <= 4)

fn history_of(layout: [Change], edits: [(List<Change>, Run)]) -> History {
  var history = history_in(layout)
  for (changes, run) in edits {
    for change in changes { history.building.apply(change) }
    history.run(run)
  }

  history.finish()
  history
}

// Checks that whoever has had a trip's zone since it came in was told of its episode, as one of
// those runs saw it. However often the zone changes hands, a run also has to come by whose end all
// of its wardens have been told.
fn History.expect_nobody_missed(self) {
  for i, trip in @trips {
    since = @past.filter(run => i < run.trip_count)
    members = since.flat_map(run => run.building.episode(@trips[..run.trip_count], i))
    for person in Person.all {
      if since.all(run => run.building.has_zone(person, trip.zone)) {
        expect not @weeks_told(person, members).is_empty()
      }
    }

    expect since.any(run => {
      told = @tellings[..run.telling_count]
        .filter(telling => members.any(member => telling.trips.has(member)))
        .map(telling => telling.person)
      Person.all.all(person => told.has(person) or not run.building.has_zone(person, trip.zone))
    })
  }
}

// Checks that no mail repeats an episode to a person who has kept the same zones. Only a site that
// cuts an episode in two may show them one of its events again, as part of another episode.
fn History.expect_no_repeats(self) {
  first = @past[0].building
  var was_cut = false
  for i in 1..@past.size {
    if @past[i].building.may_cut(@past[i - 1].building) { was_cut = true }
  }

  for person in Person.all {
    keeps_zones = @past.all(
      run => zones.all(zone => run.building.has_zone(person, zone) == first.has_zone(person, zone))
    )
    if not keeps_zones { continue }

    theirs = @tellings.filter(telling => telling.person == person)
    for i, later in theirs {
      for earlier in theirs[..i] {
        expect not earlier.trips.all(trip => later.trips.has(trip))
        expect was_cut or not earlier.trips.any(trip => later.trips.has(trip))
      }
    }
  }
}

// Checks that a mail calls its week dry for its warden just if it was, by what was known when it
// was queued.
fn History.expect_no_denials(self) {
  for (building, digest) in @empty_digests {
    queuing =
      @past.first_where(run => run.batch_count >= digest.batch) else panic("a run queued it")
    known = @trips[..queuing.trip_count]
    var was_wet = false
    for i, trip in known {
      began = queuing.building.week_of(known, queuing.building.episode(known, i))
      if began == digest.week and building.has_zone(reader_of(digest), trip.zone) { was_wet = true }
    }

    mail = letters.compose(digest, building.site())
    expect mail.text.contains("No wet episode") == not was_wet
    expect mail.text.contains("is in another week's digest") == was_wet
    expect mail.subject.ends_with(
      if was_wet { ": no new wet episodes" } else { ": no wet episodes" }
    )
  }
}

test "however the site changes, no digest denies an episode or makes one up" (
  layout: List<Change>,
  edits: Edits,
) {
  history_of(layout, edits).expect_no_denials()
}

// Generated histories seldom line all of this up.
test "no edit while it's held makes the digest of an overlapping week deny an episode" {
  spreading = [Trip { zone: 0, offset: -1 }, Trip { zone: each(0, 1), offset: 1 }]
  history_of(
    [],
    [
      ([], run_of(spreading)),
      ([:set_cutoff(each(Cutoff.all))], Run { trips: [], is_next_week: true, outage: :is_down }),
      ([each(all_changes())], run_of([Trip { zone: 3, offset: 1 }])),
    ],
  ).expect_no_denials()
}

test "however the site changes, a zone's warden hears of its episodes, and of none twice" (
  layout: List<Change>,
  edits: Edits,
) {
  history = history_of(layout, edits)
  history.expect_nobody_missed()
  history.expect_no_repeats()
}

// Generated histories seldom line all of this up.
test "no one edit loses or repeats an episode that spreads to a second zone" {
  set_time_limit(120s)
  layout: List<Change> = [each(Change.set_gap(:usual), Change.toggle_floor(:ann, 1))]
  (from, to) = each((0, 1), (1, 0), (1, 2), (2, 3))
  outage = each(none, some(Outage.refuses(:ann)))

  // The second trip carries the episode over the cutoff, or moves its start back over it.
  (first, second) = each((-1, 1), (1, -1))
  var edits: List<(List<Change>, Run)> = [
    ([], Run { trips: [] }),
    ([], Run { trips: [Trip { zone: from, offset: first }], is_next_week: true, outage }),
    ([], Run { trips: [Trip { zone: to, offset: second }], outage }),
    ([], Run { trips: [] }),
  ]
  edits[each(2, 3)].0.push(each(all_changes()))
  history = history_of(layout, edits)
  history.expect_nobody_missed()
  history.expect_no_repeats()
}

fn run_of(trips: List<Trip>, outage: Outage? = none) -> Run { Run { trips, outage } }

test "no edit before an addition is queued, and none while it's unsent, can lose it" {
  set_time_limit(120s)
  (from, to) = each((0, 1), (1, 2))
  history = history_of(
    [],
    [
      ([], run_of([Trip { zone: from, offset: -1 }])),
      ([each(all_changes())], run_of([Trip { zone: to, offset: 1 }], :is_down)),
      ([each(all_changes())], run_of([])),
    ],
  )
  history.expect_nobody_missed()
  history.expect_no_repeats()
}

test "no two edits while a week is unfinished bring a warden a digest with nothing new" {
  set_time_limit(120s)
  apart = [Trip { zone: 0, offset: -3 }, Trip { zone: 2, offset: -3 }]
  history = history_of(
    [:toggle_floor(:ann, 1)],
    [
      ([], run_of(apart, :refuses(:bo))),
      ([each(all_changes())], run_of([], :refuses(:bo))),
      ([each(all_changes())], run_of([])),
    ],
  )
  history.expect_nobody_missed()
}

test "an episode is told if a wider gap hid its first event inside another" {
  history = history_of(
    [],
    [
      ([], run_of([Trip { zone: 0, offset: -1 }, Trip { zone: 0, offset: 2 }])),
      ([:set_gap(:long)], run_of([])),
      ([:set_gap(:usual)], run_of([Trip { zone: 0, offset: 2 }])),
    ],
  )
  expect history.tellings.map(telling => (telling.week.day, telling.trips))
    == [(4, [0]), (11, [1, 2])]
}

test "an episode that spread while its warden's mail was refused goes to who gets that floor" {
  history = history_of(
    [:toggle_floor(:ann, 1), :toggle_floor(:bo, 1)],
    [
      ([], run_of([Trip { zone: 0, offset: -1 }], :refuses(:ann))),
      ([], run_of([Trip { zone: 1, offset: 1 }], :refuses(:ann))),
      ([:toggle_floor(:ann, 1), :toggle_floor(:bo, 1)], run_of([])),
    ],
  )
  expect history.weeks_told(:ann, [0, 1]) == [january(4)]
  expect history.weeks_told(:bo, [1]) == [january(4)]
}

test "a new warden is told of a reported episode only if it has a new event on their floor" {
  is_still_going = each(false, true)
  history = history_of(
    [],
    [
      ([], run_of([Trip { zone: 0, offset: -1 }])),
      (
        [:toggle_floor(:ann, 0)],
        run_of([Trip { zone: if is_still_going { 0 } else { 1 }, offset: 1 }]),
      ),
    ],
  )
  expect history.weeks_told(:caretaker, [0]) == if is_still_going { [january(4)] } else { [] }
}

// Positions in a list of copies of the state folder, which wrap around. With none, that file stays.
data Restore { ledger: Copied?, receipts: Copied? }

type Copied = Int where 0 <= it <= 4

type Restores = List<(Run, Restore)>
  where it.size <= 5 and it.all(((run, _)) => run.trips.size <= 2)

data Backup { ledger: List<u8>, receipts: List<u8>? }

fn back_up() -> Backup {
  receipts: List<u8>? = if io.exists("state/receipts.json") {
    io.read("state/receipts.json")
  } else {
    none
  }

  Backup { ledger: io.read("state/ledger.json"), receipts }
}

// Second copies are allowed after this, and the next run is given the whole log.
fn History.put_back(edit self, restore: Restore, backups: [Backup]) {
  if restore.ledger is some(i) {
    io.save("state/ledger.json", backups[i % backups.size].ledger)
  }

  if restore.receipts is some(i) {
    match backups[i % backups.size].receipts {
      some(saved) => io.save("state/receipts.json", saved)
      none => io.remove("state/receipts.json")
    }
  }

  @mailed.clear()
  @given_count = 0
}

fn expect_restores_lose_nothing(steps: [(Run, Restore)]) {
  var history = History {}
  history.run(run_of([]))
  var backups: List<Backup> = [back_up()]
  for (run, restore) in steps {
    history.run(run)
    backups.push(back_up())
    history.put_back(restore, backups)
  }

  history.finish()
  history.expect_nobody_missed()
}

test "whichever copies of the state's files are put back, only what was accepted counts as that" (
  steps: Restores,
) {
  expect_restores_lose_nothing(steps)
}

fn any_outage() -> Outage? { each(none, some(Outage.refuses(:ann)), some(Outage.is_down)) }

// Generated histories seldom line all of this up.
test "no two runs, with any copies put back after each, have a digest taken for another" {
  set_time_limit(120s)
  first = Run { trips: [], is_next_week: true, outage: any_outage() }
  second = Run {
    trips: [Trip { zone: each(0, 1), offset: 1 }],
    is_next_week: each(false, true),
    outage: any_outage(),
  }

  expect_restores_lose_nothing([
    (first, Restore { ledger: each(0, 1), receipts: each(0, 1) }),
    (second, Restore { ledger: each(0, 1, 2), receipts: each(0, 1, 2) }),
  ])
}
