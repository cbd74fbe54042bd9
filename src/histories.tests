// Compares several runs with the model, through the real state folder and the real delivery.
import io
import system { FakeDisk }
import time { Date }
import ./building_model { Building, Change, Person, Trip }
import ./delivery { Post }
import ./digests { Digest, digests_of }
import ./events { Event }
import ./reports { Report }
import ./samples { at, january }
import ./state

with Fs, Disk, FileInfo, FileControl = FakeDisk.new()

type Outage = refuses(Person) | is_down

type FakeRelay { outage: Outage?, accepted: List<Digest> = [] }

FakeRelay is Post {
  fn send(edit self, digest: Digest) -> Post.send {
    match @outage {
      some(:is_down) => return :relay_down("nothing is listening")
      some(:refuses(person)) if person.name == digest.warden.name => return :not_accepted("550")
      else => @accepted.push(digest)
    }

    :accepted
  }
}

// One run of the command. It's given new trips, which may be early or late.
data Run { trips: List<Trip>, is_next_week: Bool = false, outage: Outage? = none }

type Runs = List<Run> where it.size <= 5 and it.all(run => run.trips.size <= 4)

// One episode in one mail that the relay accepted. `trips` has their positions.
data Telling { person: Person, week: Date, trips: List<Int> }

data History {
  building: Building = Building {},
  day: Int = 4,
  trips: List<Trip> = [],
  tellings: List<Telling> = [],
  run_count: Size = 0,
}

fn positions_in(report: Report) -> List<Int> {
  report.zones
    .flat_map(zone => zone.sensors)
    .map(sensor => sensor.to_int() else panic("a sensor is named by its position"))
    .sorted()
}

// Does what the command does, and checks each episode that it queues or mails.
fn History.run(edit self, run: Run) {
  if run.is_next_week and @run_count > 0 { @day = min(@day + 7, 25) }
  @run_count += 1

  var events = List<Event>()
  for trip in run.trips {
    events.push(trip.event(@trips.size))
    @trips.push(trip)
  }

  site = @building.site()
  io.make_folders("state")
  var saved = state.load("state")
  queued_count = saved.ledger.unsent.size
  week = site.calendar.week_from(january(@day))
  expect saved.ledger.plan(site, events, week, at(31, "12:00") + 48h) == []
  saved.save_ledger()

  for batch in saved.ledger.unsent[queued_count..] {
    for report in batch.reports {
      members = positions_in(report)
      expect members == @building.episode(@trips, members[0])
      expect batch.week == @building.week_of(@trips, members) and batch.week <= week
    }
  }

  (weeks, batches, receipts) = (saved.ledger.unsent_weeks(), saved.ledger.unsent, saved.receipts)
  var relay = FakeRelay { outage: run.outage }
  with Post = edit relay, delivery.Records = edit saved {
    for unsent in weeks {
      digests = digests_of(unsent, batches, site)
      _ = delivery.deliver(unsent, digests, receipts, (_, _) => {}) catch :relay_down(_) { break }
    }
  }

  if run.outage is none { expect saved.ledger.unsent.is_empty() }

  for digest in relay.accepted {
    person = Person.from_name(digest.warden.name) else panic("only the model's people are mailed")
    for report in digest.reports {
      members = positions_in(report)
      expect members.any(i => @building.has_zone(person, @trips[i].zone))
      @tellings.push(Telling { person, week: digest.week, trips: members })
    }
  }
}

// Ends with a run that all the trips are due for, and a relay that works.
fn History.finish(edit self) {
  if @run_count == 0 { @run(Run { trips: [] }) }
  @day = 25
  @run(Run { trips: [] })
}

// The weeks under which this person was told of any of these trips, once for each time.
fn History.weeks_told(self, person: Person, members: [Int]) -> List<Date> {
  @tellings
    .filter(telling => telling.person == person and members.any(i => telling.trips.has(i)))
    .map(telling => telling.week)
}

fn history_in(layout: [Change]) -> History {
  var history = History {}
  for change in layout { history.building.apply(change) }
  history
}

test "with the whole log, each warden is told of each episode once, whatever is refused" (
  layout: List<Change>,
  runs: Runs,
) {
  var history = history_in(layout)
  for i, run in runs {
    history.run(Run { ..run, trips: if i == 0 { runs.flat_map(other => other.trips) } else { [] } })
  }

  history.finish()

  for first in 0..history.trips.size {
    members = history.building.episode(history.trips, first)
    began = history.building.week_of(history.trips, members)
    for person in Person.all {
      is_theirs = members.any(i => history.building.has_zone(person, history.trips[i].zone))
      expect history.weeks_told(person, members) == if is_theirs { [began] } else { [] }
    }
  }
}

test "with late events and refused mail, a warden hears of all their episodes, and none twice" (
  layout: List<Change>,
  runs: Runs,
) {
  var history = history_in(layout)
  for run in runs { history.run(run) }
  history.finish()

  for first in 0..history.trips.size {
    members = history.building.episode(history.trips, first)
    for person in Person.all {
      is_theirs = members.any(i => history.building.has_zone(person, history.trips[i].zone))
      expect history.weeks_told(person, members).is_empty() != is_theirs
      expect history.weeks_told(person, [first]).size <= 1
    }
  }
}
