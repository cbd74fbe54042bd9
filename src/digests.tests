import ./events { Event }
import ./ledger { Ledger }
import ./samples { at, harbour_house, january, mail_week }

test "everyone gets a week's first digest, and an addition goes only where it's news" {
  var ledger = Ledger {}
  first = mail_week(edit ledger, harbour_house(), 4, [samples.trip("2-hall", 5, "10:00")])
  expect first.map(digest => "{digest.warden.name} {digest.reports.size}")
    == ["Ann 0", "Bo 1", "Cy 0"]

  later = mail_week(edit ledger, harbour_house(), 4, [samples.trip("3-plant", 5, "10:01")])
  expect later.map(digest => "{digest.warden.name} {digest.is_addition}") == ["Cy true"]
}

test "a warden of two floors sees an episode on both of them once" {
  var ledger = Ledger {}, site = harbour_house()
  site.wardens[0].floors = ["1", "2"]
  leak = [samples.trip("2-kitchen", 5, "10:00"), samples.trip("1-office", 5, "10:01")]
  expect mail_week(edit ledger, site, 4, leak).map(digest => digest.reports.size) == [1, 1, 0]
}

// The rest compares three weekly runs with a model that sees all of the events at once.

const line_of_zones: List<Text> = ["1-lobby", "1-office", "2-kitchen", "2-hall", "3-plant"]

type Position = Int where 0 <= it <= 4
type Offset = Int where -6 <= it <= 6
type Run = Int where 0 <= it <= 2

// A trip within half an hour of the cutoff on the 11th or the 18th. `run` is the first run that's
// given it, which may be too early or too late.
data Trip { position: Position, is_on_18th: Bool, offset: Offset, run: Run }

fn Trip.moment(self) -> Moment {
  at(if @is_on_18th { 18 } else { 11 }, "06:00") + 5m * @offset
}

fn Trip.week(self) -> Run {
  (if @is_on_18th { 1 } else { 0 }) + (if @offset >= 0 { 1 } else { 0 })
}

// Returns the positions in `trips` of those that share an episode with the one at `first`.
fn model_episode(trips: [Trip], first: Int) -> List<Int> {
  var reached: List<Int> = [first]
  for _ in trips {
    for i, a in trips {
      is_linked = reached.any(
        j => (a.position - trips[j].position).abs() <= 1
          and (a.moment() - trips[j].moment()).abs() <= 15m
      )
      if is_linked { reached.push_unique(i) }
    }
  }

  reached
}

// Each trip has a sensor of its own, named by its position, so that a digest can be traced back.
fn three_runs(trips: [Trip], is_cumulative: Bool) -> List<Digest> {
  var ledger = Ledger {}, sent = List<Digest>()
  for run in 0..3 {
    var events = List<Event>()
    for i, trip in trips {
      if trip.run == run or (is_cumulative and trip.run < run) {
        zone = line_of_zones[trip.position]
        events.push(Event { time: trip.moment(), zone, sensor: "{i}", kind: :probe_trip })
      }
    }

    sent.append(mail_week(edit ledger, harbour_house(), 4 + 7 * run, events))
  }

  sent
}

fn Report.has_trip(self, i: Int) -> Bool { @zones.any(zone => zone.sensors.has("{i}")) }

// The weeks under which this warden was told of any of these trips, once for each time.
fn weeks_told(sent: [Digest], warden: Warden, members: [Int]) -> List<Date> {
  sent.filter(digest => digest.warden.name == warden.name).flat_map(digest => {
    digest.reports.filter(report => members.any(i => report.has_trip(i))).map(_ => digest.week)
  })
}

fn Trip.is_on_floor_of(self, warden: Warden) -> Bool {
  line_of_zones[@position].starts_with(warden.floors[0])
}

type Trips = List<Trip> where it.size <= 12

test "with the whole log, each warden is told of each of their episodes once, in its week" (
  trips: Trips,
) {
  sent = three_runs(trips.map(trip => Trip { ..trip, run: 0 }), true)
  expect sent.size == 9
  for first in 0..trips.size {
    members = model_episode(trips, first)
    began = january(4 + 7 * (members.map(i => trips[i].week()).min() else panic("it has one")))
    for warden in harbour_house().wardens {
      is_theirs = members.any(i => trips[i].is_on_floor_of(warden))
      expect weeks_told(sent, warden, members) == if is_theirs { [began] } else { [] }
    }
  }
}

// Two parts of an episode may be told apart here, if what joins them comes after the cutoff.
test "with one file for each week, an episode is told under its week and no other" (trips: Trips) {
  sent = three_runs(trips.map(trip => Trip { ..trip, run: trip.week() }), false)
  for first in 0..trips.size {
    members = model_episode(trips, first)
    began = january(4 + 7 * (members.map(i => trips[i].week()).min() else panic("it has one")))
    for warden in harbour_house().wardens {
      is_theirs = members.any(i => trips[i].is_on_floor_of(warden))
      expect Set.of(weeks_told(sent, warden, members)).keys()
        == if is_theirs { [began] } else { [] }
    }
  }
}

test "whenever events come, a warden hears of all their episodes, no others and no event twice" (
  trips: Trips,
  is_cumulative: Bool,
) {
  sent = three_runs(trips, is_cumulative)
  for first in 0..trips.size {
    members = model_episode(trips, first)
    for warden in harbour_house().wardens {
      is_theirs = members.any(i => trips[i].is_on_floor_of(warden))
      expect weeks_told(sent, warden, members).is_empty() != is_theirs
      expect weeks_told(sent, warden, [first]).size <= 1
    }
  }
}
