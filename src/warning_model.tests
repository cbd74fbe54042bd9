// Compares the warnings of several runs with a model. The model calls none of the program's rules.
import ./episodes { Origin }
import ./events { Event, Kind }
import ./ledger { Ledger }
import ./samples { at, harbour_house, january, mail_week }
import ./site { Site }
import ./warnings { WetSensor }

const line_of_zones: List<Text> = ["1-lobby", "1-office", "2-kitchen", "2-hall", "3-plant"]

// Time is counted in half days from the cutoff on the 4th.
const week_length = 14
const gap = 8

type Position = Int where 0 <= it <= 4
type Week = Int where 0 <= it <= 3
type Offset = Int where -4 <= it <= 9
type Sensor = a | b

// An event at some offset from the start of a week.
data Firing { position: Position, near: Week, offset: Offset, sensor: Sensor, kind: Kind }

fn Firing.tick(self) -> Int { week_length * @near + @offset }

fn Firing.event(self) -> Event {
  time = at(4, "06:00") + 12h * @tick()
  Event { time, zone: line_of_zones[@position], sensor: @sensor.name, kind: @kind }
}

// Returns the times of the events in this one's episode.
fn ticks_of_episode(first: Firing, known: [Firing]) -> List<Int> {
  var reached: List<Firing> = [first], next = 0
  while next < reached.size {
    from = reached[next]
    for other in known {
      if (other.position - from.position).abs() <= 1 and (other.tick() - from.tick()).abs() <= gap {
        reached.push_unique(other)
      }
    }

    next += 1
  }

  reached.map(firing => firing.tick()).sorted()
}

// Returns the week's rows for all the floors.
fn model_warning(week: Int, known: [Firing]) -> List<WetSensor> {
  warned = known
    .filter(firing => {
      ticks = ticks_of_episode(firing, known)
      firing.tick().floor_div(week_length) == week
        and ticks[0].floor_div(week_length) < week
        and ticks[ticks.size - 1] - ticks[0] > 2
    })
    .map(firing => firing.event())

  var rows = List<WetSensor>()
  for zone in line_of_zones.sorted() {
    for sensor in Sensor.all {
      fired = warned.filter(event => event.zone == zone and event.sensor == sensor.name)
      times = fired.map(event => event.time).sorted()
      if times.is_empty() { continue }

      rows.push(WetSensor {
        zone,
        sensor: sensor.name,
        first: times[0],
        last: times[times.size - 1],
        probe_trips: fired.count(event => event.kind is :probe_trip),
        humidity_rises: fired.count(event => event.kind is :humidity_rise),
      })
    }
  }

  rows
}

// The week that each run asks for, and its events, which may be early, late or repeated.
type Runs = List<(Week, List<Firing>)> where it.size <= 5 and it.all(run => run.1.size <= 12)

test "each week's first digests warn of just what the model does, and repeat no episode" (
  runs: Runs,
) {
  site = Site { ..harbour_house(), gap: 12h * gap }
  var ledger = Ledger {}, known = List<Firing>(), asked = List<Int>(), mailed = Set<Int>()
  var told = Set<(Text, Origin)>()
  for (week, firings) in runs {
    for firing in firings { known.push_unique(firing) }
    sent = mail_week(edit ledger, site, 4 + 7 * week, firings.map(firing => firing.event()))

    for other in 0..4 {
      rows = model_warning(other, known)
      digests = sent.filter(digest => digest.week == january(4 + 7 * other))
      if mailed.has(other) {
        expect digests.all(digest => digest.warning.is_empty() and not digest.reports.is_empty())
        continue
      }

      is_missed = asked.max() is some(latest) and latest < other < week
      is_due = other == week
        or (is_missed and not rows.is_empty())
        or digests.any(digest => not digest.reports.is_empty())
      expect digests.size == if is_due { 3 } else { 0 }
      if is_due { mailed.add(other) }

      for digest in digests {
        expect digest.warning == rows.filter(row => row.zone.starts_with(digest.warden.floors[0]))
      }
    }

    for digest in sent {
      for report in digest.reports {
        telling = (digest.warden.name, report.origin())
        expect not told.has(telling) and digest.bounds.start <= report.start < digest.bounds.end
        told.add(telling)
      }
    }

    asked.push(week)
  }
}
