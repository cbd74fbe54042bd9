// A corridor of four zones, where a is next to b, b to c, and c to d.
fn corridor() -> Adjacency {
  var adjacency = Adjacency.new()
  for (a, b) in [("a", "b"), ("b", "c"), ("c", "d")] { adjacency.connect(a, b) }
  adjacency
}

fn trip(zone: Str, after: Duration) -> Event {
  Event { time: Moment.epoch() + after, zone, sensor: "probe", kind: :probe_trip }
}

// The zones of each episode's events, with a gap of ten minutes.
fn merged(events: [Event]) -> Text {
  merge(events, corridor(), 10m)
    .map(episode => episode.events.map(event => event.zone).join(""))
    .join(" ")
}

test "no events make no episodes" { expect merged([]) == "" }

test "a step may take exactly the gap, and no longer" {
  expect merged([trip("a", 0m), trip("b", 10m)]) == "ab"
  expect merged([trip("a", 0m), trip("b", 10m + 1us)]) == "a b"
  expect merged([trip("a", 0m), trip("a", 10m)]) == "aa"
}

test "zones that aren't adjacent stay apart, even at the same instant" {
  expect merged([trip("c", 0m), trip("a", 0m)]) == "a c"
}

test "a chain can go further and last longer than one step, in either direction" {
  expect merged([trip("d", 0m), trip("c", 9m), trip("b", 18m), trip("a", 27m)]) == "dcba"
}

test "a later event joins two episodes that began apart" {
  expect merged([trip("b", 8m), trip("a", 0m), trip("c", 1m)]) == "acb"
}

test "a busy zone doesn't keep its neighbor's old events alive" {
  expect merged([trip("a", 0m), trip("b", 1m), trip("a", 9m), trip("a", 18m), trip("c", 19m)])
    == "abaa c"
}

type Place = a | b | c | d | e
type Minute = Int where 0 <= it <= 40
type Trips = List<(Place, Minute)> where it.size <= 30  // The model takes cubic time.

test "episodes are what a search of every pair of events finds" (
  trips: Trips,
  doors: List<(Place, Place)>,
  gap: Minute,
) {
  var adjacency = Adjacency.new()
  for (from, to) in doors { adjacency.connect(from.name, to.name) }

  var events = List<Event>()
  for at, (place, minute) in trips {
    events.push(Event { ..trip(place.name, 1m * minute), sensor: "{at}" })
  }

  episodes = merge(events, adjacency, 1m * gap)
  expect episodes.sum(episode => episode.events.size) == events.size
  expect episodes.map(episode => episode.start()).is_sorted()

  for first in 0..trips.size {
    var reached: List<Int> = [first], next = 0
    while next < reached.size {
      (here, then) = trips[reached[next]]
      for at, (there, minute) in trips {
        is_near = here == there or doors.has((here, there)) or doors.has((there, here))
        if is_near and (minute - then).abs() <= gap { reached.push_unique(at) }
      }

      next += 1
    }

    episode = episodes.first_where(each => each.events.has(events[first])) else panic("it's lost")
    expect Set.of(episode.events) == Set.of(reached.map(at => events[at]))
    expect episode.start() == reached.map(at => events[at].time).min()
    expect episode.end() == reached.map(at => events[at].time).max()
  }
}
