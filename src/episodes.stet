// Merges events into wet episodes.
import graph
import ./adjacency { Adjacency }
import ./events { Event }

// Its events are in order of time.
pub data Episode { events: List<Event> } where events.size > 0

pub fn Episode.start(self) -> Moment { @events[0].time }

pub fn Episode.end(self) -> Moment { @events[@events.size - 1].time }

// Returns the episodes in the order in which they began.
pub fn merge(events: [Event], adjacency: Adjacency, gap: Duration) -> List<Episode> {
  // Ties are broken by name, so that a digest doesn't depend on the order of the rows.
  timeline =
    events.sorted_by(event => (event.time, event.zone[..], event.sensor[..], Int(event.kind)))
  leaders = find_leaders(timeline, adjacency, gap)

  var episodes = List<Episode>(), position_by_leader = Map<Int, Size>()
  for at, event in timeline {
    if position_by_leader.get(leaders[at]) is some(position) {
      episodes[position].events.push(event)
    } else {
      position_by_leader[leaders[at]] = episodes.size
      episodes.push(Episode { events: [event] })
    }
  }

  episodes
}

// Returns, for each event, the position of the first event of its episode.
fn find_leaders(timeline: [Event], adjacency: Adjacency, gap: Duration) -> List<Size> {
  var sets = graph.UnionFind.new(), latest_by_zone = Map<Text, Size>()
  for at, event in timeline {
    // Only a zone's latest event needs a look. Any earlier one that's within the gap of this event
    // is within the gap of that one too, so they've been merged already.
    for zone in adjacency.around(event.zone) {
      if latest_by_zone.get(zone) is some(latest) and event.time - timeline[latest].time <= gap {
        _ = sets.union(latest, at)
      }
    }

    latest_by_zone[event.zone] = at
  }

  sets.labels(timeline.size)
}
