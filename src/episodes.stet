// Merges events into wet episodes.
part proofs/chains

import graph
import ./adjacency { Adjacency }
import ./events { Event }

// Its events are in order of time.
pub data Episode { events: List<Event> } where events.size > 0

pub fn Episode.start(self) -> Moment { @events[0].time }

pub fn Episode.end(self) -> Moment { @events[@events.size - 1].time }

// Names an episode by its first event, which it still holds however it grows.
pub data Origin { start: Moment, zone: Text }

pub spec fn Episode.origin(self) -> Origin { Origin { start: @start(), zone: @events[0].zone } }

pub type Gap = Duration where it >= 0s

spec fn is_in_order(events: [Event]) -> Bool {
  every j in 0..events.size, i in 0..j { events[i].time <= events[j].time }
}

// One step of a chain.
spec fn are_linked(a: Event, b: Event, adjacency: Adjacency, gap: Duration) -> Bool {
  (a.zone == b.zone or adjacency.are_adjacent(a.zone, b.zone))
    and a.time - b.time <= gap
    and b.time - a.time <= gap
}

spec data Chain { steps: List<Event> }

spec fn Chain.joins(
  self,
  first: Event,
  last: Event,
  events: [Event],
  adjacency: Adjacency,
  gap: Duration,
) -> Bool {
  @steps.size > 0
    and @steps[0] == first
    and @steps[@steps.size - 1] == last
    and (every step in @steps { events.has(step) })
    and every i in 1..@steps.size { are_linked(@steps[i - 1], @steps[i], adjacency, gap) }
}

spec fn are_chained(
  a: Event,
  b: Event,
  events: [Event],
  adjacency: Adjacency,
  gap: Duration,
) -> Bool {
  opaque
  any chain: Chain { chain.joins(a, b, events, adjacency, gap) }
}

// Returns the episodes in the order in which they began.
pub fn merge(events: [Event], adjacency: Adjacency, gap: Gap) -> List<Episode> {
  // Every event belongs to exactly one episode, and an episode holds nothing else.
  claim every event in events {
    any episode in result { episode.events.has(event) }
  }

  claim every p in 0..result.size, q in 0..result.size {
    every event in result[p].events {
      events.has(event) and (p == q or not result[q].events.has(event))
    }
  }

  // Two events share an episode just when a chain links them.
  claim every episode in result {
    every a in episode.events, b in events {
      episode.events.has(b) == are_chained(a, b, events, adjacency, gap)
    }
  }

  claim every episode in result { is_in_order(episode.events) }

  // The time and zone at which an episode began are enough to name it.
  claim every q in 0..result.size, p in 0..q { result[p].origin() != result[q].origin() }

  // Ties are broken by name, so that a digest doesn't depend on the order of the rows.
  timeline =
    events.sorted_by(event => (event.time, event.zone[..], event.sensor[..], Int(event.kind)))
  leaders = find_leaders(timeline, adjacency, gap)
  prove every i in 0..timeline.size, j in 0..timeline.size {
    (leaders[i] == leaders[j]) == are_chained(timeline[i], timeline[j], events, adjacency, gap)
  } by {
    leaders_match_chains(i, j, leaders, timeline, adjacency, gap)
    chain_carries_over(timeline[i], timeline[j], timeline, events, adjacency, gap)
  }

  group(timeline, leaders)
}

// Makes an episode of the events that have the same leader.
fn group(timeline: [Event], leaders: [Size]) -> List<Episode> {
  proved require leaders.size == timeline.size and is_in_order(timeline)
  proved require every i in 0..timeline.size, j in 0..timeline.size {
    if timeline[i] == timeline[j] { leaders[i] == leaders[j] }
  }

  claim every event in timeline {
    any episode in result { episode.events.has(event) }
  }

  claim every episode in result {
    is_in_order(episode.events) and every event in episode.events { timeline.has(event) }
  }

  claim every p in 0..result.size, q in 0..result.size, i in 0..timeline.size, j in 0..timeline.size {
    if result[p].events.has(timeline[i]) and result[q].events.has(timeline[j]) {
      (p == q) == (leaders[i] == leaders[j])
    }
  }

  var episodes = List<Episode>(), position_by_leader = Map<Int, Size>()
  for at, event in timeline {
    invariant every _, position in position_by_leader { position < episodes.size }
    invariant every a, p in position_by_leader {
      every b, q in position_by_leader { p != q or a == b }
    }

    invariant every i in 0..at {
      position_by_leader.get(leaders[i]) is some(p) and episodes[p].events.has(timeline[i])
    }

    invariant every p in 0..episodes.size, i in 0..timeline.size {
      if episodes[p].events.has(timeline[i]) { position_by_leader.get(leaders[i]) == p }
    }

    invariant every episode in episodes {
      is_in_order(episode.events) and every member in episode.events { timeline[..at].has(member) }
    }

    if position_by_leader.get(leaders[at]) is some(position) {
      episodes[position].events.push(event)
    } else {
      position_by_leader[leaders[at]] = episodes.size
      episodes.push(Episode { events: [event] })
    }
  }

  episodes
}

// Returns, for each event, the position of the first event of its episode.
fn find_leaders(timeline: [Event], adjacency: Adjacency, gap: Gap) -> List<Size> {
  proved require is_in_order(timeline)
  claim are_leaders(result, timeline, adjacency, gap)

  var sets = graph.UnionFind.new(), latest_by_zone = Map<Text, Size>()
  for at, event in timeline {
    invariant has_latest(latest_by_zone, timeline, at)

    // The two halves of the rule: nothing is merged without a chain, and no link so far is missed.
    invariant joins_only_chains(sets, timeline, adjacency, gap)
    invariant joins_links(sets, timeline, at, adjacency, gap)

    // Only a zone's latest event needs a look. Any earlier one that's within the gap of this event
    // is within the gap of that one too, so they've been merged already.
    nearby = adjacency.around(event.zone)
    for done, zone in nearby {
      invariant joins_links(sets, timeline, at, adjacency, gap)
      invariant every i in 0..at {
        if nearby[..done].has(timeline[i].zone) and event.time - timeline[i].time <= gap {
          sets.smallest_in_set(i) == sets.smallest_in_set(at)
        }
      }

      if latest_by_zone.get(zone) is some(latest) and event.time - timeline[latest].time <= gap {
        spec before = sets
        _ = sets.union(latest, at)
        proof union_joins_only_chains(before, sets, latest, at, timeline, adjacency, gap)
      }
    }

    latest_by_zone[event.zone] = at
  }

  sets.labels(timeline.size)
}
