// The lemmas behind `merge`'s claims.
part of episodes

spec fn has_latest(latest_by_zone: Map<Text, Size>, timeline: [Event], count: Int) -> Bool {
  0 <= count <= timeline.size
    and (every zone, latest in latest_by_zone { latest < count and timeline[latest].zone == zone })
    and every i in 0..count {
      latest_by_zone.get(timeline[i].zone) is some(latest) and i <= latest
    }
}

spec fn joins_only_chains(
  sets: graph.UnionFind,
  timeline: [Event],
  adjacency: Adjacency,
  gap: Duration,
) -> Bool {
  every i in 0..timeline.size {
    0 <= sets.smallest_in_set(i) <= i
      and are_chained(timeline[i], timeline[sets.smallest_in_set(i)], timeline, adjacency, gap)
  }
}

spec fn joins_links(
  sets: graph.UnionFind,
  timeline: [Event],
  count: Int,
  adjacency: Adjacency,
  gap: Duration,
) -> Bool {
  count <= timeline.size and every j in 0..count {
    every i in 0..j {
      if are_linked(timeline[i], timeline[j], adjacency, gap) {
        sets.smallest_in_set(i) == sets.smallest_in_set(j)
      }
    }
  }
}

proof fn event_is_chain(a: Event, events: [Event], adjacency: Adjacency, gap: Duration) {
  about are_chained(a, a, events, adjacency, gap)

  require events.has(a)

  claim are_chained(a, a, events, adjacency, gap)

  prove Chain { steps: [a] }.joins(a, a, events, adjacency, gap)
}

proof fn link_is_chain(a: Event, b: Event, events: [Event], adjacency: Adjacency, gap: Duration) {
  require events.has(a), events.has(b), are_linked(a, b, adjacency, gap)
  claim are_chained(a, b, events, adjacency, gap)

  prove Chain { steps: [a, b] }.joins(a, b, events, adjacency, gap)
}

proof fn chain_reverses(a: Event, b: Event, events: [Event], adjacency: Adjacency, gap: Duration) {
  require are_chained(a, b, events, adjacency, gap)
  claim are_chained(b, a, events, adjacency, gap)

  prove every chain: Chain {
    if chain.joins(a, b, events, adjacency, gap) { are_chained(b, a, events, adjacency, gap) }
  } by {
    prove Chain { steps: chain.steps.reversed() }.joins(b, a, events, adjacency, gap)
  }
}

proof fn chains_connect(
  a: Event,
  b: Event,
  c: Event,
  events: [Event],
  adjacency: Adjacency,
  gap: Duration,
) {
  require are_chained(a, b, events, adjacency, gap), are_chained(b, c, events, adjacency, gap)
  claim are_chained(a, c, events, adjacency, gap)

  prove every first: Chain, second: Chain {
    if first.joins(a, b, events, adjacency, gap) and second.joins(b, c, events, adjacency, gap) {
      are_chained(a, c, events, adjacency, gap)
    }
  } by {
    prove Chain { steps: first.steps + second.steps[1..] }.joins(a, c, events, adjacency, gap)
  }
}

proof fn chain_carries_over(
  a: Event,
  b: Event,
  events: [Event],
  others: [Event],
  adjacency: Adjacency,
  gap: Duration,
) {
  require every event in events { others.has(event) }
  claim if are_chained(a, b, events, adjacency, gap) { are_chained(a, b, others, adjacency, gap) }
}

proof fn union_joins_only_chains(
  before: graph.UnionFind,
  after: graph.UnionFind,
  a: Int,
  b: Int,
  timeline: [Event],
  adjacency: Adjacency,
  gap: Duration,
) {
  require 0 <= a < timeline.size, 0 <= b < timeline.size
  require are_linked(timeline[a], timeline[b], adjacency, gap)
  require joins_only_chains(before, timeline, adjacency, gap)
  require every i in 0..timeline.size {
    after.smallest_in_set(i)
      == if before.smallest_in_set(i) == max(before.smallest_in_set(a), before.smallest_in_set(b)) {
        min(before.smallest_in_set(a), before.smallest_in_set(b))
      } else {
        before.smallest_in_set(i)
      }
  }

  claim joins_only_chains(after, timeline, adjacency, gap)

  root_a = timeline[before.smallest_in_set(a)]
  root_b = timeline[before.smallest_in_set(b)]
  link_is_chain(timeline[a], timeline[b], timeline, adjacency, gap)
  chain_reverses(timeline[a], root_a, timeline, adjacency, gap)
  chains_connect(root_a, timeline[a], timeline[b], timeline, adjacency, gap)
  chains_connect(root_a, timeline[b], root_b, timeline, adjacency, gap)
  prove every i in 0..timeline.size {
    are_chained(timeline[i], timeline[after.smallest_in_set(i)], timeline, adjacency, gap)
  } by {
    if after.smallest_in_set(i) != before.smallest_in_set(i) {
      chains_connect(
        timeline[i],
        timeline[before.smallest_in_set(i)],
        timeline[after.smallest_in_set(i)],
        timeline,
        adjacency,
        gap,
      )
    }
  }
}

// Each event is chained to its leader, and linked events have the same one.
spec fn are_leaders(
  leaders: [Size],
  timeline: [Event],
  adjacency: Adjacency,
  gap: Duration,
) -> Bool {
  leaders.size == timeline.size
    and (every i in 0..timeline.size {
      leaders[i] <= i and are_chained(timeline[i], timeline[leaders[i]], timeline, adjacency, gap)
    })
    and every i in 0..timeline.size, j in 0..timeline.size {
      if are_linked(timeline[i], timeline[j], adjacency, gap) { leaders[i] == leaders[j] }
    }
}

proof fn chain_keeps_leader(
  chain: Chain,
  i: Int,
  j: Int,
  leaders: [Size],
  timeline: [Event],
  adjacency: Adjacency,
  gap: Gap,
) {
  require 0 <= i < timeline.size, 0 <= j < timeline.size
  require are_leaders(leaders, timeline, adjacency, gap)
  require chain.joins(timeline[i], timeline[j], timeline, adjacency, gap)
  claim leaders[i] == leaders[j]
  decreases chain.steps.size

  if chain.steps.size > 1 and timeline.find(chain.steps[1]) is some(next) {
    chain_keeps_leader(
      Chain { steps: chain.steps[1..] },
      next,
      j,
      leaders,
      timeline,
      adjacency,
      gap,
    )
  }
}

proof fn leaders_match_chains(
  i: Int,
  j: Int,
  leaders: [Size],
  timeline: [Event],
  adjacency: Adjacency,
  gap: Gap,
) {
  require 0 <= i < timeline.size, 0 <= j < timeline.size
  require are_leaders(leaders, timeline, adjacency, gap)
  claim (leaders[i] == leaders[j])
    == are_chained(timeline[i], timeline[j], timeline, adjacency, gap)

  if leaders[i] == leaders[j] {
    chain_reverses(timeline[j], timeline[leaders[j]], timeline, adjacency, gap)
    chains_connect(timeline[i], timeline[leaders[i]], timeline[j], timeline, adjacency, gap)
  }

  prove every chain: Chain {
    if chain.joins(timeline[i], timeline[j], timeline, adjacency, gap) { leaders[i] == leaders[j] }
  } by {
    chain_keeps_leader(chain, i, j, leaders, timeline, adjacency, gap)
  }
}
