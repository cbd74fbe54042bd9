// What's remembered from one run to the next, and the decision of what each week has to report.
import time { Date }
import ./audiences { Audiences }
import ./digests { Digest }
import ./episodes { Episode }
import ./events { Event }
import ./reports { Report, summarize }
import ./site { Site }

// Every event is kept, since the next export may repeat it, or carry on its episode.
pub data Ledger {
  // A later run has to look at their episodes, even if they're settled.
  waiting: Set<Event> = Set(),
  settled: Set<Event> = Set(),  // Their episodes have been put in batches.
  unsent: List<Batch> = [],
  reported_weeks: Set<Date> = Set(),
  batch_count: Size = 0,
  told: Audiences = Audiences {},  // Whom the episodes of the reported weeks were sent to.
  is_told_filled_in: Bool = false,
}

// The episodes that one run found for one week. Each warden's digest is drawn from these, so a run
// that finishes a failed one tells the same story.
pub data Batch { number: Size, week: Date, is_addition: Bool, reports: List<Report> }

pub data RetiredZone { name: Text }

// Takes in new events, and adds the batches that are due up to and including `week`. Returns the
// weeks that have episodes but are left out, because they're before any week that was asked for.
pub fn Ledger.plan(edit self, site: Site, events: [Event], week: Date, now: Moment) -> List<Date> {
  // An episode is only ever put under the week that contains its start.
  claim every batch in @unsent {
    (old @unsent).has(batch) or all_began_in(batch.reports, batch.week, site)
  }

  // No event is forgotten, and no batch is dropped before it's sent.
  claim if succeeds {
    every event in events { @remembers(event) }
  }

  claim every event: Event {
    if (old self).remembers(event) { @remembers(event) }
  }

  claim (old @unsent).is_prefix_of(@unsent)

  if @retired_zone(site) is some(name) { fail RetiredZone { name } }

  opened = @opened_weeks()

  // The cutoff may have moved to another day since the earliest week was named.
  first_week = site.calendar.week_from(min(week, opened.keys().min() else week))
  merged = episodes.merge(@known_with(events), site.adjacency, site.gap)
  var Review { due, left_out, settled, waiting } = @review(merged, site, first_week, week, now)
  @settled.extend(settled)
  @waiting = waiting

  if not opened.has(week) and not due.has(week) { due[week] = [] }  // Even a dry week has a digest.

  for began, reports in due {
    invariant every batch in @unsent {
      (old @unsent).has(batch) or all_began_in(batch.reports, batch.week, site)
    }

    @batch_count += 1
    @unsent.push(Batch {
      number: @batch_count,
      week: began,
      is_addition: opened.has(began),
      reports,
    })

    _ = @reported_weeks.swap_remove(began)
  }

  left_out.keys()
}

fn Ledger.known_with(self, events: [Event]) -> List<Event> {
  var known = @settled.union(@waiting)
  known.extend(events)
  known.keys()
}

// Of the events that a run knows, only these can give it something to report.
fn Ledger.is_open(self, event: Event) -> Bool { not @settled.has(event) or @waiting.has(event) }

// What a run makes of the episodes that have open events.
data Review {
  due: Map<Date, List<Report>> = Map(),
  left_out: Set<Date> = Set(),
  settled: List<Event> = [],
  waiting: Set<Event> = Set(),
}

fn Ledger.review(
  self,
  merged: [Episode],
  site: Site,
  first_week: Date,
  last_week: Date,
  now: Moment,
) -> Review {
  known_until = latest_news(merged, site.calendar.end(last_week), now)
  queued = @unsent_audiences(site)

  var review = Review {}
  for episode in merged {
    open = episode.events.filter(event => @is_open(event))
    if open.is_empty() { continue }

    began = site.calendar.week_of(episode.start())
    if began < first_week { review.left_out.add(began) }
    if began < first_week or began > last_week {
      review.waiting.extend(open)
      continue
    }

    // A warden whose mail of this episode is still unsent isn't owed another. But their floors may
    // change before it goes, so the next run has to look again.
    promised = queued.of(episode)
    if not promised.is_empty() { review.waiting.extend(open) }

    told = @told.of(episode)
    owed_to = wardens_of(open, site).filter(id => not told.has(id) and not promised.has(id))
    if not owed_to.is_empty() {
      report = summarize(episode, @settled, episode.end() + site.gap >= known_until)
      review.due.get_or_insert(began, []).push(Report { ..report, owed_to })
    }

    review.settled.append(open)
  }

  review
}

// Returns the ids of the wardens who have one of these events on their floor.
fn wardens_of(events: [Event], site: Site) -> List<Text> {
  zones = Set.of(events.map(event => event.zone))
  site.wardens
    .filter(warden => zones.any(zone => site.is_on_floor_of(zone, warden)))
    .map(warden => warden.id())
}

// Whom the unsent episodes will go to, if the site stays as it is.
fn Ledger.unsent_audiences(self, site: Site) -> Audiences {
  var audiences = Audiences {}
  for batch in @unsent {
    for report in batch.reports {
      for warden in site.wardens {
        if report.is_news_to(warden, site) { audiences.add(report, warden) }
      }
    }
  }

  audiences
}

// An earlier version didn't save who was told. Its episodes are taken to have gone to the wardens
// that their floors have now, unless they're still unsent.
pub fn Ledger.fill_in_told(edit self, site: Site) {
  if @is_told_filled_in { return }

  queued = @unsent_audiences(site)
  for episode in episodes.merge(@settled.keys(), site.adjacency, site.gap) {
    promised = queued.of(episode)
    report = summarize(episode, Set(), false)
    for warden in site.wardens {
      if report.is_news_to(warden, site) and not promised.has(warden.id()) {
        @told.add(report, warden)
      }
    }
  }

  @is_told_filled_in = true
}

spec fn Ledger.remembers(self, event: Event) -> Bool { @waiting.has(event) or @settled.has(event) }

spec fn all_began_in(reports: [Report], week: Date, site: Site) -> Bool {
  every report in reports {
    site.calendar.start(week) <= report.start < site.calendar.end(week)
  }
}

// The time up to which the events are taken to be complete. One that's dated in the future comes
// from a sensor whose clock is wrong, and says nothing about that.
fn latest_news(merged: [Episode], cutoff: Moment, now: Moment) -> Moment {
  times = merged.flat_map(episode => episode.events.map(event => event.time))
  max(cutoff, times.filter(moment => moment <= now).max() else cutoff)
}

// The weeks whose first digests have been made, whether or not they've been sent.
fn Ledger.opened_weeks(self) -> Set<Date> { @reported_weeks.union(Set.of(@unsent_weeks())) }

pub fn Ledger.unsent_weeks(self) -> List<Date> {
  claim every week: Date {
    result.has(week) == any batch in @unsent { batch.week == week }
  }

  Set.of(@unsent.map(batch => batch.week)).keys().sorted()
}

// Finds a zone that has something left to report but isn't in the site any more. It has no floor,
// so nobody would be told.
fn Ledger.retired_zone(self, site: Site) -> Text? {
  var zones =
    Set.of(@waiting.filter_map(event => if @settled.has(event) { none } else { event.zone }))
  for batch in @unsent {
    for report in batch.reports { zones.extend(report.zones.map(zone => zone.name)) }
  }

  zones.keys().first_where(zone => not site.floor_by_zone.has(zone))
}

pub fn Ledger.mark_reported(edit self, week: Date, sent: [Digest]) {
  // It drops that week's batches, and marks that week. All else stays as it was.
  claim @unsent == (old @unsent).filter(batch => batch.week != week)
  claim every other: Date {
    @reported_weeks.has(other) == (other == week or (old @reported_weeks).has(other))
  }

  claim identical(self, Ledger {
    ..old self,
    unsent: @unsent,
    reported_weeks: @reported_weeks,
    told: @told,
  })

  @unsent.retain(batch => batch.week != week)
  @reported_weeks.add(week)
  for digest in sent {
    for report in digest.reports { @told.add(report, digest.warden) }
  }
}
