// What's remembered from one run to the next, and the decision of what each week has to report.
import time { Date }
import ./episodes
import ./events { Event }
import ./reports { Report, summarize }
import ./site { Site }

// Every event is kept, since the next export may repeat it, or carry on its episode.
pub data Ledger {
  waiting: Set<Event> = Set(),  // Their episodes began in weeks that haven't been due yet.
  settled: Set<Event> = Set(),  // Their episodes have been put in batches.
  unsent: List<Batch> = [],
  reported_weeks: Set<Date> = Set(),
  batch_count: Size = 0,
}

// The episodes that one run found for one week. Each warden's digest is drawn from these, so a run
// that finishes a failed one tells the same story.
pub data Batch { number: Size, week: Date, is_addition: Bool, reports: List<Report> }

pub data RetiredZone { name: Text }

// Takes in new events, and adds the batches that are due up to and including `week`. Returns the
// weeks that have episodes but are left out, because they're before any week that was asked for.
pub fn Ledger.plan(edit self, site: Site, events: [Event], week: Date, now: Moment) -> List<Date> {
  // An episode is only ever put under the week that contains its start.
  claim every batch in @unsent {
    (old @unsent).has(batch) or all_began_in(batch.reports, batch.week, site)
  }

  // No event is forgotten, and no batch is dropped before it's sent.
  claim if succeeds {
    every event in events { @remembers(event) }
  }

  claim every event: Event {
    if (old self).remembers(event) { @remembers(event) }
  }

  claim (old @unsent).is_prefix_of(@unsent)

  if @retired_zone(site) is some(name) { fail RetiredZone { name } }

  @waiting.extend(events.filter(event => not @settled.has(event)))
  opened = @opened_weeks()

  // The cutoff may have moved to another day since the earliest week was named.
  first_week = site.calendar.week_from(min(week, opened.keys().min() else week))
  var (due, left_out) = @settle(site, first_week, week, now)
  if not opened.has(week) and not due.has(week) { due[week] = [] }  // Even a dry week has a digest.

  for began, reports in due {
    invariant every batch in @unsent {
      (old @unsent).has(batch) or all_began_in(batch.reports, batch.week, site)
    }

    @batch_count += 1
    @unsent.push(Batch {
      number: @batch_count,
      week: began,
      is_addition: opened.has(began),
      reports,
    })

    _ = @reported_weeks.swap_remove(began)
  }

  left_out
}

// Settles the waiting events whose episodes began in this range of weeks. Returns what each of
// those weeks has to report, and the earlier weeks that have episodes.
fn Ledger.settle(
  edit self,
  site: Site,
  first_week: Date,
  last_week: Date,
  now: Moment,
) -> (Map<Date, List<Report>>, List<Date>) {
  claim every week, reports in result.0 { all_began_in(reports, week, site) }
  claim @unsent == old @unsent
  claim every event: Event {
    if (old self).remembers(event) { @remembers(event) }
  }

  known = @settled.union(@waiting).keys()
  known_until = latest_news(known, site.calendar.end(last_week), now)

  var due = Map<Date, List<Report>>(), left_out = Set<Date>()
  for episode in episodes.merge(known, site.adjacency, site.gap) {
    invariant every event in old @settled { @settled.has(event) }
    invariant every week, reports in due { all_began_in(reports, week, site) }

    if not episode.events.any(event => @waiting.has(event)) { continue }

    began = site.calendar.week_of(episode.start())
    if began < first_week { left_out.add(began) }
    if began < first_week or began > last_week { continue }

    report = summarize(episode, @settled, episode.end() + site.gap >= known_until)
    if site.wardens.any(warden => report.is_news_to(warden, site)) {
      due.get_or_insert(began, []).push(report)
    }

    @settled.extend(episode.events)
  }

  @waiting = @waiting.difference(@settled)
  (due, left_out.keys())
}

spec fn Ledger.remembers(self, event: Event) -> Bool { @waiting.has(event) or @settled.has(event) }

spec fn all_began_in(reports: [Report], week: Date, site: Site) -> Bool {
  every report in reports {
    site.calendar.start(week) <= report.start < site.calendar.end(week)
  }
}

// The time up to which the events are taken to be complete. One that's dated in the future comes
// from a sensor whose clock is wrong, and says nothing about that.
fn latest_news(events: [Event], cutoff: Moment, now: Moment) -> Moment {
  max(cutoff, events.map(event => event.time).filter(moment => moment <= now).max() else cutoff)
}

// The weeks whose first digests have been made, whether or not they've been sent.
fn Ledger.opened_weeks(self) -> Set<Date> { @reported_weeks.union(Set.of(@unsent_weeks())) }

pub fn Ledger.unsent_weeks(self) -> List<Date> {
  claim every week: Date {
    result.has(week) == any batch in @unsent { batch.week == week }
  }

  Set.of(@unsent.map(batch => batch.week)).keys().sorted()
}

// Finds a zone that has something left to report but isn't in the site any more. It has no floor,
// so nobody would be told.
fn Ledger.retired_zone(self, site: Site) -> Text? {
  var zones = Set.of(@waiting.map(event => event.zone))
  for batch in @unsent {
    for report in batch.reports { zones.extend(report.zones.map(zone => zone.name)) }
  }

  zones.keys().first_where(zone => not site.floor_by_zone.has(zone))
}

pub fn Ledger.mark_reported(edit self, week: Date) {
  // It drops that week's batches, and marks that week. All else stays as it was.
  claim @unsent == (old @unsent).filter(batch => batch.week != week)
  claim every other: Date {
    @reported_weeks.has(other) == (other == week or (old @reported_weeks).has(other))
  }

  claim identical(self, Ledger { ..old self, unsent: @unsent, reported_weeks: @reported_weeks })

  @unsent.retain(batch => batch.week != week)
  @reported_weeks.add(week)
}
