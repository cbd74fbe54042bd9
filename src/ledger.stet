// What's remembered from one run to the next, and the decision of what each week has to report.
part ledger/review, ledger/renames, ledger/stale_exports, ledger/wrong_clocks, ledger/removed_zones
part proofs/review

import time { Date }
import ./audiences { Audiences }
import ./digests { Digest }
import ./episodes { Episode }
import ./events { CheckIn, Event }
import ./reports { Report, are_distinct, summarize }
import ./silences { Silence, Watch, has_no_repeats, is_silence, still_needed }
import ./site { Sensor, Site, Warden }
import ./warnings { WetSensor, has_warning, warning_for, weeks_with_warning }
import ./weeks { Bounds }

// Every event is kept, since the next export may repeat it, or carry on its episode. Only
// `forget_misdated` drops any.
pub data Ledger {
  waiting: Set<Event> = Set(),  // Their weeks aren't due yet, or their mail may need a new warden.
  settled: Set<Event> = Set(),  // Their episodes have been put in batches.
  unsent: List<Batch> = [],
  reported_weeks: Set<Date> = Set(),
  batch_count: Size = 0,
  told: Audiences = Audiences {},  // Whom the episodes of the reported weeks were sent to.
  is_told_filled_in: Bool = false,
  check_ins: Set<CheckIn> = Set(),  // Planning drops those that no later week needs.
  checked_until: Moment? = none,    // The latest queued week's end, as it was when it was queued.
}

// The episodes that one run found for one week. Each warden's digest is drawn from these, so a run
// that finishes a failed one tells the same story.
pub data Batch {
  number: Size,
  week: Date,
  bounds: Bounds? = none,  // As they were when it was queued. An earlier version didn't save them.
  is_addition: Bool,
  reports: List<Report>,
  warning: List<WetSensor> = [],  // The rows of all the floors.
  silences: List<Silence> = [],   // So are these.
  wet_zones: List<Text> = [],     // Where the week's episodes went, whichever digests have them.
}

// Takes in new events, and adds the batches that are due up to and including `week`. Returns the
// week of each episode that's left out, because it's before any week that was asked for.
pub fn Ledger.plan(edit self, site: Site, events: [Event], week: Date, now: Moment) -> List<Date> {
  // An episode is only ever put under the week that contains its start.
  claim every batch in @unsent {
    (old @unsent).has(batch) or all_began_in(batch.reports, batch.week, site)
  }

  // The cutoff may move before the mail goes, so each batch that's added keeps its week's bounds.
  claim every batch in @unsent[old @unsent.size..] { batch.has_bounds_of(site) }

  // A week's first batch has the warning that all the known events give, and an addition has none.
  claim if succeeds
      and episodes.merge((old self).known_with(events), site.adjacency, site.gap) returns merged {
    every batch in @unsent[old @unsent.size..] {
      batch.is_addition == (old self).has_opened(batch.week) and batch.has_warning_of(merged, site)
    }
  }

  // It has the zones of all the known episodes that began in its week, reported or not.
  claim if succeeds
      and episodes.merge((old self).known_with(events), site.adjacency, site.gap) returns merged {
    every batch in @unsent[old @unsent.size..] { batch.has_wet_zones_of(merged) }
  }

  // It also has each of the week's silences once, by all the known rows, and an addition has none.
  claim if succeeds
      and (old self).known_with(events) returns known
      and (old self).latest_end(site) returns checked_until {
    every batch in @unsent[old @unsent.size..] {
      has_no_repeats(batch.silences) and batch.bounds is some(bounds) and every row: Silence {
        batch.silences.has(row)
          == (not batch.is_addition
            and is_silence(row, bounds, site, known, (old @check_ins).keys(), checked_until))
      }
    }
  }

  // No later run queues a silence that ends by the end of a week that has been queued, so it needs
  // few of the check-ins from before then.
  claim if succeeds {
    @checked_until is some(until)
      and (if old @checked_until is some(earlier) { earlier <= until })
      and (every batch in @unsent {
        if not batch.is_addition and batch.bounds is some(bounds) { bounds.end <= until }
      })
      and @check_ins == still_needed(old @check_ins, until)
  }

  // That mark only moves to the end of a week that has been checked.
  claim if succeeds {
    @checked_until == (old self).latest_end(site) or any batch in @unsent {
      not batch.is_addition and batch.bounds is some(bounds) and @checked_until == bounds.end
    }
  }

  // A missed week that has a warning or a silence is queued. No other week is, unless it has an
  // episode or is the one that's asked for.
  claim if succeeds
      and episodes.merge((old self).known_with(events), site.adjacency, site.gap) returns merged
      and (old self).watch(site, (old self).known_with(events)) returns watch
      and (old self).missed_weeks(merged, watch, site, week) returns missed {
    are_called_for(@unsent[old @unsent.size..], missed, week)
  }

  // No event is forgotten, and no batch is dropped before it's sent.
  claim if succeeds {
    every event in events { @remembers(event) }
  }

  claim every event: Event {
    if (old self).remembers(event) { @remembers(event) }
  }

  claim (old @unsent).is_prefix_of(@unsent)

  // Each report that's added is one of the episodes that `merge` makes of all the known events, by
  // the site's own adjacency and gap. It's queued for just the wardens who are owed it.
  claim if succeeds
      and episodes.merge((old self).known_with(events), site.adjacency, site.gap) returns merged {
    every batch in @unsent[old @unsent.size..] {
      every report in batch.reports {
        batch.week <= week
          and site.calendar.is_week(batch.week)
          and any episode in merged { (old self).is_report_of(report, episode, site) }
      }
    }
  }

  // Each episode that a warden is owed is queued, unless its week is later or is returned as left
  // out. In those cases, or if its mail is still unsent, the next run looks at it again.
  claim if succeeds
      and episodes.merge((old self).known_with(events), site.adjacency, site.gap) returns merged {
    every episode in merged, id: Text {
      if (old self).owes(episode, id, site) {
        (any batch in @unsent[old @unsent.size..] {
          any report in batch.reports { (old self).is_report_of(report, episode, site) }
        })
          or ((old self).stays_open(episode, @waiting) and any began: Date {
            is_week_of(began, episode, site) and (began > week or result.has(began))
          })
      }
    }
  }

  claim if succeeds
      and episodes.merge((old self).known_with(events), site.adjacency, site.gap) returns merged {
    every episode in merged, id: Text {
      if (old self).promises(episode, id, site) { (old self).stays_open(episode, @waiting) }
    }
  }

  // The site may change before the mail goes. So each report that's added is for whoever has its
  // zones by then, or else the next run looks at its episode again.
  claim if succeeds
      and episodes.merge((old self).known_with(events), site.adjacency, site.gap) returns merged {
    every batch in @unsent[old @unsent.size..] {
      every report in batch.reports {
        any episode in merged {
          (old self).is_report_of(report, episode, site)
            and (report.is_for_any_warden() or (old self).stays_open(episode, @waiting))
        }
      }
    }
  }

  // Only a week from before any that has been asked for is left out.
  claim if succeeds {
    every early in result {
      early < week
        and (every other in old @reported_weeks { early < other })
        and every batch in old @unsent { early < batch.week }
    }
  }

  // No episode is queued twice: a week gets at most one new batch, which has no two alike.
  claim are_new_batches(@unsent[old @unsent.size..], old @batch_count)

  // The week that's asked for gets a digest, even if it's dry. Only a retired zone stops that.
  claim if succeeds {
    @reported_weeks.has(week) or any batch in @unsent { batch.week == week }
  }

  claim fails == any zone: Text {
    (old self).needs_zone(zone) and not site.floor_by_zone.has(zone)
  }

  // Planning marks no week reported, and takes the mark off one that it adds to.
  claim every other in @reported_weeks {
    (old @reported_weeks).has(other)
      and every batch in @unsent[old @unsent.size..] { batch.week != other }
  }

  // What keeps a later run from repeating an episode: who was told stays known, and the events of
  // each one that's queued are settled for good.
  claim identical(@told, old @told)
  claim every event in old @settled { @settled.has(event) }
  claim if succeeds
      and episodes.merge((old self).known_with(events), site.adjacency, site.gap) returns merged {
    every batch in @unsent[old @unsent.size..] {
      every report in batch.reports {
        any episode in merged {
          (old self).is_report_of(report, episode, site)
            and every event in episode.events { @settled.has(event) }
        }
      }
    }
  }

  if @retired_zone(site) is some(name) { fail RetiredZone { name } }

  known = @known_with(events)
  watch = @watch(site, known)
  merged = episodes.merge(known, site.adjacency, site.gap)
  earlier_end = @latest_end(site)
  review = @review(merged, site, @first_week(week, site), week, now)

  prove every event: Event {
    if @remembers(event) or events.has(event) {
      @settled.has(event) or review.settled.has(event) or review.waiting.has(event)
    }
  }

  spec before = self
  @queue(review.reports, merged, watch, site, week)
  prove every episode in merged {
    if any report in review.reports { before.is_report_of(report, episode, site) } {
      any batch in @unsent[before.unsent.size..] {
        any report in batch.reports { before.is_report_of(report, episode, site) }
      }
    }
  }

  left_out = review.left_out
  prove every episode in merged, id: Text {
    if before.owes(episode, id, site)
        and not any report in review.reports { before.is_report_of(report, episode, site) } {
      before.stays_open(episode, review.waiting) and any began: Date {
        is_week_of(began, episode, site) and (began > week or left_out.has(began))
      }
    }
  }

  @settled.extend(review.settled)
  prove every report in review.reports {
    any episode in merged {
      before.is_report_of(report, episode, site)
        and every event in episode.events { @settled.has(event) }
    }
  }

  @waiting = review.waiting
  @checked_until = latest_first_end(@unsent, earlier_end)
  if @checked_until is some(end) { @check_ins = still_needed(@check_ins, end) }
  left_out
}

// Returns the earliest week that any run has asked for.
fn Ledger.first_week(self, week: Date, site: Site) -> Date {
  claim result <= week
  claim every other in @reported_weeks { result <= other }
  claim every batch in @unsent { result <= batch.week }

  // The cutoff may have moved to another day since that week was named.
  site.calendar.week_from(min(week, @opened_weeks().keys().min() else week))
}

// Returns the weeks that have a warning or a silence, between the latest that was asked for and
// this run's.
fn Ledger.missed_weeks(
  self,
  merged: [Episode],
  watch: Watch,
  site: Site,
  week: Date,
) -> List<Date> {
  claim every missed: Date {
    result.has(missed)
      == (site.calendar.is_week(missed)
        and missed < week
        and (any asked: Date { @has_opened(asked) })
        and (every asked: Date {
          if @has_opened(asked) { asked < missed }
        })
        and (has_warning(site.calendar.bounds(missed), merged, site)
          or watch.finds_any(site.calendar.bounds(missed))))
  }

  latest = @opened_weeks().keys().max() else return []
  weeks = site.calendar.weeks_between(latest, week)
  weeks_with_warning(weeks, merged, site) + watch.weeks_with_silence(weeks, site)
}

// Adds a batch for each week that has one of these reports or is one of the `missed_weeks`, and for
// `week` if it has had none.
fn Ledger.queue(
  edit self,
  reports: [Report],
  merged: [Episode],
  watch: Watch,
  site: Site,
  week: Date,
) {
  proved require are_distinct(reports)
  claim (old @unsent).is_prefix_of(@unsent)
  claim are_new_batches(@unsent[old @unsent.size..], old @batch_count)
  claim every batch in @unsent[old @unsent.size..] { batch.has_bounds_of(site) }
  claim every batch in @unsent[old @unsent.size..] {
    batch.is_addition == (old self).has_opened(batch.week) and batch.has_warning_of(merged, site)
  }

  claim every batch in @unsent[old @unsent.size..] { batch.has_silences_of(watch) }
  claim every batch in @unsent[old @unsent.size..] { batch.has_wet_zones_of(merged) }
  claim if (old self).missed_weeks(merged, watch, site, week) returns missed {
    are_called_for(@unsent[old @unsent.size..], missed, week)
  }

  claim @reported_weeks.has(week) or any batch in @unsent { batch.week == week }
  claim every other in @reported_weeks {
    (old @reported_weeks).has(other)
      and every batch in @unsent[old @unsent.size..] { batch.week != other }
  }

  claim every batch in @unsent[old @unsent.size..] {
    all_began_in(batch.reports, batch.week, site) and every report in batch.reports {
      reports.has(report)
        and site.calendar.week_of(report.start) == batch.week
        and site.calendar.is_week(batch.week)
    }
  }

  claim every report in reports {
    any batch in @unsent[old @unsent.size..] { batch.reports.has(report) }
  }

  claim identical(self, Ledger {
    ..old self,
    unsent: @unsent,
    reported_weeks: @reported_weeks,
    batch_count: @batch_count,
  })

  opened = @opened_weeks()
  var required = @missed_weeks(merged, watch, site, week)
  if not opened.has(week) { required.push(week) }  // Even a dry week has a digest.
  due = group_by_week(reports, required, site)

  for began, group in due {
    invariant (old @unsent).is_prefix_of(@unsent)
    invariant every batch in @unsent[old @unsent.size..] { due.get(batch.week) == batch.reports }
    invariant every done, _ in due {
      _rest.has(done) or any batch in @unsent[old @unsent.size..] { batch.week == done }
    }

    invariant @batch_count == old @batch_count + @unsent.size - old @unsent.size
    invariant every batch in @unsent[old @unsent.size..] { not _rest.has(batch.week) }
    invariant are_new_batches(@unsent[old @unsent.size..], old @batch_count)
    invariant every other: Date {
      @reported_weeks.has(other)
        == ((old @reported_weeks).has(other) and (_rest.has(other) or not due.has(other)))
    }

    bounds = site.calendar.bounds(began)
    is_addition = opened.has(began)
    @batch_count += 1
    @unsent.push(Batch {
      number: @batch_count,
      week: began,
      bounds,
      is_addition,
      reports: group,
      warning: if is_addition { [] } else { warning_for(bounds, merged, site) },
      silences: if is_addition { [] } else { watch.silences(bounds) },
      wet_zones: if is_addition { [] } else { wet_zones_of(bounds, merged) },
    })

    _ = @reported_weeks.swap_remove(began)
  }
}

fn wet_zones_of(week: Bounds, merged: [Episode]) -> List<Text> {
  claim every zone: Text { result.has(zone) == was_wet(zone, week, merged) }

  Set.of(merged.flat_map(episode => {
    if week.start <= episode.start() < week.end {
      episode.events.map(event => event.zone)
    } else {
      []
    }
  })).keys()
}

// Each of the `required` weeks gets a group, even if it's empty.
fn group_by_week(reports: [Report], required: [Date], site: Site) -> Map<Date, List<Report>> {
  proved require are_distinct(reports)
  claim every week in required { result.has(week) }
  claim every week, group in result { group.size > 0 or required.has(week) }
  claim every _, group in result { are_distinct(group) }
  claim every week, group in result {
    all_began_in(group, week, site) and every report in group {
      reports.has(report)
        and site.calendar.week_of(report.start) == week
        and site.calendar.is_week(week)
    }
  }

  claim every report in reports {
    any _, group in result { group.has(report) }
  }

  var groups = Map<Date, List<Report>>()
  for at, report in reports {
    invariant every began, group in groups {
      all_began_in(group, began, site) and every member in group {
        reports.has(member)
          and site.calendar.week_of(member.start) == began
          and site.calendar.is_week(began)
      }
    }

    invariant every _, group in groups {
      are_distinct(group) and every member in group { reports[..at].has(member) }
    }

    week = site.calendar.week_of(report.start)
    groups.get_or_insert(week, []).push(report)
    prove groups.get(week) is some(grown) and grown.has(report)
  }

  for week in required {
    if not groups.has(week) { groups[week] = [] }
  }

  groups
}

fn Ledger.known_with(self, events: [Event]) -> List<Event> {
  claim every event: Event {
    result.has(event) == (@remembers(event) or events.has(event))
  }

  var known = @settled.union(@waiting)
  known.extend(events)
  known.keys()
}

fn Ledger.watch(self, site: Site, known: [Event]) -> Watch {
  claim if @latest_end(site) returns checked_until {
    every row: Silence, week: Bounds {
      result.finds(row, week)
        == is_silence(row, week, site, known, @check_ins.keys(), checked_until)
    }
  }

  Watch(site, known, @check_ins.keys(), @latest_end(site))
}

// Returns the end of the latest week that has been queued.
fn Ledger.latest_end(self, site: Site) -> Moment? {
  claim if @checked_until is some(end) { result == end }
  claim (result is none) == (@checked_until is none and not any week: Date { @has_opened(week) })

  if @checked_until is some(end) { return end }

  // An earlier version didn't save it, though a batch that's still unsent may have it.
  latest = try @opened_weeks().keys().max()
  @unsent.first_where(batch => batch.week == latest)?.bounds?.end else site.calendar.end(latest)
}

// Returns the latest of `earlier_end` and the ends of these batches' weeks. An addition doesn't
// count, since it checks nothing, and has other bounds than its week had if the cutoff has moved.
fn latest_first_end(batches: [Batch], earlier_end: Moment?) -> Moment? {
  var ends = batches.filter_map(batch => if batch.is_addition { none } else { batch.bounds?.end })
  if earlier_end is some(end) { ends.push(end) }
  ends.max()
}

// An earlier version didn't save who was told. Its episodes are taken to have gone to the wardens
// that their floors have now, unless they're still unsent.
pub fn Ledger.fill_in_told(edit self, site: Site) {
  if @is_told_filled_in { return }

  queued = @unsent_audiences(site)
  for episode in episodes.merge(@settled.keys(), site.adjacency, site.gap) {
    promised = queued.of(episode)
    reports = [summarize(episode, Set(), false)]
    for warden in site.wardens {
      if reports[0].is_news_to(warden, site) and not promised.has(warden.id()) {
        @told.add(reports, warden)
      }
    }
  }

  @is_told_filled_in = true
}

spec fn Ledger.remembers(self, event: Event) -> Bool { @waiting.has(event) or @settled.has(event) }

// Each has its own week and the next number, so no receipt can stand for two of them.
spec fn are_new_batches(batches: [Batch], earlier_count: Int) -> Bool {
  every j, batch in batches {
    batch.number == earlier_count + 1 + j
      and are_distinct(batch.reports)
      and every i in 0..j { batches[i].week != batch.week }
  }
}

spec fn are_called_for(batches: [Batch], missed: [Date], asked: Date) -> Bool {
  (every week in missed {
    any batch in batches { batch.week == week }
  })
    and every batch in batches {
      batch.reports.size > 0 or batch.week == asked or missed.has(batch.week)
    }
}

spec fn Batch.has_bounds_of(self, site: Site) -> Bool {
  @bounds is some(bounds)
    and bounds.start == site.calendar.start(@week)
    and bounds.end == site.calendar.end(@week)
}

spec fn Batch.has_warning_of(self, merged: [Episode], site: Site) -> Bool {
  if @is_addition { return @warning.size == 0 }
  @bounds is some(bounds) and @warning == warning_for(bounds, merged, site)
}

spec fn Batch.has_silences_of(self, watch: Watch) -> Bool {
  opaque
  has_no_repeats(@silences) and @bounds is some(bounds) and every row: Silence {
    @silences.has(row) == (not @is_addition and watch.finds(row, bounds))
  }
}

spec fn Batch.has_wet_zones_of(self, merged: [Episode]) -> Bool {
  opaque
  @bounds is some(bounds) and every zone: Text {
    @wet_zones.has(zone) == (not @is_addition and was_wet(zone, bounds, merged))
  }
}

spec fn was_wet(zone: Text, week: Bounds, merged: [Episode]) -> Bool {
  opaque
  any episode in merged {
    week.start <= episode.start() < week.end and any event in episode.events { event.zone == zone }
  }
}

spec fn Ledger.has_opened(self, week: Date) -> Bool {
  @reported_weeks.has(week) or any batch in @unsent { batch.week == week }
}

spec fn all_began_in(reports: [Report], week: Date, site: Site) -> Bool {
  every report in reports {
    site.calendar.start(week) <= report.start < site.calendar.end(week)
  }
}

// The weeks whose first digests have been made, whether or not they've been sent.
fn Ledger.opened_weeks(self) -> Set<Date> {
  claim every week: Date {
    result.has(week) == (@reported_weeks.has(week) or any batch in @unsent { batch.week == week })
  }

  claim every batch in @unsent { result.has(batch.week) }

  @reported_weeks.union(Set.of(@unsent_weeks()))
}

pub fn Ledger.unsent_weeks(self) -> List<Date> {
  claim every week: Date {
    result.has(week) == any batch in @unsent { batch.week == week }
  }

  Set.of(@unsent.map(batch => batch.week)).keys().sorted()
}

pub fn Ledger.mark_reported(edit self, week: Date, sent: [Digest]) {
  // It drops that week's batches, and marks that week. No other batch, week or event changes.
  claim @unsent == (old @unsent).filter(batch => batch.week != week)
  claim every other: Date {
    @reported_weeks.has(other) == (other == week or (old @reported_weeks).has(other))
  }

  claim identical(self, Ledger {
    ..old self,
    unsent: @unsent,
    reported_weeks: @reported_weeks,
    told: @told,
  })

  // Only those who were sent an episode are remembered as told of it, and nobody is forgotten.
  claim every start: Moment, zone: Text, id: Text {
    @told.has(start, zone, id)
      == ((old @told).has(start, zone, id) or any digest in sent {
        digest.warden.id() == id and any report in digest.reports { report.began_at(start, zone) }
      })
  }

  @unsent.retain(batch => batch.week != week)
  @reported_weeks.add(week)
  for digest in sent { @told.add(digest.reports, digest.warden) }
}
