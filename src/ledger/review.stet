// Decides which episodes a run has to report, and to whom.
part of ledger

// Of the events that a run knows, only these can give it something to report.
fn Ledger.is_open(self, event: Event) -> Bool { not @settled.has(event) or @waiting.has(event) }

spec fn is_week_of(week: Date, episode: Episode, site: Site) -> Bool {
  opaque
  site.calendar.week_of(episode.start()) == week
}

// Whether each of the episode's open events is among these.
spec fn Ledger.stays_open(self, episode: Episode, waiting: Set<Event>) -> Bool {
  every event in episode.events {
    if @is_open(event) { waiting.has(event) }
  }
}

spec fn Ledger.has_unsent(self, origin: Origin, warden: Warden, site: Site) -> Bool {
  opaque
  any batch in @unsent {
    any report in batch.reports { report.began_at(origin) and report.is_news_to(warden, site) }
  }
}

// Whether mail that's still unsent will tell this warden of the episode, or of a part of it.
spec fn Ledger.promises(self, episode: Episode, id: Text, site: Site) -> Bool {
  opaque
  any event in episode.events, warden in site.wardens {
    warden.id() == id and @has_unsent(Origin { start: event.time, zone: event.zone }, warden, site)
  }
}

// A warden is owed an episode that has an open event on their floor, unless they've been sent it or
// are about to be.
spec fn Ledger.owes(self, episode: Episode, id: Text, site: Site) -> Bool {
  opaque
  (any event in episode.events, warden in site.wardens {
    warden.id() == id and @is_open(event) and site.is_on_floor_of(event.zone, warden)
  })
    and not @told.covers(episode, id)
    and not @promises(episode, id, site)
}

// Whether the report describes this episode, and is queued for just those who are owed it.
spec fn Ledger.is_report_of(self, report: Report, episode: Episode, site: Site) -> Bool {
  opaque
  report.began_at(episode.origin())
    and report.end == episode.end()
    and (every event in episode.events {
      any zone in report.zones {
        zone.name == event.zone and (zone.was_reported or not @settled.has(event))
      }
    })
    and (every zone in report.zones {
      any event in episode.events {
        zone.name == event.zone and (@settled.has(event) or not zone.was_reported)
      }
    })
    and report.owed_to.size > 0
    and every id: Text { report.owed_to.has(id) == @owes(episode, id, site) }
}

// Those who are owed an episode find it in their digest.
pub proof fn owed_report_is_news(
  ledger: Ledger,
  report: Report,
  episode: Episode,
  warden: Warden,
  site: Site,
) {
  require ledger.is_report_of(report, episode, site)
  claim every event in episode.events {
    if site.wardens.has(warden)
        and not ledger.settled.has(event)
        and site.is_on_floor_of(event.zone, warden) {
      report.is_news_to(warden, site)
        or ledger.told.covers(episode, warden.id())
        or ledger.promises(episode, warden.id(), site)
    }
  }
}

// A warden who was sent an episode, or is about to be, doesn't find it in a later digest, so long
// as they have a zone where it was reported.
pub proof fn told_episode_is_not_repeated(
  ledger: Ledger,
  report: Report,
  episode: Episode,
  warden: Warden,
  site: Site,
) {
  require ledger.is_report_of(report, episode, site)
  require ledger.told.covers(episode, warden.id()) or ledger.promises(episode, warden.id(), site)
  require any event in episode.events {
    ledger.settled.has(event) and site.is_on_floor_of(event.zone, warden)
  }

  claim not report.is_news_to(warden, site)
}

// What a run makes of the episodes that have open events.
data Review {
  reports: List<Report> = [],
  left_out: List<Date> = [],  // The week of each episode that's left out.
  settled: List<Event> = [],
  waiting: Set<Event> = Set(),
}

fn Ledger.review(
  self,
  merged: [Episode],
  site: Site,
  first_week: Date,
  last_week: Date,
  now: Moment,
) -> Review {
  proved require every q in 0..merged.size, p in 0..q { merged[p].origin() != merged[q].origin() }

  claim are_distinct(result.reports)
  claim every report in result.reports {
    @is_due_report(report, merged, site, last_week, result.settled, result.waiting)
  }

  claim every episode in merged { @is_dealt_with(episode, result, site, last_week) }
  claim every week in result.left_out { week < first_week }

  known_until = latest_news(merged, site.calendar.end(last_week), now)
  queued = @unsent_audiences(site)

  var review = Review {}
  for at, episode in merged {
    invariant every report in review.reports {
      @is_due_report(report, merged, site, last_week, review.settled, review.waiting)
    }

    invariant every done in merged[..at] { @is_dealt_with(done, review, site, last_week) }
    invariant are_distinct(review.reports)
    invariant every report in review.reports {
      any p in 0..at { report.began_at(merged[p].origin()) }
    }

    invariant every week in review.left_out { week < first_week }

    open = episode.events.filter(event => @is_open(event))
    if open.is_empty() { continue }

    began = site.calendar.week_of(episode.start())
    prove is_week_of(began, episode, site)
    if began < first_week { review.left_out.push(began) }
    if began < first_week or began > last_week {
      review.waiting.extend(open)
      continue
    }

    // A warden whose mail of this episode is still unsent isn't owed another. But their floors may
    // change before it goes, so the next run has to look again.
    promised = queued.of(episode)
    prove every id: Text { promised.has(id) == @promises(episode, id, site) }
    if not promised.is_empty() { review.waiting.extend(open) }

    may_continue = episode.end() + site.gap >= known_until
    if @report_of(episode, open, promised, site, may_continue) is some(report) {
      // One that's only for the wardens it names would be lost if they were replaced before it
      // goes.
      if not report.is_for_any_warden() { review.waiting.extend(open) }
      review.reports.push(report)
    }

    review.settled.append(open)
  }

  review
}

// Returns none if nobody is owed the episode.
fn Ledger.report_of(
  self,
  episode: Episode,
  open: [Event],
  promised: Set<Text>,
  site: Site,
  may_continue: Bool,
) -> Report? {
  proved require every event: Event {
    open.has(event) == (episode.events.has(event) and @is_open(event))
  }

  proved require every id: Text { promised.has(id) == @promises(episode, id, site) }
  claim if result is some(report) {
    report.began_at(episode.origin()) and @is_report_of(report, episode, site)
  }

  claim every id: Text {
    if @owes(episode, id, site) { result is not none }
  }

  told = @told.of(episode)
  owed_to = wardens_of(open, site).filter(id => not told.has(id) and not promised.has(id))
  prove every id: Text { owed_to.has(id) == @owes(episode, id, site) }
  if owed_to.is_empty() { return none }
  Report { ..summarize(episode, @settled, may_continue), owed_to }
}

// Returns the ids of the wardens who have one of these events on their floor.
fn wardens_of(events: [Event], site: Site) -> List<Text> {
  claim every id: Text {
    result.has(id) == any warden in site.wardens, event in events {
      warden.id() == id and site.is_on_floor_of(event.zone, warden)
    }
  }

  zones = Set.of(events.map(event => event.zone))
  site.wardens
    .filter(warden => zones.any(zone => site.is_on_floor_of(zone, warden)))
    .map(warden => warden.id())
}

// Whom the unsent episodes will go to, if the site stays as it is.
pub fn Ledger.unsent_audiences(self, site: Site) -> Audiences {
  claim every origin: Origin, id: Text {
    result.has(origin, id)
      == any warden in site.wardens { warden.id() == id and @has_unsent(origin, warden, site) }
  }

  unsent = @unsent.flat_map(batch => batch.reports)
  var audiences = Audiences {}
  for at, warden in site.wardens {
    invariant every origin: Origin, id: Text {
      audiences.has(origin, id)
        == any done in site.wardens[..at] { done.id() == id and @has_unsent(origin, done, site) }
    }

    audiences.add(unsent.filter(report => report.is_news_to(warden, site)), warden)
  }

  audiences
}

// The time up to which the events are taken to be complete. One that's dated in the future comes
// from a sensor whose clock is wrong, and says nothing about that.
fn latest_news(merged: [Episode], cutoff: Moment, now: Moment) -> Moment {
  times = merged.flat_map(episode => episode.events.map(event => event.time))
  max(cutoff, times.filter(moment => moment <= now).max() else cutoff)
}
