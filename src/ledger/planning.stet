// Decides what a run has to report. `review` picks the episodes, and `queue` makes the batches.
part of ledger

// Takes in new events, and adds the batches that are due up to and including `week`. Returns the
// week of each episode that's left out, because it's before any week that was asked for.
pub fn Ledger.plan(edit self, site: Site, events: [Event], week: Date, now: Moment) -> List<Date> {
  // These are made of all the known events, by the site's own adjacency and gap.
  spec all_episodes = episodes.merge((old self).known_with(events), site.adjacency, site.gap)

  // An episode is only ever put under the week that contains its start.
  claim every batch in @unsent {
    (old @unsent).has(batch) or all_began_in(batch.reports, batch.week, site)
  }

  // The cutoff may move before the mail goes, so each batch that's added keeps its week's bounds.
  claim every batch in @unsent[old @unsent.size..] { batch.has_bounds_of(site) }

  // A week's first batch has the warning that all the known events give, and an addition has none.
  claim if succeeds {
    every batch in @unsent[old @unsent.size..] {
      batch.is_addition == (old self).has_opened(batch.week)
        and batch.has_warning_of(all_episodes, site)
    }
  }

  // It has the zones of all the known episodes that began in its week, reported or not.
  claim if succeeds {
    every batch in @unsent[old @unsent.size..] { batch.has_wet_zones_of(all_episodes) }
  }

  // It also has each of the week's silences once, by all the known rows, and an addition has none.
  claim if succeeds
      and (old self).known_with(events) returns known
      and (old self).latest_end(site) returns checked_until {
    every batch in @unsent[old @unsent.size..] {
      has_no_repeats(batch.silences) and batch.bounds is some(bounds) and every row: Silence {
        batch.silences.has(row)
          == (not batch.is_addition
            and is_silence(row, bounds, site, known, (old @check_ins).keys(), checked_until))
      }
    }
  }

  // No later run queues a silence that ends by the end of a week that has been queued, so it needs
  // few of the check-ins from before then.
  claim if succeeds {
    @checked_until is some(until)
      and (if old @checked_until is some(earlier) { earlier <= until })
      and (every batch in @unsent {
        if not batch.is_addition and batch.bounds is some(bounds) { bounds.end <= until }
      })
      and @check_ins == still_needed(old @check_ins, until)
  }

  // That mark only moves to the end of a week that has been checked.
  claim if succeeds {
    @checked_until == (old self).latest_end(site) or any batch in @unsent {
      not batch.is_addition and batch.bounds is some(bounds) and @checked_until == bounds.end
    }
  }

  // A missed week that has a warning or a silence is queued. No other week is, unless it has an
  // episode or is the one that's asked for.
  claim if succeeds
      and (old self).watch(site, (old self).known_with(events)) returns watch
      and (old self).missed_weeks(all_episodes, watch, site, week) returns missed {
    are_called_for(@unsent[old @unsent.size..], missed, week)
  }

  // No event is forgotten, and no batch is dropped before it's sent.
  claim if succeeds {
    every event in events { @remembers(event) }
  }

  claim every event: Event {
    if (old self).remembers(event) { @remembers(event) }
  }

  claim (old @unsent).is_prefix_of(@unsent)

  // Each report that's added is one of the episodes, queued for just the wardens who are owed it.
  claim if succeeds {
    every batch in @unsent[old @unsent.size..] {
      every report in batch.reports {
        batch.week <= week
          and site.calendar.is_week(batch.week)
          and any episode in all_episodes { (old self).is_report_of(report, episode, site) }
      }
    }
  }

  // Each episode that a warden is owed is queued, unless its week is later or is returned as left
  // out. In those cases, or if its mail is still unsent, the next run looks at it again.
  claim if succeeds {
    every episode in all_episodes, id: Text {
      if (old self).owes(episode, id, site) {
        (any batch in @unsent[old @unsent.size..] {
          any report in batch.reports { (old self).is_report_of(report, episode, site) }
        })
          or ((old self).stays_open(episode, @waiting) and any began: Date {
            is_week_of(began, episode, site) and (began > week or result.has(began))
          })
      }
    }
  }

  claim if succeeds {
    every episode in all_episodes, id: Text {
      if (old self).promises(episode, id, site) { (old self).stays_open(episode, @waiting) }
    }
  }

  // The site may change before the mail goes. So each report that's added is for whoever has its
  // zones by then, or else the next run looks at its episode again.
  claim if succeeds {
    every batch in @unsent[old @unsent.size..] {
      every report in batch.reports {
        any episode in all_episodes {
          (old self).is_report_of(report, episode, site)
            and (report.is_for_any_warden() or (old self).stays_open(episode, @waiting))
        }
      }
    }
  }

  // Only a week from before any that has been asked for is left out.
  claim if succeeds {
    every early in result {
      early < week
        and (every other in old @reported_weeks { early < other })
        and every batch in old @unsent { early < batch.week }
    }
  }

  // No episode is queued twice: a week gets at most one new batch, which has no two alike.
  claim are_new_batches(@unsent[old @unsent.size..], old @batch_count)

  // The week that's asked for gets a digest, even if it's dry. Only a retired zone stops that.
  claim if succeeds {
    @reported_weeks.has(week) or any batch in @unsent { batch.week == week }
  }

  claim fails == any zone: Text {
    (old self).needs_zone(zone) and not site.floor_by_zone.has(zone)
  }

  // Planning marks no week reported, and takes the mark off one that it adds to.
  claim every other in @reported_weeks {
    (old @reported_weeks).has(other)
      and every batch in @unsent[old @unsent.size..] { batch.week != other }
  }

  // What keeps a later run from repeating an episode: who was told stays known, and the events of
  // each one that's queued are settled for good.
  claim identical(@told, old @told)
  claim every event in old @settled { @settled.has(event) }
  claim if succeeds {
    every batch in @unsent[old @unsent.size..] {
      every report in batch.reports {
        any episode in all_episodes {
          (old self).is_report_of(report, episode, site)
            and every event in episode.events { @settled.has(event) }
        }
      }
    }
  }

  if @retired_zone(site) is some(name) {
    fail RetiredZone { has_silence: @has_unsent_silence(name), name }
  }

  known = @known_with(events)
  watch = @watch(site, known)
  merged = episodes.merge(known, site.adjacency, site.gap)
  earlier_end = @latest_end(site)
  review = @review(merged, site, @first_week(week, site), week, now)

  prove every event: Event {
    if @remembers(event) or events.has(event) {
      @settled.has(event) or review.settled.has(event) or review.waiting.has(event)
    }
  }

  spec before = self
  @queue(review.reports, merged, watch, site, week)
  prove every episode in merged {
    if any report in review.reports { before.is_report_of(report, episode, site) } {
      any batch in @unsent[before.unsent.size..] {
        any report in batch.reports { before.is_report_of(report, episode, site) }
      }
    }
  }

  left_out = review.left_out
  prove every episode in merged, id: Text {
    if before.owes(episode, id, site)
        and not any report in review.reports { before.is_report_of(report, episode, site) } {
      before.stays_open(episode, review.waiting) and any began: Date {
        is_week_of(began, episode, site) and (began > week or left_out.has(began))
      }
    }
  }

  @settled.extend(review.settled)
  prove every report in review.reports {
    any episode in merged {
      before.is_report_of(report, episode, site)
        and every event in episode.events { @settled.has(event) }
    }
  }

  @waiting = review.waiting
  @checked_until = latest_first_end(@unsent, earlier_end)
  if @checked_until is some(end) { @check_ins = still_needed(@check_ins, end) }
  left_out
}

// Returns the earliest week that any run has asked for.
fn Ledger.first_week(self, week: Date, site: Site) -> Date {
  claim result <= week
  claim every other in @reported_weeks { result <= other }
  claim every batch in @unsent { result <= batch.week }

  // The cutoff may have moved to another day since that week was named.
  site.calendar.week_from(min(week, @opened_weeks().keys().min() else week))
}

fn Ledger.watch(self, site: Site, known: [Event]) -> Watch {
  claim if @latest_end(site) returns checked_until {
    every row: Silence, week: Bounds {
      result.finds(row, week)
        == is_silence(row, week, site, known, @check_ins.keys(), checked_until)
    }
  }

  Watch(site, known, @check_ins.keys(), @latest_end(site))
}

// Returns the end of the latest week that has been queued.
fn Ledger.latest_end(self, site: Site) -> Moment? {
  claim if @checked_until is some(end) { result == end }
  claim (result is none) == (@checked_until is none and not any week: Date { @has_opened(week) })

  if @checked_until is some(end) { return end }
  older_state.latest_end(try @latest_week(), @unsent, site)
}

// Returns the latest of `earlier_end` and the ends of these batches' weeks. An addition doesn't
// count, since it checks nothing, and has other bounds than its week had if the cutoff has moved.
fn latest_first_end(batches: [Batch], earlier_end: Moment?) -> Moment? {
  var ends = batches.filter_map(batch => if batch.is_addition { none } else { batch.bounds?.end })
  if earlier_end is some(end) { ends.push(end) }
  ends.max()
}
