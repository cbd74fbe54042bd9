// Makes a batch for each week that has something to tell.
part of ledger

// Adds a batch for each week that has one of these reports or is one of the `missed_weeks`, and for
// `week` if it has had none.
fn Ledger.queue(
  edit self,
  reports: [Report],
  merged: [Episode],
  watch: Watch,
  site: Site,
  week: Date,
) {
  proved require are_distinct(reports)
  claim (old @unsent).is_prefix_of(@unsent)
  claim are_new_batches(@unsent[old @unsent.size..], old @batch_count)
  claim every batch in @unsent[old @unsent.size..] { batch.has_bounds_of(site) }
  claim every batch in @unsent[old @unsent.size..] {
    batch.is_addition == (old self).has_opened(batch.week) and batch.has_warning_of(merged, site)
  }

  claim every batch in @unsent[old @unsent.size..] { batch.has_silences_of(watch) }
  claim every batch in @unsent[old @unsent.size..] { batch.has_wet_zones_of(merged) }
  claim if (old self).missed_weeks(merged, watch, site, week) returns missed {
    are_called_for(@unsent[old @unsent.size..], missed, week)
  }

  claim @reported_weeks.has(week) or any batch in @unsent { batch.week == week }
  claim every other in @reported_weeks {
    (old @reported_weeks).has(other)
      and every batch in @unsent[old @unsent.size..] { batch.week != other }
  }

  claim every batch in @unsent[old @unsent.size..] {
    all_began_in(batch.reports, batch.week, site) and every report in batch.reports {
      reports.has(report)
        and site.calendar.week_of(report.start) == batch.week
        and site.calendar.is_week(batch.week)
    }
  }

  claim every report in reports {
    any batch in @unsent[old @unsent.size..] { batch.reports.has(report) }
  }

  claim identical(self, Ledger {
    ..old self,
    unsent: @unsent,
    reported_weeks: @reported_weeks,
    batch_count: @batch_count,
  })

  opened = @opened_weeks()
  var required = @missed_weeks(merged, watch, site, week)
  if not opened.has(week) { required.push(week) }  // Even a dry week has a digest.
  due = group_by_week(reports, required, site)

  for began, group in due {
    invariant (old @unsent).is_prefix_of(@unsent)
    invariant every batch in @unsent[old @unsent.size..] { due.get(batch.week) == batch.reports }
    invariant every done, _ in due {
      _rest.has(done) or any batch in @unsent[old @unsent.size..] { batch.week == done }
    }

    invariant @batch_count == old @batch_count + @unsent.size - old @unsent.size
    invariant every batch in @unsent[old @unsent.size..] { not _rest.has(batch.week) }
    invariant are_new_batches(@unsent[old @unsent.size..], old @batch_count)
    invariant every other: Date {
      @reported_weeks.has(other)
        == ((old @reported_weeks).has(other) and (_rest.has(other) or not due.has(other)))
    }

    bounds = site.calendar.bounds(began)
    is_addition = opened.has(began)
    @batch_count += 1
    @unsent.push(Batch {
      number: @batch_count,
      week: began,
      bounds,
      is_addition,
      reports: group,
      warning: if is_addition { [] } else { warning_for(bounds, merged, site) },
      silences: if is_addition { [] } else { watch.silences(bounds) },
      wet_zones: if is_addition { [] } else { wet_zones_of(bounds, merged) },
    })

    _ = @reported_weeks.swap_remove(began)
  }

  // The new batches are just the groups. Without these steps, the claims take a long search.
  prove every batch in @unsent[old @unsent.size..] {
    batch.reports.size > 0 or required.has(batch.week)
  }

  prove every _, group in due {
    any batch in @unsent[old @unsent.size..] { batch.reports == group }
  }
}

// Each has its own week and the next number, so no receipt can stand for two of them.
spec fn are_new_batches(batches: [Batch], earlier_count: Int) -> Bool {
  every j, batch in batches {
    batch.number == earlier_count + 1 + j
      and are_distinct(batch.reports)
      and every i in 0..j { batches[i].week != batch.week }
  }
}

spec fn are_called_for(batches: [Batch], missed: [Date], asked: Date) -> Bool {
  (every week in missed {
    any batch in batches { batch.week == week }
  })
    and every batch in batches {
      batch.reports.size > 0 or batch.week == asked or missed.has(batch.week)
    }
}

spec fn Batch.has_bounds_of(self, site: Site) -> Bool {
  @bounds is some(bounds)
    and bounds.start == site.calendar.start(@week)
    and bounds.end == site.calendar.end(@week)
}

spec fn Batch.has_warning_of(self, merged: [Episode], site: Site) -> Bool {
  if @is_addition { return @warning.size == 0 }
  @bounds is some(bounds) and @warning == warning_for(bounds, merged, site)
}

spec fn Batch.has_silences_of(self, watch: Watch) -> Bool {
  opaque
  has_no_repeats(@silences) and @bounds is some(bounds) and every row: Silence {
    @silences.has(row) == (not @is_addition and watch.finds(row, bounds))
  }
}

spec fn Batch.has_wet_zones_of(self, merged: [Episode]) -> Bool {
  opaque
  @bounds is some(bounds) and every zone: Text {
    @wet_zones.has(zone) == (not @is_addition and was_wet(zone, bounds, merged))
  }
}

// Returns the weeks that have a warning or a silence, between the latest that was asked for and
// this run's.
fn Ledger.missed_weeks(
  self,
  merged: [Episode],
  watch: Watch,
  site: Site,
  week: Date,
) -> List<Date> {
  claim every missed: Date {
    result.has(missed)
      == (site.calendar.is_week(missed)
        and missed < week
        and (any asked: Date { @has_opened(asked) })
        and (every asked: Date {
          if @has_opened(asked) { asked < missed }
        })
        and (has_warning(site.calendar.bounds(missed), merged, site)
          or watch.finds_any(site.calendar.bounds(missed))))
  }

  latest = @latest_week() else return []
  weeks = site.calendar.weeks_between(latest, week)
  weeks_with_warning(weeks, merged, site) + watch.weeks_with_silence(weeks, site)
}

spec fn all_began_in(reports: [Report], week: Date, site: Site) -> Bool {
  every report in reports {
    site.calendar.start(week) <= report.start < site.calendar.end(week)
  }
}

// Each of the `required` weeks gets a group, even if it's empty.
fn group_by_week(reports: [Report], required: [Date], site: Site) -> Map<Date, List<Report>> {
  proved require are_distinct(reports)
  claim every week in required { result.has(week) }
  claim every week, group in result { group.size > 0 or required.has(week) }
  claim every _, group in result { are_distinct(group) }
  claim every week, group in result {
    all_began_in(group, week, site) and every report in group {
      reports.has(report)
        and site.calendar.week_of(report.start) == week
        and site.calendar.is_week(week)
    }
  }

  claim every report in reports {
    any _, group in result { group.has(report) }
  }

  var groups = Map<Date, List<Report>>()
  for at, report in reports {
    invariant every began, group in groups {
      all_began_in(group, began, site) and every member in group {
        reports.has(member)
          and site.calendar.week_of(member.start) == began
          and site.calendar.is_week(began)
      }
    }

    invariant every _, group in groups {
      are_distinct(group) and every member in group { reports[..at].has(member) }
    }

    week = site.calendar.week_of(report.start)
    groups.get_or_insert(week, []).push(report)
    prove groups.get(week) is some(grown) and grown.has(report)
  }

  for week in required {
    if not groups.has(week) { groups[week] = [] }
  }

  groups
}

spec fn was_wet(zone: Text, week: Bounds, merged: [Episode]) -> Bool {
  opaque
  any episode in merged {
    week.start <= episode.start() < week.end and any event in episode.events { event.zone == zone }
  }
}

fn wet_zones_of(week: Bounds, merged: [Episode]) -> List<Text> {
  claim every zone: Text { result.has(zone) == was_wet(zone, week, merged) }

  Set.of(merged.flat_map(episode => {
    if week.start <= episode.start() < week.end {
      episode.events.map(event => event.zone)
    } else {
      []
    }
  })).keys()
}
