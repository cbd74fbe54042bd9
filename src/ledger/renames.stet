// Gives what earlier runs saved the names that its zones have now.
part of ledger

// Rows are read under their zones' current names, so this has to come before they're compared with
// the ledger. Otherwise an event that was reported would look new.
pub fn Ledger.rename_zones(edit self, site: Site) {
  claim if site.zone_by_former_name.is_empty() { identical(self, old self) }

  // No event, check-in or record of who was told is lost or made up.
  claim are_renamed(old @waiting, @waiting, site) and are_renamed(old @settled, @settled, site)
  claim every row: CheckIn {
    @check_ins.has(row) == any saved in old @check_ins {
      row == CheckIn { ..saved, zone: site.current_name(saved.zone) }
    }
  }

  claim every origin: Origin, id: Text {
    @told.has(origin, id) == any saved: Text {
      site.current_name(saved) == origin.zone
        and (old @told).has(Origin { ..origin, zone: saved }, id)
    }
  }

  // No held mail is dropped, and no week's mark changes.
  claim if not site.zone_by_former_name.is_empty() {
    @unsent == (old @unsent).map(batch => batch.renamed(site))
  }

  claim identical(self, Ledger {
    ..old self,
    waiting: @waiting,
    settled: @settled,
    check_ins: @check_ins,
    told: @told,
    unsent: @unsent,
  })

  // Whatever is left to report, no former name stops the run as a zone that has gone.
  claim every name, _ in site.zone_by_former_name {
    if site.has_clear_names() { not @needs_zone(name) }
  }

  if site.zone_by_former_name.is_empty() { return }

  @waiting = renamed_events(@waiting, site)
  @settled = renamed_events(@settled, site)
  @check_ins = Set.of(@check_ins.map(row => CheckIn { ..row, zone: site.current_name(row.zone) }))
  @told = @told.renamed(site)
  @unsent = @unsent.map(batch => batch.renamed(site))
}

spec fn are_renamed(before: Set<Event>, after: Set<Event>, site: Site) -> Bool {
  every event: Event {
    after.has(event) == any saved in before {
      event == Event { ..saved, zone: site.current_name(saved.zone) }
    }
  }
}

fn renamed_events(events: Set<Event>, site: Site) -> Set<Event> {
  claim are_renamed(events, result, site)

  Set.of(events.map(event => Event { ..event, zone: site.current_name(event.zone) }))
}

spec fn Batch.names_zone(self, name: Text) -> Bool {
  (any row in @warning { row.zone == name })
    or (any row in @silences { row.sensor.zone == name })
    or any report in @reports {
      any zone in report.zones { zone.name == name }
    }
}

// It's sorted as if it had been queued with these names. The sorts are stable, so a sensor's
// silences stay in order of time.
fn Batch.renamed(self, site: Site) -> Batch {
  // It keeps each episode, warning row and silence, and gains none.
  claim is_permutation(result.reports, @reports.map(report => report.renamed(site)))
  claim is_permutation(result.warning, @warning.map(row => WetSensor {
    ..row,
    zone: site.current_name(row.zone),
  }))

  claim is_permutation(result.silences, @silences.map(row => Silence {
    ..row,
    sensor: Sensor { ..row.sensor, zone: site.current_name(row.sensor.zone) },
  }))

  claim identical(result, Batch {
    ..self,
    reports: result.reports,
    warning: result.warning,
    silences: result.silences,
    wet_zones: @wet_zones.map(zone => site.current_name(zone)),
  })

  claim every name, _ in site.zone_by_former_name {
    if site.has_clear_names() { not result.names_zone(name) }
  }

  reports = @reports.map(report => report.renamed(site))
  warning = @warning.map(row => WetSensor { ..row, zone: site.current_name(row.zone) })
  silences = @silences.map(row => Silence {
    ..row,
    sensor: Sensor { ..row.sensor, zone: site.current_name(row.sensor.zone) },
  })

  Batch {
    ..self,
    reports: reports.sorted_by(report => (report.start, report.zones[0].name[..])),
    warning: warning.sorted_by(row => (row.zone[..], row.sensor[..])),
    silences: silences.sorted_by(row => (row.sensor.zone[..], row.sensor.name[..])),
    wet_zones: @wet_zones.map(zone => site.current_name(zone)),
  }
}
