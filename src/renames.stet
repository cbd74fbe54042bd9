// Gives what earlier runs saved the names that its zones have now.
part of ledger

// Rows are read under their zones' current names, so this has to come before they're compared with
// the ledger. Otherwise an event that was reported would look new.
pub fn Ledger.rename_zones(edit self, site: Site) {
  if site.zone_by_former_name.is_empty() { return }

  @waiting = renamed_events(@waiting, site)
  @settled = renamed_events(@settled, site)
  @check_ins = Set.of(@check_ins.map(row => CheckIn { ..row, zone: site.current_name(row.zone) }))
  @told = @told.renamed(site)
  @unsent = @unsent.map(batch => batch.renamed(site))
}

fn renamed_events(events: Set<Event>, site: Site) -> Set<Event> {
  Set.of(events.map(event => Event { ..event, zone: site.current_name(event.zone) }))
}

// It's sorted as if it had been queued with these names. The sorts are stable, so a sensor's
// silences stay in order of time.
fn Batch.renamed(self, site: Site) -> Batch {
  reports = @reports.map(report => report.renamed(site))
  warning = @warning.map(row => WetSensor { ..row, zone: site.current_name(row.zone) })
  silences = @silences.map(row => Silence {
    ..row,
    sensor: Sensor { ..row.sensor, zone: site.current_name(row.sensor.zone) },
  })

  Batch {
    ..self,
    reports: reports.sorted_by(report => (report.start, report.zones[0].name[..])),
    warning: warning.sorted_by(row => (row.zone[..], row.sensor[..])),
    silences: silences.sorted_by(row => (row.sensor.zone[..], row.sensor.name[..])),
  }
}
