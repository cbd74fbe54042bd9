// Which zones have to stay in the site file.
part of ledger

// `has_silence` says that unsent mail has a silence there, whatever else holds the zone.
pub data RetiredZone { name: Text, has_silence: Bool }

spec fn Ledger.needs_zone(self, name: Text) -> Bool {
  opaque
  (any event in @waiting { event.zone == name and not @settled.has(event) })
    or any batch in @unsent {
      (any row in batch.warning { row.zone == name })
        or (any row in batch.silences { row.sensor.zone == name })
        or any report in batch.reports {
          any zone in report.zones { zone.name == name }
        }
    }
}

// Finds a zone that has something left to report but isn't in the site any more. It has no floor,
// so nobody would be told.
fn Ledger.retired_zone(self, site: Site) -> Text? {
  claim if result is some(zone) { @needs_zone(zone) and not site.floor_by_zone.has(zone) }
  claim every zone: Text {
    if result is none and @needs_zone(zone) { site.floor_by_zone.has(zone) }
  }

  for event in @waiting {
    if not site.floor_by_zone.has(event.zone) and not @settled.has(event) { return event.zone }
  }

  for batch in @unsent {
    for row in batch.warning {
      if not site.floor_by_zone.has(row.zone) { return row.zone }
    }

    for row in batch.silences {
      if not site.floor_by_zone.has(row.sensor.zone) { return row.sensor.zone }
    }

    for next, report in batch.reports {
      invariant every done in batch.reports[..next] {
        every zone in done.zones { site.floor_by_zone.has(zone.name) }
      }

      for zone in report.zones {
        if not site.floor_by_zone.has(zone.name) { return zone.name }
      }
    }
  }

  none
}

fn Ledger.has_unsent_silence(self, zone: Text) -> Bool {
  @unsent.any(batch => batch.silences.any(row => row.sensor.zone == zone))
}
