// Which episodes, rows of the warning and silences go in a warden's digest.
import time { Date }
import ./ledger { Batch }
import ./older_state
import ./reports { Report }
import ./silences { Silence }
import ./site { Site, Warden }
import ./warnings { WetSensor }
import ./weeks { Bounds }

pub data Digest {
  week: Date,
  bounds: Bounds,
  batch: Size,
  is_addition: Bool,
  warden: Warden,
  zones: List<Text>,  // All those on the warden's floors.
  reports: List<Report>,
  warning: List<WetSensor>,
  silences: List<Silence>,
  was_wet: Bool,  // An episode that began in the week touched their zones, listed here or not.
}

// Returns none for an addition that has nothing for this warden.
pub fn digest_for(warden: Warden, batch: Batch, site: Site) -> Digest? {
  claim if result is some(digest) {
    digest.warden == warden and digest.week == batch.week and digest.batch == batch.number
  }

  claim if result is some(digest) { digest.is_addition == batch.is_addition }
  claim if result is some(digest) { digest.zones == site.zones_of(warden) }

  // It keeps the bounds that it was queued with, wherever the cutoff is now.
  claim if result is some(digest) and batch.bounds is some(queued) { digest.bounds == queued }

  // A warden sees only the episodes that touched their floor, and none that was reported there
  // unless it's queued for them by name.
  claim if result is some(digest) {
    every report in digest.reports { batch.reports.has(report) and is_owed(report, warden, site) }
  }

  // They see all of those, and get a week's first digest even if there are none.
  claim every report in batch.reports {
    if is_owed(report, warden, site) { result is some(digest) and digest.reports.has(report) }
  }

  claim batch.is_addition or result is not none

  // No episode is listed more often than it was queued.
  claim if result is some(digest) {
    every report in digest.reports {
      digest.reports.count_of(report) <= batch.reports.count_of(report)
    }
  }

  // Their warning has just the rows of their own floors, each as often as it was queued.
  claim if result is some(digest) {
    every row: WetSensor {
      digest.warning.count_of(row)
        == if site.is_on_floor_of(row.zone, warden) { batch.warning.count_of(row) } else { 0 }
    }
  }

  // So have their silences.
  claim if result is some(digest) {
    every row: Silence {
      digest.silences.count_of(row)
        == if site.is_on_floor_of(row.sensor.zone, warden) {
          batch.silences.count_of(row)
        } else {
          0
        }
    }
  }

  // Whether the week was wet goes by the zones that they have now.
  claim if result is some(digest) {
    digest.was_wet == any zone in batch.wet_zones { digest.zones.has(zone) }
  }

  reports = batch.reports.filter(report => report.is_news_to(warden, site))
  if batch.is_addition and reports.is_empty() { return none }

  Digest {
    week: batch.week,
    bounds: batch.bounds else older_state.bounds_of(batch, site),
    batch: batch.number,
    is_addition: batch.is_addition,
    warden,
    zones: site.zones_of(warden),
    reports,
    warning: batch.warning.filter(row => site.is_on_floor_of(row.zone, warden)),
    silences: batch.silences.filter(row => site.is_on_floor_of(row.sensor.zone, warden)),
    was_wet: batch.wet_zones.any(zone => site.is_on_floor_of(zone, warden)),
  }
}

spec fn is_owed(report: Report, warden: Warden, site: Site) -> Bool {
  theirs = report.zones.filter(zone => any floor in warden.floors {
    site.floor_by_zone.get(zone.name) == floor
  })

  theirs.size > 0
    and (report.owed_to.has(warden.id()) or every zone in theirs { not zone.was_reported })
}

// Returns every digest of a week's batches.
pub fn digests_of(week: Date, batches: [Batch], site: Site) -> List<Digest> {
  claim every batch in batches, warden in site.wardens {
    if batch.week == week and digest_for(warden, batch, site) is some(digest) { result.has(digest) }
  }

  // There's no other digest, and none from another week.
  claim every digest in result {
    any batch in batches, warden in site.wardens {
      batch.week == week and digest_for(warden, batch, site) == digest
    }
  }

  // Whatever the rule for a digest, nobody outside the site is mailed, and nobody is shown an
  // episode that stayed on other floors.
  claim every digest in result {
    digest.week == week and site.wardens.has(digest.warden) and every report in digest.reports {
      any zone in report.zones, floor in digest.warden.floors {
        site.floor_by_zone.get(zone.name) == floor
      }
    }
  }

  batches
    .filter(batch => batch.week == week)
    .flat_map(batch => site.wardens.filter_map(warden => digest_for(warden, batch, site)))
}
