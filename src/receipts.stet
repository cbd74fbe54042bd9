// What the relay has accepted, and which digests that makes it needless to send.
import time { Date }
import ./audiences { Audiences }
import ./digests { Digest, digest_for }
import ./episodes { Origin }
import ./ledger { Batch, Ledger }
import ./older_state
import ./reports { Report }
import ./site { Site, Warden }

// Shows that the relay accepted one warden's digest from one batch. Only its zones' names ever
// change, so the zones that the warden had then say what was in the mail.
pub data Receipt {
  week: Date,
  batch: Size,
  warden: Text,
  zones: List<Text> = [],
  contents: Text? = none,  // Only older state has this hash, in place of the zones.
}

pub fn receipt_for(digest: Digest) -> Receipt {
  // One warden's receipt never stands for another's digest, or for another batch.
  claim result.week == digest.week and result.batch == digest.batch
  claim result.warden == digest.warden.id()

  Receipt {
    week: digest.week,
    batch: digest.batch,
    warden: digest.warden.id(),
    zones: digest.zones,
  }
}

// A receipt stands for just the episodes, warning rows and silences that were in its mail.
pub proof fn receipt_stands_for_its_mail(
  warden: Warden,
  batch: Batch,
  site: Site,
  later_site: Site,
) {
  claim if digest_for(warden, batch, site) returns some(digest)
      and receipt_for(digest).reports_in(batch, warden, later_site) returns reports {
    (every report: Report { reports.has(report) == digest.reports.has(report) })
      and (every row in batch.warning {
        receipt_for(digest).zones.has(row.zone) == digest.warning.has(row)
      })
      and every row in batch.silences {
        receipt_for(digest).zones.has(row.sensor.zone) == digest.silences.has(row)
      }
  }
}

pub fn Receipt.renamed(self, site: Site) -> Receipt {
  Receipt { ..self, zones: @zones.map(zone => site.current_name(zone)) }
}

// A rename doesn't change which episodes a receipt stands for, so long as it joins no two zones.
pub proof fn renamed_receipt_stands_for_the_same(receipt: Receipt, report: Report, site: Site) {
  require every zone in report.zones, theirs in receipt.zones {
    if site.current_name(zone.name) == site.current_name(theirs) { zone.name == theirs }
  }

  claim report.renamed(site).was_news_to(receipt.warden, Set.of(receipt.renamed(site).zones))
    == report.was_news_to(receipt.warden, Set.of(receipt.zones))
}

fn Receipt.is_for(self, digest: Digest) -> Bool {
  @week == digest.week and @batch == digest.batch and @warden == digest.warden.id()
}

// Whether its warden has had this digest, and has been sent all that it now holds.
spec fn was_sent(digest: Digest, receipts: [Receipt], ledger: Ledger, site: Site) -> Bool {
  opaque
  (any receipt in receipts { receipt.is_for(digest) })
    and (every row in digest.warning {
      any receipt in receipts { receipt.is_for(digest) and receipt.zones.has(row.zone) }
    })
    and (every row in digest.silences {
      any receipt in receipts {
        receipt.is_for(digest) and receipt.zones.has(row.sensor.zone)
      }
    })
    and every report in digest.reports {
      ledger.told.includes(report, digest.warden.id()) or any receipt in receipts {
        receipt.warden == digest.warden.id()
          and receipt.vouches_for(report.origin(), ledger.unsent, digest.warden, site)
      }
    }
}

spec fn Receipt.vouches_for(
  self,
  origin: Origin,
  batches: [Batch],
  warden: Warden,
  site: Site,
) -> Bool {
  opaque
  any batch in batches {
    batch.number == @batch
      and any report in @reports_in(batch, warden, site) { report.began_at(origin) }
  }
}

// Returns the saved receipts, and one for each digest that a change of site has altered without
// adding anything that its warden wasn't sent.
pub fn in_force(receipts: Set<Receipt>, ledger: Ledger, site: Site) -> Set<Receipt> {
  // A digest that has been accepted, and has nothing new, isn't sent again.
  claim every receipt in receipts { result.has(receipt) }
  claim every warden in site.wardens, batch in ledger.unsent {
    if digest_for(warden, batch, site) is some(digest)
        and was_sent(digest, receipts.keys(), ledger, site) {
      result.has(receipt_for(digest))
    }
  }

  // No other is held back.
  claim every receipt in result {
    receipts.has(receipt) or any warden in site.wardens, batch in ledger.unsent {
      digest_for(warden, batch, site) is some(digest)
        and was_sent(digest, receipts.keys(), ledger, site)
        and receipt == receipt_for(digest)
    }
  }

  saved = receipts.keys()
  renewals = site.wardens.flat_map(warden => renewed(saved, warden, ledger, site))
  prove every warden in site.wardens, batch in ledger.unsent {
    if digest_for(warden, batch, site) is some(digest) and was_sent(digest, saved, ledger, site) {
      renewals.has(receipt_for(digest)) or saved.has(receipt_for(digest))
    }
  }

  receipts.union(Set.of(renewals))
}

fn renewed(receipts: [Receipt], warden: Warden, ledger: Ledger, site: Site) -> List<Receipt> {
  claim every batch in ledger.unsent {
    if digest_for(warden, batch, site) is some(digest)
        and was_sent(digest, receipts, ledger, site) {
      result.has(receipt_for(digest)) or receipts.has(receipt_for(digest))
    }
  }

  claim every receipt in result {
    any batch in ledger.unsent {
      digest_for(warden, batch, site) is some(digest)
        and was_sent(digest, receipts, ledger, site)
        and receipt == receipt_for(digest)
    }
  }

  // With the same zones, each digest is the same, and its saved receipt will do.
  (id, zones) = (warden.id(), site.zones_of(warden))
  theirs = receipts.filter(receipt => receipt.warden == id)
  if theirs.all(receipt => receipt.contents is none and receipt.zones == zones) { return [] }

  sent = episodes_sent(theirs, ledger.unsent, warden, site)

  // Without this step, the next one takes a long search.
  prove every origin: Origin {
    sent.has(origin, id) == any receipt in receipts {
      receipt.warden == id and receipt.vouches_for(origin, ledger.unsent, warden, site)
    }
  }

  prove every digest: Digest {
    if digest.warden == warden {
      has_nothing_new(digest, theirs, sent, ledger.told) == was_sent(digest, receipts, ledger, site)
    }
  }

  ledger.unsent
    .filter_map(batch => digest_for(warden, batch, site))
    .filter(digest => has_nothing_new(digest, theirs, sent, ledger.told))
    .map(digest => receipt_for(digest))
}

fn has_nothing_new(digest: Digest, receipts: [Receipt], sent: Audiences, told: Audiences) -> Bool {
  id = digest.warden.id()
  copies = receipts.filter(receipt => receipt.is_for(digest))
  not copies.is_empty()
    and digest.reports.all(report => sent.includes(report, id) or told.includes(report, id))
    and digest.warning.all(row => copies.any(receipt => receipt.zones.has(row.zone)))
    and digest.silences.all(row => copies.any(receipt => receipt.zones.has(row.sensor.zone)))
}

// Returns the episodes that were in the mail for which this warden has these receipts.
fn episodes_sent(receipts: [Receipt], batches: [Batch], warden: Warden, site: Site) -> Audiences {
  claim every origin: Origin {
    result.has(origin, warden.id())
      == any receipt in receipts { receipt.vouches_for(origin, batches, warden, site) }
  }

  reports = receipts.flat_map(receipt => batches.flat_map(batch => {
    if batch.number == receipt.batch { receipt.reports_in(batch, warden, site) } else { [] }
  }))

  var sent = Audiences {}
  sent.add(reports, warden)
  sent
}

fn Receipt.reports_in(self, batch: Batch, warden: Warden, site: Site) -> List<Report> {
  claim every report: Report {
    if @contents is none {
      result.has(report)
        == (batch.reports.has(report) and report.was_news_to(@warden, Set.of(@zones)))
    }
  }

  if @contents is some(hash) {
    return older_state.reports_with_hash(hash, self, batch, warden, site)
  }

  zones = Set.of(@zones)
  batch.reports.filter(report => report.was_news_to(@warden, zones))
}
