// What the relay has accepted, and which digests that makes it needless to send.
import codec
import sha256
import time { Date }
import ./audiences { Audiences }
import ./digests { Digest, digest_for, digests_of }
import ./ledger { Batch, Ledger }
import ./reports { Report }
import ./site { Site, Warden }

// Shows that the relay accepted one warden's digest from one batch. A batch never changes, so the
// zones that the warden had then say what was in the mail.
pub data Receipt {
  week: Date,
  batch: Size,
  warden: Text,
  zones: List<Text> = [],
  contents: Text? = none,  // An earlier version saved a hash of the episodes in place of the zones.
}

pub fn receipt_for(digest: Digest) -> Receipt {
  // One warden's receipt never stands for another's digest, or for another batch.
  claim result.week == digest.week and result.batch == digest.batch
  claim result.warden == digest.warden.id()

  Receipt {
    week: digest.week,
    batch: digest.batch,
    warden: digest.warden.id(),
    zones: digest.zones,
  }
}

// Returns a receipt for each digest that needn't be sent, as that digest is with today's site.
pub fn in_force(receipts: Set<Receipt>, ledger: Ledger, site: Site) -> Set<Receipt> {
  var valid = Set<Receipt>()
  for week, saved in receipts.keys().group_by(receipt => receipt.week) {
    for digest in digests_of(week, ledger.unsent, site) {
      if was_sent(digest, saved, ledger, site) { valid.add(receipt_for(digest)) }
    }
  }

  valid
}

// Whether its warden has had this digest, and has been sent all that it now holds.
fn was_sent(digest: Digest, receipts: [Receipt], ledger: Ledger, site: Site) -> Bool {
  id = digest.warden.id()
  theirs = receipts.filter(receipt => receipt.warden == id)
  copies = theirs.filter(receipt => receipt.batch == digest.batch)
  if copies.is_empty() { return false }

  var sent = Audiences {}
  for receipt in theirs {
    for batch in ledger.unsent {
      if batch.number == receipt.batch {
        sent.add(receipt.reports_in(batch, digest.warden, site), digest.warden)
      }
    }
  }

  digest.reports.all(report => sent.includes(report, id) or ledger.told.includes(report, id))
    and digest.warning.all(row => copies.any(receipt => receipt.zones.has(row.zone)))
}

// Returns the episodes that were in the mail.
fn Receipt.reports_in(self, batch: Batch, warden: Warden, site: Site) -> List<Report> {
  if @contents is some(hash) {
    // A hash can only confirm a guess: the digest as it is now, or as it was queued.
    current = batch.reports.filter(report => report.is_news_to(warden, site))
    queued = batch.reports.filter(report => report.owed_to.has(@warden))
    return if hash_of(current) == hash {
      current
    } else if hash_of(queued) == hash {
      queued
    } else {
      []
    }
  }

  zones = Set.of(@zones)
  batch.reports.filter(report => report.was_news_to(@warden, zones))
}

fn hash_of(reports: [Report]) -> Text {
  origins = reports.map(report => "{report.start.micros()} {report.zones[0].name}")
  codec.hex(sha256.sha256(origins.join("\n")))
}
