// What the relay has accepted, and which digests that makes it needless to send.
import codec
import sha256
import time { Date }
import ./audiences { Audiences }
import ./digests { Digest, digest_for }
import ./ledger { Batch, Ledger }
import ./reports { Report }
import ./site { Site, Warden }

// Shows that the relay accepted one warden's digest from one batch. A batch never changes, so the
// zones that the warden had then say what was in the mail.
pub data Receipt {
  week: Date,
  batch: Size,
  warden: Text,
  zones: List<Text> = [],
  contents: Text? = none,  // An earlier version saved a hash of the episodes in place of the zones.
}

pub fn receipt_for(digest: Digest) -> Receipt {
  // One warden's receipt never stands for another's digest, or for another batch.
  claim result.week == digest.week and result.batch == digest.batch
  claim result.warden == digest.warden.id()

  Receipt {
    week: digest.week,
    batch: digest.batch,
    warden: digest.warden.id(),
    zones: digest.zones,
  }
}

// Returns the saved receipts, and one for each digest that a change of site has altered without
// adding anything that its warden wasn't sent.
pub fn in_force(receipts: Set<Receipt>, ledger: Ledger, site: Site) -> Set<Receipt> {
  saved = receipts.keys()
  var valid = copy receipts
  for warden in site.wardens {
    (id, zones) = (warden.id(), site.zones_of(warden))
    theirs = saved.filter(receipt => receipt.warden == id)
    if theirs.all(receipt => receipt.contents is none and receipt.zones == zones) { continue }

    sent = episodes_sent(theirs, ledger.unsent, warden, site)
    for batch in ledger.unsent {
      digest = digest_for(warden, batch, site) else continue
      copies =
        theirs.filter(receipt => receipt.week == batch.week and receipt.batch == batch.number)
      if not copies.is_empty()
          and digest.reports.all(
            report => sent.includes(report, id) or ledger.told.includes(report, id)
          )
          and digest.warning.all(row => copies.any(receipt => receipt.zones.has(row.zone))) {
        valid.add(receipt_for(digest))
      }
    }
  }

  valid
}

// Returns the episodes that were in the mail for which this warden has these receipts.
fn episodes_sent(receipts: [Receipt], batches: [Batch], warden: Warden, site: Site) -> Audiences {
  var sent = Audiences {}
  for receipt in receipts {
    for batch in batches {
      if batch.number == receipt.batch { sent.add(receipt.reports_in(batch, warden, site), warden) }
    }
  }

  sent
}

fn Receipt.reports_in(self, batch: Batch, warden: Warden, site: Site) -> List<Report> {
  if @contents is some(hash) {
    // A hash can only confirm a guess: the digest as it is now, or as it was queued.
    current = batch.reports.filter(report => report.is_news_to(warden, site))
    queued = batch.reports.filter(report => report.owed_to.has(@warden))
    return if hash_of(current) == hash {
      current
    } else if hash_of(queued) == hash {
      queued
    } else {
      []
    }
  }

  zones = Set.of(@zones)
  batch.reports.filter(report => report.was_news_to(@warden, zones))
}

fn hash_of(reports: [Report]) -> Text {
  origins = reports.map(report => "{report.start.micros()} {report.zones[0].name}")
  codec.hex(sha256.sha256(origins.join("\n")))
}
