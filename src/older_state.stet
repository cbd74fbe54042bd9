// All the code that's only for state that an older version saved. Each function stands in for a
// field that was missing, so a state folder that this version began needs none of them.
//
// The formats are numbered as the files in saved/ are, and 10 was the last to add a field. A folder
// doesn't give its format, and its held mail may be older than the rest, so each field is looked at
// by itself.
//
// Formats  What they lacked                      What's done without it
// 1        Ledger.told and is_told_filled_in     `fill_in_told`
// 1        Report.owed_to                        It's queued for nobody by name.
// 1 to 2   Batch.bounds                          `bounds_of`
// 1 to 3   Receipt.zones, for which it had a     `reports_with_hash`, and `first_zone_as_queued`
//          hash in Receipt.contents              after a rename
// 1 to 4   Batch.warning                         It has none.
// 1 to 5   Batch.silences and Ledger.check_ins   They have none.
// 1 to 5   Ledger.checked_until                  `latest_end`
// 1 to 6   Report.queued_first_zone              It was never renamed.
// 1 to 7   The stamps, and early_batch_count     `early_batch_count` and `trusts_unstamped`
// 1 to 8   The building's name                   Any building may take the folder.
// 1 to 9   Batch.wet_zones                       Its empty digests say "no wet episodes".
import codec
import sha256
import time { Date }
import ./episodes
import ./ledger { Batch, Ledger }
import ./receipts { Receipt }
import ./reports { Report, summarize }
import ./site { Site, Warden }
import ./weeks { Bounds }

// The episodes are taken to have gone to the wardens that their floors have now, unless they're
// still unsent. A new ledger has none, and is just marked as filled in.
pub fn fill_in_told(edit ledger: Ledger, site: Site) {
  if ledger.is_told_filled_in { return }

  queued = ledger.unsent_audiences(site)
  for episode in episodes.merge(ledger.settled.keys(), site.adjacency, site.gap) {
    promised = queued.of(episode)
    reports = [summarize(episode, Set(), false)]
    for warden in site.wardens {
      if reports[0].is_news_to(warden, site) and not promised.has(warden.id()) {
        ledger.told.add(reports, warden)
      }
    }
  }

  ledger.is_told_filled_in = true
}

// These aren't saved, so they follow the cutoff until the batch is sent.
pub fn bounds_of(batch: Batch, site: Site) -> Bounds { site.calendar.bounds(batch.week) }

// A hash can only confirm a guess: the digest as it is now, or as it was queued.
pub fn reports_with_hash(
  hash: Text,
  receipt: Receipt,
  batch: Batch,
  warden: Warden,
  site: Site,
) -> List<Report> {
  current = batch.reports.filter(report => report.is_news_to(warden, site))
  if hash_of(current) == hash { return current }

  queued = batch.reports.filter(report => report.owed_to.has(receipt.warden))
  if hash_of(queued) == hash { queued } else { [] }
}

// The hash is of the names and the order that the episodes were queued with, before any rename.
fn hash_of(reports: [Report]) -> Text {
  origins = reports.map(report => (report.start.micros(), first_zone_as_queued(report))).sorted()
  codec.hex(sha256.sha256(origins.map(((start, zone)) => "{start} {zone}").join("\n")))
}

// A rename notes this in every held report, since it can't tell which of them a hash was made of.
pub fn first_zone_as_queued(report: Report) -> Text {
  report.queued_first_zone else report.zones[0].name
}

// A batch that's still unsent may have the latest week's end. Otherwise it goes by today's cutoff.
pub fn latest_end(latest_week: Date, unsent: [Batch], site: Site) -> Moment {
  unsent.first_where(batch => batch.week == latest_week)?.bounds?.end
    else site.calendar.end(latest_week)
}

// All that such a ledger has queued is from before stamps. A new ledger has queued nothing.
pub fn early_batch_count(ledger: Ledger) -> Size { ledger.batch_count }

// A receipt with no stamp can't be checked. It's trusted, but only for a batch from before stamps.
pub fn trusts_unstamped(receipt: Receipt, early_count: Size) -> Bool {
  receipt.batch <= early_count
}
