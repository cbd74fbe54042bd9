// What's remembered from one run to the next. Each thing that a run does with it has its own part.
part ledger/planning, ledger/review, ledger/queuing, proofs/review
part ledger/renames, ledger/removed_zones, ledger/stale_exports, ledger/wrong_clocks

import time { Date }
import ./audiences { Audiences }
import ./digests { Digest }
import ./episodes { Episode, Origin }
import ./events { CheckIn, Event }
import ./older_state
import ./reports { Report, are_distinct, summarize }
import ./silences { Silence, Watch, has_no_repeats, is_silence, still_needed }
import ./site { Sensor, Site, Warden }
import ./warnings { WetSensor, has_warning, warning_for, weeks_with_warning }
import ./weeks { Bounds }

// Every event is kept, since the next export may repeat it, or carry on its episode. Only
// `forget_misdated` drops any.
pub data Ledger {
  waiting: Set<Event> = Set(),  // Their weeks aren't due yet, or their mail may need a new warden.
  settled: Set<Event> = Set(),  // Their episodes have been put in batches.
  unsent: List<Batch> = [],
  reported_weeks: Set<Date> = Set(),
  batch_count: Size = 0,
  told: Audiences = Audiences {},   // Whom the episodes of the reported weeks were sent to.
  is_told_filled_in: Bool = false,  // It's only for `older_state.fill_in_told`.
  check_ins: Set<CheckIn> = Set(),  // Planning drops those that no later week needs.
  checked_until: Moment? = none,    // The latest queued week's end, as it was when it was queued.
}

// The episodes that one run found for one week. Each warden's digest is drawn from these, so a run
// that finishes a failed one tells the same story.
pub data Batch {
  number: Size,
  week: Date,
  bounds: Bounds? = none,  // As they were when it was queued. Only older state has none.
  is_addition: Bool,
  reports: List<Report>,
  warning: List<WetSensor> = [],  // The rows of all the floors.
  silences: List<Silence> = [],   // So are these.
  wet_zones: List<Text> = [],     // Where the week's episodes went, whichever digests have them.
}

spec fn Ledger.remembers(self, event: Event) -> Bool { @waiting.has(event) or @settled.has(event) }

fn Ledger.known_with(self, events: [Event]) -> List<Event> {
  claim every event: Event {
    result.has(event) == (@remembers(event) or events.has(event))
  }

  var known = @settled.union(@waiting)
  known.extend(events)
  known.keys()
}

spec fn Ledger.has_opened(self, week: Date) -> Bool {
  @reported_weeks.has(week) or any batch in @unsent { batch.week == week }
}

// The weeks whose first digests have been made, whether or not they've been sent.
fn Ledger.opened_weeks(self) -> Set<Date> {
  claim every week: Date {
    result.has(week) == (@reported_weeks.has(week) or any batch in @unsent { batch.week == week })
  }

  claim every batch in @unsent { result.has(batch.week) }

  @reported_weeks.union(Set.of(@unsent_weeks()))
}

// "Latest" goes by the week's date, even if the cutoff has moved.
fn Ledger.latest_week(self) -> Date? {
  claim if result is some(latest) { @has_opened(latest) }
  claim every week: Date {
    if @has_opened(week) { result is some(latest) and week <= latest }
  }

  @opened_weeks().keys().max()
}

pub fn Ledger.unsent_weeks(self) -> List<Date> {
  claim every week: Date {
    result.has(week) == any batch in @unsent { batch.week == week }
  }

  Set.of(@unsent.map(batch => batch.week)).keys().sorted()
}

pub fn Ledger.mark_reported(edit self, week: Date, sent: [Digest]) {
  // It drops that week's batches, and marks that week. No other batch, week or event changes.
  claim @unsent == (old @unsent).filter(batch => batch.week != week)
  claim every other: Date {
    @reported_weeks.has(other) == (other == week or (old @reported_weeks).has(other))
  }

  claim identical(self, Ledger {
    ..old self,
    unsent: @unsent,
    reported_weeks: @reported_weeks,
    told: @told,
  })

  // Only those who were sent an episode are remembered as told of it, and nobody is forgotten.
  claim every origin: Origin, id: Text {
    @told.has(origin, id)
      == ((old @told).has(origin, id) or any digest in sent {
        digest.warden.id() == id and any report in digest.reports { report.began_at(origin) }
      })
  }

  @unsent.retain(batch => batch.week != week)
  @reported_weeks.add(week)
  for digest in sent { @told.add(digest.reports, digest.warden) }
}
