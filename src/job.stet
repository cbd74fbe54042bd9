// The steps that a run takes between reading the state folder and sending any mail.
import time { Date }
import ./events { CheckIn, Event }
import ./ledger { Ledger, RetiredZone }
import ./older_state
import ./site { Site }
import ./state { State }

// All that a run is asked to do, once it has been checked.
pub data Job {
  site: Site,
  events: List<Event>,
  check_ins: List<CheckIn>,
  week: Date,
  now: Moment,
  allows_silence: Bool,
}

// What a run that goes ahead has to point out.
pub data Notices {
  forgotten: Set<Event> = Set(),
  dated_ahead: Set<Event> = Set(),
  left_out: List<Date> = [],  // The week of each episode that's left out.
}

// A refused run saves nothing, so it still knows all the events that are dated ahead.
pub data Refusal { reason: Reason, dated_ahead: Set<Event> }

pub type Reason = stale_export(week: Date) | retired_zone(RetiredZone)

// Adds this run's batches to the state, in memory. After a refusal, the state mustn't be saved.
pub fn Job.apply_to(self, edit saved: State) -> Notices {
  // The ledger is planned once, for all that the job holds.
  claim before Ledger.plan(_, given_site, given_events, week, _) {
    identical(given_site, @site)
      and given_events == @events
      and week == @week
      and not Ledger.plan called
  }

  // What was saved is given the zones' current names first.
  claim before Ledger.plan(_, _, _, _, _) {
    last State.rename_zones(_, given_site) returned _ and identical(given_site, @site)
  }

  // So a zone that was only renamed has nothing forgotten.
  claim before Ledger.forget_misdated(_, given_site, week, now) {
    State.rename_zones returned _ and identical(given_site, @site) and week == @week and now == @now
  }

  // A stale export gets no further, unless that's allowed.
  claim before Ledger.plan(_, _, _, _, _) {
    @allows_silence
      or (last Ledger.stale_week(_, given_site, given_events, week) returned none
        and identical(given_site, @site)
        and given_events == @events
        and week == @week)
  }

  claim if succeeds {
    any Ledger.plan(planned, _, _, _, _) returned _ { identical(saved.ledger, planned) }
  }

  saved.rename_zones(@site)
  saved.ledger.check_ins.extend(@check_ins)

  dated_ahead = saved.ledger.dated_ahead(@events, @now)
  forgotten = saved.ledger.forget_misdated(@site, @week, @now)
  if not @allows_silence and saved.ledger.stale_week(@site, @events, @week) is some(stale) {
    fail Refusal { reason: :stale_export(stale), dated_ahead }
  }

  older_state.fill_in_told(edit saved.ledger, @site)
  left_out = saved.ledger.plan(@site, @events, @week, @now) catch zone {
    fail Refusal { reason: :retired_zone(zone), dated_ahead }
  }

  Notices { dated_ahead: dated_ahead.difference(forgotten), forgotten, left_out }
}
