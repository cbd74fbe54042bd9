import ./samples { accept_mail, at, check_in, harbour_house, january, queue_week, trip, watching }

// Mails a week of Harbour House. Returns a line for each batch, with the week, a + for an addition,
// and each episode's zones and audience.
fn Ledger.run(edit self, day: Int, events: [Event]) -> List<Text> {
  site = harbour_house()
  _ = queue_week(edit self, site, day, events)
  lines = @unsent.map(batch => {
    stories = batch.reports.map(report => {
      told = site.wardens.filter(warden => report.is_news_to(warden, site))
      " {report.zones.map(zone => zone.name).join(",")} to {told.map(warden => warden.name).join(",")}"
    })

    "{batch.week.day}{if batch.is_addition { "+" } else { "" }}:{stories.join(";")}"
  })

  accept_mail(edit self, site)
  lines
}

fn before_cutoff() -> Event { trip("2-kitchen", 11, "05:55") }

fn after_cutoff() -> Event { trip("1-office", 11, "06:05") }

test "a week is planned once, even if it's dry" {
  var ledger = Ledger {}
  expect ledger.run(4, []) == ["4:"]
  expect ledger.run(4, []) == []
}

test "an episode that crosses the cutoff is reported once, in the week when it began" {
  var ledger = Ledger {}
  log = [before_cutoff(), after_cutoff()]
  expect ledger.run(4, log) == ["4: 2-kitchen,1-office to Ann,Bo"]
  expect ledger.run(11, log[each(0..=2)..]) == ["11:"]
}

test "the rest of an episode, in the next week's file, isn't a new episode" {
  var ledger = Ledger {}
  expect ledger.run(4, [before_cutoff()]) == ["4: 2-kitchen to Bo"]
  expect ledger.run(11, [trip("2-hall", 11, "06:05")]) == ["11:"]
}

test "a floor that it reached after the cutoff gets an addition for the week when it began" {
  var ledger = Ledger {}
  _ = ledger.run(4, [before_cutoff()])
  expect ledger.run(11, [after_cutoff()]) == ["4+: 2-kitchen,1-office to Ann", "11:"]
}

test "events that come late are an addition, and those that come early wait for their week" {
  var ledger = Ledger {}
  expect ledger.run(4, [trip("3-plant", 11, "06:00")]) == ["4:"]
  expect ledger.run(11, [trip("1-lobby", 6, "12:00")])
    == ["4+: 1-lobby to Ann", "11: 3-plant to Cy"]
}

test "a late event that moves an episode's start doesn't have it told twice" {
  var ledger = Ledger {}
  _ = ledger.run(4, [])
  expect ledger.run(11, [after_cutoff()]) == ["11: 1-office to Ann"]
  expect ledger.run(11, [before_cutoff()]) == ["4+: 2-kitchen,1-office to Bo"]
}

test "a week that no run asked for is caught up, if it had an episode" {
  var ledger = Ledger {}
  _ = ledger.run(4, [])
  expect ledger.run(25, [trip("3-plant", 12, "12:00")]) == ["11: 3-plant to Cy", "25:"]
}

test "weeks before the first that was asked for are left out until they're asked for" {
  var ledger = Ledger {}
  log = [before_cutoff(), after_cutoff()]
  expect ledger.plan(harbour_house(), log, january(11), at(18, "07:00")) == [january(4)]
  expect ledger.run(11, []) == ["11:"]
  expect ledger.run(4, []) == ["4: 2-kitchen,1-office to Ann,Bo"]
}

// Whether an episode at 05:55 on the 11th may continue, as seen at 09:00 with one other event.
fn may_continue(other: Event) -> Bool {
  var ledger = Ledger {}
  _ = ledger.plan(harbour_house(), [other, before_cutoff()], january(4), at(11, "09:00"))
  ledger.unsent[0].reports[0].may_continue
}

test "an episode may continue unless there's news from after its gap" {
  expect may_continue(trip("3-plant", 11, "06:10"))
  expect not may_continue(trip("3-plant", 11, "06:11"))
  expect may_continue(trip("3-plant", 30, "06:11"))  // This one is dated in the future.
}

test "a zone can't leave the site while it has something to report" {
  var ledger = Ledger {}, site = harbour_house()
  _ = ledger.plan(site, [trip("3-plant", each(5, 12), "12:00")], january(4), at(13, "00:00"))
  _ = site.floor_by_zone.swap_remove("3-plant")
  expect ledger.plan(site, [], january(11), at(19, "00:00")) fails RetiredZone {
    name: "3-plant",
    has_silence: false,
  }

  _ = ledger.run(11, [])
  expect ledger.plan(site, [], january(18), at(26, "00:00")) succeeds
}

test "a removed zone's event is forgotten only past 24 hours ahead, or before the first week" {
  var ledger = Ledger {}, site = harbour_house()
  (start, now) = (at(4, "06:00"), at(19, "00:00"))
  time = each(start - 1us, start, now + 24h, now + 24h + 1us)
  _ = ledger.run(each(4, 11), [])
  ledger.waiting.add(Event { ..trip("3-plant", 1, "00:00"), time })
  asked = january(if ledger.reported_weeks.has(january(4)) { 11 } else { 4 })
  expect ledger.forget_misdated(site, asked, now).is_empty()

  _ = site.floor_by_zone.swap_remove("3-plant")
  is_misdated = time < start or time > now + 24h
  expect ledger.forget_misdated(site, asked, now).size == if is_misdated { 1 } else { 0 }
  expect ledger.waiting.is_empty() == is_misdated
}

test "an event of the first week holds its zone, even if its episode began before that" {
  var ledger = Ledger {}, site = harbour_house()
  early = trip("3-plant", 4, "05:55")
  _ = ledger.run(4, [early, trip("3-plant", 4, "06:05")])
  _ = site.floor_by_zone.swap_remove("3-plant")
  expect ledger.forget_misdated(site, january(11), at(19, "00:00")).keys() == [early]
  expect ledger.plan(site, [], january(11), at(19, "00:00")) fails RetiredZone {
    name: "3-plant",
    has_silence: false,
  }
}

test "a late event of the first week is still mailed after the cutoff moves to another day" {
  var ledger = Ledger {}, site = harbour_house()
  _ = ledger.run(4, [])
  site.calendar.cutoff_day = :friday
  expect ledger.plan(site, [trip("2-hall", 5, "10:00")], january(8), at(15, "07:00")) == []
  expect ledger.unsent.map(batch => (batch.week.day, batch.reports.size)) == [(1, 1), (8, 0)]
}

test "an event is dated ahead only past 24 hours, even if its episode was reported" {
  var ledger = Ledger {}
  _ = ledger.run(4, [before_cutoff(), trip("2-hall", 11, "06:05")])
  expect ledger.dated_ahead([], at(10, "06:05")).is_empty()
  expect ledger.dated_ahead([], at(10, "06:05") - 1us).keys() == [trip("2-hall", 11, "06:05")]
}

test "a zone can leave the site before its warning is queued, but not while that's unsent" {
  var ledger = Ledger {}, site = harbour_house()
  site.gap = 48h
  stuck = [trip("3-plant", 10, "12:00"), trip("3-plant", 12, "12:00")]
  _ = ledger.plan(site, stuck, january(4), at(13, "00:00"))
  accept_mail(edit ledger, site)

  is_queued = each(false, true)
  if is_queued { _ = ledger.plan(site, [], january(11), at(19, "00:00")) }
  _ = site.floor_by_zone.swap_remove("3-plant")
  if is_queued {
    expect ledger.plan(site, [], january(11), at(19, "00:00")) fails RetiredZone {
      name: "3-plant",
      has_silence: false,
    }
  } else {
    expect ledger.plan(site, [], january(11), at(19, "00:00")) == []
    expect ledger.unsent.map(batch => batch.warning.size) == [0]
  }
}

test "a week is caught up for its warning only if it's after the latest that was asked for" {
  var ledger = Ledger {}, site = harbour_house()
  site.gap = 24h * 7
  asked: List<Int> = each([], [4], [4, 11], [18, 4], [4, 25])
  for day in asked { _ = ledger.run(day, []) }

  stuck = [1, 8, 15, 22].map(day => trip("3-plant", day, "12:00"))
  _ = ledger.plan(site, stuck, january(25), at(31, "12:00") + 48h)
  expect ledger.unsent_weeks().map(week => week.day) == match asked {
    [4] => [11, 18, 25]
    [4, 11] => [18, 25]
    [4, 25] => []
    else => [25]
  }
}

// Takes in the check-ins and plans a week. Returns when each silence that it queued was over.
fn Ledger.check(edit self, site: Site, day: Int, check_ins: [CheckIn] = []) -> List<Moment?> {
  earlier = @unsent.size
  @check_ins.extend(check_ins)
  _ = @plan(site, [], january(day), at(31, "12:00"))
  @unsent[earlier..].flat_map(batch => batch.silences.map(row => row.heard_again))
}

test "a run that goes back queues no silence, and doesn't let a later one do so" {
  var ledger = Ledger {}
  site = watching(["1-lobby"])
  expect ledger.check(site, 18) == [none]
  if each(false, true) { ledger.mark_reported(january(18), []) }
  expect ledger.check(site, 4) == [] and ledger.check(site, 11) == []
  expect ledger.unsent_weeks()[..2] == [january(4), january(11)]
}

test "a week that overlaps a queued one has only the silences that end after that one did" {
  var ledger = Ledger {}, site = watching(["1-lobby"])
  _ = ledger.check(site, 4)
  is_reported = each(false, true)
  if is_reported { ledger.mark_reported(january(4), []) }

  // Formats 1 to 5 didn't save the end, so it comes from the batch or else the calendar.
  is_older_state = each(false, true)
  if is_older_state { ledger.checked_until = none }
  if not (is_reported and is_older_state) {
    site.calendar.cutoff_time = time.TimeOfDay.parse(each("03:00", "09:00")) else panic("a time")
  }

  site.calendar.cutoff_day = :friday
  heard = check_in("1-lobby", 11, each("06:00", "06:01"))
  expect ledger.check(site, 8, [heard])
    == if heard.time == at(11, "06:00") { [none] } else { [heard.time, none] }
}

test "an addition under a later cutoff doesn't use up hours that were never checked" {
  var ledger = Ledger {}, later = watching(["1-lobby"])
  site = watching(["1-lobby"])
  _ = ledger.check(site, 4, [check_in("1-lobby", 10, "06:30")])
  later.calendar.cutoff_time = time.TimeOfDay.parse("09:00") else panic("that's a time")
  _ = ledger.plan(later, [trip("2-hall", 5, "10:00")], january(4), at(31, "12:00"))
  expect ledger.check(site, 11, [check_in("1-lobby", 11, "07:00")]) == [at(11, "07:00"), none]
}

test "of the check-ins before the latest queued week's end, only each sensor's last is kept" {
  var ledger = Ledger {}
  site = watching(["1-lobby"])
  kept = [
    check_in("1-lobby", 18, "05:59"),
    check_in("1-lobby", 18, "06:00"),
    check_in("1-lobby", 19, "06:00"),
    CheckIn { ..check_in("1-lobby", 2, "10:00"), sensor: "unlisted" },
    check_in("2-hall", 12, "10:00"),
  ]
  spent = [check_in("1-lobby", 17, "10:00"), check_in("2-hall", 11, "10:00")]
  _ = ledger.check(site, 11, kept[..] + spent + kept)
  expect ledger.check_ins == Set.of(kept)

  // They don't come back with an old export, whichever week it's for.
  _ = ledger.check(site, each(4, 11), spent)
  expect ledger.check_ins == Set.of(kept)
}

test "one row in the week's last hours, from any sensor or run, shows that an export isn't stale" {
  var ledger = Ledger {}, events = List<Event>()
  site = watching(["1-lobby"])
  lead = each(24h + 1us, 24h, 1us, 0s)
  time = at(18, "06:00") - lead
  if each(false, true) {
    events.push(Event { time, zone: "2-hall", sensor: "unlisted", kind: :probe_trip })
  } else {
    ledger.check_ins.add(CheckIn { time, zone: "2-hall", sensor: "unlisted" })
  }

  if each(false, true) { _ = ledger.run(4, replace(edit events, [])) }
  expect ledger.stale_week(site, events, january(11))
    == if lead == 0s or lead > 24h { january(11) } else { none }
}

test "an export is stale only if a sensor is listed and the week is later than any that's queued" {
  var ledger = Ledger {}, site = watching(["1-lobby"])
  expect ledger.stale_week(harbour_house(), [], january(11)) is none

  _ = ledger.check(site, 11)
  if each(false, true) { ledger.mark_reported(january(11), []) }
  site.calendar.cutoff_time = time.TimeOfDay.parse(each("06:00", "09:00")) else panic("a time")
  expect [4, 11, 18, 25].map(day => ledger.stale_week(site, [], january(day))?.day)
    == [none, none, 18, 18]
}
