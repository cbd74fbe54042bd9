// What a Watch's own fields say of the silences, which links its making to its use.
part of silences

pub spec fn Watch.finds(self, row: Silence, week: Bounds) -> Bool {
  opaque
  any history in @histories {
    history.finds(row, week, @limit, max(week.start, @checked_until else week.start))
  }
}

pub spec fn Watch.finds_any(self, week: Bounds) -> Bool {
  opaque
  any row: Silence { @finds(row, week) }
}

spec fn History.is_of(self, events: [Event], check_ins: [CheckIn]) -> Bool {
  (every time: Moment {
    @times.has(time) == was_heard(@sensor, time, events, check_ins)
  })
    and every time: Moment {
      @has_checked_in(time) == has_checked_in(@sensor, time, check_ins)
    }
}

spec fn History.finds(self, row: Silence, week: Bounds, limit: Duration, after: Moment) -> Bool {
  opaque
  (start, end) = (row.last_heard else week.start, row.heard_again else week.end)
  row.sensor == @sensor
    and end - start > limit
    and end > after
    and (every time in @times { time <= start or time >= end })
    and (if row.last_heard is some(time) {
      @times.has(time) and (time >= week.start or @has_checked_in(week.start))
    } else {
      not @has_checked_in(week.start) and not @times.has(week.start)
    })
    and if row.heard_again is some(time) { @times.has(time) and time < week.end }
}

spec fn is_superseded(row: CheckIn, check_ins: [CheckIn], until: Moment) -> Bool {
  any later in check_ins {
    later.zone == row.zone and later.sensor == row.sensor and row.time < later.time < until
  }
}

// A silence that held or began at a dropped check-in would also hold the later one that was kept.
proof fn superseded_check_ins_change_no_silence(
  all: [CheckIn],
  kept: [CheckIn],
  row: Silence,
  week: Bounds,
  site: Site,
  events: [Event],
  until: Moment,
) {
  require every other in kept { all.has(other) }
  require every other in all { kept.has(other) or is_superseded(other, kept, until) }
  claim is_silence(row, week, site, events, kept, until)
    == is_silence(row, week, site, events, all, until)

  sensor = row.sensor

  prove every time: Moment {
    if was_heard(sensor, time, events, all) {
      was_heard(sensor, time, events, kept) or any later in kept {
        was_heard(sensor, later.time, events, kept) and time < later.time < until
      }
    }
  }

  prove if has_checked_in(sensor, week.start, all) {
    has_checked_in(sensor, week.start, kept) or any later in kept {
      was_heard(sensor, later.time, events, kept) and week.start <= later.time < until
    }
  }
}
