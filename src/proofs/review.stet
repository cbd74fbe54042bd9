// What `review` tells the proof of `plan`.
part of ledger

spec fn Ledger.is_due_report(
  self,
  report: Report,
  merged: [Episode],
  site: Site,
  last_week: Date,
  settled: [Event],
  waiting: Set<Event>,
) -> Bool {
  site.calendar.week_of(report.start) <= last_week and any episode in merged {
    @is_report_of(report, episode, site)
      and (report.is_for_any_warden() or @stays_open(episode, waiting))
      and every event in episode.events { @settled.has(event) or settled.has(event) }
  }
}

spec fn Ledger.is_dealt_with(
  self,
  episode: Episode,
  review: Review,
  site: Site,
  last_week: Date,
) -> Bool {
  (every event in episode.events {
    if @is_open(event) { review.waiting.has(event) or review.settled.has(event) }
  })
    and (every id: Text {
      if @owes(episode, id, site) {
        (any report in review.reports { @is_report_of(report, episode, site) })
          or (@stays_open(episode, review.waiting) and any began: Date {
            is_week_of(began, episode, site) and (began > last_week or review.left_out.has(began))
          })
      }
    })
    and every id: Text {
      if @promises(episode, id, site) { @stays_open(episode, review.waiting) }
    }
}
