// Gives what earlier runs saved the names that its zones have now.
part of ledger

// Rows are read under their zones' current names, so this has to come before they're compared with
// the ledger. Otherwise an event that was reported would look new.
pub fn Ledger.rename_zones(edit self, site: Site) {
  if site.zone_by_former_name.is_empty() { return }

  @waiting = renamed_events(@waiting, site)
  @settled = renamed_events(@settled, site)
  @check_ins = Set.of(@check_ins.map(row => CheckIn { ..row, zone: site.current_name(row.zone) }))
  @told = @told.renamed(site)
}

fn renamed_events(events: Set<Event>, site: Site) -> Set<Event> {
  Set.of(events.map(event => Event { ..event, zone: site.current_name(event.zone) }))
}
