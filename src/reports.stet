// What a digest says of one episode, and which wardens are told of it.
import ./episodes { Episode, Origin }
import ./events { Event }
import ./older_state
import ./site { Site, Warden }

pub data Report {
  start: Moment,
  end: Moment,
  zones: List<WetZone>,  // In the order in which the episode reached them.
  may_continue: Bool,
  owed_to: List<Text> = [],         // The ids of the wardens that it was queued for.
  queued_first_zone: Text? = none,  // It's only for `older_state.first_zone_as_queued`.
} where zones.size > 0

pub data WetZone {
  name: Text,
  first: Moment,
  last: Moment,
  probe_trips: Size,
  humidity_rises: Size,
  sensors: List<Text>,
  was_reported: Bool,  // An earlier run already reported that the episode had reached this zone.
}

pub spec fn Report.began_at(self, origin: Origin) -> Bool {
  @start == origin.start and @zones[0].name == origin.zone
}

pub fn Report.origin(self) -> Origin {
  claim @began_at(result)

  Origin { start: @start, zone: @zones[0].name }
}

// Whether no two of them began at the same time in the same zone.
pub spec fn are_distinct(reports: [Report]) -> Bool {
  every j in 0..reports.size, i in 0..j { not reports[i].began_at(reports[j].origin()) }
}

pub fn summarize(episode: Episode, reported: Set<Event>, may_continue: Bool) -> Report {
  claim result.began_at(episode.origin())
  claim result.end == episode.end()
  claim every event in episode.events {
    any zone in result.zones {
      zone.name == event.zone and (zone.was_reported or not reported.has(event))
    }
  }

  claim every zone in result.zones {
    any event in episode.events {
      zone.name == event.zone and (reported.has(event) or not zone.was_reported)
    }
  }

  zones = episode.events.group_by(event => event.zone).map((name, events) => WetZone {
    name,
    first: events[0].time,
    last: events[events.size - 1].time,
    probe_trips: events.count(event => event.kind is :probe_trip),
    humidity_rises: events.count(event => event.kind is :humidity_rise),
    sensors: Set.of(events.map(event => event.sensor)).keys(),
    was_reported: events.any(event => reported.has(event)),
  })

  if zones[0].name != episode.events[0].zone { panic("group_by keeps the order of its keys") }
  Report { start: episode.start(), end: episode.end(), zones, may_continue }
}

// Zones that the episode reached at the same instant go by name, so another may now be its first.
pub fn Report.renamed(self, site: Site) -> Report {
  claim is_permutation(result.zones, @zones.map(zone => WetZone {
    ..zone,
    name: site.current_name(zone.name),
  }))

  claim every zone in result.zones {
    if site.has_clear_names() { not site.zone_by_former_name.has(zone.name) }
  }

  claim result.start == @start and result.end == @end and result.owed_to == @owed_to
  claim result.may_continue == @may_continue
  claim older_state.first_zone_as_queued(result) == older_state.first_zone_as_queued(self)

  zones = @zones.map(zone => WetZone { ..zone, name: site.current_name(zone.name) })
  Report {
    ..self,
    zones: zones.sorted_by(zone => (zone.first, zone.name[..])),
    queued_first_zone: older_state.first_zone_as_queued(self),
  }
}

// A warden is told of an episode that touched their floor, unless they've been told already. That's
// taken to be so if it was reported in one of their zones, and this report wasn't queued for them.
pub fn Report.is_news_to(self, warden: Warden, site: Site) -> Bool {
  @zones.any(zone => site.is_on_floor_of(zone.name, warden))
    and (not @zones.any(zone => zone.was_reported and site.is_on_floor_of(zone.name, warden))
      or @owed_to.has(warden.id()))
}

// The same, for a warden who had these zones under some earlier site.
pub fn Report.was_news_to(self, id: Text, theirs: Set<Text>) -> Bool {
  claim every warden: Warden, site: Site {
    if warden.id() == id and every zone in @zones {
      theirs.has(zone.name) == site.is_on_floor_of(zone.name, warden)
    } {
      result == @is_news_to(warden, site)
    }
  }

  @zones.any(zone => theirs.has(zone.name))
    and (not @zones.any(zone => zone.was_reported and theirs.has(zone.name)) or @owed_to.has(id))
}

// Whether it reaches whoever has one of its zones, even if it wasn't queued for them by name.
pub fn Report.is_for_any_warden(self) -> Bool {
  claim every warden: Warden, site: Site {
    if result and any zone in @zones { site.is_on_floor_of(zone.name, warden) } {
      @is_news_to(warden, site)
    }
  }

  @zones.all(zone => not zone.was_reported)
}
