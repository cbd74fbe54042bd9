// Which wardens each episode has gone to. Its zones don't show that, since the site may change.
import ./episodes { Episode }
import ./reports { Report }
import ./site { Site, Warden }

// Names an episode by its first event, which it still holds however it grows.
pub data Origin { start: Moment, zone: Text }

pub data Audiences { ids_by_origin: Map<Origin, List<Text>> = Map() }

pub spec fn Audiences.has(self, start: Moment, zone: Text, id: Text) -> Bool {
  @ids_by_origin.get(Origin { start, zone }) is some(ids) and ids.has(id)
}

// Whether this warden has the episode, or an earlier one that's now part of it.
pub spec fn Audiences.covers(self, episode: Episode, id: Text) -> Bool {
  any event in episode.events { @has(event.time, event.zone, id) }
}

pub fn Audiences.includes(self, report: Report, id: Text) -> Bool {
  claim result == @has(report.start, report.zones[0].name, id)

  origin = Origin { start: report.start, zone: report.zones[0].name }
  @ids_by_origin.get(origin) is some(ids) and ids.has(id)
}

pub fn Audiences.add(edit self, reports: [Report], warden: Warden) {
  claim every start: Moment, zone: Text, id: Text {
    @has(start, zone, id)
      == ((old self).has(start, zone, id)
        or (id == warden.id() and any report in reports { report.began_at(start, zone) }))
  }

  for at, report in reports {
    invariant every start: Moment, zone: Text, id: Text {
      @has(start, zone, id)
        == ((old self).has(start, zone, id)
          or (id == warden.id() and any done in reports[..at] { done.began_at(start, zone) }))
    }

    origin = Origin { start: report.start, zone: report.zones[0].name }
    @ids_by_origin.get_or_insert(origin, []).push_unique(warden.id())
  }
}

pub fn Audiences.of(self, episode: Episode) -> Set<Text> {
  claim every id: Text { result.has(id) == @covers(episode, id) }

  var ids = Set<Text>()
  for event in episode.events {
    if @ids_by_origin.get(Origin { start: event.time, zone: event.zone }) is some(audience) {
      ids.extend(audience)
    }
  }

  ids
}

pub fn Audiences.renamed(self, site: Site) -> Audiences {
  claim every start: Moment, zone: Text, id: Text {
    result.has(start, zone, id)
      == any saved: Text { site.current_name(saved) == zone and @has(start, saved, id) }
  }

  var renamed = Audiences {}
  for origin, ids in @ids_by_origin {
    invariant every start: Moment, zone: Text, id: Text {
      renamed.has(start, zone, id) == any saved: Text {
        site.current_name(saved) == zone
          and @has(start, saved, id)
          and not _rest.has(Origin { start, zone: saved })
      }
    }

    // An episode may have been told under two names, before the site said that they're one zone.
    current = Origin { ..origin, zone: site.current_name(origin.zone) }
    renamed.ids_by_origin.get_or_insert(current, []).extend(ids)
  }

  renamed
}
