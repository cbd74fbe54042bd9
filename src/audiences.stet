// Which wardens each episode has gone to. Its zones don't show that, since the site may change.
import ./episodes { Episode, Origin }
import ./reports { Report }
import ./site { Site, Warden }

pub data Audiences { ids_by_origin: Map<Origin, List<Text>> = Map() }

pub spec fn Audiences.has(self, origin: Origin, id: Text) -> Bool {
  @ids_by_origin.get(origin) is some(ids) and ids.has(id)
}

// Whether this warden has the episode, or an earlier one that's now part of it.
pub spec fn Audiences.covers(self, episode: Episode, id: Text) -> Bool {
  any event in episode.events { @has(Origin { start: event.time, zone: event.zone }, id) }
}

pub fn Audiences.includes(self, report: Report, id: Text) -> Bool {
  claim result == @has(report.origin(), id)

  @ids_by_origin.get(report.origin()) is some(ids) and ids.has(id)
}

pub fn Audiences.add(edit self, reports: [Report], warden: Warden) {
  claim every origin: Origin, id: Text {
    @has(origin, id)
      == ((old self).has(origin, id)
        or (id == warden.id() and any report in reports { report.began_at(origin) }))
  }

  for at, report in reports {
    invariant every origin: Origin, id: Text {
      @has(origin, id)
        == ((old self).has(origin, id)
          or (id == warden.id() and any done in reports[..at] { done.began_at(origin) }))
    }

    @ids_by_origin.get_or_insert(report.origin(), []).push_unique(warden.id())
  }
}

pub fn Audiences.of(self, episode: Episode) -> Set<Text> {
  claim every id: Text { result.has(id) == @covers(episode, id) }

  var ids = Set<Text>()
  for event in episode.events {
    if @ids_by_origin.get(Origin { start: event.time, zone: event.zone }) is some(audience) {
      ids.extend(audience)
    }
  }

  ids
}

pub fn Audiences.renamed(self, site: Site) -> Audiences {
  claim every origin: Origin, id: Text {
    result.has(origin, id) == any saved: Text {
      site.current_name(saved) == origin.zone and @has(Origin { ..origin, zone: saved }, id)
    }
  }

  var renamed = Audiences {}
  for origin, ids in @ids_by_origin {
    invariant every other: Origin, id: Text {
      renamed.has(other, id) == any saved: Text {
        site.current_name(saved) == other.zone
          and @has(Origin { ..other, zone: saved }, id)
          and not _rest.has(Origin { ..other, zone: saved })
      }
    }

    // An episode may have been told under two names, before the site said that they're one zone.
    current = Origin { ..origin, zone: site.current_name(origin.zone) }
    renamed.ids_by_origin.get_or_insert(current, []).extend(ids)
  }

  renamed
}
