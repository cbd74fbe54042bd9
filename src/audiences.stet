// Which wardens each episode has gone to. Its zones don't show that, since the site may change.
import ./episodes { Episode }
import ./reports { Report }
import ./site { Warden }

// Names an episode by its first event, which it still holds however it grows.
pub data Origin { start: Moment, zone: Text }

pub data Audiences { ids_by_origin: Map<Origin, List<Text>> = Map() }

pub fn Audiences.add(edit self, report: Report, warden: Warden) {
  origin = Origin { start: report.start, zone: report.zones[0].name }
  @ids_by_origin.get_or_insert(origin, []).push_unique(warden.id())
}

// Returns the ids of the wardens who have this episode, or an earlier one that's now part of it.
pub fn Audiences.of(self, episode: Episode) -> Set<Text> {
  var ids = Set<Text>()
  for event in episode.events {
    if @ids_by_origin.get(Origin { start: event.time, zone: event.zone }) is some(audience) {
      ids.extend(audience)
    }
  }

  ids
}
