// The building: its zones and floors, its wardens, and how its events are merged and reported.
import json { Json }
import smtp
import time
import tzdata
import ./adjacency { Adjacency }
import ./episodes { Gap }
import ./weeks { Calendar, Weekday }

pub data Site {
  name: Text,
  former_names: List<Text>,  // The building's own.
  sender: smtp.Address,
  calendar: Calendar,
  gap: Gap,
  floor_by_zone: Map<Text, Text>,
  zone_by_former_name: Map<Text, Text>,
  adjacency: Adjacency,
  wardens: List<Warden>,
  sensors: Set<Sensor>,  // Only these can be called silent.
  silence_limit: SilenceLimit,
}

pub data Sensor { zone: Text, name: Text }

// The longest that a sensor may go unheard.
pub type SilenceLimit = Duration where it > 0s

pub data Warden { name: Text, address: smtp.Address, floors: List<Text> }

// Tells wardens apart, however their address is capitalized.
pub fn Warden.id(self) -> Text { @address.as_str().lower_ascii() }

pub fn Site.is_on_floor_of(self, zone: Text, warden: Warden) -> Bool {
  claim result == any floor in warden.floors { @floor_by_zone.get(zone) == floor }

  @floor_by_zone.get(zone) is some(floor) and warden.floors.has(floor)
}

pub fn Site.zones_of(self, warden: Warden) -> List<Text> {
  claim every zone: Text { result.has(zone) == @is_on_floor_of(zone, warden) }

  @floor_by_zone.keys().filter(zone => @is_on_floor_of(zone, warden))
}

// Whether each former name leads to a zone, and isn't one itself.
pub spec fn Site.has_clear_names(self) -> Bool {
  every name, zone in @zone_by_former_name {
    @floor_by_zone.has(zone) and not @floor_by_zone.has(name)
  }
}

// Returns the name that a zone has now. Any name that isn't a former one is returned as it is.
pub fn Site.current_name(self, name: Text) -> Text {
  claim if @has_clear_names() { not @zone_by_former_name.has(result) }

  @zone_by_former_name.get(name) else name
}

// Returns the current name of the zone that has this name, or once had it.
pub fn Site.zone_named(self, name: Str) -> Text? {
  // A row is given the same name as what's saved of it, and one that has a floor.
  claim (result is not none) == (@floor_by_zone.has(name) or @zone_by_former_name.has(name))
  claim if @has_clear_names() and result is some(zone) {
    zone == @current_name(name) and @floor_by_zone.has(zone)
  }

  if @floor_by_zone.has(name) { name } else { @zone_by_former_name.get(name) }
}

// The site file, as it's written.
data SiteFile is Json {
  name: Name,
  formerly: List<Name> = [],
  sender: Text,
  time_zone: Text,
  cutoff: CutoffEntry,
  gap_minutes: u32,
  silence_hours: SilenceHours = 24,
  zones: List<ZoneEntry>,
  wardens: List<WardenEntry>,
}

data CutoffEntry { day: Weekday, time: time.TimeOfDay }

data ZoneEntry {
  name: Name,
  floor: Name,
  formerly: List<Name> = [],
  adjacent: List<Name> = [],
  sensors: List<Name> = [],
}

data WardenEntry { name: Name, email: Text, floors: List<Name> }

type SilenceHours = Int where 1 <= it <= 120, "must be from 1 to 120"
type Name = Text where is_name(it), "must be one line of text, with no space at either end"

fn is_name(text: Str) -> Bool {
  not text.is_empty() and text.trim() == text and not text.chars.any(c => c.is_unsafe_to_print())
}

pub data InvalidSite { reason: Text }

pub fn parse(source: [u8]) -> Site {
  // No floor is left without someone to tell.
  claim if succeeds {
    every zone, _ in result.floor_by_zone {
      any warden in result.wardens { result.is_on_floor_of(zone, warden) }
    }
  }

  // The gap, the cutoff, the floors and the neighbors are the file's.
  claim if succeeds {
    last json.decode_strict<SiteFile> returned file
      and result.gap == 1m * Int(file.gap_minutes)
      and result.calendar.cutoff_day == file.cutoff.day
      and result.calendar.cutoff_time == file.cutoff.time
      and (every zone in file.zones { result.floor_by_zone.get(zone.name) == zone.floor })
      and every a: Text, b: Text {
        result.adjacency.are_adjacent(a, b) == are_listed(a, b, file.zones)
      }
  }

  // So are the building's names.
  claim if succeeds {
    last json.decode_strict<SiteFile> returned file
      and result.name == file.name
      and every name: Text {
        result.former_names.has(name) == any former in file.formerly { former == name }
      }
  }

  // So are the wardens, each with their own address and just their own floors.
  claim if succeeds {
    last json.decode_strict<SiteFile> returned file and are_as_listed(result.wardens, file.wardens)
  }

  // So are the sensors, and how long one may go unheard.
  claim if succeeds {
    last json.decode_strict<SiteFile> returned file
      and result.silence_limit == 1h * file.silence_hours
      and every sensor: Sensor { result.sensors.has(sensor) == is_listed(sensor, file.zones) }
  }

  // So are the former names. None is a zone's current name, so a name never stands for two zones.
  claim if succeeds {
    last json.decode_strict<SiteFile> returned file and every name: Text, zone: Text {
      (result.zone_by_former_name.get(name) == zone) == was_called(zone, name, file.zones)
    }
  }

  claim if succeeds { result.has_clear_names() }

  // No two wardens can be mistaken for each other, in a receipt or in who has been told.
  claim if succeeds { have_own_ids(result.wardens) }

  file = json.decode_strict<SiteFile>(source) catch e { fail InvalidSite { reason: "{e}" } }
  time_zone = tzdata.load(file.time_zone)
    else fail InvalidSite { reason: "\"{file.time_zone}\" isn't a time zone such as Europe/London" }
  floor_by_zone = read_floors(file.zones)
  wardens = read_wardens(file.wardens, Set.of(floor_by_zone.values()))
  for _, floor in floor_by_zone {
    if not wardens.any(warden => warden.floors.has(floor)) {
      fail InvalidSite { reason: "the floor \"{floor}\" has no warden" }
    }
  }

  Site {
    name: file.name,
    former_names: file.formerly.map(name => name),
    sender: read_address(file.sender),
    calendar: Calendar { time_zone, cutoff_day: file.cutoff.day, cutoff_time: file.cutoff.time },
    gap: 1m * Int(file.gap_minutes),
    adjacency: read_adjacency(file.zones, floor_by_zone),
    zone_by_former_name: read_former_names(file.zones, floor_by_zone),
    floor_by_zone,
    wardens,
    sensors: read_sensors(file.zones),
    silence_limit: 1h * file.silence_hours,
  }
}

spec fn are_listed(a: Text, b: Text, zones: [ZoneEntry]) -> Bool {
  any zone in zones { are_listed_by(a, b, zone.name, zone.adjacent) }
}

spec fn are_listed_by(a: Text, b: Text, zone: Text, adjacent: [Name]) -> Bool {
  any other in adjacent { (a == zone and b == other) or (b == zone and a == other) }
}

spec fn is_listed(sensor: Sensor, zones: [ZoneEntry]) -> Bool {
  any zone in zones {
    zone.name == sensor.zone and any name in zone.sensors { name == sensor.name }
  }
}

spec fn was_called(zone: Text, name: Text, zones: [ZoneEntry]) -> Bool {
  any entry in zones {
    entry.name == zone and any former in entry.formerly { former == name }
  }
}

spec fn are_as_listed(wardens: [Warden], entries: [WardenEntry]) -> Bool {
  wardens.size == entries.size and every i, entry in entries {
    smtp.Address.parse(entry.email) == wardens[i].address
      and (every floor in entry.floors { wardens[i].floors.has(floor) })
      and every floor in wardens[i].floors {
        any listed in entry.floors { listed == floor }
      }
  }
}

spec fn have_own_ids(wardens: [Warden]) -> Bool {
  every j in 0..wardens.size, i in 0..j { wardens[i].id() != wardens[j].id() }
}

fn read_floors(zones: [ZoneEntry]) -> Map<Text, Text> {
  claim if succeeds {
    every zone in zones { result.get(zone.name) == zone.floor }
  }

  if zones.is_empty() { fail InvalidSite { reason: "there are no zones" } }

  var floor_by_zone = Map<Text, Text>()
  for zone in zones {
    if floor_by_zone.has(zone.name) {
      fail InvalidSite { reason: "the zone \"{zone.name}\" is listed twice" }
    }

    floor_by_zone[zone.name] = zone.floor
  }

  floor_by_zone
}

fn read_former_names(zones: [ZoneEntry], floor_by_zone: Map<Text, Text>) -> Map<Text, Text> {
  claim if succeeds {
    every name: Text, zone: Text { (result.get(name) == zone) == was_called(zone, name, zones) }
  }

  claim if succeeds {
    every name, _ in result { not floor_by_zone.has(name) }
  }

  var zone_by_former_name = Map<Text, Text>()
  for at, zone in zones {
    for next, name in zone.formerly {
      invariant every former: Text, current: Text {
        (zone_by_former_name.get(former) == current)
          == (was_called(current, former, zones[..at])
            or (current == zone.name and any done in zone.formerly[..next] { done == former }))
      }

      if floor_by_zone.has(name) {
        fail InvalidSite { reason: "the former name \"{name}\" is also a zone's current name" }
      }

      if zone_by_former_name.has(name) {
        fail InvalidSite { reason: "the former name \"{name}\" is listed twice" }
      }

      zone_by_former_name[name] = zone.name
    }
  }

  zone_by_former_name
}

fn read_adjacency(zones: [ZoneEntry], floor_by_zone: Map<Text, Text>) -> Adjacency {
  claim if succeeds {
    every a: Text, b: Text { result.are_adjacent(a, b) == are_listed(a, b, zones) }
  }

  var adjacency = Adjacency.new()
  for at, zone in zones {
    invariant every a: Text, b: Text {
      adjacency.are_adjacent(a, b) == are_listed(a, b, zones[..at])
    }

    for next, other in zone.adjacent {
      invariant every a: Text, b: Text {
        adjacency.are_adjacent(a, b)
          == (are_listed(a, b, zones[..at])
            or are_listed_by(a, b, zone.name, zone.adjacent[..next]))
      }

      if not floor_by_zone.has(other) {
        fail InvalidSite {
          reason: "\"{zone.name}\" is adjacent to \"{other}\", which isn't a zone",
        }
      }

      adjacency.connect(zone.name, other)
    }
  }

  adjacency
}

fn read_sensors(zones: [ZoneEntry]) -> Set<Sensor> {
  claim if succeeds {
    every sensor: Sensor { result.has(sensor) == is_listed(sensor, zones) }
  }

  var sensors = Set<Sensor>()
  for zone in zones {
    for name in zone.sensors {
      sensor = Sensor { zone: zone.name, name }
      if sensors.has(sensor) {
        fail InvalidSite { reason: "the sensor \"{name}\" is listed twice in \"{zone.name}\"" }
      }

      sensors.add(sensor)
    }
  }

  sensors
}

fn read_wardens(entries: [WardenEntry], known_floors: Set<Text>) -> List<Warden> {
  claim if succeeds { have_own_ids(result) and are_as_listed(result, entries) }

  var wardens = List<Warden>(), ids = Set<Text>()
  for entry in entries {
    invariant have_own_ids(wardens) and every warden in wardens { ids.has(warden.id()) }

    var floors = List<Text>()
    for floor in entry.floors {
      if not known_floors.has(floor) {
        fail InvalidSite { reason: "{entry.name} has the floor \"{floor}\", which has no zones" }
      }

      floors.push_unique(floor)
    }

    if floors.is_empty() { fail InvalidSite { reason: "{entry.name} has no floors" } }

    warden = Warden { name: entry.name, address: read_address(entry.email), floors }
    if ids.has(warden.id()) {
      fail InvalidSite {
        reason: "{entry.email} is listed twice: give one warden all of its floors",
      }
    }

    ids.add(warden.id())
    wardens.push(warden)
  }

  wardens
}

fn read_address(text: Str) -> smtp.Address {
  claim if succeeds { smtp.Address.parse(text) == result }

  smtp.Address.parse(text) else fail InvalidSite { reason: "\"{text}\" isn't an email address" }
}
