// A small building, and what the spec says of it. None of this calls the program's own rules.
import time { Date }
import ./events { Event }
import ./samples { at, january }
import ./site { Site }

pub type Zone = Int where 0 <= it <= 3
pub type Floor = Int where 0 <= it <= 2
pub type Person = ann | bo | cy | caretaker

pub table Gap | minutes: Int {
  usual       | 10
  short       | 5
  long        | 20
}

// `first_day` is a day of January on which a week begins.
pub table Cutoff | day: Str   | clock: Str | first_day: Int {
  monday         | "monday"   | "06:00"    | 4
  later_monday   | "monday"   | "06:10"    | 4
  thursday       | "thursday" | "06:00"    | 7
}

// An edit to the site file.
pub type Change =
  | move_zone(Zone, Floor)
  | toggle_floor(Person, Floor)
  | toggle_door(Zone)
  | rename_zone(Zone)
  | set_gap(Gap)
  | set_cutoff(Cutoff)

// The zones are in a ring, and each may have a door to the next.
pub data Building {
  floors: [Floor; 4] = [0, 1, 1, 2],
  doors: [Bool; 4] = [true, true, true, false],
  rename_counts: [Int; 4] = [0; 4],
  duties: Set<(Person, Floor)> = Set.of([(:ann, 0), (:bo, 1), (:cy, 2)]),
  gap: Gap = :usual,
  cutoff: Cutoff = :monday,
}

pub fn Building.apply(edit self, change: Change) {
  match change {
    :move_zone(zone, floor) => @floors[zone] = floor
    :toggle_floor(person, floor) => {
      duty = (person, floor)
      if @duties.has(duty) { _ = @duties.swap_remove(duty) } else { @duties.add(duty) }
    }
    :toggle_door(zone) => @doors[zone] = not @doors[zone]
    :rename_zone(zone) => @rename_counts[zone] += 1
    :set_gap(gap) => @gap = gap
    :set_cutoff(cutoff) => @cutoff = cutoff
  }
}

// The caretaker has any floor that nobody else has.
pub fn Building.has_zone(self, person: Person, zone: Zone) -> Bool {
  floor = @floors[zone]
  @duties.has((person, floor))
    or (person is :caretaker and not @duties.any(((_, other)) => other == floor))
}

pub const zones: List<Zone> = [0, 1, 2, 3]

// Whether it may divide what was one episode in the earlier building.
pub fn Building.may_cut(self, earlier: Building) -> Bool {
  @gap.minutes < earlier.gap.minutes or zones.any(zone => earlier.doors[zone] and not @doors[zone])
}

// Each rename moves a zone to the other end of the alphabet, which reorders events that tie.
fn name_after(zone: Zone, rename_count: Int) -> Text {
  if rename_count == 0 { return "{zone}" }
  "{if (zone + rename_count) % 2 == 0 { "+" } else { "z" }}{zone}.{rename_count}"
}

fn Building.name_of(self, zone: Zone) -> Text { name_after(zone, @rename_counts[zone]) }

// Writes the site file, and has the program read it.
pub fn Building.site(self) -> Site {
  zone_entries = zones.map(zone => {
    next = if @doors[zone] { "\"{@name_of((zone + 1) % 4)}\"" } else { "" }
    formerly = List.filled_by(@rename_counts[zone], count => "\"{name_after(zone, count)}\"")
    "\{\"name\":\"{@name_of(zone)}\",\"formerly\":[{formerly.join(",")}],\"floor\":\"{@floors[zone]}\",\"adjacent\":[{next}]}"
  })

  warden_entries = Person.all.filter_map(person => {
    theirs = zones.filter(zone => @has_zone(person, zone)).map(zone => "\"{@floors[zone]}\"")
    if theirs.is_empty() { return none }
    "\{\"name\":\"{person.name}\",\"email\":\"{person.name}@example.com\",\"floors\":[{theirs.join(",")}]}"
  })

  source = """
    \{"name":"Model","sender":"leaks@example.com","time_zone":"UTC","gap_minutes":{@gap.minutes},
    "cutoff":\{"day":"{@cutoff.day}","time":"{@cutoff.clock}"},
    "zones":[{zone_entries.join(",")}],"wardens":[{warden_entries.join(",")}]}
    """
  site.parse(source) catch e { panic("the model's site is valid: {e.reason}") }
}

type Offset = Int where -3 <= it <= 3

// A trip within a quarter of an hour of 06:00 on Monday the 11th, or else the 18th.
pub data Trip { zone: Zone, offset: Offset, is_on_18th: Bool = false }

pub fn Trip.moment(self) -> Moment {
  at(if @is_on_18th { 18 } else { 11 }, "06:00") + 5m * @offset
}

// Each trip has a sensor of its own, named by its position, so that a digest can be traced back.
pub fn Trip.event(self, position: Int, building: Building) -> Event {
  Event { time: @moment(), zone: building.name_of(@zone), sensor: "{position}", kind: :probe_trip }
}

fn Building.links(self, a: Trip, b: Trip) -> Bool {
  is_near = a.zone == b.zone
    or (@doors[a.zone] and (a.zone + 1) % 4 == b.zone)
    or (@doors[b.zone] and (b.zone + 1) % 4 == a.zone)
  is_near and (a.moment() - b.moment()).abs() <= 1m * @gap.minutes
}

// Returns the positions of the trips that share an episode with the one at `first`, in order.
pub fn Building.episode(self, trips: [Trip], first: Int) -> List<Int> {
  var reached: List<Int> = [first], next = 0
  while next < reached.size {
    for i, trip in trips {
      if @links(trips[reached[next]], trip) { reached.push_unique(i) }
    }

    next += 1
  }

  reached.sorted()
}

// Returns the week of the earliest of these trips.
pub fn Building.week_of(self, trips: [Trip], members: [Int]) -> Date {
  var day = @cutoff.first_day
  while members.all(i => trips[i].moment() >= at(day + 7, @cutoff.clock)) { day += 7 }
  january(day)
}

pub fn all_changes() -> List<Change> {
  floors: List<Floor> = [0, 1, 2]
  var changes = zones.flat_map(zone => [Change.toggle_door(zone), Change.rename_zone(zone)])
  for floor in floors {
    for zone in zones { changes.push(:move_zone(zone, floor)) }
    for person in Person.all { changes.push(:toggle_floor(person, floor)) }
  }

  for gap in Gap.all { changes.push(:set_gap(gap)) }
  for cutoff in Cutoff.all { changes.push(:set_cutoff(cutoff)) }
  changes
}
