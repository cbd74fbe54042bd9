# Notes

## Rules that must always hold
1. Every event belongs to exactly one episode.
2. Two events share an episode if, and only if, a chain of events links them in which each step is
   between adjacent or identical zones and within the time gap.
3. An episode is reported under the week in which it began, and no later digest repeats it.
4. I see only the episodes that touched a zone on my floor.
5. I'm told of every episode that touched my floor, even if its events came late or a run failed.
6. A week is marked reported only after the mail relay has accepted all of its own digests, even if
   an older copy of either state file is put back.
7. When a week's digest is queued, every known event of that week on my floors, from an earlier
   episode of over 24 hours, is counted in my warning once, and nothing else is.
8. When a week is checked, each of its silences on my floors is in my digest once, and nothing else
   is. No listed silence has a row of that sensor inside it that was known by then, however the rows
   were split between exports.
9. Warnings and check-ins never change an episode or have it reported again, and check-ins change no
   warning or notice.
10. The mail is the same whichever of a zone's names a row gives.
11. Without `--allow-silence`, no missed week is mailed from a stale export.
12. A state folder that has its building's name serves no other building.

## Other rules

### Inputs
- Rows with the same time, zone, sensor and kind are one event.
- One bad row, such as one with a year outside 1 to 9998, stops the run before anything is sent.
- A floor may have several wardens, and a warden with several floors gets one mail. Addresses are
  compared however they're capitalized.
- A step of exactly the gap still links two events.
- A row at the very instant of the cutoff is in the new week, for the stale check too. A cutoff that the
  clocks repeat counts the first time, and one that they skip comes as much later as they jumped.
- A sensor's times are believed. While any known event is dated more than 24 hours after the run, each run
  that can read its inputs and use its state gives the notice, dry or not. It has their number, and the
  latest one's local date and time, zone and sensor.

### Which weeks are mailed
- Every warden gets a week's digest, even if it has no episodes.
- A missed week is mailed if it has an episode and is after the earliest week that was asked for, or if it
  has a warning or a silence and is after the latest. The stale check covers it even if it has nothing to
  tell. "Latest" goes by the week's date.
- Episodes from before that earliest week are left out until `--week` asks for them. Their notice says how
  many there are, and names the earliest and the latest of their weeks. Events of later weeks are kept
  until those are due.

### Episodes in a digest
- A digest shows the whole of an episode, with the part that's on other floors. It gives each zone's
  times with their dates if the episode lasts for more than a day.
- A digest doesn't wait for an episode to end. It says that the episode may still be going, unless an
  event from after its gap, or the cutoff itself, shows that it's over.
- If later events join two episodes, or move one's start into an earlier week, those who were told aren't
  told again.
- A digest that lists no episode says "no new wet episodes", and that they're in another week's digest,
  if one that was known when it was queued began in its week and touched a zone that its warden has when
  it's sent. That's so even if it was another warden who was told. This wording alone brings no mail and
  holds no zone.

### Warnings and silences
- The warning follows the episodes, with a row for each zone and sensor, and the silences come last. Both
  are sorted by zone and sensor, and silences then by time. The subject reads like "1 new wet episode,
  2 zones still wet, 2 sensors silent", which counts each sensor once.
- A warden is warned whether or not they were told of the episode, and even if it began before the first
  reported week.
- Each row of either goes to whoever has its zone when the mail is sent. A held silence still goes if its
  sensor is taken off the list.
- A silence may begin in an earlier week, but a sensor with no check-in from before the week is measured
  from the week's start. "Last heard" is "not this week" if no row begins the silence, and so is "Heard
  again" if no row in the week ends it. A silence that goes on past the cutoff is listed again in the next
  week.
- Once a run has queued a week, later runs queue no silence that ends by that week's end, even if they go
  back or the cutoff has moved. An addition doesn't move that end.
- Check-ins are kept for unlisted sensors too, and count once the sensor is listed.

### Sending
- If the relay's answer is lost, or the program dies before it has saved that answer, the digest is
  sent again with the same Message-ID. A second copy does less harm than none.
- The relay counts as down, which ends the run, only if it fails before it's told whose mail it is. Any
  other refusal keeps just its own week unreported, and each run tries it again. Until then the week goes
  to the wardens in the current site file, so a new warden or a mended address gets it.
- Once a warden's digest is accepted, it's sent again only if it now holds an episode, a warning row or
  a silence that they weren't sent. It then goes whole, as the same report. An episode is known by its
  first event, so it counts as another if a late event moves its start.

### When the site file changes
- Each run goes by the current site file, and errs toward telling: a warden whose zones have changed may
  hear of an episode a second time. If a shorter gap or a lost neighbor cuts a reported episode in two, the
  part that's cut off is an episode of its own, and is told as one if it has a new event.
- Once its week is reported, an episode is told to a new warden only when it has a new event on their
  floor. The same goes for a warden who never had it and takes over a floor or a zone where it was
  reported, and a new address counts as a new warden. If an event brings a reported episode to another
  warden, or comes while its episode's mail is unsent, it counts as new until the end of the run after the
  one that sends that mail.
- If the cutoff changes, what isn't queued yet goes by the new weeks, and the earliest of those is the
  one that holds the old earliest week's first day. A new week may overlap one that was mailed, and
  leaves out the episodes that one told, though its warning covers the whole week. A held digest keeps its
  date, its episodes and its week's bounds.
- Held mail shows the names that the building and its zones have when it's sent, and is sorted by them.
  If that changes its text, it has a new Message-ID. Of events at the same instant, the first goes by zone
  name, so a warden whose zones have changed may get a second copy after a rename.
- A zone can't be removed while it has events that aren't reported, or is in the warning or the silences of
  an unfinished week. Saved check-ins never hold it. Whether an event is wrongly dated, and so forgotten,
  goes by its own time and not its episode's, by the current cutoff, and by the earliest week that any run,
  this one included, has asked for. Each such zone gets its own notice, and the other notices leave those
  events out. A refused run forgets nothing, so it gives no such notice, and still counts them among those
  dated ahead.

### The state folder
- It keeps every event that isn't forgotten, at about 100 bytes each, to recognize it in later exports,
  and who was sent each episode. A run waits for any other that's using the folder.
- A missing or empty folder is a fresh start. One that has lost its ledger is refused even in a dry run, and
  left as it is.
- A real run saves the building's name even if it has nothing to send, or the relay is down. One that's
  refused doesn't.
- A held digest from a version that didn't save its week's bounds shows those of the current cutoff, and
  one from before "no new wet episodes" keeps the old wording. If the latest queued week's end isn't on
  record, it's taken to be seven days after its date, at the current cutoff's time.
- A receipt from a version that didn't save the building's name counts only for mail that such a version
  queued. One that lacks the warden's zones only vouches for episodes if their mail was the digest as it
  was queued, or as it is now.
