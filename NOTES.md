# Notes

## Open questions
None.

## Rules that must always hold
1. Every event belongs to exactly one episode.
2. Two events share an episode if, and only if, a chain of events links them in which each step is
   between adjacent or identical zones and within the time gap.
3. An episode is reported under the week in which it began, and no later digest repeats it.
4. I see only the episodes that touched a zone on my floor.
5. I'm told of every episode that touched my floor, even if its events came late or a run failed.
6. A week is marked reported only after the mail relay has accepted all of its own digests, even if
   an older copy of either state file is put back.
7. When a week's digest is queued, every known event of that week on my floors, from an earlier
   episode of over 24 hours, is counted in my warning once, and nothing else is.
8. A warning changes no episode, and never makes one be reported again.
9. When a week is checked, each of its silences on my floors is in my digest once, and nothing else
   is. No listed silence has a row of that sensor inside it that was known by then, however the rows
   were split between exports.
10. Check-ins change no episode and no warning.
11. The mail is the same whichever of a zone's names a row gives.
12. A site file with no former names changes no zone's name, in a row or in the state folder.
13. Without `--allow-silence`, no missed week is mailed from a stale export.
14. A state folder that has its building's name serves no other building.

## Other rules
- A step of exactly the gap still links two events.
- An event at the very instant of the cutoff is in the new week. A cutoff that the clocks repeat
  counts the first time, and one that they skip comes as much later as they jumped.
- Rows with the same time, zone, sensor and kind are one event, whichever of the zone's names they give.
- One bad row, such as a zone that isn't in the site file or a year outside 1 to 9998, stops the run
  before anything is sent.
- Every floor needs a warden. A floor may have several, and a warden with several floors gets one
  mail. Two wardens can't have the same address, however it's capitalized.
- Every warden gets a week's digest, even if it has no episodes. An addition goes only to the wardens
  whom it's news to.
- A digest shows the whole of an episode, with the part that's on other floors. It gives each zone's
  times with their dates if the episode lasts for more than a day.
- A digest doesn't wait for an episode to end. It says that the episode may still be going, unless an
  event from after its gap, or the cutoff itself, shows that it's over.
- If an episode reaches another floor after its week was mailed, or its events come late, a warden who
  hasn't been told of it gets an *addition* to the digest of the week in which it began. If later
  events join two episodes, or move one's start into an earlier week, those who were told aren't told
  again.
- A warning ends the mail, with a row for each zone and sensor, sorted by zone and then sensor. The
  subject then reads like "1 new wet episode, 2 zones still wet". It doesn't matter whether the warden
  was told of the episode, or whether it began before the first reported week.
- A warning is fixed when its week's digest is first queued. Additions carry none, and late events
  bring none. Each row goes to whoever has its zone when the mail is sent.
- The silences come after any warning, sorted by zone, sensor and time, and the subject then ends like
  ", 2 sensors silent", which counts each sensor once. "Last heard" is "not this week" if no row begins
  the silence, and so is "Heard again" if no row in the week ends it. A silence that goes on past the
  cutoff is listed again in the next week.
- Like a warning's rows, silences are fixed when their week's digest is first queued, and go to whoever
  has the zone when it's sent. A held one still goes if late rows fill it, or its sensor is taken off
  the list.
- Once a run has queued a week, later runs queue no silence that ends by that week's end, even if they
  go back or the cutoff has moved. An addition doesn't move that end. If an earlier version queued the
  week and its end isn't on record, it's taken to be seven days after its date, at the current cutoff's
  time.
- A run that's refused for a stale export keeps none of its rows, and doesn't send held mail either.
  A row at the very end of the week is in the next one, so it doesn't show that the export is fresh. A
  missed week is checked even if it would have had nothing to tell.
- A run also mails any week that was missed since the earliest one that was asked for, if it had an
  episode. Episodes from before that earliest week are left out, with a notice at each run, until
  `--week` asks for them. It says how many there are, and names the earliest and the latest of their
  weeks. Events of later weeks are kept until those are due.
- A sensor's times are believed. While any known event is dated more than 24 hours after the run, each
  run that can read its inputs and use its state gives a notice, dry or not. It has their number, and the
  latest one's local date and time, zone and sensor. Notices go to standard error, and change no exit
  code.
- A week that was missed since the latest one that was asked for is mailed to every warden if it has a
  warning or a silence. That fixes its warning, as any first digest does. "Latest" goes by the week's
  date, here and for a stale export.
- Each run goes by the current site file, and errs toward telling: a warden whose zones have changed
  may hear of an episode a second time, and so may one whose episode is cut in two.
- If the cutoff changes, what isn't queued yet goes by the new weeks, and the earliest of those is the
  one that holds the old earliest week's first day. A new week may overlap one that was mailed, and
  leaves out the episodes that one told, though its warning covers the whole week. A digest that's
  still unsent keeps its date, its episodes and its week's bounds. One from a version that didn't save
  the bounds shows those of the current cutoff.
- A digest that lists no episode says "no new wet episodes", and that they're in another week's digest,
  if one that was known when it was queued began in its week and touched a zone that its warden has when
  it's sent. That's so even if it was another warden who was told. This wording alone brings no mail and
  holds no zone, and a digest from a version without it keeps the old wording.
- If the relay's answer is lost, or the program dies before it has saved that answer, the digest is
  sent again with the same Message-ID. A second copy does less harm than none.
- The relay counts as down, which ends the run, only if it fails before it's told whose mail it is.
- A refused mail holds up no other warden and no later week, but keeps its own week unreported, and
  each run tries it again. Until then the week goes to the wardens in the current site file, so a new
  warden or a mended address gets it.
- Once a warden's digest is accepted, it's sent again only if it now holds an episode, a warning row or
  a silence that they weren't sent. It then goes whole, as the same report. An episode is known by its
  first event, so it counts as another if a late event moves its start. Of events at the same instant,
  the first goes by zone name, so a warden whose zones have changed may get a second copy after a rename
  too. A receipt from a version that didn't save the warden's zones only vouches for episodes if their
  mail was the digest as it was queued, or as it is now.
- Otherwise, a new warden is told of an episode that was already reported only when it has a new event
  on their floor. The same goes for a warden who never had it and takes over a floor or a zone where
  it was reported. A new address counts as a new warden.
- If an event brings a reported episode to another warden, or comes while its episode's mail is unsent,
  it counts as new until the end of the run after the one that sends that mail.
- If a shorter gap or a lost neighbor cuts a reported episode in two, the part that's cut off is an
  episode of its own, and is told as one if it has a new event.
- A renamed zone keeps all that the state folder knows of it: its events and check-ins, who was told,
  and which digests were accepted. So a rename alone brings no addition and no second copy.
- Mail that's held across a rename shows the new name, and is sorted by it. Its text has changed, so it
  has a new Message-ID.
- A zone can't be removed from the site file while it has events that aren't reported, or is in the
  warning or the silences of an unfinished week. Saved check-ins never hold it. Once it's removed, it's
  in no warning, and its rows have to be left out of the exports too.
- But an unreported event doesn't hold its zone if it's dated more than 24 hours after the run, or before
  the earliest week that any run, this one included, has asked for. That goes by the event's own time, not
  its episode's, and by the current cutoff. Each removed zone that had such events gets its own notice,
  and the other notices leave them out. A refused run forgets nothing, so it gives no such notice, and
  still counts them among those dated ahead.
- The state folder keeps all the other events for good, at about 100 bytes each, to recognize them in later
  exports, and who was sent each episode. A run waits for any other that's using the folder.
- Check-ins are kept for unlisted sensors too, and count once the sensor is listed.
- A state folder with receipts.json but no ledger.json is refused, even in a dry run, and left as it
  is. One that's missing or empty is a fresh start.
- A real run saves the building's name even if it has nothing to send, or the relay is down. One that's
  refused doesn't. Held mail shows the name that the building has when it's sent.
- A receipt from a version that didn't save the building's name counts only for mail that such a version
  queued.
