# Notes

## Open questions
- **Should a digest mention an older episode that's still going?** The spec puts each episode in one
  digest, so it doesn't. While one stuck sensor keeps an episode going, a real burst in or next to its
  zone joins that episode, and a warden who was told of it weeks ago reads "no wet episodes". The
  alternative is a line for each earlier episode that had new events on their floor.
- **What about a sensor whose clock is wrong?** Its times are believed. An event that's dated years
  ahead waits until then with no notice, and its zone can't be removed meanwhile. One that's dated
  1970 is left out with a notice. That names only the earliest week, so it reads the same when a real
  episode is left out too. The alternative is to refuse such rows, or to list them at each run.
- **What if an episode is still going when its week is mailed?** The spec doesn't say whether to
  wait. The digest goes out anyway, with the events that are known, since one stuck sensor would
  otherwise hold up every warden's mail. The rest of the episode is never reported as a new one. If
  it goes on to reach another warden's floor, that warden gets an *addition* to the digest of the
  week in which it began.
- **What if events arrive after their week was mailed?** They're treated the same way: a warden who
  hasn't been told of the episode gets an addition for the week in which it began. A digest can't be
  taken back, so if later events join two episodes, or move one's start into an earlier week, the
  wardens who were already told aren't told again.
- **What if the site file changes while an episode is going?** The spec has only one site. Each run
  goes by the current file, and errs toward telling: a warden whose zones have changed may hear of the
  episode a second time, and so may one whose episode is cut in two by a shorter gap or a lost neighbor.
- **Does a warden see the part of an episode that's on other floors?** Yes. The spec limits which
  episodes they see, and where the water came from is the useful part.

## Rules that must always hold
1. Every event belongs to exactly one episode.
2. Two events share an episode if, and only if, a chain of events links them in which each step is
   between adjacent or identical zones and within the time gap.
3. An episode is reported under the week in which it began, and no later digest repeats it.
4. I see only the episodes that touched a zone on my floor.
5. I'm told of every episode that touched my floor, even if its events came late or a run failed.
6. A week is marked reported only after the mail relay has accepted all of its digests.

## Other rules
- A step of exactly the gap still links two events.
- An event at the very instant of the cutoff is in the new week. A cutoff that the clocks repeat
  counts the first time, and one that they skip comes as much later as they jumped.
- Rows with the same time, zone, sensor and kind are one event.
- One bad row, such as a zone that isn't in the site file or a year outside 1 to 9998, stops the run
  before anything is sent.
- Every floor needs a warden. A floor may have several, and a warden with several floors gets one
  mail. Two wardens can't have the same address, however it's capitalized.
- Every warden gets a week's digest, even if it has no episodes. An addition goes only to the wardens
  whom it's news to.
- A digest gives each zone's times with their dates if the episode lasts for more than a day.
- An episode that never ends, as with a stuck sensor, is still told only once, and later digests
  don't count it. Its digest says that it may still be going, unless an event from after its gap, or
  the cutoff itself, shows that it's over.
- A run also mails any week that was missed since the earliest one that was asked for, if it had an
  episode. Episodes from before that earliest week are left out, with a notice at each run, until
  `--week` asks for them. Events of later weeks are kept until those are due.
- If the cutoff changes, what isn't queued yet goes by the new weeks, and the earliest of those is the
  one that holds the old earliest week's first day. A new week may overlap one that was mailed, and
  leaves out what that one told. A digest that's still unsent keeps its date and its episodes.
- If the relay's answer is lost, or the program dies before it has saved that answer, the digest is
  sent again with the same Message-ID. A second copy does less harm than none.
- The relay counts as down, which ends the run, only if it fails before it's told whose mail it is.
- A refused mail holds up no other warden and no later week, but keeps its own week unreported, and
  each run tries it again. Until then the week goes to the wardens in the current site file, so a new
  warden or a mended address gets it, and so does a warden whose new floors change what's in theirs.
- Otherwise, a new warden is told of an episode that was already reported only when it has a new event
  on their floor. The same goes for a warden who never had it and takes over a floor or a zone where
  it was reported. A new address counts as a new warden.
- If an event brings a reported episode to another warden, or comes while its episode's mail is unsent,
  it counts as new until the end of the run after the one that sends that mail.
- If a shorter gap or a lost neighbor cuts a reported episode in two, the part that's cut off is an
  episode of its own, and is told as one if it has a new event.
- A zone can't be removed from the site file while it has events that aren't reported. Once it's
  removed, its rows have to be left out of the exports too.
- The state folder keeps every event for good, at about 100 bytes each, to recognize it in later
  exports, and who was sent each episode. A run waits for any other that's using the folder.
