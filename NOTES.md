# Notes

## Open questions
- **What if an episode is still going when its week is mailed?** The spec doesn't say whether to
  wait. The digest goes out anyway, with the events that are known, since one stuck sensor would
  otherwise hold up every warden's mail. The rest of the episode is never reported as a new one. If
  it goes on to reach another warden's floor, that warden gets an *addition* to the digest of the
  week in which it began.
- **What if events arrive after their week was mailed?** They're treated the same way: a warden who
  hasn't been told of the episode gets an addition for the week in which it began. A digest can't be
  taken back, so if later events join two episodes, or move one's start into an earlier week, the
  wardens who were already told aren't told again.
- **Does a warden see the part of an episode that's on other floors?** Yes. The spec limits which
  episodes they see, and where the water came from is the useful part.

## Rules that must always hold
1. Every event belongs to exactly one episode.
2. Two events share an episode if, and only if, a chain of events links them in which each step is
   between adjacent or identical zones and within the time gap.
3. An episode is reported under the week in which it began, and no later digest repeats it.
4. I see only the episodes that touched a zone on my floor.
5. I'm told of every episode that touched my floor, even if its events came late or a run failed.
6. A week is marked reported only after the mail relay has accepted all of its digests.
