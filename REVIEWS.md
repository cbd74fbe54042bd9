# Reviews

## 2027-01-07, at a47d267
One bug, which needs a restored ledger and then a failed run. All cases were run on the built program,
with example/site.json unless they say otherwise, and a fake relay.

### Bug: after an older ledger is put back, a week is marked reported with an episode that nobody was sent
1. Run `--week 2026-11-02` on an export with just its header. Keep a copy of state/ledger.json.
2. Run `--week 2026-11-09` on the same export. Ann is sent "no wet episodes".
3. Delete ledger.json. A run now exits 3 and says "put that back", so put back the copy from step 1.
4. Add the late row `2026-11-10T10:00:00Z,1-lobby,p,probe_trip`. Run `--week 2026-11-09` while the relay
   is down (it greets with 421). That exits 1.
5. Run it again with the relay up.

**Right answer:** Ann is sent the episode, as she is if the relay is up in step 4, or else the state
folder is refused. NOTES.md's rules 5 and 6 say that she's told "even if its events came late or a run
failed", and that a week is marked only after its digests are accepted.

**What it did:** step 5 sent nothing, printed "The week of 2026-11-09 is reported." and exited 0, with
nothing on standard error. The next week's run, given the same row, didn't mention it either. The episode
is lost in the same way if steps 4 and 5 ask for `--week 2026-11-16`.

### For the owner to decide
These follow from README.md or NOTES.md, but could hurt a user. Each was seen.
- **A real burst can go unmentioned if it joins an episode that was already told.** A humidity sensor in
  1-lobby fires every 10 minutes from 9 Nov 05:50, just before the cutoff, for 21 hours, and Ann's digest
  has its first event. A probe trips in 1-office on 10 Nov at 01:00. The episode is under 24 hours, so her
  next digest says "no wet episodes". A trip that comes late, in a longer episode, is in no mail either.
- **Moving the cutoff later can hide a trip as well as a silence.** A sensor in 2-kitchen is stuck from
  6 Nov to 9 Nov 08:50, and a probe trips in 2-hall on 9 Nov at 07:00. Bo is warned of both zones. But if
  the cutoff moves from 06:00 to 09:00 after the week of 2 Nov is mailed, he gets "no wet episodes".
  README.md gives this limit only for silences, where the owner has accepted it.
- **Correcting a mistyped new name mails old episodes again.** Rename 1-office to "1-anex", do a real
  run, and then correct it to "1-annex" with just "1-office" under `formerly`. Given the whole log, the
  run sends that zone's old episodes as additions, with no notice.
- **A join is taken for a rename.** While Cy's mail is refused, with an episode in 2-hall, remove 2-hall
  and list it under 1-lobby's `formerly`. The week is then reported, and Ann never hears of the episode.
- **Starting from an old week can flood the wardens.** With a listed sensor and one event dated 1970, a
  first dry run says "start with --week 1969-12-29". That's refused as stale, and suggests
  `--allow-silence`. After that, the run for 2026-11-02 sent 8,898 mails, three for each week between.
- **A stale export holds up earlier mail.** A digest with a real episode, held because the relay was down,
  isn't sent while the next week's export is refused.
- **One event dated 2099 keeps its zone in the site file until then.** Removing the zone is exit 2.
- **Two stray quotes can swallow rows.** If one row's sensor begins with `"` and a later row's ends with
  one, all between is read as one sensor's name. A trip in 3-plant was lost that way, with exit 0. It's
  valid CSV, but a sensor's name with a line break in it could be refused.

### What else was tried, and was right
- 1,200 random histories of seven runs each, against a separate model of the episodes, their weeks and
  the number of silences. They had renames, mixed names, ties, late rows, steps of exactly the gap, clock
  changes in three time zones, refused mail and a relay that's down. Dry runs matched the mail.
- Bad `formerly` lists, and renaming a zone back.
- Exports with a byte-order mark, CRLF, control characters, a 5,000-letter name or the years 1 and 9998,
  and ones that were empty, cut short, given twice or piped in. The largest gap, and odd names in headers.
- Eight runs at once, a kill in the middle of a mail, a linked state folder and a ledger cut short.
- A relay with a size limit, one that loses its answer, and refusals with 421, 451, 530 and 550.
- test/large.py's million events took 6 seconds. Catching up three years for 100 wardens took 22 seconds,
  or 77 if one address is refused throughout.

TLS, logins and state saved by earlier versions weren't tried.
