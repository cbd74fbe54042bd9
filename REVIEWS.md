# Reviews

## 2027-01-07, at a47d267
One bug, which needs a restored ledger and then a failed run. All cases were run on the built program,
with example/site.json unless they say otherwise, and a fake relay.

### Bug: after an older ledger is put back, a week is marked reported with an episode that nobody was sent
1. Run `--week 2026-11-02` on an export with just its header. Keep a copy of state/ledger.json.
2. Run `--week 2026-11-09` on the same export. Ann is sent "no wet episodes".
3. Delete ledger.json. A run now exits 3 and says "put that back", so put back the copy from step 1.
4. Add the late row `2026-11-10T10:00:00Z,1-lobby,p,probe_trip`. Run `--week 2026-11-09` while the relay
   is down (it greets with 421). That exits 1.
5. Run it again with the relay up.

**Right answer:** Ann is sent the episode, as she is if the relay is up in step 4, or else the state
folder is refused. NOTES.md's rules 5 and 6 say that she's told "even if its events came late or a run
failed", and that a week is marked only after its digests are accepted.

**What it did:** step 5 sent nothing, printed "The week of 2026-11-09 is reported." and exited 0, with
nothing on standard error. The next week's run, given the same row, didn't mention it either. The episode
is lost in the same way if steps 4 and 5 ask for `--week 2026-11-16`.

### For the owner to decide
These follow from README.md or NOTES.md, but could hurt a user. Each was seen.
- **A real burst can go unmentioned if it joins an episode that was already told.** A humidity sensor in
  1-lobby fires every 10 minutes from 9 Nov 05:50, just before the cutoff, for 21 hours, and Ann's digest
  has its first event. A probe trips in 1-office on 10 Nov at 01:00. The episode is under 24 hours, so her
  next digest says "no wet episodes". A trip that comes late, in a longer episode, is in no mail either.
- **Moving the cutoff later can hide a trip as well as a silence.** A sensor in 2-kitchen is stuck from
  6 Nov to 9 Nov 08:50, and a probe trips in 2-hall on 9 Nov at 07:00. Bo is warned of both zones. But if
  the cutoff moves from 06:00 to 09:00 after the week of 2 Nov is mailed, he gets "no wet episodes".
  README.md gives this limit only for silences, where the owner has accepted it.
- **Correcting a mistyped new name mails old episodes again.** Rename 1-office to "1-anex", do a real
  run, and then correct it to "1-annex" with just "1-office" under `formerly`. Given the whole log, the
  run sends that zone's old episodes as additions, with no notice.
- **A join is taken for a rename.** While Cy's mail is refused, with an episode in 2-hall, remove 2-hall
  and list it under 1-lobby's `formerly`. The week is then reported, and Ann never hears of the episode.
- **Starting from an old week can flood the wardens.** With a listed sensor and one event dated 1970, a
  first dry run says "start with --week 1969-12-29". That's refused as stale, and suggests
  `--allow-silence`. After that, the run for 2026-11-02 sent 8,898 mails, three for each week between.
- **A stale export holds up earlier mail.** A digest with a real episode, held because the relay was down,
  isn't sent while the next week's export is refused.
- **One event dated 2099 keeps its zone in the site file until then.** Removing the zone is exit 2.
- **Two stray quotes can swallow rows.** If one row's sensor begins with `"` and a later row's ends with
  one, all between is read as one sensor's name. A trip in 3-plant was lost that way, with exit 0. It's
  valid CSV, but a sensor's name with a line break in it could be refused.

### What else was tried, and was right
- 1,200 random histories of seven runs each, against a separate model of the episodes, their weeks and
  the number of silences. They had renames, mixed names, ties, late rows, steps of exactly the gap, clock
  changes in three time zones, refused mail and a relay that's down. Dry runs matched the mail.
- Bad `formerly` lists, and renaming a zone back.
- Exports with a byte-order mark, CRLF, control characters, a 5,000-letter name or the years 1 and 9998,
  and ones that were empty, cut short, given twice or piped in. The largest gap, and odd names in headers.
- Eight runs at once, a kill in the middle of a mail, a linked state folder and a ledger cut short.
- A relay with a size limit, one that loses its answer, and refusals with 421, 451, 530 and 550.
- test/large.py's million events took 6 seconds. Catching up three years for 100 wardens took 22 seconds,
  or 77 if one address is refused throughout.

TLS, logins and state saved by earlier versions weren't tried.

## 2027-01-07, a second review, at 84326e6
This one looked where the first didn't. It found two small bugs. Both need a state folder that an early
version saved, and a new warden. The first review's bug is still there. Cases use example/site.json and
a fake relay, and the earlier versions were built from their commits.

Both bugs begin with these steps:
1. With the earlier version, run `--week 2026-11-02` on `2026-11-09T05:55:00Z,1-lobby,d,humidity_rise`.
   Ann is sent the episode.
2. Replace Ann with Dee in the site file, and add the row `2026-11-09T06:05:00Z,1-office,p,probe_trip`.

### Bug 1: a refused addition that 0e49bbc queued is dropped when the address is mended
3. Give Dee's address as dea@example.com, which the relay refuses. Still with 0e49bbc, run
   `--week 2026-11-09`. It exits 1, and holds an addition for her.
4. Mend the address to dee@example.com, and run that week again with today's program.

**Right answer:** Dee is sent the addition, as she is if 3d36b88 or today's program does steps 1 and 3.
NOTES.md says that a refused week goes to "a new warden or a mended address", and see its rules 5 and 6.

**What it did:** it sent her just "week of 2026-11-09: no wet episodes", and exited 0 with nothing on
standard error. The next week's run didn't mention the trip either, so nobody was told of it.

### Bug 2: after an upgrade from 5f6f99d, a new warden isn't told of a new trip in a reported episode
3. Having done step 1 with 5f6f99d, run `--week 2026-11-09` with today's program.

**Right answer:** Dee is sent an addition, as she is if 0e49bbc or today's program does step 1. By
NOTES.md, a new warden is told of a reported episode when it has a new event on their floor, and each run
"errs toward telling". Neither it nor README.md makes an exception for older state.

**What it did:** the same as in bug 1. A comment in src/ledger.stet shows that this may be meant, so the
owner may prefer to have it listed as a limit.

### For the owner to decide
These follow from README.md or NOTES.md, but could hurt a user. Each was seen, on today's program alone.
- **Listing a sensor can make a forgotten export lose a warning for good.** List a sensor in 1-lobby that
  checks in every six hours. One in 2-kitchen is stuck from 6 to 12 Nov, and a probe trips in 2-hall on
  the 11th. Run the weeks of 2 and 16 Nov, each with its own export. Only the week that's asked for is
  checked for a stale export, so the week of 9 Nov is mailed too, with no rows at all: Ann gets a false
  silence, and Bo "no wet episodes". Running that week with its export then says "already reported".
  With no sensor listed, the same three runs warn Bo of both zones.
- **With no sensor listed, a week whose export was forgotten is passed over without a word.** The run
  for 16 Nov, after that for 2 Nov, exits 0 and never mentions 9 Nov. So if the whole state folder is
  restored from before that week, as README.md advises, mail that was held for it is gone with no notice.
- **A digest that went to a wrong address can't be sent again.** A relay may accept anne@example.com and
  bounce it later. Once the address is mended, the run says "already reported", and Ann never gets it.
- **A state folder isn't tied to its building.** Run a second site file, with another name and other
  wardens, on the same folder. A dry week is "already reported", so its wardens get nothing. If the zones'
  names match, the first building's held episode goes to the second's warden, under the second's name,
  and the first's warden never gets it.
- **After the cutoff's day moves, a digest can deny an episode.** Ann is told of a trip on Sat 7 Nov, and
  the cutoff moves to Friday. Her digest for 6 to 13 Nov says "No wet episode that began in this week is
  known to have touched your zones."
- **"Last heard" has no year.** A sensor last heard on 5 Nov 2025 shows as "Wed 5 Nov 10:00 GMT" in the
  digest for 2 to 9 Nov 2026, so one that's been dead for a year looks four days silent.
- **A relay without TLS gives a baffling message.** With `SMTP_LOGIN` set, it's rightly refused, but as
  `can't use the mail relay: 250 x\x0aAUTH PLAIN\x0aHELP`, which is just the relay's answer to EHLO.

### What else was tried, and was right
- STARTTLS and port 465, PLAIN and LOGIN, odd and wrong passwords, and certificates that are untrusted or
  for another host. No password was sent in the clear or printed. A relay that hangs up, refuses or talks
  nonsense at each step.
- 7,000 random histories of eleven runs, checked for lost, repeated and misdirected episodes and for the
  rows of their tables. Wardens, addresses, floors, neighbors, names, the gap, the cutoff and the time zone
  changed while mail was refused or cut off, and 5,000 began on one of five earlier versions. Six failed,
  all with state from 5f6f99d, and they led to bug 2. The site never changed under an earlier version, and
  no zone was removed.
- 1,000 more, against a separate model of every row of the warnings and silences, with missed weeks, early
  and late rows, changing lists of sensors and clock changes.
- Every Unicode character in a sensor's name, saved and then mailed. Fractions of a second, and odd
  offsets, addresses, cutoffs and paths to the state folder.
- SIGINT, SIGTERM and SIGHUP during a mail, the state folder moved during a run, and a ledger too large to
  save. The next run finished the job each time.
- A year of hourly check-ins from 1,000 sensors took 13 seconds and 3.5 GB. Catching up a year for 101
  wardens, with two refused throughout, took 29 seconds. A site of 20,000 zones took 2.

A wrong clock on the machine itself wasn't tried.
