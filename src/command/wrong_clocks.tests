// Events that are dated too early or too late to report: their notices, and removing their zones.
import server/scenarios { CommandResult, run_command, write_file }
import ../main { with_tool }
import ../samples { site_json }
import ../weeks
import ./helpers { command, header, inbox, mail_week_of_2_november, printed, saved_file }

// Checks that an event at this time is left out, and then mailed by doing what the notice says.
fn expect_notice_can_be_followed(clock: Str) {
  write_file("old.csv", "{header}{clock},3-plant,p3,probe_trip\n")
  week = run_command("{command} old.csv").stderr.words().last() else "none"
  followed = run_command("{command} --week {week} old.csv")
  expect followed.exit_code == 0 and followed.stderr == ""
  expect inbox("cy").last() == "{week}: 1 wet episode"
}

test "an event from a clock that was never set can be mailed" with scenarios {
  with_tool(() => expect_notice_can_be_followed("0001-01-01T00:00:00Z"))
}

test "the notice's week can be asked for, whatever the cutoff and the time zone" with scenarios {
  with_tool(() => {
    write_file(
      "site.json",
      site_json
        .replace("monday", each(weeks.Weekday.all).name)
        .replace("Europe/London", each("Etc/GMT+12", "Etc/GMT-14")),
    )
    expect_notice_can_be_followed(each("0001-01-01T00:00:00Z", "1970-01-01T00:00:00Z"))
  })
}

test "an event that's dated years ahead gets a notice at every run" with scenarios {
  with_tool(() => {
    write_file("ahead.csv", "{header}2099-01-01T12:00:00Z,1-lobby,probe-101,probe_trip\n")
    write_file("dry.csv", header)
    for arguments in ["--dry-run ahead.csv", "ahead.csv", "dry.csv", "--dry-run dry.csv"] {
      result = run_command("{command} {arguments}")
      expect result.exit_code == 0
      expect result.stderr
        == "wet-digest: 1 event is dated more than 24 hours ahead, so a clock may be wrong: the latest is 2099-01-01 12:00 GMT, in 1-lobby, from probe-101\n"
    }
  })
}

test "an event from 1970 doesn't hide that a real episode is left out too" with scenarios {
  with_tool(() => {
    write_file(
      "old.csv",
      "{header}1970-01-01T00:00:00Z,1-lobby,probe-101,probe_trip\n2026-10-27T10:00:00Z,3-plant,probe-301,probe_trip\n",
    )
    result = run_command("{command} --week 2026-11-02 --dry-run old.csv")
    expect result.exit_code == 0
    expect result.stderr
      == "wet-digest: episodes that began before the first reported week are left out (2 in all, the latest in the week of 2026-10-26): to mail them, start with --week 1969-12-29\n"
  })
}

// When a trip may be dated, in order, and what a run for the week of 22 February does with it.
table Dated | clock: Str         | left_out_week: Str | is_ahead: Bool {
  never_set | "1970-01-01T00:00" | "1969-12-29"       | false
  last_year | "2026-10-27T10:00" | "2026-10-26"       | false
  next_day  | "2026-10-28T10:00" | "2026-10-26"       | false
  in_week   | "2027-02-23T10:00" | ""                 | false
  tomorrow  | "2027-03-02T08:55" | ""                 | false
  too_soon  | "2027-03-02T09:05" | ""                 | true
  far_ahead | "2099-01-01T12:00" | ""                 | true
}

fn rows_of(dates: [Dated]) -> Text {
  header + dates.map(date => "{date.clock}:00Z,3-plant,{date.name},probe_trip\n").join("")
}

test "whatever the clocks say, the notices count all that's left out or dated ahead" (
  earlier: List<Dated>,
  later: List<Dated>,
  is_dry_run: Bool,
) with scenarios {
  with_tool(() => {
    write_file("earlier.csv", rows_of(earlier))
    write_file("later.csv", rows_of(later))
    expect run_command("{command} earlier.csv").exit_code == 0
    result = run_command("{command} {if is_dry_run { "--dry-run " } else { "" }}later.csv")
    expect result.exit_code == 0

    known = Dated.all.filter(date => earlier.has(date) or later.has(date))
    ahead = known.filter(date => date.is_ahead)
    left_out = known.map(date => date.left_out_week).filter(week => week != "")
    expect result.stderr.lines().size == min(ahead.size, 1) + min(left_out.size, 1)
    if ahead.last() is some(latest) {
      expect result.stderr.contains("wet-digest: {ahead.size} event")
      expect result.stderr.contains(
        "{latest.clock.replace("T", " ")} GMT, in 3-plant, from {latest.name}\n"
      )
    }

    if left_out.last() is some(latest) {
      expect result.stderr.contains("({left_out.size} in all, the latest in the week of {latest})")
      expect result.stderr.contains("--week {left_out[0]}\n")
    }
  })
}

test "a check-in brings no notice, whatever its date" with scenarios {
  with_tool(() => {
    write_file("odd.csv", rows_of(Dated.all).replace("probe_trip", "check_in"))
    result = run_command("{command} odd.csv")
    expect result.exit_code == 0 and result.stderr == ""
  })
}

// Saves trips in the plant room at these times, and then gives floor 3 a roof in its place.
fn remove_plant_room_after(times: [Str]) {
  mail_week_of_2_november(times.map(time => "{time}:00Z,3-plant,probe-301,probe_trip\n").join(""))
  write_file("site.json", site_json.replace("3-plant", "3-roof"))
  write_file("roof.csv", "{header}2026-11-10T10:00:00Z,3-roof,probe-302,probe_trip\n")
}

fn forgetting(zone: Str, count: Int) -> Text {
  "wet-digest: the zone \"{zone}\" has left the site file, so a real run forgets its {count} event{if count == 1 { "" } else { "s" }} dated too early or too late to report\n"
}

test "events dated 1970 and 2099 don't hold their zone, and a real run forgets them"
    with scenarios {
  with_tool(() => {
    remove_plant_room_after(["1970-01-01T00:00", "2099-01-01T00:00"])
    to_cy = """
      1. Began Tue 10 Nov 10:00 GMT, last event Tue 10 Nov 10:00 GMT

         Zone    Floor  First      Last       Probe trips  Humidity rises  Sensors
         3-roof  3      Tue 10:00  Tue 10:00            1               0  probe-302

      """
    arguments = "{command} --week 2026-11-09 roof.csv"
    expect run_command("{arguments} --dry-run") == CommandResult {
      stdout: printed("Ann", "1", 9)
        + printed("Bo", "2", 9)
        + printed("Cy", "3", 9, "1 wet episode", to_cy),
      stderr: forgetting("3-plant", 2),
    }

    result = run_command(arguments)
    expect result.exit_code == 0 and result.stderr == forgetting("3-plant", 2)
    expect run_command(arguments).stderr == "" and not saved_file("ledger.json").contains("3-plant")
  })
}

test "an event that will be due still holds its zone, and the refused run forgets nothing"
    with scenarios {
  with_tool(() => {
    remove_plant_room_after(["1970-01-01T00:00", "2026-11-17T10:00", "2099-01-01T00:00"])
    saved = saved_file("ledger.json")
    result = run_command("{command} --week 2026-11-09{each("", " --dry-run")} roof.csv")
    expect result.exit_code == 2 and result.stdout == "" and saved_file("ledger.json") == saved
    expect result.stderr.contains(`"3-plant" has events`) and not result.stderr.contains("forgets")
  })
}

test "a run that's refused for a removed zone still says what's dated ahead there" with scenarios {
  with_tool(() => {
    write_file("ahead.csv", rows_of([:tomorrow, :far_ahead]))
    expect run_command("{command} ahead.csv").exit_code == 0

    write_file("site.json", site_json.replace("3-plant", "3-roof"))
    result = run_command("{command} log.csv")
    expect result.exit_code == 2 and result.stderr.contains("2099-01-01 12:00 GMT, in 3-plant")
  })
}

// Whether a run on 1 March has a trip of this date still to report, if the earliest week that's
// asked for is that of 22 February, or else that of 26 October.
fn Dated.is_still_due(self, goes_back: Bool) -> Bool {
  self is :tomorrow or (goes_back and self is :last_year | :next_day)
}

type Dates = List<Dated> where it.size <= 3

test "a removed zone is held just by the events still due, and only its others are forgotten" (
  in_plant: Dates,
  in_lobby: Dates,
  is_lobby_removed: Bool,
  goes_back: Bool,
  is_dry_run: Bool,
) with scenarios {
  with_tool(() => {
    write_file("plant.csv", rows_of(in_plant))
    write_file("lobby.csv", rows_of(in_lobby).replace("3-plant", "1-lobby"))
    expect run_command("{command} plant.csv lobby.csv").exit_code == 0
    saved = saved_file("ledger.json")

    site_file = site_json.replace("3-plant", "3-roof")
    write_file(
      "site.json",
      if is_lobby_removed { site_file.replace("1-lobby", "1-porch") } else { site_file },
    )
    write_file("dry.csv", header)
    result = run_command(
      "{command} dry.csv{if goes_back { " --week 2026-10-26" } else { "" }}{if is_dry_run { " --dry-run" } else { "" }}"
    )

    var notices = "", is_held = false, kept = List<Dated>()
    for (zone, dates, is_removed) in [
      ("1-lobby", in_lobby, is_lobby_removed),
      ("3-plant", in_plant, true),
    ] {
      unreported = Dated.all.filter(date => dates.has(date) and date is not :in_week)
      if not is_removed {
        kept = unreported
      } else if unreported.any(date => date.is_still_due(goes_back)) {
        is_held = true
      } else if not unreported.is_empty() {
        notices.add(forgetting(zone, unreported.size))
      }
    }

    expect result.exit_code == if is_held { 2 } else { 0 }
    if is_held or is_dry_run { expect saved_file("ledger.json") == saved }
    if is_held {
      expect not result.stderr.contains("forgets")
      return
    }

    // The other notices count what's kept, and nothing else.
    ahead = kept.count(date => date.is_ahead)
    left_out = kept.count(date => date.left_out_week != "" and not date.is_still_due(goes_back))
    expect result.stderr.contains(notices)
    expect result.stderr.lines().size == notices.count("\n") + min(ahead, 1) + min(left_out, 1)
    if ahead > 0 { expect result.stderr.contains("wet-digest: {ahead} event") }
    if left_out > 0 { expect result.stderr.contains("({left_out} in all") }
    if is_dry_run { return }

    for date in Dated.all {
      is_known = in_plant.has(date) or in_lobby.has(date)
      expect saved_file("ledger.json").contains("\"sensor\":\"{date.name}\"")
        == (kept.has(date) or (date is :in_week and is_known))
    }
  })
}
