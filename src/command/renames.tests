// Zones that are renamed.
import server/scenarios { CommandResult, run_command, set_peer, write_file }
import ../main { with_tool }
import ../samples { site_json }
import ./helpers {
  after_cutoff, bodies, check_ins, command, distinct_mails, every_12_hours, header, inbox,
  no_episode, preview_of, printed, refusal, silent, site_listing, still_wet, stuck_sensor,
  with_annex, with_gap,
}
import ./older_state { write_unstamped_state }

test "an export may mix a zone's names, and the mail shows the current one" with scenarios {
  with_tool(() => {
    site_file = with_annex().replace(`"name": "2-hall"`, `"name": "2-hall", "formerly": []`)
    rows = """
      2026-11-03T10:00:00Z,2-kitchen,probe-201,probe_trip
      2026-11-03T10:10:00Z,1-office,damp-102,humidity_rise
      2026-11-03T10:25:00Z,1-annex,probe-102,probe_trip
      2026-11-05T14:00:00Z,1-office,probe-102,probe_trip

      """
    to_bo = """
      1. Began Tue 3 Nov 10:00 GMT, last event Tue 3 Nov 10:25 GMT

         Zone       Floor  First      Last       Probe trips  Humidity rises  Sensors
         2-kitchen  2      Tue 10:00  Tue 10:00            1               0  probe-201
         1-annex    1      Tue 10:10  Tue 10:25            1               1  damp-102, probe-102

      """
    to_ann = """
      {to_bo}
      2. Began Thu 5 Nov 14:00 GMT, last event Thu 5 Nov 14:00 GMT

         Zone     Floor  First      Last       Probe trips  Humidity rises  Sensors
         1-annex  1      Thu 14:00  Thu 14:00            1               0  probe-102

      """

    // A row that's given under both names is one event.
    repeats = each("", rows.replace("1-office", "1-annex"))
    expect preview_of(2, site_file, rows + repeats)
      == printed("Ann", "1", 2, "2 wet episodes", to_ann)
        + printed("Bo", "2", 2, "1 wet episode", to_bo)
        + printed("Cy", "3", 2)
  })
}

test "a warning has one row for a sensor under all its zone's names, sorted by the current one"
    with scenarios {
  with_tool(() => {
    site_file = with_annex(with_gap(24h), `"1-office", "1-store"`)
    rows = """
      2026-11-01T08:00:00Z,1-store,damp-102,humidity_rise
      2026-11-02T07:00:00Z,1-office,damp-102,humidity_rise
      2026-11-02T20:00:00Z,1-lobby,probe-101,probe_trip
      2026-11-03T09:00:00Z,1-annex,damp-102,humidity_rise
      """
    to_ann = """
      {no_episode}
      {still_wet}
         Zone     Floor  Sensor     First                Last                 Probe trips  Humidity rises
         1-annex  1      damp-102   Mon 2 Nov 07:00 GMT  Tue 3 Nov 09:00 GMT            0               2
         1-lobby  1      probe-101  Mon 2 Nov 20:00 GMT  Mon 2 Nov 20:00 GMT            1               0

      """
    expect preview_of(2, site_file, rows)
      == printed("Ann", "1", 2, "no new wet episodes, 2 zones still wet", to_ann)
        + printed("Bo", "2", 2)
        + printed("Cy", "3", 2)
  })
}

test "a sensor is heard under any of its zone's names" with scenarios {
  with_tool(() => {
    site_file =
      site_listing([("1-lobby", `"probe-101"`), ("1-office", `"damp-102", "probe-102"`)], 72)
    rows = """
      2026-11-03T06:00:00Z,1-office,probe-102,check_in
      2026-11-05T18:00:00Z,1-annex,probe-102,check_in
      2026-11-08T06:00:00Z,1-office,probe-102,check_in
      2026-11-03T07:00:00Z,1-office,damp-102,check_in
      2026-11-07T07:00:00Z,1-annex,damp-102,check_in
      2026-11-04T08:00:00Z,1-lobby,probe-101,check_in
      """
    to_ann = """
      {no_episode}
      {silent}
         Zone     Floor  Sensor     Last heard           Heard again
         1-annex  1      damp-102   Tue 3 Nov 07:00 GMT  Sat 7 Nov 07:00 GMT
         1-lobby  1      probe-101  Wed 4 Nov 08:00 GMT  not this week

      """
    expect preview_of(2, with_annex(site_file), rows)
      == printed("Ann", "1", 2, "no wet episodes, 2 sensors silent", to_ann)
        + printed("Bo", "2", 2)
        + printed("Cy", "3", 2)
  })
}

const ahead_in_office = "2099-01-01T00:00:00Z,1-office,probe-102,probe_trip\n"
const ahead_in_annex_notice = "wet-digest: 1 event is dated more than 24 hours ahead, so a clock may be wrong: the latest is 2099-01-01 00:00 GMT, in 1-annex, from probe-102\n"

test "a notice gives a zone's current name" with scenarios {
  with_tool(() => {
    write_file("site.json", with_annex())
    write_file("ahead.csv", header + ahead_in_office)
    expect run_command("{command} --week 2026-11-02 --dry-run ahead.csv") == CommandResult {
      stdout: printed("Ann", "1", 2) + printed("Bo", "2", 2) + printed("Cy", "3", 2),
      stderr: ahead_in_annex_notice,
    }
  })
}

test "a former name that's misused is refused, and so is a row that misspells one" with scenarios {
  with_tool(() => {
    write_file("lobby.csv", "{header}2026-11-03T10:00:00Z,1-lobby,probe-101,probe_trip\n")
    (site_file, complaint) = each(
      (
        with_annex().replace(`["2-hall", "1-annex"]`, `["2-hall", "1-office"]`),
        `"2-kitchen" is adjacent to "1-office", which isn't a zone`,
      ),
      (
        with_annex(formerly: `"1-office", "3-plant"`),
        `the former name "3-plant" is also a zone's current name`,
      ),
      (
        with_annex(formerly: `"1-office", "old-store"`)
          .replace(`"floor": "3"`, `"floor": "3", "formerly": ["old-store"]`),
        `the former name "old-store" is listed twice`,
      ),
    )
    write_file("site.json", site_file)
    expect run_command("{command} --week 2026-11-02 --dry-run lobby.csv")
      == refusal(2, "site.json: {complaint}")

    write_file("site.json", with_annex())
    write_file("bad.csv", "{header}2026-11-03T10:00:00Z,1-Office,probe-102,probe_trip\n")
    expect run_command("{command} --week 2026-11-02 --dry-run bad.csv")
      == refusal(2, `bad.csv: line 2: the zone "1-Office" isn't in the site file`)
  })
}

test "an episode that was reported before a rename isn't told again, even as it grows"
    with scenarios {
  with_tool(() => {
    write_file("office.csv", "{header}2027-02-22T05:55:00Z,1-office,p1,probe_trip\n")
    expect run_command("{command} --week 2027-02-15 office.csv").exit_code == 0

    write_file("site.json", with_annex())
    write_file(
      "annex.csv",
      header + """
        2027-02-22T06:05:00Z,1-annex,h1,humidity_rise
        2027-02-22T06:10:00Z,2-kitchen,p2,probe_trip
        """,
    )
    expect run_command("{command} {each("annex.csv", "office.csv annex.csv")}").exit_code == 0
    expect inbox("ann") == ["2027-02-15: 1 wet episode", "2027-02-22: no wet episodes"]
    expect inbox("bo") == [
      "2027-02-15: no wet episodes",
      "2027-02-15 (addition): 1 wet episode",
      "2027-02-22: no wet episodes",
    ]
    expect bodies("bo")[1]
      .contains("1-annex    1      Mon 05:55  Mon 06:05            1               1  p1, h1")
  })
}

test "a saved event that isn't due yet is one event, under its zone's new name" with scenarios {
  with_tool(() => {
    write_file("ahead.csv", header + ahead_in_office)
    expect run_command("{command} ahead.csv").exit_code == 0

    write_file("site.json", with_annex())
    result = run_command("{command} {each("ahead.csv", "before.csv --week 2027-02-15")}")
    expect result.exit_code == 0 and result.stderr == ahead_in_annex_notice
  })
}

test "a silence is measured from a check-in that was saved under a former name" with scenarios {
  with_tool(() => {
    site_file = site_listing([("1-office", `"p"`)], 72)
    write_file("site.json", site_file)
    write_file("events.csv", header + check_ins("1-office,p", "12:00", [10, 13, 15]))
    expect run_command("{command} --week 2026-11-09 events.csv").exit_code == 0

    expect preview_of(16, with_annex(site_file), check_ins("1-annex,p", "12:00", [19, 22]))
      .contains("1-annex  1      p       Sun 15 Nov 12:00 GMT  Thu 19 Nov 12:00 GMT\n")
  })
}

test "whoever was told of an episode under either name isn't told again" with scenarios {
  with_tool(() => {
    expect run_command("{command} --week 2027-02-22 after.csv").exit_code == 0

    // The zone was once renamed by editing the export, while Dee stood in for Ann.
    write_file("site.json", site_json.replace("1-office", "1-annex").replace("ann@", "dee@"))
    write_file("edited.csv", header + after_cutoff.replace("1-office", "1-annex"))
    expect run_command("{command} edited.csv").exit_code == 0

    write_file("site.json", with_annex().replace("ann@", each("ann@", "dee@")))
    write_file("more.csv", "{header}2027-02-22T06:10:00Z,1-annex,p1,probe_trip\n")
    expect run_command("{command} after.csv more.csv")
      == CommandResult { stdout: "The week of 2027-02-22 is already reported.\n" }
  })
}

// In the week of the 9th, two episodes begin at one instant, and one of them in two zones at once.
// The lobby and the office also have a row each in the warning, and two silences.
fn write_busy_week() -> Text {
  write_file(
    "busy.csv",
    header
      + stuck_sensor("1-lobby", "p", "2026-11-08T12:00:00Z", 4)
      + stuck_sensor("1-office", "p", "2026-11-08T12:00:00Z", 4)
      + """
        2026-11-13T10:00:00Z,1-lobby,p,probe_trip
        2026-11-13T10:00:00Z,1-office,p,probe_trip
        2026-11-13T10:00:00Z,1-basin,p,probe_trip
        2026-11-16T05:00:00Z,3-plant,p,check_in

        """,
  )
  with_gap(12h, site_listing([("1-lobby", `"p"`), ("1-office", `"p"`)]))
    .replace(`"zones": [`, `"zones": [{ "name": "1-basin", "floor": "1" },`)
}

const busy_week = "--week 2026-11-09 busy.csv"

test "mail that's held across a rename reads as if the zone had always had its new name"
    with scenarios {
  with_tool(() => {
    site_file = write_busy_week()
    write_file("site.json", site_file)
    set_peer("smtp", :down)
    expect run_command("{command} {busy_week}").exit_code == 1

    write_file("site.json", with_annex(site_file))
    if each(false, true) { expect run_command("{command} {busy_week}").exit_code == 1 }

    held = run_command("{command} {busy_week} --dry-run")
    expect held == run_command("--site site.json --state fresh {busy_week} --dry-run")
    expect held.stdout.lines().filter(line => line.starts_with("   1-")).map(line => line[5..10])
      == ["annex", "lobby", "basin", "annex", "lobby", "annex", "annex", "lobby", "lobby"]
  })
}

// Leaves the busy week unfinished, as if only Ann's digest had been accepted. Then the office is
// renamed, and a run saves the ledger with its new name but gets no mail out.
fn rename_after_anns_receipt() {
  site_file = write_busy_week()
  write_file("site.json", site_file)
  set_peer("smtp", :down)
  expect run_command("{command} {busy_week}").exit_code == 1
  write_unstamped_state(
    `{"receipts":[{"week":"2026-11-09","batch":1,"warden":"ann@example.com","zones":["1-basin","1-lobby","1-office"]}]}`
  )

  write_file("site.json", with_annex(site_file))
  if each(false, true) { expect run_command("{command} {busy_week}").exit_code == 1 }
  set_peer("smtp", :ok)
}

test "whatever fails, a digest that was accepted before a rename isn't sent again" with scenarios {
  with_tool(() => {
    rename_after_anns_receipt()
    _ = simulate(() => run_command("{command} {busy_week}"))
    expect run_command("{command} {busy_week}").exit_code == 0
    expect inbox("ann") == []
    expect distinct_mails("bo") == ["Harbour House, week of 2026-11-09: no wet episodes"]
  })
}

// A row from November 2026, on a grid that's coarse enough for ties and for long episodes.
data GridRow {
  zone: GridZone,
  step: GridStep,
  is_check_in: Bool,
  has_former_name: Bool,  // Once the office is renamed, its rows may still call it that.
}

type GridZone = lobby | office | kitchen
type GridStep = Int where 0 <= it <= 7
data GridRun { rows: List<GridRow>, is_next_week: Bool, is_relay_down: Bool }
type GridRuns = List<GridRun> where it.size <= 2 and it.all(run => run.rows.size <= 8)

fn GridRow.line(self, office: Str) -> Text {
  zone = match @zone {
    :lobby => "1-lobby"
    :office => office
    :kitchen => "2-kitchen"
  }

  moment = every_12_hours("2026-11-07T12:00:00Z", 8)[@step]
  "{moment},{zone},p,{if @is_check_in { "check_in" } else { "probe_trip" }}\n"
}

// Returns what a dry run prints, and then a real one. Each folder has its own site and state.
fn run_in(folder: Str, day: Int, site_file: Str, lines: [Text]) -> (CommandResult, CommandResult) {
  write_file("{folder}/site.json", site_file)
  write_file("{folder}/events.csv", header + lines.join(""))
  arguments = "--site {folder}/site.json --state {folder}/state --week 2026-11-{day.zero_pad(2)} --allow-silence {folder}/events.csv"
  (run_command("{arguments} --dry-run"), run_command(arguments))
}

test "after a rename, the mail is that of a zone that always had its new name" (
  before: GridRuns,
  after: GridRuns,
) with scenarios {
  set_time_limit(120s)
  with_tool(() => {
    old_site = with_gap(12h, site_listing([("1-lobby", `"p"`), ("1-office", `"p"`)]))
    var day = 2
    for i, run in before
        + after
        + [GridRun { rows: [], is_next_week: true, is_relay_down: false }] {
      if run.is_next_week { day = min(day + 7, 16) }
      set_peer("smtp", if run.is_relay_down { :down } else { :ok }, optional: true)

      is_renamed = i >= before.size
      (preview, result) = run_in(
        "renamed",
        day,
        if is_renamed { with_annex(old_site) } else { old_site },
        run.rows.map(
          row => row.line(
            if is_renamed and not row.has_former_name { "1-annex" } else { "1-office" }
          )
        ),
      )
      (expected_preview, expected_result) = run_in(
        "always",
        day,
        old_site.replace("1-office", "1-annex"),
        run.rows.map(row => row.line("1-annex")),
      )

      expect preview.exit_code == 0 and result == expected_result
      if is_renamed { expect preview == expected_preview }
    }
  })
}
