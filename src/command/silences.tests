// Check-ins, and the sensors that went silent.
import server/scenarios { read_file, run_command, set_peer, write_file }
import ../main { with_tool }
import ../samples { site_json }
import ./helpers {
  bodies, check_ins, command, distinct_mails, header, inbox, no_episode, preview_of, printed,
  refusal, silent, site_listing, still_wet, stuck_sensor, with_gap,
}
import ./older_state { write_state_before_check_ins }

test "a check-in links no events, and doesn't show that an episode is over" with scenarios {
  with_tool(() => {
    rows = """
      2026-11-10T10:00:00Z,1-lobby,probe-101,probe_trip
      2026-11-10T10:10:00Z,1-lobby,probe-101,check_in
      2026-11-10T10:20:00Z,1-lobby,probe-101,probe_trip
      2026-11-11T10:00:00Z,2-kitchen,probe-201,check_in
      2026-11-16T05:55:00Z,3-plant,damp-301,humidity_rise
      2026-11-16T06:05:00Z,3-plant,damp-301,check_in
      2026-11-16T08:00:00Z,3-plant,damp-301,check_in
      2026-11-16T09:00:00Z,2-kitchen,probe-201,check_in
      """
    to_ann = """
      1. Began Tue 10 Nov 10:00 GMT, last event Tue 10 Nov 10:00 GMT

         Zone     Floor  First      Last       Probe trips  Humidity rises  Sensors
         1-lobby  1      Tue 10:00  Tue 10:00            1               0  probe-101

      2. Began Tue 10 Nov 10:20 GMT, last event Tue 10 Nov 10:20 GMT

         Zone     Floor  First      Last       Probe trips  Humidity rises  Sensors
         1-lobby  1      Tue 10:20  Tue 10:20            1               0  probe-101

      """
    to_cy = """
      1. Began Mon 16 Nov 05:55 GMT, last event Mon 16 Nov 05:55 GMT
         It may still be going, and won't be reported to you again.

         Zone     Floor  First      Last       Probe trips  Humidity rises  Sensors
         3-plant  3      Mon 05:55  Mon 05:55            0               1  damp-301

      """
    expect preview_of(9, site_json, rows)
      == printed("Ann", "1", 9, "2 wet episodes", to_ann)
        + printed("Bo", "2", 9)
        + printed("Cy", "3", 9, "1 wet episode", to_cy)
  })
}

test "each warden is told which of their listed sensors went silent" with scenarios {
  with_tool(() => {
    site_file = site_listing(
      [
        ("1-lobby", `"probe-101", "damp-101"`),
        ("2-kitchen", `"probe-201"`),
        ("2-hall", `"damp-202"`),
        ("3-plant", `"damp-301"`),
      ],
      30,
    )
    rows = check_ins("1-lobby,damp-101", "12:00", [9, 10, 11, 12, 13, 14, 15])
      + check_ins("1-lobby,probe-101", "12:00", [9, 10, 11])
      + check_ins("2-kitchen,probe-201", "12:00", [9, 10, 13, 14, 15])
      + check_ins("3-plant,damp-301", "12:00", [9, 10, 11, 12, 13, 14, 15])
      + check_ins("3-plant,spare-302", "12:00", [9])
      + "2026-11-12T03:00:00Z,1-office,probe-103,probe_trip\n"
    to_ann = """
      1. Began Thu 12 Nov 03:00 GMT, last event Thu 12 Nov 03:00 GMT

         Zone      Floor  First      Last       Probe trips  Humidity rises  Sensors
         1-office  1      Thu 03:00  Thu 03:00            1               0  probe-103

      {silent}
         Zone     Floor  Sensor     Last heard            Heard again
         1-lobby  1      probe-101  Wed 11 Nov 12:00 GMT  not this week

      """
    to_bo = """
      {no_episode}
      {silent}
         Zone       Floor  Sensor     Last heard            Heard again
         2-hall     2      damp-202   not this week         not this week
         2-kitchen  2      probe-201  Tue 10 Nov 12:00 GMT  Fri 13 Nov 12:00 GMT

      """
    expect preview_of(9, site_file, rows)
      == printed("Ann", "1", 9, "1 wet episode, 1 sensor silent", to_ann)
        + printed("Bo", "2", 9, "no wet episodes, 2 sensors silent", to_bo)
        + printed("Cy", "3", 9)
  })
}

test "a silence is over 24 hours by default, and a sensor with two is counted once" with scenarios {
  with_tool(() => {
    site_file = site_listing([
      ("1-lobby", `"p"`),
      ("1-office", `"p"`),
      ("2-hall", `"damp-202"`),
      ("3-plant", `"damp-301"`),
    ])
    rows = check_ins("1-lobby,p", "06:00", [10, 11, 12, 13, 14, 15])
      + check_ins("1-office,p", "06:00", [9, 11, 12, 13, 14, 16])
      + check_ins("2-hall,damp-202", "12:00", [9, 10, 11, 13, 14, 15])
      + check_ins("3-plant,damp-301", "06:01", [10, 11, 12, 13, 14, 15])
      + "2026-11-10T06:00:01Z,1-office,p,check_in\n"
      + "2026-11-12T12:00:00Z,2-hall,damp-202,humidity_rise\n"
    to_ann = """
      {no_episode}
      {silent}
         Zone      Floor  Sensor  Last heard            Heard again
         1-office  1      p       Mon 9 Nov 06:00 GMT   Tue 10 Nov 06:00 GMT
         1-office  1      p       Sat 14 Nov 06:00 GMT  not this week

      """
    to_bo = """
      1. Began Thu 12 Nov 12:00 GMT, last event Thu 12 Nov 12:00 GMT

         Zone    Floor  First      Last       Probe trips  Humidity rises  Sensors
         2-hall  2      Thu 12:00  Thu 12:00            0               1  damp-202

      """
    to_cy = """
      {no_episode}
      {silent}
         Zone     Floor  Sensor    Last heard     Heard again
         3-plant  3      damp-301  not this week  Tue 10 Nov 06:01 GMT

      """
    expect preview_of(9, site_file, rows)
      == printed("Ann", "1", 9, "no wet episodes, 1 sensor silent", to_ann)
        + printed("Bo", "2", 9, "1 wet episode", to_bo)
        + printed("Cy", "3", 9, "no wet episodes, 1 sensor silent", to_cy)
  })
}

test "a silence may begin in an earlier week, and is elapsed time when the clocks change"
    with scenarios {
  with_tool(() => {
    site_file = site_listing(
      [
        ("1-lobby", `"probe-101"`),
        ("1-office", `"probe-103"`),
        ("2-hall", `"damp-202"`),
        ("3-plant", `"damp-301"`),
      ],
      72,
    )
    write_file("site.json", site_file.replace("monday", "friday"))
    write_file(
      "events.csv",
      header + """
        2026-10-10T09:00:00Z,3-plant,damp-301,humidity_rise
        2026-10-19T12:00:00Z,1-office,probe-103,check_in
        2026-10-21T12:00:00Z,1-lobby,probe-101,check_in
        2026-10-23T05:00:00Z,1-office,probe-103,check_in
        2026-10-23T11:00:00Z,2-hall,damp-202,check_in
        2026-10-24T18:00:00Z,1-lobby,probe-101,check_in
        2026-10-25T09:00:00Z,3-plant,damp-301,check_in
        2026-10-26T05:00:00Z,1-office,probe-103,check_in
        2026-10-26T11:30:00Z,2-hall,damp-202,check_in
        2026-10-27T12:00:00Z,1-lobby,probe-101,check_in
        2026-10-28T09:00:00Z,3-plant,damp-301,check_in
        2026-10-29T05:00:00Z,1-office,probe-103,check_in
        2026-10-29T11:00:00Z,2-hall,damp-202,check_in
        """,
    )
    result = run_command("{command} --week 2026-10-23 --dry-run events.csv")
    expect result.exit_code == 0
    expect result.stdout.lines().filter(line => line.starts_with("   ")) == [
      "   Zone     Floor  Sensor     Last heard            Heard again",
      "   1-lobby  1      probe-101  Wed 21 Oct 13:00 BST  Sat 24 Oct 19:00 BST",
      "   Zone    Floor  Sensor    Last heard            Heard again",
      "   2-hall  2      damp-202  Fri 23 Oct 12:00 BST  Mon 26 Oct 11:30 GMT",
    ]
  })
}

test "the silences come after the warning" with scenarios {
  with_tool(() => {
    site_file = site_listing([("1-lobby", `"damp-101"`), ("1-office", `"probe-103"`)], 96)
    rows = stuck_sensor("1-lobby", "damp-101", "2026-11-08T00:00:00Z", 4) + """
      2026-11-05T12:00:00Z,1-office,probe-103,check_in
      2026-11-09T09:00:00Z,1-lobby,damp-101,check_in
      2026-11-12T12:00:00Z,1-lobby,damp-101,check_in
      2026-11-14T03:00:00Z,1-office,probe-103,probe_trip
      """
    to_ann = """
      1. Began Sat 14 Nov 03:00 GMT, last event Sat 14 Nov 03:00 GMT

         Zone      Floor  First      Last       Probe trips  Humidity rises  Sensors
         1-office  1      Sat 03:00  Sat 03:00            1               0  probe-103

      {still_wet}
         Zone     Floor  Sensor    First                Last                 Probe trips  Humidity rises
         1-lobby  1      damp-101  Mon 9 Nov 12:00 GMT  Mon 9 Nov 12:00 GMT            0               1

      {silent}
         Zone      Floor  Sensor     Last heard           Heard again
         1-office  1      probe-103  Thu 5 Nov 12:00 GMT  Sat 14 Nov 03:00 GMT

      """
    expect preview_of(9, with_gap(12h, site_file), rows)
      == printed("Ann", "1", 9, "1 new wet episode, 1 zone still wet, 1 sensor silent", to_ann)
        + printed("Bo", "2", 9)
        + printed("Cy", "3", 9)
  })
}

// Writes a site with the plant room's sensor, and its rows for the week of the 9th. It's silent
// from the 10th to the 15th.
fn write_silent_plant_room() {
  write_file("site.json", site_listing([("3-plant", `"damp-301"`)], 72))
  write_file("events.csv", header + check_ins("3-plant,damp-301", "12:00", [10, 15]))
  write_file("dry.csv", header)
}

test "a silence is fixed when it's queued, and goes to whoever has its zone by then"
    with scenarios {
  with_tool(() => {
    write_silent_plant_room()
    set_peer("smtp", :down)
    expect run_command("{command} --week 2026-11-09 events.csv").exit_code == 1

    // This fills the silence, and its sensor is no longer listed.
    write_file("late.csv", "{header}2026-11-13T00:00:00Z,3-plant,damp-301,probe_trip\n")
    write_file("site.json", site_json.replace("cy@", "dee@"))
    set_peer("smtp", :ok)
    expect run_command("{command} --week 2026-11-09 late.csv").exit_code == 0
    expect inbox("dee")
      == ["2026-11-09: no wet episodes, 1 sensor silent", "2026-11-09 (addition): 1 wet episode"]
    expect bodies("dee")[0].contains("damp-301  Tue 10 Nov 12:00 GMT  Sun 15 Nov 12:00 GMT")
  })
}

test "an unsent silence keeps its zone in the site file, and a saved check-in doesn't"
    with scenarios {
  with_tool(() => {
    write_silent_plant_room()
    write_file("next.csv", header + check_ins("3-plant,damp-301", "12:00", [17, 30]))
    is_held = each(false, true)
    if is_held { set_peer("smtp", :down) }
    _ = run_command("{command} --week 2026-11-09 events.csv next.csv")

    write_file("site.json", site_json.replace("3-plant", "3-roof"))
    result = run_command("{command} --week 2026-11-16 dry.csv")
    if is_held {
      expect result == refusal(
        2,
        `the zone "3-plant" has a silence that isn't reported yet, so it has to stay in the site file`,
      )
    } else {
      expect result.exit_code == 0 and inbox("cy").last() == "2026-11-16: no wet episodes"
    }
  })
}

test "a zone's refusal names its unsent silence, even if it has unreported events too"
    with scenarios {
  with_tool(() => {
    write_file(
      "state/ledger.json",
      `{"ledger":{"waiting":[],"settled":[],"unsent":[{"number":1,"week":"2026-11-02","bounds":{"start":"2026-11-02T06:00:00.000Z","end":"2026-11-09T06:00:00.000Z"},"is_addition":false,"reports":[],"warning":[],"silences":[{"sensor":{"zone":"3-plant","name":"damp-301"},"heard_again":"2026-11-08T12:00:00.000Z"}],"wet_zones":[]}],"reported_weeks":[],"batch_count":1,"told":{"ids_by_origin":[]},"is_told_filled_in":true,"check_ins":[{"time":"2026-11-08T12:00:00.000Z","zone":"3-plant","sensor":"damp-301"}],"checked_until":"2026-11-09T06:00:00.000Z"},"stamps":[[1,"1d179deb865f892e109b2e63af3dffed"]],"early_batch_count":0,"building":"Harbour House"}`,
    )
    write_file("dry.csv", header)
    arguments = "{command} --week 2026-11-02"
    if each(false, true) {
      write_file("next.csv", "{header}2026-11-10T10:00:00Z,3-plant,probe-301,probe_trip\n")
      set_peer("smtp", :down)
      expect run_command("{arguments} next.csv").exit_code == 1
    }

    write_file("site.json", site_json.replace("3-plant", "3-roof"))
    expect run_command("{arguments} --dry-run dry.csv") == refusal(
      2,
      `the zone "3-plant" has a silence that isn't reported yet, so it has to stay in the site file`,
    )
  })
}

test "a missed week that has a silence is mailed to every warden, and an addition has none"
    with scenarios {
  with_tool(() => {
    write_state_before_check_ins()
    site_file = site_listing([("2-hall", `"damp-202"`), ("3-plant", `"damp-301"`)], 72)
    rows = check_ins("2-hall,damp-202", "12:00", [2, 9, 12, 15, 18, 21])
      + check_ins("3-plant,damp-301", "12:00", [9, 15, 18, 21])
      + "2026-11-05T10:00:00Z,2-kitchen,probe-201,probe_trip\n"
    addition = """
      This adds to that week's digest, from events that have come in since.

      1. Began Thu 5 Nov 10:00 GMT, last event Thu 5 Nov 10:00 GMT

         Zone       Floor  First      Last       Probe trips  Humidity rises  Sensors
         2-kitchen  2      Thu 10:00  Thu 10:00            1               0  probe-201

      """
    to_bo = """
      {no_episode}
      {silent}
         Zone    Floor  Sensor    Last heard           Heard again
         2-hall  2      damp-202  Mon 2 Nov 12:00 GMT  Mon 9 Nov 12:00 GMT

      """
    to_cy = """
      {no_episode}
      {silent}
         Zone     Floor  Sensor    Last heard           Heard again
         3-plant  3      damp-301  Mon 9 Nov 12:00 GMT  Sun 15 Nov 12:00 GMT

      """
    expect preview_of(16, site_file, rows)
      == printed("Bo", "2", 2, "1 wet episode", addition).replace("11-02:", "11-02 (addition):")
        + printed("Ann", "1", 9)
        + printed("Bo", "2", 9, "no wet episodes, 1 sensor silent", to_bo)
        + printed("Cy", "3", 9, "no wet episodes, 1 sensor silent", to_cy)
        + printed("Ann", "1", 16)
        + printed("Bo", "2", 16)
        + printed("Cy", "3", 16)
  })
}

test "a silence is measured from the check-ins of an earlier run" with scenarios {
  with_tool(() => {
    write_silent_plant_room()
    write_file("early.csv", header + check_ins("3-plant,damp-301", "12:00", [19]))
    write_file("next.csv", header + check_ins("3-plant,damp-301", "12:00", [22]))
    expect run_command("{command} --week 2026-11-09 events.csv early.csv").exit_code == 0
    expect read_file("state/ledger.json") is some(saved) and not saved.contains("2026-11-10")

    expect run_command("{command} --week 2026-11-16 next.csv").exit_code == 0
    expect bodies("cy")[1]
      .trim()
      .ends_with(
        "Heard again\n   3-plant  3      damp-301  Sun 15 Nov 12:00 GMT  Thu 19 Nov 12:00 GMT"
      )
  })
}

test "whatever fails, a silence is in just one message" with scenarios {
  with_tool(() => {
    write_silent_plant_room()
    arguments = "{command} --week 2026-11-09 events.csv"
    _ = simulate(() => run_command(arguments))
    expect run_command(arguments).exit_code == 0
    expect distinct_mails("cy")
      == ["Harbour House, week of 2026-11-09: no wet episodes, 1 sensor silent"]
  })
}
