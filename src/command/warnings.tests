// Warnings of the sensors that fire in an earlier, long episode.
import server/scenarios { run_command, set_peer, write_file }
import ../main { with_tool }
import ./helpers {
  command, header, inbox, no_episode, preview_of, printed, still_wet, stuck_sensor, with_gap,
}
import ./older_state { write_state_before_warnings }

// Bo has Cy's floor too.
fn two_warden_site() -> Text {
  with_gap(12h)
    .replace(`["2"] },`, `["2", "3"] }`)
    .lines()
    .filter(line => not line.contains("cy@"))
    .join("\n")
}

test "a burst next to a stuck sensor is in that floor's warning" with scenarios {
  with_tool(() => {
    write_state_before_warnings()
    rows = stuck_sensor("1-lobby", "damp-101", "2026-11-09T12:00:00Z", 7) + """
      2026-11-12T03:00:00Z,1-office,probe-103,probe_trip
      2026-11-12T03:04:00Z,1-office,probe-103,probe_trip
      2026-11-12T03:02:00Z,1-lobby,probe-101,probe_trip
      """
    to_ann = """
      {no_episode}
      {still_wet}
         Zone      Floor  Sensor     First                 Last                  Probe trips  Humidity rises
         1-lobby   1      damp-101   Mon 9 Nov 12:00 GMT   Thu 12 Nov 12:00 GMT            0               7
         1-lobby   1      probe-101  Thu 12 Nov 03:02 GMT  Thu 12 Nov 03:02 GMT            1               0
         1-office  1      probe-103  Thu 12 Nov 03:00 GMT  Thu 12 Nov 03:04 GMT            2               0

      """
    expect preview_of(9, with_gap(12h), rows)
      == printed("Ann", "1", 9, "no new wet episodes, 2 zones still wet", to_ann)
        + printed("Bo", "2", 9)
        + printed("Cy", "3", 9)
  })
}

test "an episode of 24 hours brings no warning, and one that's a minute longer does"
    with scenarios {
  with_tool(() => {
    rows = "2026-11-08T18:00:00Z,1-lobby,probe-101,probe_trip\n"
      + stuck_sensor("1-lobby", "damp-101", "2026-11-09T06:00:00Z", 2)
    to_others = printed("Bo", "2", 9) + printed("Cy", "3", 9)
    expect preview_of(9, with_gap(12h), rows) == printed("Ann", "1", 9) + to_others

    to_ann = """
      {no_episode}
      {still_wet}
         Zone      Floor  Sensor     First                Last                 Probe trips  Humidity rises
         1-lobby   1      damp-101   Mon 9 Nov 06:00 GMT  Mon 9 Nov 18:00 GMT            0               2
         1-office  1      probe-103  Mon 9 Nov 18:01 GMT  Mon 9 Nov 18:01 GMT            1               0

      """
    expect preview_of(9, with_gap(12h), "{rows}2026-11-09T18:01:00Z,1-office,probe-103,probe_trip")
      == printed("Ann", "1", 9, "no new wet episodes, 2 zones still wet", to_ann) + to_others
  })
}

test "a warning follows the new episodes, and has only its own week and floors" with scenarios {
  with_tool(() => {
    rows = stuck_sensor("2-kitchen", "damp-201", "2026-11-08T06:00:00Z", 18) + """
      2026-11-11T09:00:00Z,1-office,probe-103,probe_trip
      2026-11-13T10:00:00Z,3-plant,probe-301,probe_trip
      """
    to_ann = """
      {no_episode}
      {still_wet}
         Zone      Floor  Sensor     First                 Last                  Probe trips  Humidity rises
         1-office  1      probe-103  Wed 11 Nov 09:00 GMT  Wed 11 Nov 09:00 GMT            1               0

      """
    to_bo = """
      1. Began Fri 13 Nov 10:00 GMT, last event Fri 13 Nov 10:00 GMT

         Zone     Floor  First      Last       Probe trips  Humidity rises  Sensors
         3-plant  3      Fri 10:00  Fri 10:00            1               0  probe-301

      {still_wet}
         Zone       Floor  Sensor    First                Last                  Probe trips  Humidity rises
         2-kitchen  2      damp-201  Mon 9 Nov 06:00 GMT  Sun 15 Nov 18:00 GMT            0              14

      """
    expect preview_of(9, two_warden_site(), rows)
      == printed("Ann", "1", 9, "no new wet episodes, 1 zone still wet", to_ann)
        + printed("Bo", "2, 3", 9, "1 new wet episode, 1 zone still wet", to_bo)
  })
}

test "a missed week that has a warning is mailed to every warden" with scenarios {
  with_tool(() => {
    write_state_before_warnings()
    rows = stuck_sensor("1-lobby", "damp-101", "2026-11-06T00:00:00Z", 14)
    to_ann = """
      {no_episode}
      {still_wet}
         Zone     Floor  Sensor    First                Last                  Probe trips  Humidity rises
         1-lobby  1      damp-101  Mon 9 Nov 12:00 GMT  Thu 12 Nov 12:00 GMT            0               7

      """
    expect preview_of(16, two_warden_site(), rows)
      == printed("Ann", "1", 9, "no new wet episodes, 1 zone still wet", to_ann)
        + printed("Bo", "2, 3", 9)
        + printed("Ann", "1", 16)
        + printed("Bo", "2, 3", 16)
  })
}

test "a warning is fixed when it's queued, and late events bring none" with scenarios {
  with_tool(() => {
    write_file("site.json", with_gap(12h))
    write_file("stuck.csv", header + stuck_sensor("1-lobby", "damp-101", "2026-11-08T00:00:00Z", 5))
    set_peer("smtp", :down)
    expect run_command("{command} --week 2026-11-09 stuck.csv").exit_code == 1

    // The first of these joins the long episode, and the second is an episode of its own.
    write_file(
      "late.csv",
      header + """
        2026-11-10T01:00:00Z,1-office,probe-103,probe_trip
        2026-11-14T01:00:00Z,1-lobby,probe-101,probe_trip
        """,
    )
    set_peer("smtp", :ok)
    expect run_command("{command} --week 2026-11-09 late.csv").exit_code == 0
    expect inbox("ann") == [
      "2026-11-09: no new wet episodes, 1 zone still wet",
      "2026-11-09 (addition): 1 wet episode",
    ]
  })
}
