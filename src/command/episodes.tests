// Which episodes are mailed, to whom, and under which week.
import server/scenarios { CommandResult, checkpoint, run_command, write_file }
import ../main { with_tool }
import ../samples { site_json }
import ./helpers { command, header, inbox, preview_of, printed, wardens, with_gap }

test "an episode that crosses the cutoff is mailed once, for the week when it began"
    with scenarios {
  with_tool(() => {
    expect run_command("{command} --week 2027-02-15 log.csv") == CommandResult {
      stdout: """
        Sent to ann@example.com: week of 2027-02-15: 1 wet episode
        Sent to bo@example.com: week of 2027-02-15: 1 wet episode
        Sent to cy@example.com: week of 2027-02-15: no wet episodes
        The week of 2027-02-15 is reported.

        """,
    }

    expect run_command("{command} {each("log.csv", "after.csv")}").exit_code == 0
    expect run_command("{command} log.csv")
      == CommandResult { stdout: "The week of 2027-02-22 is already reported.\n" }

    expect inbox("ann") == ["2027-02-15: 1 wet episode", "2027-02-22: no wet episodes"]
    expect inbox("bo") == inbox("ann")
    expect inbox("cy") == ["2027-02-15: no wet episodes", "2027-02-22: no wet episodes"]
  })
}

test "with one file for each week, a floor that's reached after the cutoff still hears"
    with scenarios {
  with_tool(() => {
    since = checkpoint()
    expect run_command("{command} --week 2027-02-15 before.csv").exit_code == 0
    expect run_command("{command} after.csv").exit_code == 0
    expect inbox("bo") == ["2027-02-15: 1 wet episode", "2027-02-22: no wet episodes"]
    expect inbox("ann") == [
      "2027-02-15: no wet episodes",
      "2027-02-15 (addition): 1 wet episode",
      "2027-02-22: no wet episodes",
    ]
    expect since.outgoing_calls("MAIL ann@example.com")[1].body.contains("2-kitchen")
    expect not since.outgoing_calls("MAIL cy@example.com")
      .any(call => call.body.contains("2-kitchen"))
  })
}

test "every file's events count" with scenarios {
  with_tool(() => {
    write_file("plant.csv", "{header}2027-02-16T12:00:00Z,3-plant,p3,probe_trip\n")
    expect run_command("{command} --week 2027-02-15 before.csv plant.csv after.csv").exit_code == 0
    expect wardens.all(name => inbox(name) == ["2027-02-15: 1 wet episode"])
  })
}

// The rest of a burst that began in the kitchen at 05:50 on 9 November, just before the cutoff. The
// last of these rows is a second too late to join it.
const rest_of_burst = """
  2026-11-09T07:05:00+01:00,1-office,damp-102,humidity_rise
  2026-11-09T06:20:00Z,1-lobby,probe-101,probe_trip
  2026-11-09T06:35:01Z,1-lobby,probe-101,probe_trip

  """

const whole_burst = """
  1. Began Mon 9 Nov 05:50 GMT, last event Mon 9 Nov 06:20 GMT
     It ran past the weekly cutoff, and is reported only under this week.

     Zone       Floor  First      Last       Probe trips  Humidity rises  Sensors
     2-kitchen  2      Mon 05:50  Mon 05:50            1               0  probe-201
     1-office   1      Mon 06:05  Mon 06:05            0               1  damp-102
     1-lobby    1      Mon 06:20  Mon 06:20            1               0  probe-101

  """

test "steps of exactly the gap carry an episode over the cutoff, whatever the rows' offsets"
    with scenarios {
  with_tool(() => {
    rows = "{rest_of_burst}2026-11-09T05:50:00Z,2-kitchen,probe-201,probe_trip\n"
    expect preview_of(8, site_json, rows)
      == printed("Ann", "1", 2, "1 wet episode", whole_burst)
        + printed("Bo", "2", 2, "1 wet episode", whole_burst)
        + printed("Cy", "3", 2)
  })
}

test "an addition shows the whole episode, and comes before the new week's digests" with scenarios {
  with_tool(() => {
    write_file(
      "state/ledger.json",
      `{"ledger":{"waiting":[],"settled":[{"time":"2026-11-09T05:50:00.000Z","zone":"2-kitchen","sensor":"probe-201","kind":"probe_trip"}],"unsent":[],"reported_weeks":["2026-11-02"],"batch_count":1,"told":{"ids_by_origin":[[{"start":"2026-11-09T05:50:00.000Z","zone":"2-kitchen"},["bo@example.com"]]]},"is_told_filled_in":true,"check_ins":[],"checked_until":"2026-11-09T06:00:00.000Z"},"stamps":[],"early_batch_count":0,"building":"Harbour House"}`,
    )
    write_file(
      "state/receipts.json",
      `{"receipts":[{"week":"2026-11-02","batch":1,"warden":"ann@example.com","zones":["1-lobby","1-office"]},{"week":"2026-11-02","batch":1,"warden":"bo@example.com","zones":["2-kitchen","2-hall"]},{"week":"2026-11-02","batch":1,"warden":"cy@example.com","zones":["3-plant"]}],"stamps":[[1,"21016eb6f5ea5a7f5520619cf397effa"]]}`,
    )
    addition =
      "This adds to that week's digest, from events that have come in since.\n\n{whole_burst}"
    to_ann = """
      1. Began Mon 9 Nov 06:35 GMT, last event Mon 9 Nov 06:35 GMT

         Zone     Floor  First      Last       Probe trips  Humidity rises  Sensors
         1-lobby  1      Mon 06:35  Mon 06:35            1               0  probe-101

      """
    expect preview_of(9, site_json, rest_of_burst)
      == printed("Ann", "1", 2, "1 wet episode", addition).replace("11-02:", "11-02 (addition):")
        + printed("Ann", "1", 9, "1 wet episode", to_ann)
        + printed("Bo", "2", 9)
        + printed("Cy", "3", 9)
  })
}

test "a zone's times have their dates only if the episode lasts over 24 hours" with scenarios {
  with_tool(() => {
    rows = """
      2026-11-03T10:00:00Z,1-lobby,damp-101,humidity_rise
      2026-11-04T10:00:00Z,1-lobby,damp-101,humidity_rise
      2026-11-03T10:00:00Z,3-plant,damp-301,humidity_rise
      2026-11-04T10:01:00Z,3-plant,damp-301,humidity_rise
      """
    to_ann = """
      1. Began Tue 3 Nov 10:00 GMT, last event Wed 4 Nov 10:00 GMT

         Zone     Floor  First      Last       Probe trips  Humidity rises  Sensors
         1-lobby  1      Tue 10:00  Wed 10:00            0               2  damp-101

      """
    to_cy = """
      1. Began Tue 3 Nov 10:00 GMT, last event Wed 4 Nov 10:01 GMT

         Zone     Floor  First                Last                 Probe trips  Humidity rises  Sensors
         3-plant  3      Tue 3 Nov 10:00 GMT  Wed 4 Nov 10:01 GMT            0               2  damp-301

      """
    expect preview_of(2, with_gap(24h + 1m), rows)
      == printed("Ann", "1", 2, "1 wet episode", to_ann)
        + printed("Bo", "2", 2)
        + printed("Cy", "3", 2, "1 wet episode", to_cy)
  })
}
