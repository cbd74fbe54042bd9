// Which episodes are mailed, to whom, and under which week.
import server/scenarios { CommandResult, checkpoint, run_command, write_file }
import ../main { with_tool }
import ./helpers { command, header, inbox, wardens }

test "an episode that crosses the cutoff is mailed once, for the week when it began"
    with scenarios {
  with_tool(() => {
    expect run_command("{command} --week 2027-02-15 log.csv") == CommandResult {
      stdout: """
        Sent to ann@example.com: week of 2027-02-15: 1 wet episode
        Sent to bo@example.com: week of 2027-02-15: 1 wet episode
        Sent to cy@example.com: week of 2027-02-15: no wet episodes
        The week of 2027-02-15 is reported.

        """,
    }

    expect run_command("{command} {each("log.csv", "after.csv")}").exit_code == 0
    expect run_command("{command} log.csv")
      == CommandResult { stdout: "The week of 2027-02-22 is already reported.\n" }

    expect inbox("ann") == ["2027-02-15: 1 wet episode", "2027-02-22: no wet episodes"]
    expect inbox("bo") == inbox("ann")
    expect inbox("cy") == ["2027-02-15: no wet episodes", "2027-02-22: no wet episodes"]
  })
}

test "with one file for each week, a floor that's reached after the cutoff still hears"
    with scenarios {
  with_tool(() => {
    since = checkpoint()
    expect run_command("{command} --week 2027-02-15 before.csv").exit_code == 0
    expect run_command("{command} after.csv").exit_code == 0
    expect inbox("bo") == ["2027-02-15: 1 wet episode", "2027-02-22: no wet episodes"]
    expect inbox("ann") == [
      "2027-02-15: no wet episodes",
      "2027-02-15 (addition): 1 wet episode",
      "2027-02-22: no wet episodes",
    ]
    expect since.outgoing_calls("MAIL ann@example.com")[1].body.contains("2-kitchen")
    expect not since.outgoing_calls("MAIL cy@example.com")
      .any(call => call.body.contains("2-kitchen"))
  })
}

test "every file's events count" with scenarios {
  with_tool(() => {
    write_file("plant.csv", "{header}2027-02-16T12:00:00Z,3-plant,p3,probe_trip\n")
    expect run_command("{command} --week 2027-02-15 before.csv plant.csv after.csv").exit_code == 0
    expect wardens.all(name => inbox(name) == ["2027-02-15: 1 wet episode"])
  })
}
