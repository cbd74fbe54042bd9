// The command line and its inputs. The tests of each other subject are in command/.
import server/scenarios { CommandResult, mail_relay_address, read_file, run_command, write_file }
import ./command/helpers { after_cutoff, before_cutoff, command, header, inbox, refusal }
import ./samples { site_json }

// Runs a scene on a simulated machine, whose date is Monday 1 March 2027, 09:00.
pub fn with_tool(scene: fn()) {
  scenarios.run(
    main,
    autostart: false,
    settings: ["SMTP={mail_relay_address("smtp")}"],
    files: [
      ("site.json", site_json),
      ("log.csv", "{header}{before_cutoff}{after_cutoff}"),
      ("before.csv", "{header}{before_cutoff}"),
      ("after.csv", "{header}{after_cutoff}"),
    ],
    scene,
  )
}

fn headers_of(result: CommandResult) -> List<Text> {
  result.stdout.lines().filter_map(
    line => line.strip_prefix("To: ") else line.strip_prefix("Subject: Harbour House, ")
  )
}

test "a dry run prints each warden's digest, and sends and saves nothing" with scenarios {
  with_tool(() => {
    result = run_command(
      "{command} --dry-run --week {each("2027-02-15", "2027-02-21")} {each("log.csv", "after.csv before.csv log.csv")}"
    )
    expect result.exit_code == 0 and result.stderr == ""
    expect headers_of(result) == [
      "ann@example.com",
      "week of 2027-02-15: 1 wet episode",
      "bo@example.com",
      "week of 2027-02-15: 1 wet episode",
      "cy@example.com",
      "week of 2027-02-15: no wet episodes",
    ]
    expect inbox("ann") == [] and read_file("state/ledger.json") is none
  })
}

test "the default is the last week to have ended, and an earlier episode is pointed out"
    with scenarios {
  with_tool(() => {
    result = run_command("{command} --dry-run log.csv")
    expect headers_of(result).count(line => line == "week of 2027-02-22: no wet episodes") == 3
    expect result.stderr.ends_with("to mail them, start with --week 2027-02-15\n")
  })
}

test "bad input is refused, with where and why" with scenarios {
  with_tool(() => {
    expect run_command("{command} --week 2027-03-01 log.csv")
      == refusal(2, "the week of 2027-03-01 doesn't end until 2027-03-08 06:00 GMT")
    expect run_command("{command} --week {each("0000-01-01", "9999-12-31")} log.csv").exit_code == 2
    expect run_command(command).exit_code == 2
    expect run_command("{command} log.csv lost.csv")
      == refusal(2, "lost.csv: no such file or folder")

    write_file("bad.csv", "{header}2027-02-22T05:55:00Z,attic,p2,probe_trip\n")
    expect run_command("{command} bad.csv")
      == refusal(2, `bad.csv: line 2: the zone "attic" isn't in the site file`)

    write_file("site.json", site_json.replace(`["3"]`, `["2"]`))
    expect run_command("{command} log.csv") == refusal(2, `site.json: the floor "3" has no warden`)
  })
}

test "a relay has to be named" with scenarios {
  settings: [Str] = [each("UNRELATED=1", "SMTP=log")]
  scenarios.run(
    main,
    autostart: false,
    settings: settings,
    files: [("site.json", site_json), ("dry.csv", header)],
    () => {
      result = run_command("{command} dry.csv")
      expect result.exit_code == 2 and result.stderr.contains("SMTP")
      expect read_file("state/ledger.json") is none
    },
  )
}
