// Refusing a stale export, and --allow-silence.
import server/scenarios { CommandResult, read_file, run_command, set_peer, write_file }
import ../main { with_tool }
import ./helpers {
  check_ins, command, header, inbox, no_episode, printed, refusal, silent, site_listing, still_wet,
  stuck_sensor, with_gap,
}

// Writes last week's export, whose last row is two hours into the week of the 9th.
fn write_stale_export() {
  write_file("site.json", site_listing([("1-lobby", `"probe-101"`), ("3-plant", `"damp-301"`)]))
  write_file(
    "stale.csv",
    header
      + check_ins("1-lobby,probe-101", "08:00", [2, 3, 4, 5, 6, 7, 8, 9])
      + check_ins("3-plant,damp-301", "20:00", [2, 3, 4, 5, 6, 7, 8]),
  )
}

test "a stale export is refused, and nothing is sent or saved" with scenarios {
  with_tool(() => {
    write_stale_export()
    if each(false, true) {
      set_peer("smtp", :down)
      expect run_command("{command} --week 2026-11-02 stale.csv").exit_code == 1
      set_peer("smtp", :ok)
    }

    saved = read_file("state/ledger.json")
    expect run_command("{command} --week 2026-11-09{each("", " --dry-run")} stale.csv") == refusal(
      2,
      "no sensor was heard in the last 24 hours of the week of 2026-11-09, so the export may be stale: give a newer one, or add --allow-silence if there was a real outage",
    )
    expect read_file("state/ledger.json") == saved and inbox("ann") == []
  })
}

test "--allow-silence reports an outage, and isn't needed to finish its week" with scenarios {
  with_tool(() => {
    write_stale_export()
    to_ann = """
      {no_episode}
      {silent}
         Zone     Floor  Sensor     Last heard           Heard again
         1-lobby  1      probe-101  Mon 9 Nov 08:00 GMT  not this week

      """
    to_cy = """
      {no_episode}
      {silent}
         Zone     Floor  Sensor    Last heard           Heard again
         3-plant  3      damp-301  Sun 8 Nov 20:00 GMT  not this week

      """
    arguments = "{command} --week 2026-11-09 stale.csv"
    expect run_command("{arguments} --dry-run --allow-silence") == CommandResult {
      stdout: printed("Ann", "1", 9, "no wet episodes, 1 sensor silent", to_ann)
        + printed("Bo", "2", 9)
        + printed("Cy", "3", 9, "no wet episodes, 1 sensor silent", to_cy),
    }

    set_peer("smtp", :down)
    expect run_command("{arguments} --allow-silence").exit_code == 1
    set_peer("smtp", :ok)
    expect run_command(arguments).exit_code == 0
    expect inbox("cy") == ["2026-11-09: no wet episodes, 1 sensor silent"]
  })
}

// Mails the week of the 2nd, and writes an export for each later week. The lobby's sensor checks in
// daily. The kitchen's is stuck from the 8th to the 12th, and a probe trips beside it on the 11th.
fn mail_first_of_weekly_exports() {
  write_file("site.json", with_gap(12h, site_listing([("1-lobby", `"probe-101"`)])))
  for (name, first, more) in [
    ("02", 2, stuck_sensor("2-kitchen", "damp-201", "2026-11-08T00:00:00Z", 3)),
    (
      "09",
      9,
      stuck_sensor("2-kitchen", "damp-201", "2026-11-09T12:00:00Z", 6)
        + "2026-11-11T10:00:00Z,2-hall,probe-202,probe_trip\n",
    ),
    ("16", 16, ""),
    ("23", 23, ""),
  ] {
    days = List.filled_by(7, i => first + i)
    write_file("{name}.csv", header + check_ins("1-lobby,probe-101", "12:00", days) + more)
  }

  expect run_command("{command} --week 2026-11-02 02.csv").exit_code == 0
}

test "a week whose export was forgotten is refused, and has its warning once that's given"
    with scenarios {
  with_tool(() => {
    mail_first_of_weekly_exports()
    saved = read_file("state/ledger.json")
    day = each(16, 23)
    expect run_command("{command} --week 2026-11-{day}{each("", " --dry-run")} {day}.csv")
      == refusal(
        2,
        "no sensor was heard in the last 24 hours of the week of 2026-11-09, so the export may be stale: give a newer one, or add --allow-silence if there was a real outage",
      )
    expect read_file("state/ledger.json") == saved and inbox("ann").size == 1

    to_bo = """
      {no_episode}
      {still_wet}
         Zone       Floor  Sensor     First                 Last                  Probe trips  Humidity rises
         2-hall     2      probe-202  Wed 11 Nov 10:00 GMT  Wed 11 Nov 10:00 GMT            1               0
         2-kitchen  2      damp-201   Mon 9 Nov 12:00 GMT   Thu 12 Nov 00:00 GMT            0               6

      """
    expect run_command("{command} --week 2026-11-16 --dry-run 09.csv 16.csv") == CommandResult {
      stdout: printed("Ann", "1", 9)
        + printed("Bo", "2", 9, "no new wet episodes, 2 zones still wet", to_bo)
        + printed("Cy", "3", 9)
        + printed("Ann", "1", 16)
        + printed("Bo", "2", 16)
        + printed("Cy", "3", 16),
    }
  })
}

test "--allow-silence lets every stale week through" with scenarios {
  with_tool(() => {
    mail_first_of_weekly_exports()
    expect run_command("{command} --week 2026-11-23 --allow-silence 02.csv").exit_code == 0
    expect inbox("ann")[1..]
      == ["09", "16", "23"].map(day => "2026-11-{day}: no wet episodes, 1 sensor silent")
  })
}
