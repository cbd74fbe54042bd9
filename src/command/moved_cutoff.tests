// Moving the cutoff between runs, which makes weeks overlap.
import server/scenarios { run_command, set_peer, write_file }
import ../main { with_tool }
import ../samples { site_json }
import ./helpers {
  bodies, check_ins, command, first_week, header, inbox, mail_week_of_2_november, preview_of,
  printed, silent, site_listing, with_annex,
}

test "an episode isn't told again when a new cutoff puts it in another week" with scenarios {
  with_tool(() => {
    expect run_command(first_week).exit_code == 0
    write_file("site.json", site_json.replace("06:00", "05:00"))
    write_file("more.csv", "{header}2027-02-22T06:10:00Z,1-lobby,p5,probe_trip\n")
    expect run_command("{command} log.csv more.csv").exit_code == 0
    expect inbox("ann") == ["2027-02-15: 1 wet episode", "2027-02-22: no new wet episodes"]
    expect inbox("bo") == inbox("ann")
  })
}

test "a held digest keeps its week when the cutoff moves past its episode" with scenarios {
  with_tool(() => {
    write_file("early.csv", "{header}2027-02-15T07:00:00Z,1-lobby,p1,probe_trip\n")
    set_peer("smtp", :status(550))
    expect run_command("{command} --week 2027-02-15 early.csv").exit_code == 1

    write_file("site.json", site_json.replace("06:00", "09:00"))
    set_peer("smtp", :ok)
    expect run_command("{command} --week 2027-02-15 early.csv").exit_code == 0
    expect bodies("ann").last() is some(body)
      and body.contains("Week:     Mon 15 Feb 06:00 GMT to Mon 22 Feb 06:00 GMT")
  })
}

test "a held digest or addition reads the same, word for word, wherever the cutoff moves"
    with scenarios {
  with_tool(() => {
    if each(false, true) {
      expect run_command("{command} --week 2027-02-15 before.csv").exit_code == 0
    }

    set_peer("smtp", :down)
    expect run_command(first_week).exit_code == 1
    held = run_command("{first_week} --dry-run").stdout
    expect held.contains("It ran past the weekly cutoff")

    write_file(
      "site.json",
      site_json
        .replace("monday", each("monday", "tuesday", "sunday"))
        .replace("06:00", each("06:00", "05:00", "09:00")),
    )
    expect run_command("{first_week} --dry-run").stdout.contains(held)
  })
}

const told_elsewhere = "Each wet episode that began in this week and is known to have touched your zones is in another week's digest.\n"

test "after the cutoff's day moves, a digest doesn't deny an episode that was told" with scenarios {
  with_tool(() => {
    rows = """
      2026-11-04T10:00:00Z,2-hall,probe-202,probe_trip
      2026-11-07T10:00:00Z,1-lobby,probe-101,probe_trip
      2026-11-08T10:00:00Z,3-plant,probe-301,probe_trip

      """
    mail_week_of_2_november(rows)
    to_cy = """
      1. Began Wed 11 Nov 10:00 GMT, last event Wed 11 Nov 10:00 GMT

         Zone     Floor  First      Last       Probe trips  Humidity rises  Sensors
         3-plant  3      Wed 10:00  Wed 10:00            1               0  probe-301

      """
    expected = printed("Ann", "1", 6, "no new wet episodes", told_elsewhere)
      + printed("Bo", "2", 6)
      + printed("Cy", "3", 6, "1 wet episode", to_cy)
    more = "{each("", rows)}2026-11-11T10:00:00Z,3-plant,probe-301,probe_trip\n"
    expect preview_of(6, site_json.replace("monday", "friday"), more)
      == expected.replace("Mon ", "Fri ")
  })
}

test "an episode at the very start of a moved week is in it, and the silences still follow"
    with scenarios {
  with_tool(() => {
    mail_week_of_2_november("""
      2026-11-09T02:59:00Z,3-plant,probe-301,probe_trip
      2026-11-09T03:00:00Z,1-lobby,probe-101,probe_trip
      """)
    to_ann = """
      {told_elsewhere}
      {silent}
         Zone     Floor  Sensor     Last heard           Heard again
         1-lobby  1      probe-101  Mon 9 Nov 03:00 GMT  not this week

      """
    expected = printed("Ann", "1", 9, "no new wet episodes, 1 sensor silent", to_ann)
      + printed("Bo", "2", 9)
      + printed("Cy", "3", 9)
    site_file = site_listing([("1-lobby", `"probe-101"`)]).replace("06:00", "03:00")
    expect preview_of(9, site_file, check_ins("2-hall,probe-202", "12:00", [15]))
      == expected.replace("06:00", "03:00")
  })
}

// Ann is told of a trip in the office on Saturday the 7th, and then the cutoff moves to Friday.
pub fn move_cutoff_before_told_trip() -> Text {
  mail_week_of_2_november("2026-11-07T10:00:00Z,1-office,probe-103,probe_trip\n")
  site_file = site_json.replace("monday", "friday")
  write_file("site.json", site_file)
  write_file("dry.csv", header)
  site_file
}

test "a missed week isn't mailed just to say that its episodes were told" with scenarios {
  with_tool(() => {
    _ = move_cutoff_before_told_trip()
    expect run_command("{command} --week 2026-11-13 dry.csv").exit_code == 0
    expect inbox("ann") == ["2026-11-02: 1 wet episode", "2026-11-13: no wet episodes"]
  })
}

test "a held digest's wording follows a rename, holds no zone, and ignores late events"
    with scenarios {
  with_tool(() => {
    site_file = move_cutoff_before_told_trip()
    set_peer("smtp", :down)
    expect run_command("{command} --week 2026-11-06 dry.csv").exit_code == 1

    is_removed = each(false, true)
    write_file(
      "site.json",
      if is_removed { site_file.replace("1-office", "1-annex") } else { with_annex(site_file) },
    )
    write_file("late.csv", "{header}2026-11-10T10:00:00Z,3-plant,probe-301,probe_trip\n")
    set_peer("smtp", :ok)
    expect run_command("{command} --week 2026-11-06 late.csv").exit_code == 0
    expect inbox("ann")[1..]
      == ["2026-11-06: no {if is_removed { "" } else { "new " }}wet episodes"]
    expect inbox("cy")[1..]
      == ["2026-11-06: no wet episodes", "2026-11-06 (addition): 1 wet episode"]
  })
}
