// Changes to the wardens, floors, neighbors or gap between runs.
import server/scenarios { run_command, set_peer, write_file }
import ../main { with_tool }
import ../samples { site_json }
import ./helpers { command, header, inbox, with_gap }

test "a warden still hears of their floor after taking over a zone where it was reported"
    with scenarios {
  with_tool(() => {
    expect run_command("{command} --week 2027-02-15 before.csv").exit_code == 0
    write_file(
      "site.json",
      each(
        site_json.replace(`["1"]`, `["1", "2"]`),
        site_json.replace(`"2-kitchen", "floor": "2"`, `"2-kitchen", "floor": "1"`),
      ),
    )
    expect run_command("{command} after.csv").exit_code == 0
    expect inbox("ann") == [
      "2027-02-15: no wet episodes",
      "2027-02-15 (addition): 1 wet episode",
      "2027-02-22: no wet episodes",
    ]
    expect inbox("bo") == ["2027-02-15: 1 wet episode", "2027-02-22: no wet episodes"]
  })
}

test "a shorter gap or a lost neighbor applies to the next run" with scenarios {
  with_tool(() => {
    expect run_command("{command} --week 2027-02-15 before.csv").exit_code == 0
    write_file(
      "site.json",
      each(with_gap(9m), site_json.replace(`["2-hall", "1-office"]`, `["2-hall"]`)),
    )
    expect run_command("{command} log.csv").exit_code == 0
    expect inbox("ann") == ["2027-02-15: no wet episodes", "2027-02-22: 1 wet episode"]
    expect inbox("bo") == ["2027-02-15: 1 wet episode", "2027-02-22: no wet episodes"]
  })
}

test "an addition that was refused goes to the mended address" with scenarios {
  with_tool(() => {
    expect run_command("{command} --week 2027-02-15 before.csv").exit_code == 0

    // Dee takes over from Bo while the episode is going, but her address has a typo.
    write_file("site.json", site_json.replace("bo@", "dea@"))
    write_file("hall.csv", "{header}2027-02-22T06:05:00Z,2-hall,h2,humidity_rise\n")
    set_peer("smtp", :status(550))
    expect run_command("{command} hall.csv").exit_code == 1

    write_file("site.json", site_json.replace("bo@", "dee@"))
    set_peer("smtp", :ok)
    expect run_command("{command} hall.csv").exit_code == 0
    expect inbox("dee") == ["2027-02-15 (addition): 1 wet episode", "2027-02-22: no wet episodes"]
  })
}
