// State folders that older versions saved. ../older_state.stet lists their formats.
import server/scenarios { run_command, set_peer, write_file }
import ../main { with_tool }
import ../samples { ledger_in_format, site_json }
import ./helpers {
  bodies, command, every_12_hours, header, inbox, preview_of, printed, refusal, saved_file,
  with_annex,
}
import ./moved_cutoff { move_cutoff_before_told_trip }

// The state in format 2, from before warnings, once Ann was told of damp-101's episode.
pub fn write_state_before_warnings() {
  settled = every_12_hours("2026-11-06T00:00:00Z", 7).map(
    moment => `{"time":"TIME","zone":"1-lobby","sensor":"damp-101","kind":"humidity_rise"}`.replace(
      "TIME",
      "{moment}",
    )
  )
  write_file(
    "state/ledger.json",
    `{"ledger":{"waiting":[],"settled":[SETTLED],"unsent":[],"reported_weeks":["2026-11-02"],"batch_count":1,"told":{"ids_by_origin":[[{"start":"2026-11-06T00:00:00.000Z","zone":"1-lobby"},["ann@example.com"]]]},"is_told_filled_in":true}}`.replace(
      "SETTLED",
      settled.join(","),
    ),
  )
  write_file(
    "state/receipts.json",
    `{"receipts":[{"week":"2026-11-02","batch":1,"warden":"ann@example.com","contents":"224e0c5a20924910e0273a7578978bb1480c120ff92f188d0267ead8854a783f"}]}`,
  )
}

// The state in format 5, from before check-ins, once Ann was told of a trip on 3 November.
pub fn write_state_before_check_ins() {
  write_file(
    "state/ledger.json",
    `{"ledger":{"waiting":[],"settled":[{"time":"2026-11-03T10:00:00.000Z","zone":"1-lobby","sensor":"probe-101","kind":"probe_trip"}],"unsent":[],"reported_weeks":["2026-11-02"],"batch_count":1,"told":{"ids_by_origin":[[{"start":"2026-11-03T10:00:00.000Z","zone":"1-lobby"},["ann@example.com"]]]},"is_told_filled_in":true}}`,
  )
  write_file(
    "state/receipts.json",
    `{"receipts":[{"week":"2026-11-02","batch":1,"warden":"ann@example.com","zones":["1-lobby","1-office"]},{"week":"2026-11-02","batch":1,"warden":"bo@example.com","zones":["2-kitchen","2-hall"]},{"week":"2026-11-02","batch":1,"warden":"cy@example.com","zones":["3-plant"]}]}`,
  )
}

// Leaves the state folder in format 7, the last without stamps, with these receipts.
pub fn write_unstamped_state(receipts: Str) {
  write_file("state/ledger.json", ledger_in_format(7, saved_file("ledger.json")))
  write_file("state/receipts.json", receipts)
}

test "a ledger that doesn't say who was told has no episode repeated" with scenarios {
  with_tool(() => {
    settled = `{"time":"2027-02-22T05:55:00Z","zone":"2-kitchen","sensor":"p2","kind":"probe_trip"}`
    write_file(
      "state/ledger.json",
      "\{\"ledger\":\{\"settled\":[{settled}],\"reported_weeks\":[\"2027-02-15\"]}}",
    )
    write_file("more.csv", "{header}2027-02-22T06:05:00Z,2-hall,h2,humidity_rise\n")
    expect run_command("{command} more.csv after.csv").exit_code == 0
    expect inbox("bo") == ["2027-02-22: no wet episodes"]
    expect inbox("ann") == ["2027-02-15 (addition): 1 wet episode", "2027-02-22: no wet episodes"]
  })
}

test "a ledger that doesn't say who was told brings no addition as its episode grows"
    with scenarios {
  with_tool(() => {
    write_file(
      "state/ledger.json",
      `{"ledger":{"waiting":[],"settled":[{"time":"2026-11-09T05:50:00.000Z","zone":"2-kitchen","sensor":"probe-201","kind":"probe_trip"}],"unsent":[],"reported_weeks":["2026-11-02"],"batch_count":1}}`,
    )
    expect preview_of(9, site_json, "2026-11-09T06:05:00Z,2-hall,damp-202,humidity_rise\n")
      == printed("Ann", "1", 9) + printed("Bo", "2", 9) + printed("Cy", "3", 9)
  })
}

test "a digest that was queued without its bounds goes by the current cutoff" with scenarios {
  with_tool(() => {
    write_file(
      "state/ledger.json",
      `{"ledger":{"unsent":[{"number":1,"week":"2027-02-15","is_addition":false,"reports":[]}],"batch_count":1}}`,
    )
    write_file("site.json", site_json.replace("06:00", "09:00"))
    write_file("dry.csv", header)
    expect run_command("{command} --week 2027-02-15 dry.csv").exit_code == 0
    expect bodies("ann") is [body] and body.contains("Mon 15 Feb 09:00 GMT to Mon 22 Feb 09:00 GMT")
  })
}

test "a receipt with a hash still holds once the ledger is saved with new names" with scenarios {
  with_tool(() => {
    set_peer("smtp", :down)
    expect run_command("{command} after.csv").exit_code == 1
    write_unstamped_state(
      `{"receipts":[{"week":"2027-02-22","batch":1,"warden":"ann@example.com","contents":"5506ef4019817b2804b801b17b8ac099ae53927b5fc07536293781854a242c9a"}]}`
    )

    write_file("site.json", with_annex())
    expect run_command("{command} after.csv").exit_code == 1
    set_peer("smtp", :ok)
    expect run_command("{command} after.csv").exit_code == 0
    expect inbox("ann") == [] and inbox("bo") == ["2027-02-22: no wet episodes"]
  })
}

test "receipts with no stamp don't count for a batch that has one" with scenarios {
  with_tool(() => {
    write_file(
      "state/ledger.json",
      `{"ledger":{"waiting":[],"settled":[],"unsent":[],"reported_weeks":["2026-11-02"],"batch_count":1,"told":{"ids_by_origin":[]},"is_told_filled_in":true,"check_ins":[],"checked_until":"2026-11-09T06:00:00.000Z"}}`,
    )
    write_file(
      "state/receipts.json",
      `{"receipts":[{"week":"2026-11-09","batch":2,"warden":"ann@example.com","zones":["1-lobby","1-office"]},{"week":"2026-11-09","batch":2,"warden":"bo@example.com","zones":["2-kitchen","2-hall"]},{"week":"2026-11-09","batch":2,"warden":"cy@example.com","zones":["3-plant"]}]}`,
    )
    to_ann = """
      1. Began Tue 10 Nov 10:00 GMT, last event Tue 10 Nov 10:00 GMT

         Zone     Floor  First      Last       Probe trips  Humidity rises  Sensors
         1-lobby  1      Tue 10:00  Tue 10:00            1               0  probe-101

      """
    due = printed("Ann", "1", 9, "1 wet episode", to_ann)
      + printed("Bo", "2", 9)
      + printed("Cy", "3", 9)
    expect preview_of(9, site_json, "2026-11-10T10:00:00Z,1-lobby,probe-101,probe_trip\n") == due

    set_peer("smtp", :down)
    expect run_command("{command} --week 2026-11-09 events.csv").exit_code == 1
    expect preview_of(9, site_json, "") == due
  })
}

test "a renamed building takes over a folder with no name or a former one, and its held mail"
    with scenarios {
  with_tool(() => {
    write_file("trip.csv", "{header}2026-11-03T10:00:00Z,1-lobby,probe-101,probe_trip\n")
    set_peer("smtp", :down)
    expect run_command("{command} --week 2026-11-02 trip.csv").exit_code == 1
    write_unstamped_state(
      `{"receipts":[{"week":"2026-11-02","batch":1,"warden":"bo@example.com","zones":["2-kitchen","2-hall"]},{"week":"2026-11-02","batch":1,"warden":"cy@example.com","zones":["3-plant"]}]}`
    )
    if each(false, true) {
      expect run_command("{command} --week 2026-11-02 trip.csv").exit_code == 1
    }

    to_ann = """
      1. Began Tue 3 Nov 10:00 GMT, last event Tue 3 Nov 10:00 GMT

         Zone     Floor  First      Last       Probe trips  Humidity rises  Sensors
         1-lobby  1      Tue 10:00  Tue 10:00            1               0  probe-101

      """
    renamed = site_json.replace(`"Harbour House"`, `"Harbour Point", "formerly": ["Harbour House"]`)
    expect preview_of(2, renamed, "")
      == printed("Ann", "1", 2, "1 wet episode", to_ann).replace("House", "Point")

    set_peer("smtp", :ok)
    expect run_command("{command} --week 2026-11-02 trip.csv").exit_code == 0
    write_file("site.json", site_json)
    expect run_command("{command} --week 2026-11-02 trip.csv") == refusal(
      3,
      `the state folder belongs to "Harbour Point", not "Harbour House": give each building its own, or if this one was renamed, list its old name in the site file's "formerly"`,
    )
  })
}

test "a digest that was queued without its wet zones keeps its wording" with scenarios {
  with_tool(() => {
    _ = move_cutoff_before_told_trip()
    set_peer("smtp", :down)
    expect run_command("{command} --week 2026-11-06 dry.csv").exit_code == 1
    write_file("state/ledger.json", ledger_in_format(9, saved_file("ledger.json")))

    set_peer("smtp", :ok)
    expect run_command("{command} --week 2026-11-06 dry.csv").exit_code == 0
    expect inbox("ann")[1..] == ["2026-11-06: no wet episodes"]
  })
}
