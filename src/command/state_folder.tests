// A state folder whose files are damaged, lost or put back, or that's another building's.
import tasks
import server/scenarios { read_file, remove_file, run_command, set_peer, write_file }
import ../main { with_tool }
import ../samples { site_json }
import ./helpers {
  command, first_week, header, inbox, preview_of, printed, saved_file, site_listing, wardens,
}

test "a damaged state is refused" with scenarios {
  with_tool(() => {
    write_file("state/ledger.json", "\{")
    result = run_command("{command} log.csv")
    expect result.exit_code == 3 and result.stderr.contains("ledger.json is damaged")
  })
}

test "receipts without a ledger are refused, and nothing changes" with scenarios {
  with_tool(() => {
    expect run_command(first_week).exit_code == 0
    remove_file("state/ledger.json")
    receipts = read_file("state/receipts.json")

    result = run_command("{first_week}{each("", " --dry-run")}")
    expect result.exit_code == 3 and result.stdout == "" and result.stderr.contains("ledger.json")
    expect read_file("state/ledger.json") is none and read_file("state/receipts.json") == receipts
    expect wardens.all(name => inbox(name).size == 1)
  })
}

test "whichever file the state folder loses, a reported week isn't mailed again" with scenarios {
  with_tool(() => {
    expect run_command(first_week).exit_code == 0
    if each(false, true) {
      set_peer("smtp", each(:ok, :down))
      _ = run_command("{command} log.csv")
      set_peer("smtp", :ok, optional: true)
    }

    remove_file("state/{each("ledger.json", "receipts.json")}")
    _ = run_command(first_week)
    expect wardens.all(name => inbox(name).count(subject => subject.starts_with("2027-02-15")) == 1)
  })
}

test "after an older ledger is put back, a late episode is sent even if the relay was down at first"
    with scenarios {
  with_tool(() => {
    write_file("dry.csv", header)
    write_file("late.csv", "{header}2026-11-10T10:00:00Z,1-lobby,probe-101,probe_trip\n")
    expect run_command("{command} --week 2026-11-02 dry.csv").exit_code == 0
    older_ledger = saved_file("ledger.json")
    expect run_command("{command} --week 2026-11-09 dry.csv").exit_code == 0
    receipts = saved_file("receipts.json")

    write_file("state/ledger.json", older_ledger)
    arguments = "{command} --week {each("2026-11-09", "2026-11-16")} late.csv"
    set_peer("smtp", :down)
    expect run_command(arguments).exit_code == 1

    if each(false, true) { write_file("state/receipts.json", receipts) }
    set_peer("smtp", :ok)
    expect run_command(arguments).exit_code == 0
    expect inbox("ann").has("2026-11-09: 1 wet episode")
  })
}

// Leaves the week of 2 November unfinished, with a trip for Bo and receipts for Ann and Cy.
fn write_week_held_for_bo() {
  write_file(
    "state/ledger.json",
    `{"ledger":{"waiting":[],"settled":[{"time":"2026-11-03T10:00:00.000Z","zone":"2-hall","sensor":"probe-202","kind":"probe_trip"}],"unsent":[{"number":1,"week":"2026-11-02","bounds":{"start":"2026-11-02T06:00:00.000Z","end":"2026-11-09T06:00:00.000Z"},"is_addition":false,"reports":[{"start":"2026-11-03T10:00:00.000Z","end":"2026-11-03T10:00:00.000Z","zones":[{"name":"2-hall","first":"2026-11-03T10:00:00.000Z","last":"2026-11-03T10:00:00.000Z","probe_trips":1,"humidity_rises":0,"sensors":["probe-202"],"was_reported":false}],"may_continue":false,"owed_to":["bo@example.com"]}],"warning":[],"silences":[],"wet_zones":["2-hall"]}],"reported_weeks":[],"batch_count":1,"told":{"ids_by_origin":[]},"is_told_filled_in":true,"check_ins":[],"checked_until":"2026-11-09T06:00:00.000Z"},"stamps":[[1,"add31fd22445e91eeb69a9e64550d58b"]],"early_batch_count":0,"building":"Harbour House"}`,
  )
  write_file(
    "state/receipts.json",
    `{"receipts":[{"week":"2026-11-02","batch":1,"warden":"ann@example.com","zones":["1-lobby","1-office"]},{"week":"2026-11-02","batch":1,"warden":"cy@example.com","zones":["3-plant"]}],"stamps":[[1,"add31fd22445e91eeb69a9e64550d58b"]]}`,
  )
}

test "a receipt counts just if it has the stamp of the ledger's batch" with scenarios {
  with_tool(() => {
    write_week_held_for_bo()
    episode = """
      1. Began Tue 3 Nov 10:00 GMT, last event Tue 3 Nov 10:00 GMT

         Zone    Floor  First      Last       Probe trips  Humidity rises  Sensors
         2-hall  2      Tue 10:00  Tue 10:00            1               0  probe-202

      """
    to_bo = printed("Bo", "2", 2, "1 wet episode", episode)
    expect preview_of(2, site_json, "") == to_bo

    write_file(
      "state/receipts.json",
      `{"receipts":[{"week":"2026-11-02","batch":1,"warden":"ann@example.com","zones":["1-lobby","1-office"]},{"week":"2026-11-02","batch":1,"warden":"bo@example.com","zones":["2-kitchen","2-hall"]},{"week":"2026-11-02","batch":1,"warden":"cy@example.com","zones":["3-plant"]}],"stamps":[[1,"21016eb6f5ea5a7f5520619cf397effa"]]}`,
    )
    expect preview_of(2, site_json, "") == printed("Ann", "1", 2) + to_bo + printed("Cy", "3", 2)
  })
}

fn site_named(name: Str) -> Text { site_json.replace("Harbour House", name) }

test "another building is refused the state folder, and the held mail goes to its own warden"
    with scenarios {
  with_tool(() => {
    set_peer("smtp", :down)
    expect run_command(first_week).exit_code == 1
    saved = read_file("state/ledger.json")

    set_peer("smtp", :ok)
    write_file("quay.json", site_named("Quay House").replace("ann@", "dee@"))
    write_file("dry.csv", header)
    result = run_command(
      "--site quay.json --state state --week 2027-02-15{each("", " --dry-run")} dry.csv"
    )
    expect inbox("dee") == [] and result.exit_code == 3 and result.stdout == ""
    expect result.stderr.contains("Harbour House") and result.stderr.contains("Quay House")
    expect read_file("state/ledger.json") == saved and read_file("state/receipts.json") is none

    expect run_command(first_week).exit_code == 0
    expect inbox("ann") == ["2027-02-15: 1 wet episode"]
  })
}

test "another building isn't shown what's left of an unfinished week" with scenarios {
  with_tool(() => {
    write_week_held_for_bo()
    write_file("site.json", site_named("Quay House"))
    write_file("dry.csv", header)
    result = run_command("{command} --week 2026-11-02 --dry-run dry.csv")
    expect result.exit_code == 3 and result.stdout == "" and result.stderr.contains("Harbour")
  })
}

table BuildingName | text: Str {
  harbour          | "Harbour House"
  lower_case       | "harbour house"
  longer           | "Harbour House 2"
  quay             | "Quay House"
}

type Visit = dry_run | relay_down | relay_up

// A run under some name. Its export is stale if a sensor is listed.
data NamedRun { name: BuildingName, formerly: List<BuildingName>, visit: Visit, lists_sensor: Bool }
type NamedRuns = List<NamedRun> where it.size <= 4 and it.all(run => run.formerly.size <= 2)

fn NamedRun.site_file(self) -> Text {
  formerly = @formerly.map(name => "\"{name.text}\"").join(", ")
  site_listing([("1-lobby", if @lists_sensor { `"p"` } else { "" })]).replace(
    `"Harbour House"`,
    "\"{@name.text}\"{if formerly == "" { "" } else { ", \"formerly\": [{formerly}]" }}",
  )
}

// Returns the state folder's files, and all the mail that the relay has had.
fn all_effects() -> (Text?, Text?, List<Text>) {
  (
    read_file("state/ledger.json"),
    read_file("state/receipts.json"),
    wardens.flat_map(name => inbox(name)),
  )
}

test "a state folder serves just the building that last saved it, under any of its names" (
  runs: NamedRuns,
) with scenarios {
  with_tool(() => {
    var owner: BuildingName? = none
    for run in runs {
      write_file("site.json", run.site_file())
      set_peer("smtp", if run.visit is :relay_down { :down } else { :ok }, optional: true)
      before = all_effects()
      result =
        run_command("{command} log.csv{if run.visit is :dry_run { " --dry-run" } else { "" }}")

      if owner is some(name) and name != run.name and not run.formerly.has(name) {
        expect result.exit_code == 3 and result.stdout == "" and all_effects() == before
        expect [name, run.name].all(either => result.stderr.contains("\"{either.text}\""))
      } else if owner is none and run.lists_sensor {
        expect result.exit_code == 2 and all_effects() == before
      } else {
        expect result.exit_code == 0 or (result.exit_code == 1 and run.visit is :relay_down)
        if run.visit is not :dry_run { owner = run.name }
      }
    }
  })
}

test "of two buildings that start on one folder at the same time, just one is served"
    with scenarios {
  with_tool(() => {
    write_file("quay.json", site_named("Quay House"))
    sites = ["site.json", "quay.json"]
    results = simulate(
      only: [],
      () => tasks.map_index(
        2,
        i => run_command("--site {sites[i]} --state state --week 2027-02-15 log.csv"),
      ),
    )
    expect results.map(result => result.exit_code).sorted() == [0, 3]
    expect wardens.all(name => inbox(name).size == 1)
  })
}
