// What the tests in this folder share. Each other file here tests one subject through the real
// main, by way of `with_tool`.
import time
import server/scenarios { CommandResult, read_file, run_command, write_file }
import ../samples { site_json }

pub const header = "time,zone,sensor,kind\n"

// A pipe bursts on floor 2 just before the cutoff on 22 February, and reaches floor 1 just after
// it.
pub const before_cutoff = "2027-02-22T05:55:00Z,2-kitchen,p2,probe_trip\n"
pub const after_cutoff = "2027-02-22T06:05:00Z,1-office,h1,humidity_rise\n"

pub const command = "--site site.json --state state"

pub const first_week = "--site site.json --state state --week 2027-02-15 log.csv"
pub const wardens: List<Text> = ["ann", "bo", "cy"]

const usual_gap = `"gap_minutes": 15`

pub fn with_gap(gap: Duration, site_file: Str = site_json) -> Text {
  expect site_file.contains(usual_gap)
  site_file.replace(usual_gap, "\"gap_minutes\": {gap.seconds() / 60}")
}

// The example site, with this limit and these pairs of a zone and its sensors.
pub fn site_listing(sensors: [(Str, Str)], hours: Int? = none) -> Text {
  var text = copy site_json
  for (zone, names) in sensors {
    text = text.replace("\"name\": \"{zone}\"", "\"name\": \"{zone}\", \"sensors\": [{names}]")
  }

  limit = hours else return text
  text.replace(usual_gap, "{usual_gap}, \"silence_hours\": {limit}")
}

// The site, once 1-office has become 1-annex. The new name is sorted before 1-lobby.
pub fn with_annex(site_file: Str = site_json, formerly: Str = `"1-office"`) -> Text {
  site_file
    .replace("1-office", "1-annex")
    .replace(`"name": "1-annex"`, "\"name\": \"1-annex\", \"formerly\": [{formerly}]")
}

pub fn every_12_hours(first: Str, count: Size) -> List<Moment> {
  start = time.parse(first) else panic("that's a time")
  List.filled_by(count, i => start + 12h * i)
}

pub fn stuck_sensor(zone: Str, sensor: Str, first: Str, count: Size) -> Text {
  every_12_hours(first, count).map(moment => "{moment},{zone},{sensor},humidity_rise\n").join("")
}

// A check-in at this time on each of these days of November.
pub fn check_ins(source: Str, clock: Str, days: [Int]) -> Text {
  days.map(day => "2026-11-{day.zero_pad(2)}T{clock}:00Z,{source},check_in\n").join("")
}

pub fn mail_week_of_2_november(rows: Str) {
  write_file("first.csv", "{header}{rows}")
  expect run_command("{command} --week 2026-11-02 first.csv").exit_code == 0
}

// Returns what a dry run prints for the week that begins on this day of November.
pub fn preview_of(day: Int, site_file: Str, rows: Str) -> Text {
  write_file("site.json", site_file)
  write_file("events.csv", "{header}{rows}")
  result = run_command("{command} --week 2026-11-{day.zero_pad(2)} --dry-run events.csv")
  expect result.exit_code == 0
  result.stdout
}

pub fn refusal(exit_code: Int, message: Str) -> CommandResult {
  CommandResult { exit_code, stderr: "wet-digest: {message}\n" }
}

pub fn saved_file(name: Str) -> Text { read_file("state/{name}") else panic("a run has saved it") }

// The subjects of all the mail that the relay has had for this person.
pub fn inbox(name: Str) -> List<Text> {
  scenarios.Checkpoint {}.outgoing_calls("MAIL {name}@example.com")
    .map(call => call.header("subject").trim_prefix("Harbour House, week of "))
}

pub fn bodies(name: Str) -> List<Text> {
  scenarios.Checkpoint {}.outgoing_calls("MAIL {name}@example.com").map(call => call.body)
}

// A mail that was accepted just before a failure goes again, but as the same message.
pub fn distinct_mails(name: Str) -> List<Text> {
  calls = scenarios.Checkpoint {}.outgoing_calls("MAIL {name}@example.com")
  Map.of(calls, call => (call.header("message-id"), call.header("subject"))).values()
}

pub const no_episode =
  "No wet episode that began in this week is known to have touched your zones.\n"

pub const still_wet = "Still wet: these sensors fired this week, in an episode that began earlier. Check each for a new leak.\n"

pub const silent = "Silent: these sensors went unheard for too long, so a leak could have been missed. Check each one and its zone.\n"

pub fn printed(
  name: Str,
  floors: Str,
  day: Int,
  summary: Str = "no wet episodes",
  rest: Str = no_episode,
) -> Text {
  """
    To: {name.lower_ascii()}@example.com
    Subject: Harbour House, week of 2026-11-{day.zero_pad(2)}: {summary}

    Hello {name},

    Building: Harbour House
    {if floors.size == 1 { "Floor: " } else { "Floors:" }}   {floors}
    Week:     Mon {day} Nov 06:00 GMT to Mon {day + 7} Nov 06:00 GMT

    {rest}

    """
}
