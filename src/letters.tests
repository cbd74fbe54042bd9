import ./episodes { Episode }
import ./events { Event }
import ./samples { harbour_house, january, trip }

fn to_ann(reports: List<Report>) -> Digest {
  Digest { ..samples.dry_digest(harbour_house().wardens[0]), reports }
}

fn report_of(events: List<Event>, may_continue: Bool = false) -> Report {
  reports.summarize(Episode { events }, Set(), may_continue)
}

test "a digest lists each episode's zones" {
  drip = report_of([trip("1-lobby", 5, "10:00")])
  damp = Event { ..trip("1-office", 11, "06:00"), sensor: "damp", kind: :humidity_rise }
  burst = report_of([trip("2-kitchen", 11, "05:55"), damp, trip("1-office", 11, "06:00")], true)
  mail = compose(to_ann([drip, burst]), harbour_house())
  expect mail.subject == "Harbour House, week of 2027-01-04: 2 wet episodes"
  expect mail.text == """
    Hello Ann,

    Building: Harbour House
    Floor:    1
    Week:     Mon 4 Jan 06:00 GMT to Mon 11 Jan 06:00 GMT

    1. Began Tue 5 Jan 10:00 GMT, last event Tue 5 Jan 10:00 GMT

       Zone     Floor  First      Last       Probe trips  Humidity rises  Sensors
       1-lobby  1      Tue 10:00  Tue 10:00            1               0  probe

    2. Began Mon 11 Jan 05:55 GMT, last event Mon 11 Jan 06:00 GMT
       It ran past the weekly cutoff, and is reported only under this week.
       It may still be going, and won't be reported to you again.

       Zone       Floor  First      Last       Probe trips  Humidity rises  Sensors
       2-kitchen  2      Mon 05:55  Mon 05:55            1               0  probe
       1-office   1      Mon 06:00  Mon 06:00            1               1  damp, probe

    """
}

test "a dry week and an addition say what they are" {
  dry = compose(to_ann([]), harbour_house())
  expect dry.subject.ends_with(": no wet episodes") and dry.text.contains("No wet episode")

  addition = Digest { ..to_ann([report_of([trip("1-lobby", 5, "10:00")])]), is_addition: true }
  mail = compose(addition, harbour_house())
  expect mail.subject == "Harbour House, week of 2027-01-04 (addition): 1 wet episode"
  expect mail.text.contains("This adds to that week's digest")
}

test "a sensor's name can't forge a line" {
  forged = Event { ..trip("1-lobby", 5, "10:00"), sensor: "x\r\n.\r\nAll clear" }
  mail = compose(to_ann([report_of([forged])]), harbour_house())
  expect mail.validate() succeeds
  expect mail.text.lines().all(line => line != "." and not line.trim().starts_with("All clear"))
}

test "only a retry of the same mail has the same id" {
  site = harbour_house()
  first = to_ann([])
  others = [
    Digest { ..first, batch: 2 },
    Digest { ..first, week: january(11) },
    Digest { ..first, warden: site.wardens[1] },
  ]
  expect compose(first, site).message_id == compose(first, site).message_id
  expect others.all(other => compose(other, site).message_id != compose(first, site).message_id)
}

test "an episode that lasts for weeks says on which dates it reached each zone" {
  long = report_of([trip("2-kitchen", 5, "10:00"), trip("1-office", 19, "10:05")])
  lines = compose(to_ann([long]), harbour_house()).text.lines()
  expect lines.any(line => line.contains("1-office") and line.contains("Tue 19 Jan 10:05"))
}

type Days = Int where 0 <= it <= 60

test "however long an episode is, its digest tells apart the days when it could have spread" (
  length: Days,
) {
  first = trip("2-kitchen", 5, "10:00")
  last = Event { ..first, time: first.time + 24h * length }
  var texts = Set<Text>()
  for day in 0..=length {
    spread = Event { ..first, zone: "1-office", time: first.time + 24h * day }
    texts.add(compose(to_ann([report_of([first, spread, last])]), harbour_house()).text)
  }

  expect texts.size == length + 1
}

test "a sensor's name can't forge a line of a warning, and its zone is counted once" {
  time = samples.at(5, "10:00")
  row = WetSensor {
    zone: "1-lobby",
    sensor: "a",
    first: time,
    last: time,
    probe_trips: 1,
    humidity_rises: 0,
  }

  drips = [5, 6].map(day => report_of([trip("1-office", day, "10:00")]))
  warning: List<WetSensor> = [row, WetSensor { ..row, sensor: "x\r\n.\r\nAll clear" }]
  mail = compose(Digest { ..to_ann(drips), warning }, harbour_house())
  expect mail.subject.ends_with(": 2 new wet episodes, 1 zone still wet")
  expect mail.validate() succeeds
  expect mail.text.lines().all(line => line != "." and not line.trim().starts_with("All clear"))
}
