import ./samples { at, harbour_house, trip }

fn burst() -> Episode {
  Episode {
    events: [
      trip("2-kitchen", 5, "10:00"),
      trip("1-office", 5, "10:03"),
      Event { ..trip("2-kitchen", 5, "10:05"), sensor: "damp", kind: :humidity_rise },
      trip("2-kitchen", 5, "10:09"),
    ],
  }
}

fn audience(report: Report) -> List<Text> {
  site = harbour_house()
  site.wardens.filter(warden => report.is_news_to(warden, site)).map(warden => warden.name)
}

test "an episode is summed up by zone" {
  report = summarize(burst(), Set(), false)
  expect report.start == at(5, "10:00") and report.end == at(5, "10:09")
  expect report.zones.map(zone => zone.name) == ["2-kitchen", "1-office"]
  expect report.zones[0] == WetZone {
    name: "2-kitchen",
    first: at(5, "10:00"),
    last: at(5, "10:09"),
    probe_trips: 2,
    humidity_rises: 1,
    sensors: ["probe", "damp"],
    was_reported: false,
  }
}

test "it's news to the wardens of the floors that it touched, until they've been told" {
  expect audience(summarize(burst(), Set(), false)) == ["Ann", "Bo"]
  expect audience(summarize(burst(), Set.of(burst().events[..1]), false)) == ["Ann"]
  expect audience(summarize(burst(), Set.of(burst().events[..2]), false)) == []
}
