import ./digests { digests_of }
import ./events { Event }
import ./samples { at, harbour_house, january, trip }

// The site, with these floors given to Ann.
fn site_with(floors: List<Text>) -> Site {
  var site = harbour_house()
  site.wardens[0].floors = floors
  site
}

fn Ledger.plan_with(edit self, floors: List<Text>, events: [Event]) {
  _ = @plan(site_with(floors), events, january(4), at(31, "12:00"))
}

// Ann's digest from the batch with this number, if she has these floors.
fn Ledger.digest(self, batch: Size, floors: List<Text>) -> Digest {
  digests_of(january(4), @unsent, site_with(floors))
      .first_where(digest => digest.batch == batch and digest.warden.name == "Ann")
    else panic("she has one")
}

fn Ledger.is_due(self, batch: Size, floors: List<Text>, receipts: [Receipt]) -> Bool {
  valid = in_force(Set.of(receipts), self, site_with(floors))
  not valid.has(receipt_for(@digest(batch, floors)))
}

// Floors 1 and 3 have an episode each, and Ann has both when they're queued.
fn two_episodes(delay: Duration = 0s) -> Ledger {
  var ledger = Ledger {}
  plant = trip("3-plant", 5, "10:00")
  ledger.plan_with(
    ["1", "3"],
    [trip("1-lobby", 5, "10:00"), Event { ..plant, time: plant.time + delay }],
  )
  ledger
}

fn some_floors() -> List<Text> {
  choices: List<List<Text>> = [["1"], ["2"], ["3"], ["1", "2"], ["1", "3"]]
  each(choices)
}

test "a digest goes again just if it has an episode that was in none of its earlier copies" {
  ledger = two_episodes(each(0s, 1us))
  (first, second, now) = (some_floors(), some_floors(), some_floors())
  receipts = [first, second].map(floors => receipt_for(ledger.digest(1, floors)))
  expect ledger.is_due(1, now, receipts)
    == now.any(floor => floor != "2" and not first.has(floor) and not second.has(floor))
}

test "a receipt doesn't stand for another episode in the same zone, or at the same time" {
  var ledger = Ledger {}, site = harbour_house()
  site.gap = 0s
  first = trip("1-office", 5, "10:00")
  _ = ledger.plan(site, [first], january(4), at(31, "12:00"))
  other = each(Event { ..first, time: first.time + 1us }, trip("3-plant", 5, "10:00"))
  _ = ledger.plan(site, [other], january(4), at(31, "12:00"))
  receipts = [
    receipt_for(ledger.digest(1, ["1"])),
    Receipt { ..receipt_for(ledger.digest(2, ["1", "3"])), zones: ["2-hall"] },
  ]
  expect ledger.is_due(2, ["1", "3"], receipts)
}

test "a dry digest is due until its own warden has had it, from its own batch" {
  ledger = two_episodes()
  own = receipt_for(ledger.digest(1, ["2"]))
  expect not ledger.is_due(1, ["2"], [own])
  expect ledger.is_due(
    1,
    ["2"],
    [each(Receipt { ..own, warden: "bo@example.com" }, Receipt { ..own, batch: 2 })],
  )
}

test "an episode that came in an addition is no reason to send the digest again" {
  var ledger = Ledger {}
  ledger.plan_with(["1"], [trip("2-kitchen", 5, "10:00")])
  ledger.plan_with(["1"], [trip("1-office", 5, "10:05")])
  receipts = [1, 2].map(batch => receipt_for(ledger.digest(batch, ["1"])))
  expect ledger.is_due(1, ["1", "2"], receipts[..1])
  expect not ledger.is_due(1, ["1", "2"], receipts)
}

test "an episode that came in the digest is no reason to send an addition again" {
  var ledger = Ledger {}
  ledger.plan_with(["1"], [trip("1-office", 5, "10:00")])
  ledger.mark_reported(january(4), [ledger.digest(1, ["1"])])
  ledger.plan_with(["1"], [trip("2-kitchen", 5, "10:05"), trip("1-lobby", 6, "10:00")])
  expect not ledger.is_due(2, ["2"], [receipt_for(ledger.digest(2, ["1"]))])
}

// The hashes are those that formats 1 to 3 saved.
fn old_receipt(contents: Text) -> Receipt {
  Receipt { week: january(4), batch: 1, warden: "ann@example.com", contents }
}

test "a receipt with a hash stands for the episodes that were in its mail, and no others" {
  ledger = two_episodes()
  both = old_receipt("0b01f72a1eada0325f7d93b05a142fe5deebe7814927af5c44fdaeba9af90683")
  expect not ledger.is_due(1, some_floors(), [both])

  lobby = old_receipt("9c72b3ac4395e289fb5fabcc6c6a78b7785e67e7927f9ddd7c2b253a33c749ab")
  expect not ledger.is_due(1, ["1"], [lobby]) and not ledger.is_due(1, ["2"], [lobby])
  expect ledger.is_due(1, ["3"], [lobby]) and ledger.is_due(1, ["1", "3"], [lobby])
}

test "a digest goes again just if it has a warning row that was in none of its earlier copies" {
  var ledger = Ledger {}, site = harbour_house()
  site.gap = 48h
  stuck = ["1-lobby", "3-plant"].flat_map(zone => [trip(zone, 3, "10:00"), trip(zone, 5, "10:00")])
  _ = ledger.plan(site, stuck, january(4), at(31, "12:00"))

  (first, second, now) = (some_floors(), some_floors(), some_floors())
  receipts = [first, second].map(floors => receipt_for(ledger.digest(1, floors)))
  from_an_addition = Receipt { ..receipt_for(ledger.digest(1, now)), batch: 2 }
  expect ledger.is_due(1, now, receipts + [from_an_addition])
    == now.any(floor => floor != "2" and not first.has(floor) and not second.has(floor))
}

test "a digest goes again just if it has a silence that was in none of its earlier copies" {
  var ledger = Ledger {}
  _ = ledger.plan(samples.watching(["1-lobby", "3-plant"]), [], january(4), at(31, "12:00"))

  (first, second, now) = (some_floors(), some_floors(), some_floors())
  receipts = [first, second].map(floors => receipt_for(ledger.digest(1, floors)))
  from_an_addition = Receipt { ..receipt_for(ledger.digest(1, now)), batch: 2 }
  expect ledger.is_due(1, now, receipts + [from_an_addition])
    == now.any(floor => floor != "2" and not first.has(floor) and not second.has(floor))
}

test "a digest doesn't go again just because its week is now wet for its warden" {
  var ledger = Ledger {}
  ledger.plan_with(["2"], [])
  ledger.unsent[0].wet_zones = ["1-lobby"]
  expect ledger.digest(1, ["1"]).was_wet
  expect not ledger.is_due(1, ["1"], [receipt_for(ledger.digest(1, ["2"]))])
}

// The site, with these floors given to Ann, once its lobby has these names.
fn site_with_lobby(names: Str, floors: List<Text>) -> Site {
  var renamed = site.parse(samples.site_json.replace(`"1-lobby"`, names))
  renamed.wardens[0].floors = floors
  renamed
}

test "a receipt with a hash stands for the same episodes however often a zone is renamed" {
  (hash, has_plant) = each(
    ("0b01f72a1eada0325f7d93b05a142fe5deebe7814927af5c44fdaeba9af90683", true),
    ("9c72b3ac4395e289fb5fabcc6c6a78b7785e67e7927f9ddd7c2b253a33c749ab", false),
  )
  floors = some_floors()
  var ledger = two_episodes()

  // Both names are sorted after 3-plant, so the two episodes change places.
  for names in [`"foyer", "formerly": ["1-lobby"]`, `"hall", "formerly": ["1-lobby", "foyer"]`] {
    renamed = site_with_lobby(names, floors)
    ledger.rename_zones(renamed)
    digest = digests_of(january(4), ledger.unsent, renamed)[0]
    expect in_force(Set.of([old_receipt(hash)]), ledger, renamed).has(receipt_for(digest))
      == (has_plant or not floors.has("3"))
  }
}
