#!/usr/bin/env python3
"""Mails two weeks of a 100-floor tower, in which 500 sensors each fire every ten minutes."""
from datetime import timedelta

from fake_relay import Relay
from tower import FLOORS, MONDAY, ROOMS, make_zones, write_site

zones = make_zones(
    lambda floor, room: {"adjacent": [f"{floor}-{(room + 1) % ROOMS}", f"{max(floor - 1, 0)}-{room}"]}
)
write_site(zones)

# The lower half is one episode that lasts both weeks. Each upper floor has one of its own every hour.
with open("events.csv", "w") as file:
    file.write("time,zone,sensor,kind\n")
    for step in reversed(range(2 * 7 * 24 * 6)):
        time = (MONDAY + timedelta(minutes=10 * step)).isoformat() + "Z"
        for floor in range(FLOORS // 2):
            file.writelines(f"{time},{floor}-{room},h,humidity_rise\n" for room in range(ROOMS))
        if step % 6 == 3:
            file.writelines(f"{time},{f}-{2 + f % 2 * 3},p,probe_trip\n" for f in range(FLOORS // 2, FLOORS))

relay = Relay()
still_wet = ["no new wet episodes, 10 zones still wet"] * 50 + ["no new wet episodes, 1 zone still wet"]
for week, lower in [("2026-06-01", ["1 wet episode"] * 51), ("2026-06-08", still_wet)]:
    result, mails = relay.run("--week", week, "events.csv")
    assert result.returncode == 0, result
    counts = [mail["subject"].split(": ")[1] for _, mail in mails]
    # Floor 50 is next to the lower half, so its trips are part of the long episode.
    assert counts == lower + ["168 wet episodes"] * 49, counts

# Every zone is renamed, and the export still has the old names. None of its events is new.
for zone in zones:
    adjacent = [f"new-{name}" for name in zone["adjacent"]]
    zone.update(name=f"new-{zone['name']}", formerly=[zone["name"]], adjacent=adjacent)
write_site(zones)

result, mails = relay.run("--week", "2026-06-08", "events.csv")
assert (result.returncode, result.stderr, mails) == (0, "", []), result
