#!/usr/bin/env python3
"""Mails two weeks of a 100-floor tower, in which 500 sensors each fire every ten minutes."""
import json
import re
from datetime import datetime, timedelta

from fake_relay import Relay

FLOORS, ROOMS = 100, 10
MONDAY = datetime(2026, 6, 1)

zones = [
    {
        "name": f"{floor}-{room}",
        "floor": str(floor),
        "adjacent": [f"{floor}-{(room + 1) % ROOMS}", f"{max(floor - 1, 0)}-{room}"],
    }
    for floor in range(FLOORS)
    for room in range(ROOMS)
]
wardens = [{"name": "Warden", "email": f"{f}@example.com", "floors": [str(f)]} for f in range(FLOORS)]
with open("site.json", "w") as file:
    cutoff = {"day": "monday", "time": "00:00"}
    site = {"name": "Tower", "sender": "leaks@example.com", "time_zone": "UTC", "cutoff": cutoff}
    json.dump({**site, "gap_minutes": 10, "zones": zones, "wardens": wardens}, file)

# The lower half is one episode that lasts both weeks. Each upper floor has one of its own every hour.
with open("events.csv", "w") as file:
    file.write("time,zone,sensor,kind\n")
    for step in reversed(range(2 * 7 * 24 * 6)):
        time = (MONDAY + timedelta(minutes=10 * step)).isoformat() + "Z"
        for floor in range(FLOORS // 2):
            file.writelines(f"{time},{floor}-{room},h,humidity_rise\n" for room in range(ROOMS))
        if step % 6 == 3:
            file.writelines(f"{time},{f}-{2 + f % 2 * 3},p,probe_trip\n" for f in range(FLOORS // 2, FLOORS))

relay = Relay()
still_wet = ["no new wet episodes, 10 zones still wet"] * 50 + ["no new wet episodes, 1 zone still wet"]
for week, lower in [("2026-06-01", ["1 wet episode"] * 51), ("2026-06-08", still_wet)]:
    result, mails = relay.run("--week", week, "events.csv")
    assert result.returncode == 0, result
    counts = [mail["subject"].split(": ")[1] for _, mail in mails]
    # Floor 50 is next to the lower half, so its trips are part of the long episode.
    assert counts == lower + ["168 wet episodes"] * 49, counts

# Every zone is renamed, and the export still has the old names. None of its events is new.
for zone in zones:
    adjacent = [f"new-{name}" for name in zone["adjacent"]]
    zone.update(name=f"new-{zone['name']}", formerly=[zone["name"]], adjacent=adjacent)
with open("site.json", "w") as file:
    json.dump({**site, "gap_minutes": 10, "zones": zones, "wardens": wardens}, file)

result, mails = relay.run("--week", "2026-06-08", "events.csv")
assert (result.returncode, result.stderr, mails) == (0, "", []), result
