#!/usr/bin/env python3
"""Mails three weeks of a 100-floor tower, from a million check-ins by its 1,000 sensors."""
import os
from datetime import timedelta

from fake_relay import Relay
from tower import FLOORS, MONDAY, ROOMS, make_zones, write_site

zones = make_zones(lambda floor, room: {"sensors": ["p"]})
write_site(zones)

# Each sensor checks in every half hour, but floor 0 goes unheard for two days of the second week.
with open("log.csv", "w") as file:
    file.write("time,zone,sensor,kind\n")
    for step in reversed(range(3 * 7 * 48)):
        time = (MONDAY + timedelta(minutes=30 * step)).isoformat() + "Z"
        heard = zones[ROOMS:] if step // 48 in (8, 9) else zones
        file.writelines(f"{time},{zone['name']},p,check_in\n" for zone in heard)

with open("empty.csv", "w") as file:
    file.write("time,zone,sensor,kind\n")

# The second run has only what the first one saved, and catches up the week that was missed.
relay = Relay()
dry = ["no wet episodes"] * FLOORS
for week, export, expected in [
    ("2026-06-01", "log.csv", dry),
    ("2026-06-15", "empty.csv", ["no wet episodes, 10 sensors silent"] + dry[1:] + dry),
]:
    result, mails = relay.run("--week", week, export)
    assert result.returncode == 0, result
    assert [mail["subject"].split(": ")[1] for _, mail in mails] == expected, week

assert os.path.getsize("state/ledger.json") < 100 * len(zones)
