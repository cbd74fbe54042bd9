"""A tower of 100 floors with a warden each, for the scripts beside this file."""
import json
from datetime import datetime

FLOORS, ROOMS = 100, 10
MONDAY = datetime(2026, 6, 1)


def make_zones(details):
    """Returns the site file's entry for each room, with the fields from details(floor, room)."""
    return [
        {"name": f"{floor}-{room}", "floor": str(floor), **details(floor, room)}
        for floor in range(FLOORS)
        for room in range(ROOMS)
    ]


def write_site(zones):
    site = {
        "name": "Tower",
        "sender": "leaks@example.com",
        "time_zone": "UTC",
        "cutoff": {"day": "monday", "time": "00:00"},
        "gap_minutes": 10,
        "zones": zones,
        "wardens": [
            {"name": "Warden", "email": f"{floor}@example.com", "floors": [str(floor)]}
            for floor in range(FLOORS)
        ],
    }
    with open("site.json", "w") as file:
        json.dump(site, file)
