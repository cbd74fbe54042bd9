#!/usr/bin/env python3
"""Mails the example over real SMTP, to a relay that doesn't know one of the wardens."""
import shutil
from pathlib import Path

from fake_relay import Relay

example = Path(__file__).parent.parent / "example"
site = (example / "site.json").read_text()
Path("site.json").write_text(site)
Path("events.csv").write_text((example / "events.csv").read_text())
week = ("--week", "2026-12-28", "events.csv")
relay = Relay()

# A password is never sent without TLS, which this relay doesn't offer.
result, mails = relay.run(*week, SMTP_LOGIN="user:secret@127.0.0.1")
assert result.returncode == 1 and mails == [], result
assert "can't use the mail relay" in result.stderr and "secret" not in result.stderr, result

relay.unknown_users = {"bo@example.com"}
result, mails = relay.run(*week)
assert result.returncode == 1, result
assert "bo@example.com: 550 5.1.1 no such user" in result.stderr, result
assert [to for to, _ in mails] == ["ann@example.com", "cy@example.com"], mails

result, mails = relay.run("--dry-run", *week)
assert [line for line in result.stdout.splitlines() if line[:3] == "To:"] == ["To: bo@example.com"]

# Bo's floor can't be dropped while it has something to report.
Path("site.json").write_text(site.replace("2-hall", "2-landing"))
Path("dry.csv").write_text("time,zone,sensor,kind\n")
result, mails = relay.run("--week", "2026-12-28", "dry.csv")
assert result.returncode == 2 and '"2-hall" has events' in result.stderr and mails == [], result

# Once the address is mended, only Bo is mailed.
Path("site.json").write_text(site.replace("bo@", "bo.berg@").replace('"Bo"', '"B\\u00f8"'))
result, mails = relay.run(*week)
assert result.returncode == 0, result
[(to, mail)] = mails
assert to == "bo.berg@example.com"
assert mail["subject"] == "Harbour House, week of 2026-12-28: 1 wet episode"
assert mail.get_content().startswith("Hello B\u00f8,") and "2-kitchen" in mail.get_content()

result, mails = relay.run(*week)
assert result.returncode == 0 and mails == [], result

# Bo has left, and Cy takes over floor 2 after getting a digest that said nothing of it.
shutil.rmtree("state")
Path("site.json").write_text(site)
assert relay.run(*week)[0].returncode == 1
without_bo = "".join(line for line in site.splitlines(True) if "bo@" not in line)
Path("site.json").write_text(without_bo.replace('["3"]', '["2", "3"]'))
result, mails = relay.run(*week)
assert result.returncode == 0, result
[(to, mail)] = mails
assert to == "cy@example.com" and "2-kitchen" in mail.get_content()
assert "Floors:   2, 3" in mail.get_content()

# Ann loses floor 3 after her digest told her of a trip there. Whatever is left of it isn't news.
for floor_1 in ["", "2026-12-30T10:00:00Z,1-lobby,probe-101,probe_trip\n"]:
    shutil.rmtree("state")
    trips = ("--week", "2026-12-28", "trips.csv")
    Path("trips.csv").write_text(f"time,zone,sensor,kind\n{floor_1}2026-12-29T10:00:00Z,3-plant,probe-301,probe_trip\n")
    Path("site.json").write_text(site.replace('["1"]', '["1", "3"]'))
    result, mails = relay.run(*trips)
    assert result.returncode == 1 and "3-plant" in dict(mails)["ann@example.com"].get_content(), result
    Path("site.json").write_text(site)
    result, mails = relay.run(*trips)
    assert result.returncode == 1 and mails == [], result

# A relay may want a login just for the mail that leaves its own domain. That holds up nobody else.
shutil.rmtree("state")
Path("site.json").write_text(site.replace("ann@example.com", "ann@example.org"))
relay.unknown_users = {"ann@example.org"}
relay.refusal = "530 5.7.0 authentication required"
result, mails = relay.run(*week)
assert result.returncode == 1, result
assert [to for to, _ in mails] == ["bo@example.com", "cy@example.com"], result
assert "ann@example.org: 530 5.7.0 authentication required" in result.stderr, result
