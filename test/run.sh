#!/bin/sh
# Runs the built program, $PROGRAM, on the example.
set -eu

example=$(dirname "$0")/../example
"$PROGRAM" --site "$example/site.json" --state state --dry-run --week 2026-12-28 "$example/events.csv" > out
grep '^Subject: ' out > subjects
diff - subjects <<END
Subject: Harbour House, week of 2026-12-28: 2 wet episodes
Subject: Harbour House, week of 2026-12-28: 1 wet episode
Subject: Harbour House, week of 2026-12-28: no wet episodes
END
