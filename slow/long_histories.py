#!/usr/bin/env python3
"""Does what test/long_logs.py does, for the other kinds of long history. It takes about a minute.

    stet build && PROGRAM=tmp/main PORT=8091 DATA=$(mktemp -d) kit/bin/with-database slow/long_histories.py
"""
import sys
from pathlib import Path

sys.path.insert(0, str(Path(__file__).parent.parent / "test"))
from histories import DELIVERIES, LOGS, add_rows, add_sites, lose_and_regain, with_long_histories
from service import ago

READINGS = """reading (site_id, at, liters, expected_least_liters, expected_most_liters, difference_liters,
    reported_by)"""


# These logs are from before the last 50 readings, but they set the load.
def a_week_by_the_minute():
    ids = add_sites("Metered", 150)
    add_rows(ids, READINGS, "site, at, 100, 100, 100, 0, 1", 50)
    add_rows(ids, LOGS, "site, at - interval '1 minute', at, 100", 10_080, "1 minute", ago(60))
    return ids


def many_deliveries():
    short, ids = add_sites("New", 10), add_sites("Topped up", 150)
    add_rows(ids, DELIVERIES, "site, at, 1, 1", 12_000, "30 minutes")

    # Sites with next to no history come first, and say nothing of how long the others' are.
    return short + ids


def many_grid_changes():
    ids = add_sites("Flickering", 150)
    add_rows(ids, "grid_change", "site, at, back % 2 = 0", 12_000, "30 minutes")
    return ids


def main():
    for add in [a_week_by_the_minute, many_deliveries, many_grid_changes]:
        lose_and_regain(add())


with_long_histories(main)
