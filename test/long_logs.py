#!/usr/bin/env python3
"""Has sites with long histories lose the grid and get it back.

SITES sets how many have a year of hourly logs.
"""
import os

from histories import DELIVERIES, LOGS, add_rows, add_sites, lose_and_regain, with_long_histories
from service import ago, call, change_grid

SITES = int(os.environ.get("SITES", 300))


def hourly_logs():
    ids = add_sites("Logged", SITES)
    add_rows(ids, LOGS, "site, at - interval '1 hour', at, 0", 8760, until=ago(0))
    lose_and_regain(ids)


# The server reads 100,000 rows of a kind at a time. Here each of them moves its site's dry times, which
# have to be those that the site gets when it's worked out alone.
def uneven_histories():
    # Each site's logs, deliveries and grid changes.
    sizes = [
        (0, 0, 0), (60_000, 40_000, 0), (40_000, 0, 60_000), (1, 40_000, 60_000), (100_001, 0, 0),
        (0, 40_000, 1), (100_000, 1, 0), (99_999, 0, 0), (2, 0, 0),
    ]
    ids = add_sites("Uneven", len(sizes), tank=100_000, liters=50_000, read_at=ago(8000))
    for site, (logs, deliveries, changes) in zip(ids, sizes):
        add_rows([site], LOGS, "site, at - interval '1 minute', at, 100", logs, "1 minute")
        add_rows([site], DELIVERIES, "site, at, 1, 1", deliveries, "1 minute")
        add_rows([site], "grid_change", "site, at, back % 2 = 0", changes, "1 minute", ago(3000))

    change_grid(ids[::-1], has_grid_power=False, at=ago(0))
    for site in ids:
        together, alone = call("GET", f"/sites/{site}"), call("PATCH", f"/sites/{site}", {})
        for field in ["earliest_dry_at", "latest_dry_at"]:
            assert together[field] == alone[field] is not None, (together, alone)


def main():
    uneven_histories()
    hourly_logs()


with_long_histories(main)
