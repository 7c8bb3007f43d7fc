#!/usr/bin/env python3
"""Has 10,000 sites lose the grid and get it back, while drivers go on reporting."""
import itertools
import threading
import time
from concurrent.futures import ThreadPoolExecutor
from datetime import timedelta

from service import START, ago, call, change_grid, every_site, with_server

SITES = 10_000
DRIVERS = 8


# It burns 10 liters an hour at most.
def add_site(number):
    site = {"name": str(number), "latitude": 0, "longitude": 0, "tank_liters": 1000, "rated_liters_per_hour": 8}
    return call("POST", "/sites", site)["id"]


# Each reading is later than the last at its site, and all are from before the first grid change.
def keep_reporting(ids, done):
    liters, slowest = {}, 0
    for count, site in enumerate(itertools.cycle(ids)):
        if done.is_set():
            return liters, slowest
        liters[site] = 500 + count % 200
        at = START - timedelta(hours=30) + timedelta(microseconds=count)
        started = time.monotonic()
        call("POST", f"/sites/{site}/readings", {"liters": liters[site], "at": at.isoformat()})
        slowest = max(slowest, time.monotonic() - started)


def main():
    with ThreadPoolExecutor(DRIVERS + 2) as pool:
        ids = list(pool.map(add_site, range(SITES + 100)))
        named, others = ids[:SITES], ids[SITES:]
        call("POST", "/grid", {"site_ids": ids[:SITES + 1], "has_grid_power": True}, refused_with=400)

        # One driver keeps to sites that the changes don't name.
        done = threading.Event()
        rounds = [named[first::DRIVERS][:50] for first in range(DRIVERS)] + [others]
        drivers = [pool.submit(keep_reporting, sites, done) for sites in rounds]
        try:
            time.sleep(0.5)
            change_grid(named + named, has_grid_power=True, at=ago(28))
            change_grid(named[::-1], has_grid_power=False, at=ago(10))
            change_grid(named, has_grid_power=False, at=ago(9), expected_back_at=ago(-5))
            change_grid(named, has_grid_power=True, at=ago(4))
        finally:
            done.set()
        results = [driver.result() for driver in drivers]

    print(f"the slowest reading took {max(slowest for _, slowest in results):.1f} s")
    read = {site: liters for found, _ in results for site, liters in found.items()}
    sites = list(every_site())
    assert [site["id"] for site in sites[len(others):]] == sorted(named)
    for site in sites[len(others):]:
        assert site["has_grid_power"] and site["earliest_dry_at"] is None, site

        # A site has been on its generator for 8 hours since its last reading, if it has one.
        assert site["least_liters"] == read.get(site["id"], 80) - 80, site

    # With no tankers, a site that was dipped has fuel for 42 hours or more, and any other has none.
    change_grid(named, has_grid_power=False, expected_back_at=ago(-5))
    plan = call("POST", "/plans", {"hours": 72})
    short = {site["id"] for site in every_site() if site["earliest_dry_at"] < plan["ends_at"]}
    awaiting = short & set(named) & set(read)
    assert sorted(site["site_id"] for site in plan["awaiting_grid"]) == sorted(awaiting) != []
    assert sorted(site["site_id"] for site in plan["unreached"]) == sorted(short - awaiting)


with_server(main)
