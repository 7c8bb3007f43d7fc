#!/usr/bin/env python3
"""Runs the built server through a regional outage, and checks its plan from the outside.

SITES, TANKERS and HOURS set the size.
"""
import os
import random
import time
from concurrent.futures import ThreadPoolExecutor

from service import call, every_site, with_server

SITES = int(os.environ.get("SITES", 1000))
TANKERS = int(os.environ.get("TANKERS", 20))
HOURS = int(os.environ.get("HOURS", 72))


def add_site(number):
    rng = random.Random(number)
    tank = rng.choice([200, 500, 1000, 2000])
    site = call("POST", "/sites", {
        "name": f"Tower {number}",
        "latitude": rng.uniform(18.0, 18.5),
        "longitude": rng.uniform(-67.2, -65.7),
        "tank_liters": tank,
        "rated_liters_per_hour": rng.randint(3, 12),
    })
    call("POST", f"/sites/{site['id']}/readings", {"liters": rng.randint(0, tank)})
    return site["id"]


def set_up():
    rng = random.Random(1)
    with ThreadPoolExecutor(8) as pool:
        ids = list(pool.map(add_site, range(SITES)))

    for at in range(1, SITES):
        uplinks = [ids[rng.randrange(at)] for _ in range(rng.choice([1, 1, 2]))]
        call("PUT", f"/sites/{ids[at]}/relays", {"relays_through": uplinks})
    assert call("GET", f"/sites/{ids[0]}/relays")["importance"] == SITES

    tankers = [
        call("POST", "/tankers", {
            "name": f"Tanker {number}",
            "capacity_liters": rng.choice([3000, 8000]),
            "depot_latitude": 18.25,
            "depot_longitude": rng.choice([-67.0, -66.5, -66.0]),
        })
        for number in range(TANKERS)
    ]
    return {tanker["id"]: tanker["capacity_liters"] for tanker in tankers}


# Times are all in one format, so they compare as text.
def check_plan(plan, capacities):
    first_arrival, free_at = {}, {}
    for run in plan["runs"]:
        tanker = run["tanker_id"]
        assert sum(stop["liters"] for stop in run["stops"]) == run["loaded_liters"] <= capacities[tanker]
        times = [run["loads_at"], *(stop["arrives_at"] for stop in run["stops"]), run["returns_at"]]
        assert times == sorted(set(times)) and times[0] >= free_at.get(tanker, plan["made_at"])
        free_at[tanker] = run["returns_at"]
        for stop in run["stops"]:
            site = stop["site_id"]
            first_arrival[site] = min(stop["arrives_at"], first_arrival.get(site, plan["ends_at"]))

    unreached = {site["site_id"] for site in plan["unreached"]}
    for site in every_site():
        if site["earliest_dry_at"] < first_arrival.get(site["id"], plan["ends_at"]):
            assert site["id"] in unreached, site


# The driver types as much as the site and the tanker allow, and an operator puts it right.
def mistype_and_mend(run, stop):
    path = f"/sites/{stop['site_id']}"
    typo = min(call("GET", path)["tank_liters"], run["loaded_liters"])
    delivery = call("POST", f"{path}/deliveries", {"liters": typo, "run_id": run["id"]})
    mended = call("PATCH", f"{path}/deliveries/{delivery['id']}", {"liters": stop["liters"]})
    assert mended == {**delivery, "liters": stop["liters"], "mended_by": 1}, mended
    stops = call("GET", f"/runs/{run['id']}")["stops"]
    assert [each["liters"] for each in stops] == [each["liters"] for each in run["stops"]], stops


def drive_short_loaded(run):
    loaded = call("POST", f"/runs/{run['id']}/load", {"liters": run["loaded_liters"] // 2 + 1})
    assert sum(stop["liters"] for stop in loaded["stops"]) == loaded["loaded_liters"]
    first, *others = [stop for stop in loaded["stops"] if stop["liters"] > 0]
    mistype_and_mend(loaded, first)
    for stop in others:
        delivery = {"liters": stop["liters"], "run_id": run["id"]}
        call("POST", f"/sites/{stop['site_id']}/deliveries", delivery)
    call("POST", f"/runs/{run['id']}/finish")


def plan_and_check(capacities):
    started = time.monotonic()
    plan = call("POST", "/plans", {"hours": HOURS})
    stops = sum(len(run["stops"]) for run in plan["runs"])
    print(f"{len(plan['runs'])} runs, {stops} stops and {len(plan['unreached'])} unreached",
          f"in {time.monotonic() - started:.1f} s")
    assert stops > 0
    check_plan(plan, capacities)
    return plan


def main():
    capacities = set_up()
    plan = plan_and_check(capacities)

    first_runs = {run["tanker_id"]: run for run in reversed(plan["runs"])}
    with ThreadPoolExecutor(8) as pool:
        list(pool.map(drive_short_loaded, first_runs.values()))
    plan_and_check(capacities)


with_server(main)
