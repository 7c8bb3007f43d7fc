#!/usr/bin/env python3
"""Mends a delivery on the largest run: 72 hours of stops, and a delivery for nearly every liter."""
import time

from service import call, run_sql, skip_without_psql, with_server

LOADED = 100_000
STOPS = 215
DELIVERIES = 99_000

# Sending these one by one would take hours. None ticked off a stop, so each cut all of them.
LONG_RUN = f"""
    insert into plan values (1, now(), now() + interval '72 hours');
    insert into run values (1, 1, 1, 'underway', {LOADED}, now(), now() + interval '73 hours');
    insert into stop (run_id, position, site_id, arrives_at, liters, uncut_liters)
      select 1, i - 1, 1, now() + i * interval '20 minutes', 0, {LOADED // STOPS}
      from generate_series(1, {STOPS}) i;
    insert into delivery (site_id, at, liters, run_id, reported_by)
      select 2, now() - i * interval '1 second', 1, 1, 1 from generate_series(1, {DELIVERIES}) i;
    analyze delivery
"""


def main():
    for name in ["Ridge", "Ford"]:
        call("POST", "/sites", {
            "name": name, "latitude": 0, "longitude": 0, "tank_liters": LOADED, "rated_liters_per_hour": 8,
        })
    call("POST", "/tankers", {"name": "T1", "capacity_liters": LOADED, "depot_latitude": 0, "depot_longitude": 0})
    run_sql(LONG_RUN)

    others = DELIVERIES - 1
    for liters in [LOADED - others, 2]:
        started = time.monotonic()
        assert call("PATCH", "/sites/2/deliveries/1", {"liters": liters})["reported_liters"] == 1
        print(f"mended in {time.monotonic() - started:.1f} s")
        assert sum(stop["liters"] for stop in call("GET", "/runs/1")["stops"]) == LOADED - others - liters
    call("PATCH", "/sites/2/deliveries/1", {"liters": LOADED - others + 1}, refused_with=409)


skip_without_psql()
with_server(main)
