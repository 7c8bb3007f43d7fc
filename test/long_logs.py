#!/usr/bin/env python3
"""Has sites with long histories of each kind lose the grid and get it back.

SITES sets how many have a year of hourly logs.
"""
import os
import shutil
import subprocess
import time
from datetime import datetime, timedelta, timezone

from service import call, every_site, with_server

SITES = int(os.environ.get("SITES", 300))
START = datetime.now(timezone.utc).replace(microsecond=0)


def ago(hours):
    return (START - timedelta(hours=hours)).isoformat()


def add_sites(kind, count):
    details = {"latitude": 0, "longitude": 0, "tank_liters": 1000, "rated_liters_per_hour": 8}
    ids = [call("POST", "/sites", {"name": f"{kind} {number}", **details})["id"] for number in range(count)]
    call("POST", "/grid", {"site_ids": ids, "has_grid_power": True, "at": ago(9000)})
    for site in ids:
        call("POST", f"/sites/{site}/readings", {"liters": 100, "at": ago(1)})
    return ids


def run_sql(statement):
    subprocess.run(["psql", os.environ["DATABASE_URL"], "-qc", statement], check=True)


# Gives each site `count` rows, which are a `step` apart. Sending them one by one would take days.
def add_rows(ids, table, values, count, step="1 hour", until=ago(2)):
    run_sql(f"""
        insert into {table} select {values}
        from unnest(array{ids}) site, generate_series({count - 1}, 0, -1) back,
          lateral (select timestamptz '{until}' - back * interval '{step}' as at) dated;
        analyze {table.split()[0]}
    """)


LOGS = "generator_log (site_id, started_at, ended_at, load_percent)"
READINGS = """reading (site_id, at, liters, expected_least_liters, expected_most_liters, difference_liters,
    reported_by)"""


def hourly_logs():
    ids = add_sites("Logged", SITES)
    add_rows(ids, LOGS, "site, at - interval '1 hour', at, 0", 8760, until=ago(0))
    return ids


# These logs are from before the last 50 readings, but they set the load.
def a_week_by_the_minute():
    ids = add_sites("Metered", 150)
    add_rows(ids, READINGS, "site, at, 100, 100, 100, 0, 1", 50)
    add_rows(ids, LOGS, "site, at - interval '1 minute', at, 100", 10_080, "1 minute", ago(60))
    return ids


def many_deliveries():
    ids = add_sites("Topped up", 150)
    add_rows(ids, "delivery (site_id, at, liters, reported_by)", "site, at, 1, 1", 12_000, "30 minutes")
    return ids


def many_grid_changes():
    ids = add_sites("Flickering", 150)
    add_rows(ids, "grid_change", "site, at, back % 2 = 0", 12_000, "30 minutes")
    return ids


def report(ids, has_grid_power):
    started = time.monotonic()
    change = {"site_ids": ids, "has_grid_power": has_grid_power, "at": ago(0)}
    assert call("POST", "/grid", change) == {"sites": len(ids)}
    print(f"has_grid_power: {has_grid_power} for {len(ids)} sites took {time.monotonic() - started:.1f} s")


def lose_and_regain(ids):
    def dry_times():
        return [site["earliest_dry_at"] for site in every_site() if site["id"] in ids]

    report(ids, False)
    assert dry_times() == [ago(-10).replace("+00:00", ".000Z")] * len(ids)
    report(ids, True)
    assert dry_times() == [None] * len(ids)


def main():
    # Checking millions of rows would take minutes, and these are as the API would save them.
    run_sql("""
        alter table generator_log drop constraint logged_once, drop constraint generator_log_site_id_fkey;
        alter table delivery drop constraint delivery_site_id_fkey, drop constraint delivery_reported_by_fkey,
          disable trigger user;
        alter table grid_change drop constraint grid_change_site_id_fkey
    """)
    for add in [hourly_logs, a_week_by_the_minute, many_deliveries, many_grid_changes]:
        # Sites with next to no history come first, and say nothing of how long the others' are.
        lose_and_regain(add_sites(f"Before {add.__name__}", 10) + add())


if shutil.which("psql"):
    with_server(main)
else:
    with open(os.environ["SKIP_FILE"], "w") as reason:
        reason.write("it needs psql")
