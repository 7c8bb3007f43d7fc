#!/usr/bin/env python3
"""Has sites with a year of hourly logs lose the grid and get it back. SITES sets how many."""
import os
import shutil
import subprocess
import time
from datetime import datetime, timedelta, timezone

from service import call, every_site, with_server

SITES = int(os.environ.get("SITES", 300))
START = datetime.now(timezone.utc).replace(microsecond=0)


def ago(hours):
    return (START - timedelta(hours=hours)).isoformat()


def add_sites(kind, count):
    details = {"latitude": 0, "longitude": 0, "tank_liters": 1000, "rated_liters_per_hour": 8}
    ids = [call("POST", "/sites", {"name": f"{kind} {number}", **details})["id"] for number in range(count)]
    call("POST", "/grid", {"site_ids": ids, "has_grid_power": True, "at": ago(9000)})
    for site in ids:
        call("POST", f"/sites/{site}/readings", {"liters": 100, "at": ago(1)})
    return ids


# Sending the rows one by one would take days.
def run_sql(statement):
    subprocess.run(["psql", os.environ["DATABASE_URL"], "-qc", statement], check=True)


def add_logs(ids, hours):
    run_sql(f"""
        insert into generator_log (site_id, started_at, ended_at, load_percent)
        select site, ended_at - interval '1 hour', ended_at, 0
        from unnest(array{ids}) site,
          generate_series(timestamptz '{ago(hours - 1)}', '{ago(0)}', interval '1 hour') ended_at
    """)


def report(ids, has_grid_power):
    started = time.monotonic()
    change = {"site_ids": ids, "has_grid_power": has_grid_power, "at": ago(0)}
    assert call("POST", "/grid", change) == {"sites": len(ids)}
    print(f"has_grid_power: {has_grid_power} for {len(ids)} sites took {time.monotonic() - started:.1f} s")


def lose_and_regain(ids):
    def dry_times():
        return [site["earliest_dry_at"] for site in every_site() if site["id"] in ids]

    report(ids, False)
    assert dry_times() == [ago(-10).replace("+00:00", ".000Z")] * len(ids)
    report(ids, True)
    assert dry_times() == [None] * len(ids)


def main():
    # Checking millions of rows would take minutes, and these are as the API would save them.
    run_sql("alter table generator_log drop constraint logged_once, drop constraint generator_log_site_id_fkey")
    ids = add_sites("Logged", SITES)
    add_logs(ids, 8760)
    run_sql("analyze generator_log")
    lose_and_regain(ids)


if shutil.which("psql"):
    with_server(main)
else:
    with open(os.environ["SKIP_FILE"], "w") as reason:
        reason.write("it needs psql")
