"""What the scripts on long histories share: adding them, and changing their sites' grid."""
from service import ago, call, change_grid, every_site, run_sql, skip_without_psql, with_server

LOGS = "generator_log (site_id, started_at, ended_at, load_percent)"
DELIVERIES = "delivery (site_id, at, liters, reported_by)"


# They have had the grid for over a year.
def add_sites(kind, count, tank=1000, liters=100, read_at=ago(1)):
    details = {"latitude": 0, "longitude": 0, "tank_liters": tank, "rated_liters_per_hour": 8}
    ids = [call("POST", "/sites", {"name": f"{kind} {number}", **details})["id"] for number in range(count)]
    call("POST", "/grid", {"site_ids": ids, "has_grid_power": True, "at": ago(9000)})
    for site in ids:
        call("POST", f"/sites/{site}/readings", {"liters": liters, "at": read_at})
    return ids


# Gives each site `count` rows, which are a `step` apart. Sending them one by one would take days.
def add_rows(ids, table, values, count, step="1 hour", until=ago(2)):
    run_sql(f"""
        insert into {table} select {values}
        from unnest(array{ids}) site, generate_series({count - 1}, 0, -1) back,
          lateral (select timestamptz '{until}' - back * interval '{step}' as at) dated;
        analyze {table.split()[0]}
    """)


# The sites have to have 100 liters.
def lose_and_regain(ids):
    named = set(ids)

    def dry_times():
        return [site["earliest_dry_at"] for site in every_site() if site["id"] in named]

    change_grid(ids, has_grid_power=False, at=ago(0))
    assert dry_times() == [ago(-10).replace("+00:00", ".000Z")] * len(ids)
    change_grid(ids, has_grid_power=True, at=ago(0))
    assert dry_times() == [None] * len(ids)


def with_long_histories(main):
    def unchecked():
        # Checking millions of rows would take minutes, and these are as the API would save them.
        run_sql("""
            alter table generator_log drop constraint logged_once, drop constraint generator_log_site_id_fkey;
            alter table delivery drop constraint delivery_site_id_fkey, drop constraint delivery_reported_by_fkey,
              disable trigger user;
            alter table grid_change drop constraint grid_change_site_id_fkey
        """)
        main()

    skip_without_psql()
    with_server(unchecked)
