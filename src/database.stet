// The tables, and the rules that the database keeps about them.
import server/db
import server/db_rules
import server/idempotency_sql

pub type Migrations {}

// Of a tanker's planned and underway runs, in the order of their ids, each is back before the next
// loads. This reads the written row again, since a transaction may go on to put it off.
const follows_in_turn: Literal = """
  not exists (
    select 1 from run written join run other on other.tanker_id = written.tanker_id
    where written.id = new.id
      and written.status in ('planned', 'underway') and other.status in ('planned', 'underway')
      and (other.id < written.id and written.loads_at < other.returns_at
        or written.id < other.id and other.loads_at < written.returns_at))
  """

// A site shows its latest grid change. This too reads the written row again.
const follows_the_grid: Literal = """
  exists (
    select 1 from site written left join lateral (
      select has_grid_power, expected_back_at from grid_change
      where site_id = written.id order by at desc limit 1) latest on true
    where written.id = new.id and written.has_grid_power = coalesce(latest.has_grid_power, false)
      and written.expected_back_at is not distinct from latest.expected_back_at)
  """

// At startup the server runs any of these that it hasn't run before. To change a table, add a step
// at the end, and never edit one that has run.
pub Migrations is db.Schema {
  steps = [
    // Another app has another id, so neither starts on the other's database.
    db.app_id("b82a455f90e931d9"),
    idempotency_sql.create_table,
    db.step(
      "create_site",
      """
        create table site (
          id bigserial primary key,
          name text not null unique,
          latitude float8 not null,
          longitude float8 not null,
          tank_liters bigint not null,
          rated_liters_per_hour numeric(6, 2) not null,
          has_grid_power boolean not null)
        """,
    ),
    db.step(
      "create_account",
      """
        create table account (
          id bigserial primary key,
          name text not null,
          role text not null,
          token_hash bytea unique);
        insert into account (name, role) values ('admin', 'admin')
        """,
    ),
    db.step(
      "create_forecast",
      """
        create table forecast (
          site_id bigint primary key references site,
          slowest_rate numeric(6, 2) not null,
          fastest_rate numeric(6, 2) not null,
          samples bigint not null,
          as_of bigint not null,
          least_drops bigint not null,
          most_drops bigint not null,
          slowest_flow bigint not null,
          fastest_flow bigint not null,
          earliest_dry bigint not null,
          latest_dry bigint not null)
        """,
    ),
    db.step(
      "create_reading",
      """
        create table reading (
          id bigserial primary key,
          site_id bigint not null references site,
          at timestamptz not null,
          liters bigint not null,
          expected_least_liters bigint not null,
          expected_most_liters bigint not null,
          difference_liters bigint not null,
          reported_by bigint not null references account,
          unique (site_id, at))
        """,
    ),
    db_rules.on_update("reading_is_never_changed", "reading", "false"),
    db_rules.on_delete("reading_is_never_deleted", "reading", "false"),
    db.step(
      "create_delivery",
      """
        create table delivery (
          id bigserial primary key,
          site_id bigint not null references site,
          at timestamptz not null,
          liters bigint not null check (liters > 0),
          reported_by bigint not null references account,
          unique (site_id, at))
        """,
    ),
    // The range of one id stands in for `site_id with =`, which would need an extension.
    db.step(
      "create_generator_log",
      """
        create table generator_log (
          id bigserial primary key,
          site_id bigint not null references site,
          started_at timestamptz not null,
          ended_at timestamptz not null check (ended_at > started_at),
          load_percent bigint not null,
          constraint logged_once exclude using gist (
            int8range(site_id, site_id, '[]') with &&, tstzrange(started_at, ended_at) with &&));
        create index generator_log_by_site on generator_log (site_id, ended_at)
        """,
    ),
    db.step(
      "create_relay_link",
      """
        create table relay_link (
          site_id bigint not null references site,
          uplink_id bigint not null references site check (uplink_id <> site_id),
          primary key (site_id, uplink_id))
        """,
    ),
    db.step(
      "create_tanker",
      """
        create table tanker (
          id bigserial primary key,
          name text not null,
          capacity_liters bigint not null,
          depot_latitude float8 not null,
          depot_longitude float8 not null,
          speed_kmh bigint not null,
          is_in_service boolean not null)
        """,
    ),
    db.step(
      "create_plan",
      """
        create table plan (
          id bigserial primary key,
          made_at timestamptz not null,
          ends_at timestamptz not null);
        create table unreached (
          plan_id bigint not null references plan,
          site_id bigint not null references site,
          importance bigint not null,
          dry_at timestamptz not null,
          arrives_at timestamptz,
          primary key (plan_id, site_id));
        create table run (
          id bigserial primary key,
          plan_id bigint not null references plan,
          tanker_id bigint not null references tanker,
          status text not null,
          loaded_liters bigint not null,
          loads_at timestamptz not null,
          returns_at timestamptz not null);
        create index run_by_plan on run (plan_id);
        create index run_by_tanker on run (tanker_id, id);
        create index run_by_status on run (status, id);
        create table stop (
          run_id bigint not null references run,
          position bigint not null,
          site_id bigint not null references site,
          arrives_at timestamptz not null,
          liters bigint not null check (liters >= 0),
          primary key (run_id, position))
        """,
    ),
    db_rules.always(
      "load_fits_tanker",
      "run",
      "loaded_liters <= (select capacity_liters from tanker where tanker.id = run.tanker_id)",
    ),
    db.step(
      "track_runs",
      """
        alter table stop add is_done boolean not null default false;
        alter table delivery add run_id bigint references run;
        create index delivery_by_run on delivery (run_id);
        create unique index one_run_underway on run (tanker_id) where status = 'underway'
        """,
    ),
    db_rules.always(
      "run_delivers_what_it_loaded",
      "run",
      """
        loaded_liters >=
          (select coalesce(sum(liters), 0) from delivery where run_id = run.id)
          + (select coalesce(sum(liters), 0) from stop where run_id = run.id and not is_done)
        """,
    ),
    // These aren't one `always`, which would check all of a tanker's past runs at each write.
    db_rules.on_insert("new_run_follows_in_turn", "run", follows_in_turn),
    db_rules.on_update("changed_run_follows_in_turn", "run", follows_in_turn),
    // Older builds left a late run's followers where they were. A run is back no sooner than any
    // earlier one is, plus the length of the runs since that one.
    db.step(
      "put_off_overlapping_runs",
      """
        with live as (
          select id, tanker_id, extract(epoch from returns_at) as back,
            sum(extract(epoch from returns_at - loads_at)) over (partition by tanker_id order by id) as busy
          from run where status in ('planned', 'underway')
        ), late as (
          select id, interval '1 second'
            * (max(back - busy) over (partition by tanker_id order by id) + busy - back) as delay
          from live
        ), moved as (
          update run set loads_at = loads_at + delay, returns_at = returns_at + delay
          from late where late.id = run.id and delay > interval '0' returning run.id, delay
        )
        update stop set arrives_at = arrives_at + delay from moved where moved.id = stop.run_id
        """,
    ),
    db.step(
      "check_differences",
      """
        alter table reading add constraint difference_is_from_the_middle check (
          0 <= expected_least_liters and expected_least_liters <= expected_most_liters
          and difference_liters = liters - (expected_least_liters + expected_most_liters) / 2)
        """,
    ),
    db_rules.on_delete("delivery_is_never_deleted", "delivery", "false"),
    db_rules.on_insert(
      "new_run_is_in_service",
      "run",
      """
        new.status in ('finished', 'canceled')
          or (select is_in_service from tanker where id = new.tanker_id)
        """,
    ),
    // A run that's already underway goes on.
    db_rules.on_update(
      "changed_run_is_in_service",
      "run",
      """
        new.status in ('finished', 'canceled') or old.status = 'underway' and new.status = 'underway'
          or (select is_in_service from tanker where id = new.tanker_id)
        """,
    ),
    db_rules.on_update(
      "tanker_with_plans_is_in_service",
      "tanker",
      """
        new.is_in_service
          or not exists (select 1 from run where tanker_id = new.id and status = 'planned')
        """,
    ),
    // Older builds left these standing. The rules come first, so that one that's still serving
    // can't leave any more.
    db.step(
      "cancel_runs_out_of_service",
      """
        update run set status = 'canceled'
        where status = 'planned' and tanker_id in (select id from tanker where not is_in_service)
        """,
    ),
    db.step(
      "create_grid_change",
      """
        alter table site add expected_back_at timestamptz;
        create table grid_change (
          site_id bigint not null references site,
          at timestamptz not null,
          has_grid_power boolean not null,
          expected_back_at timestamptz
            check (expected_back_at is null or expected_back_at > at and not has_grid_power),
          primary key (site_id, at))
        """,
    ),
    db_rules.on_insert("new_site_follows_the_grid", "site", follows_the_grid),
    db_rules.on_update("changed_site_follows_the_grid", "site", follows_the_grid),
    // Older builds only saved the flag, so those sites have the grid from now. Their levels are
    // brought up to now, and stay there. One with no history could still be full.
    db.step(
      "date_grid_power",
      """
        insert into grid_change select id, now(), true, null from site where has_grid_power;
        update forecast set as_of = started,
          least_drops = greatest(least_drops - fastest_flow * (started - as_of), 0),
          most_drops = greatest(most_drops - slowest_flow * (started - as_of), 0)
        from (select floor(extract(epoch from now()))::bigint as started) clock
        where as_of < started and site_id in (select id from site where has_grid_power)
          and site_id in (
            select site_id from reading union select site_id from delivery
            union select site_id from generator_log)
        """,
    ),
    db.step("count_refreshes", "alter table forecast add revision bigint not null default 0"),
    db.step("list_awaiting_grid", "alter table unreached add expected_back_at timestamptz"),
    // Both are null until the first mend, so older builds' deliveries need nothing filled in.
    db.step(
      "track_mends",
      """
        alter table delivery add reported_liters bigint, add mended_by bigint references account,
          add constraint mend_is_signed check ((reported_liters is null) = (mended_by is null))
        """,
    ),
    db_rules.on_update(
      "delivery_keeps_its_report",
      "delivery",
      """
        coalesce(new.reported_liters, new.liters) = coalesce(old.reported_liters, old.liters)
          and new.id = old.id and new.site_id = old.site_id and new.at = old.at
          and new.run_id is not distinct from old.run_id and new.reported_by = old.reported_by
        """,
    ),
    // A finished run has given up the stops that were left, so a mend may show that their fuel went
    // elsewhere. This comes before the drop, so that no write is ever without one of the two.
    db_rules.always(
      "run_keeps_to_its_load",
      "run",
      """
        loaded_liters >= (select coalesce(sum(liters), 0) from delivery where run_id = run.id)
          and loaded_liters >=
            (select coalesce(sum(liters), 0) from stop where run_id = run.id and not is_done)
            + (select coalesce(sum(liters), 0) from delivery where run_id = run.id and run.status <> 'finished')
        """,
    ),
    db_rules.drop("run_delivers_what_it_loaded"),
    // Older builds leave these null. So a mend takes the cuts and ticks that they made as given.
    db.step("keep_uncut_liters", "alter table stop add uncut_liters bigint"),
    db.step("keep_ticked_stops", "alter table delivery add stop_position bigint"),
    // Where a run loaded, and how long after its `loads_at`. Older builds kept neither, so their
    // runs are taken to have loaded on time, where their depots are now.
    db.step(
      "track_loads",
      """
        alter table run add loaded_latitude float8, add loaded_longitude float8,
          add load_delay interval not null default '0'
        """,
    ),
    db.step(
      "place_runs_underway",
      """
        update run set loaded_latitude = depot_latitude, loaded_longitude = depot_longitude
        from tanker where tanker.id = tanker_id and status = 'underway'
        """,
    ),
  ]
}
