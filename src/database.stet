// The tables, and the rules that the database keeps about them.
import server/db
import server/idempotency_sql

pub type Migrations {}

// At startup the server runs any of these that it hasn't run before. To change a table, add a step
// at the end, and never edit one that has run.
pub Migrations is db.Schema {
  steps = [
    // Another app has another id, so neither starts on the other's database.
    db.app_id("b82a455f90e931d9"),
    idempotency_sql.create_table,
    db.step(
      "create_site",
      """
        create table site (
          id bigserial primary key,
          name text not null unique,
          latitude float8 not null,
          longitude float8 not null,
          tank_liters bigint not null,
          rated_liters_per_hour numeric(6, 2) not null,
          has_grid_power boolean not null)
        """,
    ),
    db.step(
      "create_account",
      """
        create table account (
          id bigserial primary key,
          name text not null,
          role text not null,
          token_hash bytea unique);
        insert into account (name, role) values ('admin', 'admin')
        """,
    ),
  ]
}
