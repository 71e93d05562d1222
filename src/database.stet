// The tables. `stet test` checks every statement in the program against them.
import server/db
import server/idempotency_sql

pub type Migrations {}

// At startup the server runs any of these that it hasn't run before. To change a table, add a step
// at the end, and never edit one that has run. For a rule that spans rows, such as a total, add a
// step from server/db_rules (`stet doc SQL-RULES.checked`).
pub Migrations is db.Schema {
  steps = [
    // Another app has another id, so neither starts on the other's database. Only change it if you
    // copy this project to begin a new app.
    db.app_id("7308fdd47f45a5ff"),
    idempotency_sql.create_table,
    db.step(
      "create_account",
      """
        create table account (
          id bigserial primary key,
          name text not null,
          role text not null check (role in ('collector', 'operator')),
          token_hash bytea unique);
        insert into account (name, role) values ('admin', 'operator')
        """,
    ),
    db.step(
      "create_rate",
      """
        create table rate (
          day date primary key,
          lbp_per_usd bigint not null check (lbp_per_usd > 0))
        """,
    ),
    db.step(
      "create_household",
      """
        create table household (
          id bigserial primary key,
          name text not null,
          address text not null,
          amps bigint not null,
          opening_reading bigint not null)
        """,
    ),
    db.step(
      "create_tariff",
      """
        create table tariff (
          month text primary key,
          usd_per_amp numeric(6, 2) not null,
          usd_per_kwh numeric(7, 4) not null)
        """,
    ),
  ]
}
