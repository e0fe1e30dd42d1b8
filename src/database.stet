// The tables, and the rules that the database itself keeps.
import server/db
import server/idempotency_sql

pub type Migrations {}

// At startup the server runs any of these that it hasn't run before. To change a table, add a step
// at the end, and never edit one that has run.
pub Migrations is db.Schema {
  steps = [
    db.app_id("c65d9cefdf0efe2f"),
    idempotency_sql.create_table,
    db.step(
      "create_account",
      """
        create table account (
          id bigserial primary key,
          name text not null,
          role text not null check (role in ('attorney', 'clerk', 'supervisor')),
          token_hash bytea unique);
        insert into account (name, role) values ('admin', 'supervisor')
        """,
    ),
    db.step(
      "create_office",
      """
        create table office (
          id bigserial primary key,
          name text not null unique,
          weekend text[] not null);
        create table event_kind (
          id bigserial primary key,
          office_id bigint not null references office,
          code text not null,
          category text not null check (category in ('notice', 'filing')),
          unique (office_id, code));
        create table closure (
          id bigserial primary key,
          office_id bigint not null references office,
          first_day date not null,
          last_day date not null check (last_day >= first_day),
          reason text not null,
          is_withdrawn boolean not null default false);
        create index closure_by_office on closure (office_id, id)
        """,
    ),
  ]
}
