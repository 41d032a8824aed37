// The tables, and the rules that the database itself keeps.
import server/db
import server/idempotency_sql

pub type Migrations {}

// To change a table, add a step at the end, and never edit one that has run.
pub Migrations is db.Schema {
  steps = [
    db.app_id("4c97722fc59085f1"),
    idempotency_sql.create_table,
    db.step(
      "create_staff",
      """
        create table staff (
          id bigserial primary key,
          name text not null,
          role text not null check (role in ('teacher', 'director')),
          token_hash bytea unique,
          token_version bigint not null default 0);
        insert into staff (name, role) values ('Director', 'director')
        """,
    ),
    db.step(
      "create_desk",
      """
        create table desk (id bigint primary key check (id = 1), last_turn_at timestamptz not null);
        insert into desk values (1, 'epoch')
        """,
    ),
  ]
}
