// The tables. Every statement in the program is checked against them.
import server/db
import server/db_group
import server/idempotency_sql
import server/members_sql
import server/session_sql

pub type Migrations {}

// At startup the server runs any of these that it hasn't run before. To change a table, add a step
// at the end, and never edit one that has run.
pub Migrations is db.Schema {
  steps = [
    // Another app has another id, so neither starts on the other's database.
    db.app_id("87914cb2a28122fc"),
    idempotency_sql.create_table,
    members_sql.create_table,
    session_sql.create_table,
    db.step(
      "create_rank",
      "create table rank (level bigint primary key, name text not null unique)",
    ),
    db.step(
      "create_student",
      """
        create table student (
          id bigserial primary key,
          name text not null,
          born_on date not null,
          started_on date not null check (started_on >= born_on),
          first_level bigint not null references rank)
        """,
    ),
    db_group.create_table,
    db.step(
      "create_attendance",
      """
        create table attendance (
          id bigserial primary key,
          student_id bigint not null references student on delete cascade,
          day date not null,
          starts_at time not null,
          constraint attended_once unique (student_id, day, starts_at))
        """,
    ),
    db.step(
      "create_suspension",
      """
        create table suspension (
          id bigserial primary key,
          student_id bigint not null references student on delete cascade,
          first_day date not null,
          last_day date check (last_day >= first_day));
        create index suspension_by_student on suspension (student_id)
        """,
    ),
    db.step(
      "create_promotion",
      """
        create table promotion (
          id bigserial primary key,
          student_id bigint not null references student on delete cascade,
          day date not null,
          level bigint not null references rank,
          constraint one_promotion_a_day unique (student_id, day))
        """,
    ),
    db.step("add_rank_rule", "alter table rank add column rule text"),
  ]
}
