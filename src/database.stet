// The tables. Every statement in the program is checked against them.
import server/db
import server/db_group
import server/db_rules
import server/idempotency_sql
import server/members_sql
import server/session_sql

pub type Migrations {}

// At startup the server runs any of these that it hasn't run before. To change a table, add a step
// at the end, and never edit one that has run.
pub Migrations is db.Schema {
  steps = [
    // Another app has another id, so neither starts on the other's database.
    db.app_id("87914cb2a28122fc"),
    idempotency_sql.create_table,
    members_sql.create_table,
    session_sql.create_table,
    db.step(
      "create_rank",
      "create table rank (level bigint primary key, name text not null unique)",
    ),
    db.step(
      "create_student",
      """
        create table student (
          id bigserial primary key,
          name text not null,
          born_on date not null,
          started_on date not null check (started_on >= born_on),
          first_level bigint not null references rank)
        """,
    ),
    db_group.create_table,
    db.step(
      "create_attendance",
      """
        create table attendance (
          id bigserial primary key,
          student_id bigint not null references student on delete cascade,
          day date not null,
          starts_at time not null,
          constraint attended_once unique (student_id, day, starts_at))
        """,
    ),
    db.step(
      "create_suspension",
      """
        create table suspension (
          id bigserial primary key,
          student_id bigint not null references student on delete cascade,
          first_day date not null,
          last_day date check (last_day >= first_day));
        create index suspension_by_student on suspension (student_id)
        """,
    ),
    db.step(
      "create_promotion",
      """
        create table promotion (
          id bigserial primary key,
          student_id bigint not null references student on delete cascade,
          day date not null,
          level bigint not null references rank,
          constraint one_promotion_a_day unique (student_id, day))
        """,
    ),
    db.step("add_rank_rule", "alter table rank add column rule text"),
    db.step(
      "create_grading",
      """
        create table grading (
          id bigserial primary key,
          day date not null,
          constraint grading_by_day unique (day, id))
        """,
    ),
    db.step(
      "index_promotion_by_level",
      "create unique index promotion_by_level on promotion (student_id, day, level)",
    ),
    db.step(
      "create_result",
      """
        create table result (
          student_id bigint not null references student on delete cascade,
          grading_id bigint not null,
          day date not null,
          new_level bigint,
          primary key (grading_id, student_id),
          constraint one_result_a_day unique (student_id, day),
          foreign key (day, grading_id) references grading (day, id),
          constraint pass_has_its_promotion foreign key (student_id, day, new_level)
            references promotion (student_id, day, level) deferrable initially deferred)
        """,
    ),
    // A build from before gradings may still be serving, and doesn't know about results.
    db_rules.on_update(
      "start_precedes_results",
      "student",
      "not exists (select 1 from result where student_id = new.id and day < new.started_on)",
    ),
    db.step(
      "create_graded_line",
      """
        create table graded_line (
          grading_id bigint not null,
          student_id bigint not null,
          place bigint not null,
          name text not null,
          rank text not null,
          status text not null,
          lacks text[] not null,
          level bigint not null,
          since date not null,
          suspended boolean not null,
          classes bigint not null,
          days_in_grade bigint not null,
          months_in_grade bigint not null,
          age bigint not null,
          last_failed date,
          rule text,
          outcome text not null,
          new_level bigint,
          new_rank text,
          reason text,
          primary key (grading_id, student_id),
          foreign key (grading_id, student_id) references result on delete cascade,
          constraint pass_is_explained
            check (outcome = 'failed' or status = 'eligible' or reason is not null))
        """,
    ),
    db_rules.on_update("graded_line_is_final", "graded_line", "false"),
  ]
}
