// The tables.
import server/db
import server/db_group
import server/idempotency_sql
import server/jobs_sql
import server/members_sql
import server/session_sql
import server/tables

pub type Migrations {}

// At startup the server runs any of these that it hasn't run before. To change a table, add a step
// at the end, and never edit one that has run.
pub Migrations is db.Schema {
  // These are Postgres's own, for src/stalls.stet.
  plain = tables.views_and_functions(["pg_locks", "pg_stat_activity", "pg_terminate_backend"])

  steps = [
    db.app_id("73d6e1140dbe6cc4"),
    db.step(
      "create_channel",
      "create table channel (id bigserial primary key, name text not null unique)",
    ),
    idempotency_sql.create_table,
    session_sql.create_table,
    members_sql.create_table,
    db.step(
      "create_source",
      """
        create table source (
          id bigserial primary key,
          channel_id bigint not null references channel,
          name text not null,
          rank bigint not null check (rank >= 1),
          unique (channel_id, name),
          unique (channel_id, rank) deferrable)
        """,
    ),
    // A column that ends in _minute counts minutes from the start of 1970 in UTC.
    db.step(
      "create_schedule_file",
      """
        create table schedule_file (
          id bigserial primary key,
          source_id bigint not null references source on delete cascade,
          name text not null,
          listing_count bigint not null,
          uploaded_at timestamptz not null default now(),
          unique (source_id, name));
        create table listing (
          file_id bigint not null references schedule_file on delete cascade,
          program_id text not null,
          title text not null,
          start_minute bigint not null,
          end_minute bigint not null check (end_minute > start_minute));
        create index listing_by_file on listing (file_id, end_minute)
        """,
    ),
    db_group.create_table,
    db.step(
      "create_timeline",
      """
        alter table channel add column revision bigint not null default 0;
        create table timeline (
          channel_id bigint primary key references channel,
          start_minute bigint not null,
          end_minute bigint not null,
          revision bigint not null,
          merged_at timestamptz not null);
        create table timeline_entry (
          channel_id bigint not null references timeline,
          start_minute bigint not null,
          end_minute bigint not null check (end_minute > start_minute),
          kind text not null,
          title text not null,
          source text,
          program_id text,
          program_start_minute bigint check (program_start_minute <= start_minute),
          program_end_minute bigint check (program_end_minute >= end_minute),
          primary key (channel_id, start_minute))
        """,
    ),
    db.step(
      "create_pin",
      """
        create table pin (
          id bigserial primary key,
          channel_id bigint not null references timeline,
          title text not null,
          start_minute bigint not null,
          end_minute bigint not null check (end_minute > start_minute));
        create index pin_by_channel on pin (channel_id, id)
        """,
    ),
    jobs_sql.create_calls_table,
    // An older build would show superseded listings, so it must not start.
    db.step(
      "date_schedule_file",
      """
        alter table schedule_file
          add column issued_minute bigint,
          add column from_minute bigint,
          add column to_minute bigint check (to_minute > from_minute),
          add check (num_nulls(issued_minute, from_minute, to_minute) in (0, 3)),
          drop constraint schedule_file_source_id_name_key,
          add unique (source_id, name, issued_minute);
        create unique index undated_file_by_name on schedule_file (source_id, name)
          where issued_minute is null;
        create index issue_by_source on schedule_file (source_id, to_minute)
        """,
    ).block_rollback(),
    db.step("date_timeline_entry", "alter table timeline_entry add column issued_minute bigint"),
    // An older build would show a delayed source's listings early, so it must not start.
    db.step(
      "delay_source",
      """
        alter table source
          add column delay_minutes bigint not null default 0 check (delay_minutes between 0 and 1440)
        """,
    ).block_rollback(),
    // These save reading all of a file's listings each time that it's listed. An older build would
    // leave them out, so it must not start, and the check stops one that's still running.
    db.step(
      "span_schedule_file",
      """
        alter table schedule_file add column first_start_minute bigint, add column last_end_minute bigint;
        update schedule_file set first_start_minute = first_start, last_end_minute = last_end
          from (
            select file_id, min(start_minute) as first_start, max(end_minute) as last_end
            from listing group by file_id) listed
          where file_id = id;
        alter table schedule_file
          add check (listing_count = 0 or num_nulls(first_start_minute, last_end_minute) = 0) not valid
        """,
    ).block_rollback(),
  ]
}
