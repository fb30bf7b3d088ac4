// The tables.
import server/db
import server/idempotency_sql
import server/members_sql
import server/session_sql

pub type Migrations {}

// At startup the server runs any of these that it hasn't run before. To change a table, add a step
// at the end, and never edit one that has run.
pub Migrations is db.Schema {
  steps = [
    db.app_id("73d6e1140dbe6cc4"),
    db.step(
      "create_channel",
      "create table channel (id bigserial primary key, name text not null unique)",
    ),
    idempotency_sql.create_table,
    session_sql.create_table,
    members_sql.create_table,
    db.step(
      "create_source",
      """
        create table source (
          id bigserial primary key,
          channel_id bigint not null references channel,
          name text not null,
          rank bigint not null check (rank >= 1),
          unique (channel_id, name),
          unique (channel_id, rank) deferrable)
        """,
    ),
  ]
}
