// Frees the channels of a copy of the server that has frozen. Postgres only ends a transaction
// that's idle, and not one that's halfway through a statement or its rows, so the other copies have
// to.
import tasks
import server/db { Tx }
import server/http
import server/tables

// The longest that a request or a job may take to change a channel. A transaction that's older has
// been given up on, so ending it fails nothing that could still succeed.
pub const max_change_time = 2m

const check_interval = 2s

// A change's mark is a shared advisory lock, which other sessions can see. The high half of its key
// is this arbitrary number, and the low half is the second at which its transaction began.
const mark_class = 0x73d6_e114

// Only a marked transaction is ever ended, so migrations, backups and psql are left alone.
pub fn mark(edit tx: Tx) {
  _ = tx.one<Text?>("""
    select pg_advisory_xact_lock_shared({mark_class << 32} + ceil(extract(epoch from now()))::bigint)
    """)
}

pub fn add_work(edit router: http.Router<Text>) {
  router.background(() => {
    loop {
      end_overdue_changes()
      if tasks.sleep(check_interval) != :woke { return }
    }
  })
}

// A commit that's waiting for a standby is left, or it would show a write that a failover can lose.
fn end_overdue_changes() {
  tables.any_views_and_functions()
  ended = db.all<Bool?>("""
    select pg_terminate_backend(pid) from pg_locks join pg_stat_activity using (pid)
    where locktype = 'advisory' and classid::bigint = {mark_class} and objsubid = 1
      and to_timestamp(objid::bigint) <= now() - {max_change_time}
      and datname = current_database() and pg_has_role(usesysid, 'usage')
      and wait_event is distinct from 'SyncRep'
    """)
  for _ in ended {
    Log.line("ended a change to a channel that had stalled for {max_change_time}")
  }
}
