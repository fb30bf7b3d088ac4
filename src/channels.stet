// The channels that the desk publishes a schedule for.
import error
import json { Json }
import sql { Row }
import server/db { Page, Tx }
import server/http { Created, SignedIn }
import server/marks
import server/owned
import server/slots
import server/tables
import server/verbs { Verbs }
import ./stalls
import ./timelines

pub type Name = Text
  where not it.is_blank() and it.char_count() <= 100, "must be 1 to 100 characters"

// `revision` counts the changes to its sources, their ranking, their delays and their files.
pub data Channel is Json, Row { id: Int, name: Text, revision: Int }

type Channels {}
Channels is tables.Shared { name = "channel" }

pub fn add_routes(edit router: http.Router<Text>) {
  router.read("GET /channels", list_channels)
  router.change("POST /channels", add_channel)
}

pub fn find(edit tx: Tx, id: Int) -> Channel { error.found(tx.find<Channel>(Channels.rows(), id)) }

pub fn all_ids(edit tx: Tx) -> List<Int> {
  tx.all<Int>("select id from {Channels.rows()} order by id")
}

// A channel that no other transaction can change until this one ends.
pub check Locked { pub id: Int, pub revision: Int }

// This leaves most of the database's connections free, and bounds the memory that merges take.
const max_changes_at_once = 4

// Runs `step` in a transaction that has locked the channel. Every change to a channel's rows, in
// any table, goes through this.
pub fn change<R>(
  id: Int,
  step: pure fn(edit Tx, Locked) -> R fails error.Error allowing marks.InTx,
) -> R {
  // These waits hold no connection, so one busy channel can't take them all.
  in_turn("channel {id}", 1, () => in_turn("changes", max_changes_at_once, () => {
    db.transaction(tx => step(edit tx, lock(edit tx, id)))
  }))
}

// It waits for as long as the request or the job may take.
fn in_turn<R>(queue: Str, max_at_once: Int, work: fn() -> R fails error.Error) -> R {
  slots.run_when_free(queue, () => max_at_once, forever, work)
    else fail error.unavailable("a change to a channel ran out of time as it waited")
}

// The database is opened at read committed, so this lock is what keeps a check true until the
// commit, whatever other copies of the server do.
fn lock(edit tx: Tx, id: Int) -> Locked {
  stalls.mark(edit tx)
  channel = error.found(tx.find_for_update<Channel>(Channels.rows(), id))
  Locked { id: channel.id, revision: channel.revision }
}

// For a change to what a merge would read.
pub fn mark_stale(edit tx: Tx, channel: Locked) {
  tx.execute("update {Channels.rows()} set revision = revision + 1 where id = {channel.id}")
}

fn list_channels(_: SignedIn<Text>, paging: owned.Wanted<100>) -> Page<Channel> {
  db.page<Channel>(Channels.rows(), "id", paging.page())
}

data NewChannel is Json { name: Name }

fn add_channel(_: SignedIn<Text>, edit tx: Tx, new: NewChannel) -> Created<Channel> {
  channel = tx.execute_one<Channel>("""
    insert into {Channels.rows()} (name) values ({new.name}) on conflict (name) do nothing returning *
    """)
    else fail error.conflict("A channel already has that name.", code: "name_taken")

  // So that every channel has a timeline, even if it's all filler.
  _ = timelines.remerge(edit tx, lock(edit tx, channel.id))
  Created(channel)
}
