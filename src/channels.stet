// The channels that the desk publishes a schedule for.
import error
import json { Json }
import sql { Row }
import server/db { Page, Tx }
import server/http { Created, SignedIn }
import server/owned
import server/tables
import server/verbs { Verbs }
import ./timelines

pub type Name = Text
  where not it.is_blank() and it.char_count() <= 100, "must be 1 to 100 characters"

// `revision` counts the changes to its sources, their ranking and their files.
pub data Channel is Json, Row { id: Int, name: Text, revision: Int }

type Channels {}
Channels is tables.Shared { name = "channel" }

pub fn add_routes(edit router: http.Router<Text>) {
  router.read("GET /channels", list_channels)
  router.change("POST /channels", add_channel)
}

pub fn find(edit tx: Tx, id: Int) -> Channel { error.found(tx.find<Channel>(Channels.rows(), id)) }

pub fn all_ids(edit tx: Tx) -> List<Int> {
  tx.all<Int>("select id from {Channels.rows()} order by id")
}

// A channel that no other transaction can change until this one ends.
pub check Locked { pub id: Int, pub revision: Int }

// Every change to a channel's rows, in any table, begins with this. The database is opened at read
// committed, so this lock is what keeps a check true until the commit.
pub fn lock(edit tx: Tx, id: Int) -> Locked {
  channel = error.found(tx.find_for_update<Channel>(Channels.rows(), id))
  Locked { id: channel.id, revision: channel.revision }
}

// Like `lock`, for a change that leaves the timeline stale.
pub fn lock_and_revise(edit tx: Tx, id: Int) -> Locked {
  tx.execute("update {Channels.rows()} set revision = revision + 1 where id = {id}")
  lock(edit tx, id)
}

fn list_channels(_: SignedIn<Text>, paging: owned.Wanted<100>) -> Page<Channel> {
  db.page<Channel>(Channels.rows(), "id", paging.page())
}

data NewChannel is Json { name: Name }

fn add_channel(_: SignedIn<Text>, edit tx: Tx, new: NewChannel) -> Created<Channel> {
  channel = tx.execute_one<Channel>("""
    insert into {Channels.rows()} (name) values ({new.name}) on conflict (name) do nothing returning *
    """)
    else fail error.conflict("A channel already has that name.", code: "name_taken")

  // So that every channel has a timeline, even if it's all filler.
  _ = timelines.remerge(edit tx, lock(edit tx, channel.id))
  Created(channel)
}
