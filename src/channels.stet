// The channels that the desk publishes a schedule for.
import error
import json { Json }
import sql { Row }
import server/db { Page, Tx }
import server/http { Created, SignedIn }
import server/owned
import server/tables
import server/verbs { Verbs }

pub type Name = Text
  where not it.is_blank() and it.char_count() <= 100, "must be 1 to 100 characters"

pub data Channel is Json, Row { id: Int, name: Text }

type Channels {}
Channels is tables.Shared { name = "channel" }

pub fn add_routes(edit router: http.Router<Text>) {
  router.read("GET /channels", list_channels)
  router.change("POST /channels", add_channel)
}

fn list_channels(_: SignedIn<Text>, paging: owned.Wanted<100>) -> Page<Channel> {
  db.page<Channel>(Channels.rows(), "id", paging.page())
}

data NewChannel is Json { name: Name }

fn add_channel(_: SignedIn<Text>, edit tx: Tx, new: NewChannel) -> Created<Channel> {
  channel = tx.execute_one<Channel>("""
    insert into {Channels.rows()} (name) values ({new.name}) on conflict (name) do nothing returning *
    """)
    else fail error.conflict("A channel already has that name.", code: "name_taken")
  Created(channel)
}
