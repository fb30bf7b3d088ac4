// The channels that the desk publishes a schedule for.
import json { Json }
import sql { Row }
import server/db { Page }
import server/http { Anyone }
import server/owned
import server/tables
import server/verbs { Verbs }

pub data Channel is Json, Row { id: Int, name: Text }

type Channels {}
Channels is tables.Shared { name = "channel" }

pub fn add_routes(edit router: http.Router<Text>) { router.read("GET /channels", list_channels) }

fn list_channels(_: Anyone, paging: owned.Wanted<100>) -> Page<Channel> {
  db.page<Channel>(Channels.rows(), "id", paging.page())
}
